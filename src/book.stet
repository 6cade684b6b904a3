// The learner's phrase book: a text file with one phrase on each line, such as
// `ねつ2+は = a fever`. Blank lines, and those that begin with #, are left alone.
import io
import unicode
import ./line_file
import ./phrase { Phrase }

// A line is kept as it was written, even if it can't be read, so that it can be corrected.
pub data Entry { line_index: Size, text: Text }

// Returns the kana part and the meaning of a line. Its equals sign may be the full-width one.
pub fn parts(line: Str) -> (Str, Str) {
  (kana, rest) = unicode.split_prefix_where(line, char => char is not '=' | '\u{ff1d}')
  meaning = rest.strip_prefix("=") else rest.trim_prefix("\u{ff1d}")
  (unicode.trim(kana), unicode.trim(meaning))
}

// A phrase's record is kept under exactly this text.
pub fn kana_part(line: Str) -> Str { parts(line).0 }

pub fn phrase_of(line: Str) -> Phrase { Phrase.read(kana_part(line)) }

pub fn is_refused(line: Str) -> Bool {
  _ = phrase_of(line) catch _ { return true }
  false
}

fn entries_of(lines: [Text]) -> List<Entry> {
  var entries = List<Entry>()
  for line_index, text in lines {
    content = unicode.trim(text)
    if not (content.is_empty() or content.starts_with("#")) {
      entries.push(Entry { line_index, text })
    }
  }

  entries
}

pub fn load(path: Path) -> List<Entry> { entries_of(line_file.read_or_empty(path)) }

// Returns none if the book is missing, or is something like a pipe, which can only be read once.
pub fn load_again(path: Path) -> List<Entry>? {
  if io.stat(path)?.kind is not some(:file) { return none }
  entries_of(line_file.read(path))
}

pub type Change = add(Text) | replace(Entry, Text) | remove(Entry)

// Another program may have changed the file since it was read, so an entry is known by its text.
// Its position only chooses between lines that are alike.
fn locate(lines: [Text], entry: Entry) -> Size? {
  claim match result {
    some(at) => at < lines.size and lines[at] == entry.text
    none => not lines.has(entry.text)
  }

  if entry.line_index < lines.size and lines[entry.line_index] == entry.text {
    return entry.line_index
  }

  lines.find(entry.text)
}

// Returns the position of the line that changed.
fn apply(edit lines: List<Text>, change: Change) -> Size {
  spec before = old lines

  // The only line that can be lost is one that reads just as the learner saw it.
  claim match change {
    :add(text) => lines == before + [text]
    :replace(entry, text) if before.has(entry.text) =>
      before[result] == entry.text and lines == before[..result] + [text] + before[result + 1..]
    :replace(_, text) => lines == before + [text]
    :remove(entry) if before.has(entry.text) =>
      before[result] == entry.text and lines == before[..result] + before[result + 1..]
    :remove(_) => lines == before
  }

  match change {
    :replace(entry, text) if locate(lines, entry) is some(at) => {
      lines[at] = text
      at
    }
    :add(text) | :replace(_, text) => {
      lines.push(text)
      lines.size - 1
    }
    :remove(entry) => {
      at = locate(lines, entry) else return entry.line_index
      _ = lines.remove(at)
      at
    }
  }
}

// The book's entries after a change, and the one that's nearest to that change.
pub data Listing { entries: List<Entry>, nearest: Size }

pub fn save(path: Path, change: Change) -> Listing {
  // One update replaces the file whole, or leaves it as it was.
  claim never uses files except [io.update]
  claim io.update.calls.size <= 1
  claim if succeeds { io.update returned _ }
  claim before io.update(written, _, _, _) { written == path }

  (saved, changed) = line_file.rewrite(path, (edit lines) => apply(edit lines, change))
  entries = entries_of(saved)
  nearest = entries.find_where(entry => entry.line_index >= changed) else max(entries.size - 1, 0)
  Listing { entries, nearest }
}
