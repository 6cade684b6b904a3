// The learner's phrase book: a text file with one phrase on each line, such as
// `ねつ2+は = a fever`. Blank lines, and those that begin with #, are left alone.
import io
import unicode
import ./phrase { Phrase }

// A line is kept as it was written, even if it can't be read, so that it can be corrected.
pub data Entry { line_index: Size, text: Text }

// Returns the kana and the meaning of a line. Its equals sign may be the full-width one.
pub fn parts(line: Str) -> (Str, Str) {
  (kana, rest) = unicode.split_prefix_where(line, char => char is not '=' | '\u{ff1d}')
  meaning = rest.strip_prefix("=") else rest.trim_prefix("\u{ff1d}")
  (unicode.trim(kana), unicode.trim(meaning))
}

pub fn phrase_of(line: Str) -> Phrase { Phrase.read(parts(line).0) }

fn entries_of(lines: [Text]) -> List<Entry> {
  var entries = List<Entry>()
  for line_index, text in lines {
    content = unicode.trim(text)
    if not (content.is_empty() or content.starts_with("#")) {
      entries.push(Entry { line_index, text })
    }
  }

  entries
}

fn lines_of(contents: Str) -> List<Text> { contents.lines().map(line => "{line}") }

// A file that doesn't exist yet is an empty book.
pub fn load(path: Path) -> List<Entry> {
  contents = io.read_text(path) catch io.Error { reason: :missing, .. } { "" }
  entries_of(lines_of(contents))
}
