// Reads and changes a UTF-8 text file as a list of lines. The book and the records are such files.
import io
import unicode

// The screen is frozen while a save waits for another prompter's.
const longest_wait = 2s

// A line may end in LF, CR LF or CR. Any line may have a byte-order mark, if files were joined.
fn lines_of(contents: Str) -> List<Text> {
  with_lf = contents.replace("\r\n", "\n").replace("\r", "\n")
  with_lf.lines().map(line => copy unicode.split_prefix_where(line, char => char == '\u{feff}').1)
}

pub fn read(path: Path) -> List<Text> { lines_of(io.read_text(path)) }

// A file that doesn't exist yet has no lines.
pub fn read_or_empty(path: Path) -> List<Text> {
  read(path) catch io.Error { reason: :missing, .. } { [] }
}

// Makes the change to what the file holds now, so that other programs' changes are kept. Returns
// the lines that were saved, and what `change` returned.
pub fn rewrite<T>(path: Path, change: pure fn(edit List<Text>) -> T) -> (List<Text>, T) {
  // One update replaces the file whole, or leaves it as it was.
  claim never uses files except [io.update]
  claim io.update.calls.size <= 1
  claim if succeeds { io.update returned _ }

  var lines = List<Text>(), answer: T? = none
  io.update(path, wait: longest_wait, contents => {
    lines = lines_of((contents else []).utf8() else fail io.error(path, :not_utf8))
    answer = some(change(edit lines))
    lines.map(line => "{line}\n").join("").into_bytes()
  })

  (lines, answer else panic("an update that succeeds has made the change"))
}
