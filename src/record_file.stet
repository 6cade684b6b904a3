// The file of records that's kept beside the book. It has a line for each, such as
// `はい = tempo 200, gap 1, due 2027-01-09` or `はい = tempo 160, stumbled 1`.
import io
import time { Date }
import ./book
import ./correction { Correction, Pair }
import ./line_file
import ./outcome { Outcome }
import ./record { Gap, Record, Standing }
import ./tempo { Tempo }

// Each record is under the kana part of its phrase.
pub type Records = Map<Text, Record>

fn path_beside(book_path: Path) -> Path { "{book_path}.progress" }

// The file counts chunks from 1.
fn line_for(kana: Str, record: Record) -> Text {
  standing: Text = match record.standing {
    :scheduled(gap, due) => "gap {gap}, due {due}"
    :stumbled(chunks) => "stumbled{chunks.map(chunk => " {chunk + 1}").join("")}"
  }

  "{kana} = tempo {record.tempo}, {standing}"
}

// Returns none for a line that can't be understood.
fn record_in(line: Str) -> Record? {
  (_, fields) = book.parts(line)
  (first, rest) = fields.cut(',')
  speed = try Tempo.of(try number_after("tempo ", first))
  Record { tempo: speed, standing: try standing_in((try rest).trim()) }
}

fn standing_in(text: Str) -> Standing? {
  words = text.words().list()
  if words.first() == "stumbled" {
    var chunks = List<Size>()
    for word in words[1..] { chunks.push(try Size.of(try word.parse_digits(10) - 1)) }
    return :stumbled(chunks)
  }

  (first, rest) = text.cut(',')
  gap = try Gap.of(try number_after("gap ", first))
  :scheduled(gap, try Date.parse(try (try rest).trim().strip_prefix("due ")))
}

fn number_after(name: Str, field: Str) -> Int? { (try field.strip_prefix(name)).parse_digits(10) }

fn is_record_of(line: Str, kana: Str) -> Bool {
  book.kana_part(line) == kana and record_in(line) is not none
}

// If a phrase has several lines, the last one counts.
fn records_in(lines: [Text]) -> Records {
  var records = Records()
  for line in lines {
    if record_in(line) is some(record) { records[book.kana_part(line)] = record }
  }

  records
}

pub fn load(book_path: Path) -> Records {
  records_in(line_file.read_or_empty(path_beside(book_path)))
}

// Returns the position of the line that counts for a phrase, and its record, if it has one.
fn look_up(lines: [Text], kana: Str) -> (Size?, Record?) {
  at = lines.find_last_where(line => is_record_of(line, kana)) else return (none, none)
  (at, record_in(lines[at]))
}

// Replaces the line at `at`, or adds one if that's none.
fn put(edit lines: List<Text>, at: Size?, take line: Text) {
  if at is some(existing) { lines[existing] = line } else { lines.push(line) }
}

// Returns the record that was there before.
fn apply(edit lines: List<Text>, kana: Str, outcomes: [Outcome]) -> Record? {
  spec before = old lines

  // The only line that can change is one that holds this phrase's record.
  claim before.size <= lines.size <= before.size + 1
  claim every at in 0..before.size { lines[at] == before[at] or is_record_of(before[at], kana) }

  (at, found) = look_up(lines, kana)
  if outcome.record_after(outcomes, found) is some(record) {
    put(edit lines, at, line_for(kana, record))
  }

  found
}

fn apply_correction(edit lines: List<Text>, correction: Correction) {
  // The only lines that can be lost are those that hold a record of either kana part.
  claim every line in old lines {
    lines.has(line)
      or is_record_of(line, correction.from.kana)
      or is_record_of(line, correction.to.kana)
  }

  (from, to) = (correction.from.kana, correction.to.kana)
  (_, from_record) = look_up(lines, from)
  (to_at, to_record) = look_up(lines, to)
  after = correction.applied_to(Pair { from: from_record, to: to_record })
  if after.to != to_record and after.to is some(record) {
    put(edit lines, to_at, line_for(to, record))
  }

  // All of its lines go, or an earlier one would count.
  if after.from is none { lines.retain(line => not is_record_of(line, from)) }
}

// All the records after a save, and the phrase's own as it was before.
pub data Saved { records: Records, found: Record? }

pub fn save(book_path: Path, kana: Str, outcomes: [Outcome]) -> Saved {
  claim never uses files except [line_file.rewrite]
  claim line_file.rewrite.calls.size <= 1
  claim if succeeds { line_file.rewrite returned _ }
  claim before io.update(written, _, _, _) { written == path_beside(book_path) }

  path = path_beside(book_path)
  (saved, found) = line_file.rewrite(path, (edit lines) => apply(edit lines, kana, outcomes))
  Saved { records: records_in(saved), found }
}

// The record leaves one kana part and reaches the other in the same write.
pub fn correct(book_path: Path, correction: Correction) -> Records {
  claim never uses files except [line_file.rewrite]
  claim line_file.rewrite.calls.size <= 1
  claim if succeeds { line_file.rewrite returned _ }
  claim before io.update(written, _, _, _) { written == path_beside(book_path) }

  path = path_beside(book_path)
  (saved, _) = line_file.rewrite(path, (edit lines) => apply_correction(edit lines, correction))
  records_in(saved)
}
