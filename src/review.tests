import io
import system { FakeDisk }

with Fs, Disk, FileInfo, FileControl = FakeDisk.new()

const today = Date { year: 2027, month: 1, day: 8 }

fn read_files(lines: [Text], records: [Text]) -> (List<Entry>, Progress) {
  io.save("book", lines.join("\n"))
  io.save("book.progress", records.join("\n"))
  var progress = Progress.new()
  progress.reload("book")
  (book.load("book"), progress)
}

test "the next due date is the earliest in the book" {
  (entries, progress) = read_files(
    ["あ", "い", "熱"],
    [
      "あ = tempo 200, gap 8, due 2027-02-01",
      "い = tempo 200, gap 8, due 2027-01-12",
      "う = tempo 200, gap 8, due 2027-01-10",
      "熱 = tempo 200, gap 8, due 2027-01-09",
    ],
  )

  expect rows_to_review(entries, progress, today).is_empty()
  expect next_due_date(entries, progress) == Date.of(2027, 1, 12)
  expect next_due_date(entries[2..], progress) is none
}

const kana_parts = ["熱", "あ", "い", "う", "え", "お", "か", "き", "く", "け", "こ", "さ"]

// A phrase's code is 0 if it's stumbled, its due date in January from 6 to 9, or else it's new.
test "a review has the stumbled, the due by date, and five new, each once and in book order" (
  picks: List<u8>,
  choices: [u8; 12],
) {
  codes = choices.map(choice => choice % 10)
  var records = List<Text>()
  for at, code in codes {
    if code == 0 { records.push("{kana_parts[at]} = tempo 200, stumbled 1") }
    if code >= 6 {
      records.push("{kana_parts[at]} = tempo 200, gap 1, due 2027-01-0{code}")
    }
  }

  phrases = picks.map(pick => pick % 12)
  (entries, progress) = read_files(phrases.map(at => "{kana_parts[at]} = {at}"), records)
  var due = List<Size>(), new = List<Size>()
  for wanted in [0, 6, 7, 8, 1] {
    for row, at in phrases {
      if at == 0 or phrases[..row].has(at) { continue }
      if wanted != 1 and codes[at] == wanted { due.push(row) }
      if wanted == 1 and 1 <= codes[at] <= 5 and new.size < 5 { new.push(row) }
    }
  }

  expect rows_to_review(entries, progress, today) == due + new
  expect count_due(entries, progress, today) == due.size
}
