// Which of the book's phrases are due.
import time { Date }
import ./book { Entry }
import ./progress { Progress }
import ./record { Record }

// A phrase that can be practiced, at the first row that has its kana part.
data Listed { row: Size, record: Record? }

// In book order. The record is looked at first, since reading a phrase takes far longer.
fn phrases_where(
  entries: [Entry],
  progress: Progress,
  is_wanted: fn(Record?) -> Bool,
) -> List<Listed> {
  var found = List<Listed>(), seen = Set<Text>()
  for row, entry in entries {
    kana = book.parts(entry.text).0
    record = progress.record_of(kana)
    if not is_wanted(record) or seen.has(kana) { continue }
    seen.add(kana)
    if not book.is_refused(entry.text) { found.push(Listed { row, record }) }
  }

  found
}

fn due_phrases(entries: [Entry], progress: Progress, today: Date) -> List<Listed> {
  phrases_where(entries, progress, record => record is some(had) and had.is_due(today))
}

pub fn count_due(entries: [Entry], progress: Progress, today: Date) -> Size {
  due_phrases(entries, progress, today).size
}
