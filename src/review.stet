// Which of the book's phrases are due, and the order that a review takes them in.
import time { Date }
import ./book { Entry }
import ./progress { Progress }
import ./record { Record }

const most_new_phrases = 5

// A phrase that can be practiced, at the first row that has its kana part.
data Listed { row: Size, record: Record? }

// In book order. The record is looked at first, since reading a phrase takes far longer.
fn phrases_where(
  entries: [Entry],
  progress: Progress,
  is_wanted: fn(Record?) -> Bool,
) -> List<Listed> {
  var found = List<Listed>(), seen = Set<Text>()
  for row, entry in entries {
    kana = book.kana_part(entry.text)
    record = progress.record_of(kana)
    if not is_wanted(record) or seen.has(kana) { continue }
    seen.add(kana)
    if not book.is_refused(entry.text) { found.push(Listed { row, record }) }
  }

  found
}

fn due_phrases(entries: [Entry], progress: Progress, today: Date) -> List<Listed> {
  phrases_where(entries, progress, record => record is some(had) and had.is_due(today))
}

pub fn count_due(entries: [Entry], progress: Progress, today: Date) -> Size {
  due_phrases(entries, progress, today).size
}

// A stumbled phrase has no date.
fn due_date(record: Record?) -> Date? {
  if record?.standing is some(:scheduled(_, due)) { due } else { none }
}

pub fn rows_to_review(entries: [Entry], progress: Progress, today: Date) -> List<Size> {
  // Stumbled phrases come before any date, and the sort keeps ties in book order.
  due = due_phrases(entries, progress, today).sorted_by(listed => {
    date = due_date(listed.record)
    (date is not none, date else today)
  })

  new = phrases_where(entries, progress, record => record is none)
  due.map(listed => listed.row) + new.first_items(most_new_phrases).map(listed => listed.row)
}

pub fn next_due_date(entries: [Entry], progress: Progress) -> Date? {
  phrases_where(entries, progress, record => record is not none)
    .filter_map(listed => due_date(listed.record))
    .min()
}

// A review that's under way. The list doesn't change during one, so its rows stay right.
pub data Review { rows: List<Size>, done: Size = 0, reached_end: Size = 0 }

// Counts a phrase that the learner has left.
pub fn Review.count(edit self, has_reached_end: Bool) {
  @done += 1
  if has_reached_end { @reached_end += 1 }
}

pub fn Review.has_more(self) -> Bool { @done < @rows.size }

pub fn Review.place(self) -> Text { "{@done + 1} of {@rows.size}" }
