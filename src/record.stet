// What's remembered about a phrase, and how a practice changes that.
import time { Date }
import ./tempo { Tempo }

const longest_gap = 32
const tempo_rise = 40
const highest_raised_tempo = 400

// The days from a clean practice to the next due date.
pub type Gap = Int where 1 <= it <= longest_gap

pub type Standing =
  | scheduled(gap: Gap, due: Date)
  // It needs no gap or date, since it's due on any date, and its gap will start again at 1.
  | stumbled(chunks: List<Size>)

// A phrase that has no record is new.
pub data Record { tempo: Tempo, standing: Standing }

pub fn Record.is_due(self, today: Date) -> Bool {
  claim result == (@standing is :stumbled(_) or is_due_by(@standing, today))

  match @standing {
    :scheduled(_, due) => not due.is_after(today)
    :stumbled(_) => true
  }
}

spec fn is_due_by(standing: Standing, date: Date) -> Bool {
  standing is :scheduled(_, due) and due.day_number() <= date.day_number()
}

pub fn stumbles_of(record: Record?) -> List<Size> {
  claim match record {
    some(had) if had.standing is :stumbled(chunks) => result == chunks
    else => result.is_empty()
  }

  if record?.standing is some(:stumbled(chunks)) { chunks } else { [] }
}

// How a practice has gone so far. `stumbles` has the chunk of each one.
pub data Attempt { tempo: Tempo, stumbles: List<Size> = [], has_reached_end: Bool = false }

pub type Update = record(Record) | only_tempo(Tempo) | nothing

// Returns what to save for a practice that began on `today`, with the record `before`.
pub fn judge(before: Record?, today: Date, attempt: Attempt) -> Update {
  spec is_clean = attempt.has_reached_end and attempt.stumbles.is_empty()
  spec was_stumbled = before?.standing is some(:stumbled(_))
  spec was_early = before is some(had) and not was_stumbled and not is_due_by(had.standing, today)

  // Any stumble counts, and its chunk joins those that were marked before.
  claim if not attempt.stumbles.is_empty() {
    result is :record(after)
      and after.tempo == attempt.tempo
      and after.standing is :stumbled(chunks)
      and every chunk: Size {
        chunks.has(chunk) == (attempt.stumbles.has(chunk) or stumbles_of(before).has(chunk))
      }
  }

  claim if is_clean and not was_early {
    result is :record(after)
      and after.standing is :scheduled(gap, due)
      and gap == (if before?.standing is some(:scheduled(had, _)) { min(2 * had, 32) } else { 1 })
      and due.day_number() == today.day_number() + gap
      and after.tempo
        == if was_stumbled or attempt.tempo > 400 {
          attempt.tempo
        } else {
          min(attempt.tempo + 40, 400)
        }
  }

  claim if attempt.stumbles.is_empty() and (was_early or not is_clean) {
    result == if before is none { :nothing } else { :only_tempo(attempt.tempo) }
  }

  if not attempt.stumbles.is_empty() {
    var chunks = stumbles_of(before)
    for chunk in attempt.stumbles { chunks.push_unique(chunk) }
    return :record(Record { tempo: attempt.tempo, standing: :stumbled(chunks) })
  }

  had = before else {
    return if attempt.has_reached_end {
      schedule(raised(attempt.tempo), 1, today)
    } else {
      :nothing
    }
  }

  if not (attempt.has_reached_end and had.is_due(today)) { return :only_tempo(attempt.tempo) }
  match had.standing {
    :scheduled(gap, _) => schedule(raised(attempt.tempo), min(2 * gap, longest_gap), today)
    :stumbled(_) => schedule(attempt.tempo, 1, today)
  }
}

fn raised(speed: Tempo) -> Tempo { max(speed, min(speed + tempo_rise, highest_raised_tempo)) }

fn schedule(speed: Tempo, gap: Gap, today: Date) -> Update {
  due = today.plus_days(gap) else panic("the year is before 10000")
  :record(Record { tempo: speed, standing: :scheduled(gap, due) })
}

// `current` may not be the record that the practice began with, if another prompter is open.
pub fn Update.applied_to(self, current: Record?) -> Record? {
  match self {
    :record(record) => record
    :only_tempo(speed) => current.map(record => Record { ..record, tempo: speed })
    :nothing => current
  }
}

// The same update, except that it leaves the tempo as `kept` has it. A new phrase has none to keep.
pub fn Update.keeping_tempo_of(take self, kept: Record?) -> Update {
  had = kept else return self
  match self {
    :record(record) => :record(Record { ..record, tempo: had.tempo })
    :only_tempo(_) | :nothing => :nothing
  }
}

// Whatever the practice began with, only a clean one lets a stumbled phrase stop being due.
pub proof fn a_stumble_stays_due(before: Record?, current: Record?, today: Date, attempt: Attempt) {
  require not attempt.stumbles.is_empty()
    or (current?.standing is some(:stumbled(_)) and not attempt.has_reached_end)

  claim if judge(before, today, attempt) returns update {
    update.applied_to(current) is some(after) and every date: Date { after.is_due(date) }
  }
}

// On any date that the phrase would have been due, it still is.
pub proof fn early_practice_puts_nothing_off(before: Record, today: Date, attempt: Attempt) {
  require not before.is_due(today)

  claim if judge(before, today, attempt) returns update {
    update.applied_to(before) is some(after) and every date: Date {
      if before.is_due(date) { after.is_due(date) }
    }
  }
}
