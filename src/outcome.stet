// What's to be saved for a phrase. If its record couldn't be read, the result is only worked out
// when it's saved, from the record that's there then.
import time { Date }
import ./correction { Correction, Pair }
import ./record { Attempt, Record, Update, judge }

pub type Outcome =
  | judged(Update)
  // A practice that began on this date, while the records couldn't be read.
  | unjudged(Date, Attempt)
  // A correction to this kana part that couldn't be saved, and the record that the line had.
  | corrected(Correction, Record)

// Whether there's no need to touch the file for it.
pub fn Outcome.is_idle(self) -> Bool {
  match self {
    :judged(update) => update is :nothing
    :unjudged(_, attempt) => attempt.stumbles.is_empty() and not attempt.has_reached_end
    :corrected(_, _) => false
  }
}

// Applies each outcome in turn to `found`, the record that's in the file.
pub fn record_after(outcomes: [Outcome], found: Record?) -> Record? {
  // A practice that began without the records is judged by the one that's found. Only if there's
  // none is the phrase new.
  claim if outcomes is [:unjudged(date, attempt)] and judge(found, date, attempt) returns update {
    result?.standing == update.applied_to(found)?.standing
      and if found is none { result == update.applied_to(none) }
  }

  // However many such practices and corrections have waited, the record keeps its tempo.
  claim if found is some(had) and every outcome in outcomes { outcome is not :judged(_) } {
    result?.tempo == had.tempo
  }

  var current = found
  for outcome in outcomes {
    current = outcome.applied_to(current, keeps_tempo: found is not none)
  }

  current
}

// Whether one of these is a stumble, and no clean practice comes after it. They're applied to no
// record, so that a stumble that's already in the file doesn't count.
pub fn end_in_a_stumble(outcomes: [Outcome]) -> Bool {
  record_after(outcomes, none)?.standing is some(:stumbled(_))
}

fn Outcome.applied_to(self, take current: Record?, keeps_tempo: Bool) -> Record? {
  match self {
    :judged(update) => update.applied_to(current)
    :corrected(correction, had) => correction.applied_to(Pair { from: had, to: current }).to
    :unjudged(date, attempt) => {
      var update = judge(current, date, attempt)
      if keeps_tempo { update = update.keeping_tempo_of(current) }
      update.applied_to(current)
    }
  }
}
