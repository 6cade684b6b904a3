// Decides what a practice saves. It's saved at its end and again when it's left, and each time the
// whole practice is judged afresh, against the same record and date.
import time { Date }
import ./outcome { Outcome }
import ./record { Attempt, Record, Update }

// `waiting` has the phrase's earlier stumbles that couldn't be saved. They go with the first save.
type State =
  | unsaved(waiting: List<Outcome>)
  // The records couldn't be read when the practice began, so its record is only a guess.
  | unsaved_on_a_guess(waiting: List<Outcome>)
  | saved
  // The first save found a record in place of the guess. The practice didn't start at that record's
  // tempo, so it leaves the tempo alone.
  | saved_to_a_found_record

pub type Saver {
  pub readonly kana: Text,
  // The day that the practice began on.
  date: Date,
  // The phrase's record before this practice, with any stumbles that were waiting. It's none if the
  // phrase is new. If it's a guess, the first save replaces it, and otherwise it never changes.
  pub readonly before: Record?,
  state: State,
}

pub fn Saver.new(
  kana: Str,
  date: Date,
  take before: Record?,
  is_a_guess: Bool,
  take waiting: List<Outcome>,
) -> Saver {
  claim if is_a_guess { result.state == :unsaved_on_a_guess(waiting) }

  state: State = if is_a_guess { :unsaved_on_a_guess(waiting) } else { :unsaved(waiting) }
  Saver { kana, date, before, state }
}

fn Saver.judge(self, attempt: Attempt) -> Update { record.judge(@before, @date, attempt) }

// The chunks that have a `!`, once the practice so far is taken into account.
pub fn Saver.marks(self, attempt: Attempt) -> List<Size> {
  record.stumbles_of(@judge(attempt).applied_to(@before))
}

// What to save for the practice so far.
pub fn Saver.outcomes(self, attempt: Attempt) -> List<Outcome> {
  // A guess at the record is never saved.
  claim if @state is :unsaved_on_a_guess(waiting) {
    result == waiting + [:unjudged(@date, attempt)]
  }

  match @state {
    :unsaved(waiting) => waiting + [:judged(@judge(attempt))]
    :unsaved_on_a_guess(waiting) => waiting + [:unjudged(@date, attempt)]
    :saved => [:judged(@later_update(attempt))]
    :saved_to_a_found_record => [:judged(@later_update(attempt).keeping_tempo_of(@before))]
  }
}

// A clean practice only saves its schedule once. Saved twice, that would clear a stumble that
// another prompter has saved in between.
fn Saver.later_update(self, attempt: Attempt) -> Update {
  match @judge(attempt) {
    :record(after) if after.standing is :scheduled(_, _) => :only_tempo(after.tempo)
    update => update
  }
}

// `found` is the record that the file held just before the save.
pub fn Saver.note_save(edit self, found: Record?) {
  match @state {
    :unsaved(_) => @state = :saved
    :unsaved_on_a_guess(waiting) => {
      @before = outcome.record_after(waiting, found)
      @state = if found is none { :saved } else { :saved_to_a_found_record }
    }
    :saved | :saved_to_a_found_record => {}
  }
}
