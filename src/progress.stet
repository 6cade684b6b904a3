// The records as this run knows them, and what has gone wrong with their file.
import io
import time { Date }
import ./correction { Correction, Pair }
import ./outcome { Outcome }
import ./record { Attempt, Record }
import ./record_file { Records }
import ./saver { Saver }

pub type Progress {
  // It's frozen because the state of the interface is copied at every key and beat.
  saved: Frozen<Records> = Frozen.of(Records()),
  // A stumbled phrase has to stay due even if its save fails, so its outcomes wait here.
  unsaved_stumbles: Map<Text, List<Outcome>> = Map(),
  read_failure: Text? = none,
  pub readonly save_failure: Text? = none,
}

pub fn Progress.new() -> Progress { Progress {} }

pub fn Progress.record_of(self, kana: Str) -> Record? {
  outcome.record_after(@waiting_for(kana), @saved.get(kana))
}

fn Progress.waiting_for(self, kana: Str) -> List<Outcome> { @unsaved_stumbles.get(kana) else [] }

// For a practice that begins on `date`.
pub fn Progress.saver_for(self, kana: Str, date: Date) -> Saver {
  is_a_guess = @read_failure is not none
  Saver.new(kana, date, @record_of(kana), is_a_guess, @waiting_for(kana))
}

pub fn Progress.failures(self) -> List<Text> {
  [@read_failure, @save_failure].filter_map(failure => failure)
}

// Takes in what another prompter has saved. If that fails, the records stay as they were last read.
pub fn Progress.reload(edit self, book_path: Path) {
  records = record_file.load(book_path) catch e {
    @read_failure = "The records can't be read: {e}"
    return
  }

  (@saved, @read_failure) = (Frozen.of(records), none)
}

pub fn Progress.save_practice(edit self, book_path: Path, edit saver: Saver, attempt: Attempt) {
  outcomes = saver.outcomes(attempt)
  if outcomes.all(each => each.is_idle()) { return }

  // The outcomes take in those that were waiting for this phrase.
  _ = @unsaved_stumbles.swap_remove(saver.kana)
  is_saved = @write(() => {
    saved = record_file.save(book_path, saver.kana, outcomes)
    saver.note_save(saved.found)
    take saved.records
  })

  if is_saved {
    @retry_stumbles(book_path)
  } else if outcome.end_in_a_stumble(outcomes) {
    @unsaved_stumbles[saver.kana] = outcomes
  }
}

pub fn Progress.retry_stumbles(edit self, book_path: Path) {
  for kana, outcomes in copy @unsaved_stumbles {
    if not @write(() => record_file.save(book_path, kana, outcomes).records) { return }
    _ = @unsaved_stumbles.swap_remove(kana)
  }
}

pub fn Progress.correct(edit self, book_path: Path, correction: Correction) {
  // A new phrase has nothing to save, so it neither makes the file nor fails to.
  @reload(book_path)
  if @read_failure is none and @record_of(correction.from.kana) is none { return }

  // A stumble that's waiting goes into the file first, so that it moves too.
  @retry_stumbles(book_path)
  if @unsaved_stumbles.is_empty() and @write(() => record_file.correct(book_path, correction)) {
    return
  }

  @keep_corrected_stumble(correction)
}

// The file can't be changed, but a stumbled phrase has to stay due under its new kana part.
fn Progress.keep_corrected_stumble(edit self, correction: Correction) {
  (from, to) = (correction.from.kana, correction.to.kana)
  before = Pair { from: @record_of(from), to: @record_of(to) }
  after = correction.applied_to(before)

  // When a record moves, a stumble that was waiting under the old kana part goes with it. But if
  // another line has the new kana part, the file may hold a record for it that couldn't be read.
  // The move would then be refused, so the stumble has to go on waiting under the old part too.
  is_sure_to_move = after.from is none and not correction.is_to_shared
  if is_sure_to_move { _ = @unsaved_stumbles.swap_remove(from) }

  if after.to != before.to and before.from is some(had) and had.standing is :stumbled(_) {
    @unsaved_stumbles.get_or_insert(to, []).push(:corrected(correction, had))
  }
}

// Returns false if the save failed.
fn Progress.write(edit self, save_file: fn() -> Records fails io.Error) -> Bool {
  records = save_file() catch e {
    @save_failure = "The records can't be saved: {e}"
    return false
  }

  (@saved, @read_failure, @save_failure) = (Frozen.of(records), none, none)
  true
}
