// The records as this run knows them, and what has gone wrong with their file.
import io
import ./correction { Correction, Pair }
import ./outcome { Outcome }
import ./record { Record }
import ./record_file { Records, Saved }

pub type Progress {
  // It's frozen because the state of the interface is copied at every key and beat.
  saved: Frozen<Records> = Frozen.of(Records()),
  // A stumbled phrase has to stay due even if its save fails, so its outcomes wait here.
  unsaved_stumbles: Map<Text, List<Outcome>> = Map(),
  read_failure: Text? = none,
  pub readonly save_failure: Text? = none,
}

pub fn Progress.new() -> Progress { Progress {} }

pub fn Progress.record_of(self, kana: Str) -> Record? {
  outcome.record_after(@waiting_for(kana), @saved.get(kana))
}

pub fn Progress.waiting_for(self, kana: Str) -> List<Outcome> {
  @unsaved_stumbles.get(kana) else []
}

pub fn Progress.is_unread(self) -> Bool { @read_failure is not none }

pub fn Progress.failures(self) -> List<Text> {
  [@read_failure, @save_failure].filter_map(failure => failure)
}

// Takes in what another prompter has saved. If that fails, the records stay as they were last read.
pub fn Progress.reload(edit self, book_path: Path) {
  records = record_file.load(book_path) catch e {
    @read_failure = "The records can't be read: {e}"
    return
  }

  (@saved, @read_failure) = (Frozen.of(records), none)
}

// What the file held for a phrase just before it was saved.
pub data Found { record: Record? }

// `outcomes` take the place of those that are waiting. Returns none if nothing was saved.
pub fn Progress.save(edit self, book_path: Path, kana: Str, outcomes: [Outcome]) -> Found? {
  if outcomes.all(each => each.is_idle()) { return none }
  _ = @unsaved_stumbles.swap_remove(kana)
  found = @write(() => record_file.save(book_path, kana, outcomes))
  if found is not none {
    @retry_stumbles(book_path)
  } else if outcome.record_after(outcomes, none)?.standing is some(:stumbled(_)) {
    @unsaved_stumbles[kana] = outcomes
  }

  found
}

pub fn Progress.retry_stumbles(edit self, book_path: Path) {
  for kana, outcomes in copy @unsaved_stumbles {
    if @write(() => record_file.save(book_path, kana, outcomes)) is none { return }
    _ = @unsaved_stumbles.swap_remove(kana)
  }
}

pub fn Progress.correct(edit self, book_path: Path, correction: Correction) {
  // A new phrase has nothing to save, so it neither makes the file nor fails to.
  @reload(book_path)
  if @read_failure is none and @record_of(correction.from.kana) is none { return }

  // A stumble that's waiting goes into the file first, so that it moves too.
  @retry_stumbles(book_path)
  if @unsaved_stumbles.is_empty()
      and @write(() => record_file.correct(book_path, correction)) is not none {
    return
  }

  @keep_corrected_stumble(correction)
}

// The file can't be changed, but a stumbled phrase has to stay due under its new kana part.
fn Progress.keep_corrected_stumble(edit self, correction: Correction) {
  (from, to) = (correction.from.kana, correction.to.kana)
  before = Pair { from: @record_of(from), to: @record_of(to) }
  after = correction.applied_to(before)

  // Another line's record may not have been read, and the stumble would then have to stay here.
  if after.from is none and not correction.is_to_shared { _ = @unsaved_stumbles.swap_remove(from) }
  if after.to != before.to and before.from is some(had) and had.standing is :stumbled(_) {
    @unsaved_stumbles.get_or_insert(to, []).push(:corrected(correction, had))
  }
}

// Returns none if the save failed.
fn Progress.write(edit self, save_file: fn() -> Saved fails io.Error) -> Found? {
  Saved { records, found } = save_file() catch e {
    @save_failure = "The records can't be saved: {e}"
    return none
  }

  (@saved, @read_failure, @save_failure) = (Frozen.of(records), none, none)
  Found { record: found }
}
