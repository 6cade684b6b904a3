// The records as this run knows them, and what has gone wrong with their file.
import io
import ./correction { Correction, Pair }
import ./record { Record, Update }
import ./record_file { Records }

pub type Progress {
  // It's frozen because the state of the interface is copied at every key and beat.
  saved: Frozen<Records> = Frozen.of(Records()),
  // A stumbled phrase has to stay due even if its save fails, so its record waits here.
  unsaved_stumbles: Records = Records(),
  read_failure: Text? = none,
  pub readonly save_failure: Text? = none,
}

pub fn Progress.new() -> Progress { Progress {} }

pub fn Progress.record_of(self, kana: Str) -> Record? {
  @unsaved_stumbles.get(kana) else @saved.get(kana)
}

pub fn Progress.failures(self) -> List<Text> {
  [@read_failure, @save_failure].filter_map(failure => failure)
}

// Takes in what another prompter has saved. If that fails, the records stay as they were last read.
pub fn Progress.reload(edit self, book_path: Path) {
  records = record_file.load(book_path) catch e {
    @read_failure = "The records can't be read: {e}"
    return
  }

  (@saved, @read_failure) = (Frozen.of(records), none)
}

// Returns false if the save failed.
pub fn Progress.save(edit self, book_path: Path, kana: Str, update: Update) -> Bool {
  var owed = update
  if @unsaved_stumbles.swap_remove(kana) is some(had) and update.applied_to(had) is some(record) {
    owed = :record(record)
  }

  if owed is :nothing { return true }
  if @write(() => record_file.save(book_path, kana, owed)) {
    @retry_stumbles(book_path)
    return true
  }

  if owed is :record(record) and record.standing is :stumbled(_) {
    @unsaved_stumbles[kana] = record
  }

  false
}

pub fn Progress.retry_stumbles(edit self, book_path: Path) {
  for kana, record in copy @unsaved_stumbles {
    if not @write(() => record_file.save(book_path, kana, :record(record))) { return }
    _ = @unsaved_stumbles.swap_remove(kana)
  }
}

pub fn Progress.correct(edit self, book_path: Path, correction: Correction) {
  // A new phrase has nothing to save, so it neither makes the file nor fails to.
  @reload(book_path)
  if @read_failure is none and @record_of(correction.from.kana) is none { return }

  // A stumble that's waiting goes into the file first, so that it moves too.
  @retry_stumbles(book_path)
  if @unsaved_stumbles.is_empty() and @write(() => record_file.correct(book_path, correction)) {
    return
  }

  @keep_corrected_stumble(correction)
}

// The file can't be changed, but a stumbled phrase has to stay due under its new kana part.
fn Progress.keep_corrected_stumble(edit self, correction: Correction) {
  (from, to) = (correction.from.kana, correction.to.kana)
  before = Pair { from: @record_of(from), to: @record_of(to) }
  after = correction.applied_to(before)
  if after.from is none { _ = @unsaved_stumbles.swap_remove(from) }
  if after.to != before.to and after.to is some(record) and record.standing is :stumbled(_) {
    @unsaved_stumbles[to] = record
  }
}

fn Progress.write(edit self, save_file: fn() -> Records fails io.Error) -> Bool {
  records = save_file() catch e {
    @save_failure = "The records can't be saved: {e}"
    return false
  }

  (@saved, @read_failure, @save_failure) = (Frozen.of(records), none, none)
  true
}
