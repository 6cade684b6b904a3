// The records as this run knows them, and what has gone wrong with their file.
import ./record { Record, Update }
import ./record_file { Records }

pub type Progress {
  // It's frozen because the state of the interface is copied at every key and beat.
  saved: Frozen<Records> = Frozen.of(Records()),
  read_failure: Text? = none,
  pub readonly save_failure: Text? = none,
}

pub fn Progress.new() -> Progress { Progress {} }

pub fn Progress.record_of(self, kana: Str) -> Record? { @saved.get(kana) }

pub fn Progress.failures(self) -> List<Text> {
  [@read_failure, @save_failure].filter_map(failure => failure)
}

// Takes in what another prompter has saved. If that fails, the records stay as they were last read.
pub fn Progress.reload(edit self, book_path: Path) {
  records = record_file.load(book_path) catch e {
    @read_failure = "The records can't be read: {e}"
    return
  }

  (@saved, @read_failure) = (Frozen.of(records), none)
}

// Returns false if the save failed.
pub fn Progress.save(edit self, book_path: Path, kana: Str, update: Update) -> Bool {
  if update is :nothing { return true }
  records = record_file.save(book_path, kana, update) catch e {
    @save_failure = "The records can't be saved: {e}"
    return false
  }

  (@saved, @read_failure, @save_failure) = (Frozen.of(records), none, none)
  true
}
