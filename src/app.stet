// The state of the interface, and what the learner can do to it.
import time { Date }
import unicode
import zone { Zone }
import ./book { Change, Entry }
import ./correction { Correction, Spelling }
import ./practice { Exit, Practice }
import ./progress { Progress }
import ./record_file
import ./review { Review }
import ./tempo { Tempo }

// A phrase that's being typed. `original` is none if it's a new one.
pub data Draft { text: Text = "", original: Entry? = none }

pub type Screen = listing | practicing(Practice) | editing(Draft) | deleting(Entry)

// What the list says after a key, until the learner leaves it.
pub type Notice = reviewed(reached_end: Size) | nothing_to_review(next_due: Date?) | book_changed

pub type Activity = practice | editing | review

pub data App {
  entries: List<Entry>,
  progress: Progress = Progress.new(),
  // It's none if the machine's time zone isn't known.
  time_zone: Zone?,
  // The list's date, and how many phrases are due on it. `refresh` works both out, since counting
  // is too slow to do for every frame of a long book.
  today: Date,
  due_count: Size = 0,
  selected: Size = 0,
  screen: Screen = :listing,
  review: Review? = none,
  notice: Notice? = none,
  // The tempo carries over from one new phrase to the next.
  new_phrase_tempo: Tempo = tempo.starting_tempo,
  // Why the open draft or deletion wasn't saved. `progress` has the failures of the records.
  book_save_failure: Text? = none,
}

pub fn App.open(path: Path, take time_zone: Zone?) -> App {
  var app = App { entries: book.load(path), today: local_date(time_zone), time_zone }
  app.refresh(path)
  app
}

fn App.refresh(edit self, path: Path) {
  @progress.reload(path)
  @today = local_date(@time_zone)
  @due_count = review.count_due(@entries, @progress, @today)
}

pub fn App.keep_up_with_date(edit self, path: Path) {
  if local_date(@time_zone) == @today { return }
  @refresh(path)
  if @notice is some(:nothing_to_review(_)) { @notice = none }
}

fn local_date(time_zone: Zone?) -> Date {
  now = Clock.now()
  if time_zone is some(known) { known.to_local(now).date } else { time.date(now) }
}

pub fn App.selected_entry(self) -> Entry? { @entries.get(@selected) }

// Starts nothing if the book's phrases have changed, since she chose from the ones that were
// listed.
pub fn App.start(edit self, path: Path, activity: Activity) {
  claim never uses files except [files.read]

  if @look_at_book(path) { return }
  match activity {
    :practice => if @practice_of_selected(path) is some(chosen) { @screen = :practicing(chosen) }
    :review => @start_review(path)
    :editing => if @selected_entry() is some(entry) {
      @screen = :editing(Draft { text: entry.text, original: entry })
    }
  }
}

// Returns true if the book's phrases have changed. The list then shows them, and says so.
pub fn App.look_at_book(edit self, path: Path) -> Bool {
  claim never uses files except [files.read]

  has_changed = @catch_up_with_book(path)
  if has_changed {
    @notice = :book_changed
  } else if @notice is some(:book_changed) {
    @notice = none
  }

  has_changed
}

// Returns true if the phrases have changed. If the book can't be read, they stay as they're listed.
fn App.catch_up_with_book(edit self, path: Path) -> Bool {
  entries = (book.load_again(path) catch _ { none }) else return false
  listed = replace(edit @entries, entries)
  if listed.map(entry => entry.text) == @entries.map(entry => entry.text) { return false }

  // The selection follows its line, or keeps its row if that line is gone.
  chosen = listed.get(@selected)?.text
  if @selected_entry()?.text != chosen {
    @selected = @entries.find_where(entry => entry.text == chosen)
      else min(@selected, max(@entries.size - 1, 0))
  }

  @refresh(path)
  true
}

// A line with a mistake has no practice. It stays in the list, where its preview says what's wrong.
fn App.practice_of_selected(edit self, path: Path) -> Practice? {
  claim never uses files except [files.read]

  entry = try @selected_entry()
  phrase = book.phrase_of(entry.text) catch _ { return none }
  (kana, meaning) = book.parts(entry.text)
  @progress.reload(path)
  saver = @progress.saver_for(kana, local_date(@time_zone))
  speed = saver.before?.tempo else @new_phrase_tempo
  Practice.new(phrase, meaning, saver, speed, @review?.place())
}

// Does nothing if no phrase is being practiced.
pub fn App.save_practice(edit self, path: Path) {
  // Practicing never changes the book.
  claim never uses files except [files.read, record_file.save]

  if edit @screen is :practicing(current) {
    @progress.save_practice(path, edit current.saver, current.attempt())
  }
}

pub fn App.end_practice(edit self, path: Path, exit: Exit) {
  claim never uses files except [files.read, record_file.save]

  // This comes first, since the save may find that the phrase isn't new.
  @save_practice(path)
  @carry_tempo_over()
  @count_for_review()
  match @review.take() {
    some(current) => @move_on_in_review(path, exit, current)
    none => @move_on_in_book(path, exit)
  }
}

fn App.carry_tempo_over(edit self) {
  if @screen is :practicing(ended) and ended.saver.before is none {
    @new_phrase_tempo = ended.drill.tempo
  }
}

fn App.count_for_review(edit self) {
  if @screen is :practicing(ended) and edit @review is some(current) {
    current.count(ended.drill.has_reached_end)
  }
}

fn App.move_on_in_book(edit self, path: Path, exit: Exit) {
  if exit is :to_list or @selected + 1 >= @entries.size { return @return_to_list(path) }
  @selected += 1
  next = @practice_of_selected(path) else return @return_to_list(path)
  @screen = :practicing(next)
}

fn App.move_on_in_review(edit self, path: Path, exit: Exit, take current: Review) {
  if exit is :to_next_phrase and current.has_more() { return @go_on_with(path, current) }
  @return_to_list(path)
  @notice = :reviewed(current.reached_end)
}

fn App.start_review(edit self, path: Path) {
  claim never uses files except [files.read]

  @refresh(path)
  rows = review.rows_to_review(@entries, @progress, @today)
  if rows.is_empty() {
    @notice = :nothing_to_review(review.next_due_date(@entries, @progress))
  } else {
    @go_on_with(path, Review { rows })
  }
}

fn App.go_on_with(edit self, path: Path, take current: Review) {
  @selected = current.rows[current.done]
  @review = current
  next = @practice_of_selected(path) else panic("a review has no line with a mistake")
  @screen = :practicing(next)
}

// A draft with a mistake stays open, and its preview says what's wrong.
pub fn App.save_draft(edit self, path: Path) {
  // A draft can replace only the line that it was opened on.
  claim before book.save(_, change) {
    old @screen is :editing(opened) and match change {
      :add(_) => opened.original is none
      :replace(entry, _) => opened.original == entry
      :remove(_) => false
    }
  }

  :editing(draft) = @screen else return
  text = unicode.trim(draft.text)
  _ = book.phrase_of(text) catch _ { return }
  change: Change = if draft.original is some(entry) { :replace(entry, text) } else { :add(text) }

  // A signal mustn't stop this between saving the book and moving the record.
  as_cleanup(() => @save_book(path, change))
}

// If the save fails, the screen stays as it is, so that nothing has to be typed again.
pub fn App.save_book(edit self, path: Path, change: Change) {
  // Only an edit that's been saved in the book can change a record.
  claim never uses files except [files.read, book.save, Progress.correct]
  claim before Progress.correct(_, _, _) { change is :replace(_, _) and book.save returned _ }

  saved = book.save(path, change) catch e {
    @book_save_failure = "Not saved: {e}"
    return
  }

  @entries = saved.entries
  @selected = saved.nearest
  if change is :replace(entry, text) { @move_record(path, entry.text, text) }
  @return_to_list(path)
}

fn App.move_record(edit self, path: Path, old_line: Str, new_line: Str) {
  (from, to) = (Spelling.of(old_line), Spelling.of(new_line))
  if from.kana == to.kana { return }

  // The corrected line is one of those that have the new kana part.
  (is_from_shared, is_to_shared) = (@lines_with(from.kana) > 0, @lines_with(to.kana) > 1)
  @progress.correct(path, Correction { from, to, is_from_shared, is_to_shared })
}

fn App.lines_with(self, kana: Str) -> Size {
  @entries.count(entry => book.kana_part(entry.text) == kana)
}

pub fn App.return_to_list(edit self, path: Path) {
  @screen = :listing
  @book_save_failure = none
  @notice = none
  @refresh(path)
}
