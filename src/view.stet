// What the screen shows, and what each key does.
import time
import extra/term_ui as ui
import extra/tui { Run, Style }
import ./app { App, Draft, Notice }
import ./book { Entry }
import ./chunks { Span }
import ./progress { Progress }
import ./record
import ./staff { Cue }

const faint = Style { dim: true }
const warning = Style { color: :red }

// This runs again after every key or timer, so change the state only inside a handler, such as
// `if ui.is_pressed(…)` or `if ui.every(…)`.
pub fn show(edit state: App, path: Path) {
  ui.column(padding: (1, 0), () => {
    match edit state.screen {
      :listing => phrase_list(edit state, path)
      :practicing(practice) => {
        match practice.show() {
          some(:reached_end) => state.save_practice(path)
          some(:left(exit)) => state.end_practice(path, exit)
          none => {}
        }

        show_record_failures(state)
      }
      :editing(draft) => {
        if editor(edit draft, state.progress) { state.save_draft(path) }
        show_book_failure(state)
        if ui.is_pressed(:escape, help: "cancel") { state.return_to_list(path) }
      }
      :deleting(entry) => confirm_deletion(edit state, copy entry, path)
    }

    ui.key_help()
  })
}

fn phrase_list(edit state: App, path: Path) {
  // One timer for midnight would be late if the machine slept.
  if ui.every("date", 1s) { state.keep_up_with_date(path) }

  ui.panel("Phrases: {is_or_are(state.due_count)} due", height: :fill, padding: (1, 0), () => {
    if state.entries.is_empty() {
      return ui.text("There are no phrases yet. Press a to add one.")
    }

    state.selected = ui.list("phrases", state.entries.size, state.selected, at => {
      phrase_row(state, state.entries[at].text)
    })
  })

  if state.notice is some(notice) { ui.text(notice_text(notice, state.due_count)) }
  show_record_failures(state)
  if state.time_zone is none {
    ui.text("The time zone isn't known, so dates are in UTC.", style: warning)
  }

  if state.selected_entry() is some(entry) {
    preview(entry.text, state.progress, :fixed(staff.line_height + 1))
    if ui.is_pressed(:enter, help: "practice") { state.start(path, :practice) }
    if ui.is_pressed(:char('e'), help: "edit") { state.start(path, :editing) }
    if ui.is_pressed(:char('d'), help: "delete") { state.screen = :deleting(entry) }
  } else if ui.is_pressed(:enter) or ui.is_pressed(:char('e')) {
    // There's nothing to start, but the book may have phrases by now.
    _ = state.look_at_book(path)
  }

  if ui.is_pressed(:char('r'), help: "review") { state.start(path, :review) }
  if ui.is_pressed(:char('a'), help: "add") { state.screen = :editing(Draft {}) }
  if ui.is_pressed(:char('q'), help: "quit") { ui.quit() }
}

fn notice_text(notice: Notice, due_count: Size) -> Text {
  match notice {
    :reviewed(count) => {
      their = if count == 1 { "its" } else { "their" }
      "In that review, {count} reached {their} end, and {is_or_are(due_count)} still due."
    }
    :nothing_to_review(some(date)) => "There's nothing to review, and nothing is due until {date}."
    :nothing_to_review(none) => "There's nothing to review."
    :book_changed => "The book has changed, and this is what it has now. Press again to go on."
  }
}

fn is_or_are(count: Size) -> Text {
  if count == 1 { "1 is" } else { "{count} are" }
}

// The status and tempo come first, so that it's the phrase that a long row cuts short.
fn phrase_row(state: App, line: Str) {
  (kana, meaning) = book.parts(line)
  (status, speed) = status_and_tempo(state, line)
  runs = [
    Run { text: "{status.pad_end(10)} {speed.pad_start(3)}  ", style: Style { color: :cyan } },
    Run { text: kana },
    Run { text: "  {meaning}", style: faint },
  ]

  ui.styled_text(runs, wraps: false)
}

fn status_and_tempo(state: App, line: Str) -> (Text, Text) {
  if book.is_refused(line) { return ("mistake", "") }
  record = state.progress.record_of(book.kana_part(line)) else return ("new", "")
  status: Text = match record.standing {
    :stumbled(_) => "stumbled"
    :scheduled(_, _) if record.is_due(state.today) => "due"
    :scheduled(_, due) => "in {time.days_between(state.today, due).with_noun("day", "days")}"
  }

  (status, "{record.tempo}")
}

const notation = [
  (`いた\い`, "a backslash follows the last high beat"),
  ("いたい2", "or the dictionary's number follows the word, with 0 or none for flat"),
  (`ねつ\+は`, "a plus joins a particle to its word, and a space separates words"),
  ("= a fever", "the meaning can go at the end"),
]

// Returns true at Enter.
fn editor(edit draft: Draft, progress: Progress) -> Bool {
  var is_submitted = false
  ui.panel("Type a phrase in kana, and Enter to save it", padding: (1, 0), () => {
    is_submitted = ui.text_input("phrase", edit draft.text)
  })

  for (example, explanation) in notation {
    ui.row(() => {
      ui.label(example, width: :fixed(10))
      ui.label(explanation, style: faint)
    })
  }

  ui.label("")
  if draft.text.is_empty() { ui.spacer() } else { preview(draft.text, progress, :fill) }
  is_submitted
}

fn confirm_deletion(edit state: App, entry: Entry, path: Path) {
  ui.panel("Delete this phrase?", padding: (1, 0), () => ui.label(entry.text))
  preview(entry.text, state.progress, :fill)
  show_book_failure(state)
  if ui.is_pressed(:char('y'), help: "delete") { state.save_book(path, :remove(entry)) }
  if ui.is_pressed(:escape, help: "keep") { state.return_to_list(path) }
}

fn show_book_failure(state: App) {
  if state.book_save_failure is some(message) { ui.text(message, style: warning) }
}

fn show_record_failures(state: App) {
  for message in state.progress.failures() { ui.text(message, style: warning) }
}

// Draws a line of the book, or says what's wrong with it.
fn preview(line: Str, progress: Progress, height: ui.Length) {
  ui.column(height: height, () => {
    phrase = book.phrase_of(line) catch problem {
      return ui.text(problem.explain(), style: warning)
    }

    stumbles = record.stumbles_of(progress.record_of(book.kana_part(line)))
    cue = Cue { pass: Span { start: 0, end: phrase.beats.size }, stumbles }
    ui.canvas((edit frame) => staff.draw(edit frame, phrase.beats, chunks.split(phrase.beats), cue))
  })
}
