// What the screen shows, and what each key does.
import extra/term_ui as ui
import extra/tui { Run, Style }
import ./app { App }
import ./book
import ./chunks { Span }
import ./staff { Cue }

const faint = Style { dim: true }
const warning = Style { color: :red }

// This runs again after every key or timer, so change the state only inside a handler, such as
// `if ui.is_pressed(…)` or `if ui.every(…)`.
pub fn show(edit state: App) {
  ui.column(padding: (1, 0), () => {
    match edit state.screen {
      :listing => phrase_list(edit state)
      :practicing(practice) => if practice.show() is some(exit) { state.end_practice(exit) }
    }

    ui.key_help()
  })
}

fn phrase_list(edit state: App) {
  ui.panel("Phrases", height: :fill, padding: (1, 0), () => {
    if state.entries.is_empty() { return ui.text("There are no phrases yet.") }
    state.selected = ui.list("phrases", state.entries.size, state.selected, at => {
      (kana, meaning) = book.parts(state.entries[at].text)
      runs = [Run { text: kana }, Run { text: "  {meaning}", style: faint }]
      ui.styled_text(runs, wraps: false)
    })
  })

  if state.selected_entry() is some(entry) { preview(entry.text, :fixed(staff.line_height + 1)) }
  if ui.is_pressed(:enter, help: "practice") { state.start_practice() }
  if ui.is_pressed(:char('q'), help: "quit") { ui.quit() }
}

// Draws a line of the book, or says what's wrong with it.
fn preview(line: Str, height: ui.Length) {
  ui.column(height: height, () => {
    phrase = book.phrase_of(line) catch problem {
      return ui.text(problem.explain(), style: warning)
    }

    cue = Cue { pass: Span { start: 0, end: phrase.beats.size } }
    ui.canvas((edit frame) => staff.draw(edit frame, phrase.beats, chunks.split(phrase.beats), cue))
  })
}
