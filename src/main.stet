// prompter FILE
//
// A moving reading guide for the Japanese phrases in FILE.
import cli
import io
import screen_io { ScreenIo }
import system
import terminal
import zone
import extra/term_ui as ui
import ./app { App }
import ./book
import ./record_file
import ./view

// Every write goes through one of these saves, which keep the lines that they weren't asked to
// change.
claim never uses files except [files.read, book.save, record_file.save, record_file.correct]

// App.save_book moves a record only once the edit is in the book, and nothing else moves one.
claim never uses record_file.correct except [App.save_book]

// Prompts the rhythm and pitch of the Japanese phrases in FILE, for you to speak along.
data Options { file: cli.File }

Options is cli.Cli { file as "FILE" }

// How long the program has to finish after a signal such as SIGTERM.
const time_to_stop = 5s

// Takes over the terminal, runs the view until it ends, and then puts the terminal back.
fn run_on_screen(edit app: App, path: Path) -> ui.Ending {
  (ending, received) = terminal.full_screen(time_to_stop, screen => with ScreenIo = screen.io() {
    ui.run(edit app, (edit draft, edit provider) => with ui.View = edit provider {
      view.show(edit draft, path)
    })
  })

  // If a signal stopped the program, it exits by that signal once main has returned.
  if received is some(signal) { Signals.exit_with_signal(signal) }
  ending
}

fn main() -> u8 {
  options = cli.read<Options>("prompter") catch e { return cli.report(e) }
  path = options.file.path()
  time_zone = some(zone.local(system.time_zone())) catch _ { none }
  var app = App.open(path, time_zone) catch e {
    return io.report(1, "prompter: can't read the phrases: {e}")
  }

  ending = run_on_screen(edit app, path) catch e {
    return io.report(1, "prompter: can't use the terminal: {e}")
  }

  // Ctrl-C and signals leave a practice too.
  app.save_practice(path)
  app.progress.retry_stumbles(path)
  if app.progress.save_failure is some(message) {
    Log.line("prompter: {system.unquoted_line(message)}")
  }

  match ending {
    :quit => 0
    :interrupted => 130  // as a shell reports Ctrl-C
  }
}
