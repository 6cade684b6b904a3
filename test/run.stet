// Types into the built program, PROGRAM, on a terminal of its own, and checks what it draws and
// saves, and that it keeps time.
import exec
import file_details
import io
import settings
import tasks
import extra/tui

type Running { child: exec.Child, screen: tui.Pane }

fn Running.new() -> Running { Running.on("book.txt") }

fn Running.on(book: Path) -> Running {
  program = settings.program("PROGRAM") else panic("PROGRAM isn't set")
  options = exec.Start {
    input: :terminal,
    output: :terminal,
    rows: 24,
    columns: 80,
    input_permit: exec.any_input(),
  }

  :started(child) = exec.start("{program} {exec.any_argument(book.display())}", options)
    else panic("it didn't start")
  Running { child, screen: tui.Pane.new(80, 24, 0) }
}

fn Running.send(self, keys: Str) {
  terminal = Exec.stream(@child, :input) else panic("it has no terminal")
  terminal.add(keys.bytes)
}

fn Running.next_output(self) -> List<u8>? {
  terminal = Exec.stream(@child, :input) else panic("it has no terminal")
  tasks.limit_waits(20s, () => terminal.next())
}

// Plays the program's output on a terminal emulator, until that shows `text`.
fn Running.wait_for(edit self, text: Str) {
  while not @screen.frame(0).text().contains(text) {
    output = @next_output() catch _ { none }
    _ = @screen.push(output else panic("it didn't show {text}, but {@screen.frame(0).text()}"))
  }
}

fn Running.press(edit self, keys: Str, then_shows: Str) {
  @send(keys)
  @wait_for(then_shows)
}

fn Running.quit(edit self) {
  @press("\x1b", then_shows: "Phrases")
  @end_with("q", 0)
}

fn Running.end_with(edit self, keys: Str, exit_code: u8) {
  @send(keys)

  // Read to the end, since it can't end while the terminal's buffer is full.
  while @next_output() is not none {}
  if not (exec.wait_for_end(@child) is :exited(code) and code == exit_code) {
    panic("it didn't end cleanly")
  }
}

fn first_session() {
  var prompter = Running()
  prompter.wait_for("no phrases yet")
  prompter.press("a", then_shows: "Type a phrase")
  prompter.press("はい1 = Yes\r", then_shows: "はい1  Yes")
  if io.read_text("book.txt") != "はい1 = Yes\n" { panic("the phrase wasn't saved") }
  prompter.press("\r", then_shows: "●")

  // The count-in and the two beats last 625 ms each. A busy machine can only make that longer.
  stumbled = Clock.monotonic()
  prompter.press(" ", then_shows: "60% speed (2/3)")
  if Clock.monotonic() - stumbled < 3s { panic("the loop wasn't slow") }
  prompter.quit()
}

// There's no limit on either size, so these are far beyond what a learner would write.
fn huge_book() {
  io.save("book.txt", "きょう1+は ".repeat(10_000) + "\n" + "はい1 = Yes\n".repeat(50_000))
  var prompter = Running()
  prompter.wait_for("kyo")
  prompter.press("\r", then_shows: "last 1 of 5000 chunks")
  prompter.wait_for("●")
  prompter.press("\x1b", then_shows: "Phrases")
  prompter.press("aいいえ3 = No\r", then_shows: "いいえ3  No")
  if io.read_text("book.txt").lines().size != 50_002 { panic("a line was lost") }
  prompter.press("\r", then_shows: "whole phrase")
  prompter.quit()
}

// The fake disk doesn't apply the program's limits, so only this shows that they allow the records
// of a book that's outside the working folder.
fn records_in_another_folder() {
  io.with_temp_folder(folder => {
    book: Path = "{folder}/ward.txt"
    io.save(book, "はい1\n")
    var prompter = Running.on(book)
    prompter.wait_for("new")
    prompter.press("r", then_shows: "1 of 1")
    prompter.end_with(" \x03", 130)
    if io.read_text("{book}.progress") != "はい1 = tempo 160, stumbled 1\n" {
      panic("the stumble wasn't saved")
    }

    prompter = Running.on(book)
    prompter.wait_for("stumbled   160")
    prompter.end_with("q", 0)
  })
}

// A pipe gives its lines once, so a second look at the book would wait forever.
fn book_in_a_pipe() {
  file_details.make_pipe("pipe", 0x180)  // Only its owner can use it.
  var prompter = Running.on("pipe")
  io.save_or_print("pipe", add => add("は\\い\nおなか+が いた\\い+です+か\n"))
  prompter.wait_for("おなか+が")
  prompter.press("\r", then_shows: "160 beats a minute")
  prompter.wait_for("ha   i")
  prompter.quit()
}

// Every one of these phrases is different, and due.
fn save_huge_records() {
  sounds = "あいうえおかきくけこ".char_list()
  phrases = List.filled_by(50_000, at => {
    at.zero_pad(5).bytes.map(digit => "{sounds[digit - '0']}").join("")
  })

  io.save("book.txt", phrases.join("\n"))
  records = phrases.map(kana => "{kana} = tempo 480, gap 1, due 2020-01-01")
  io.save("book.txt.progress", records.join("\n"))
}

fn huge_review() {
  save_huge_records()
  var prompter = Running()
  prompter.wait_for("50000 are due")
  prompter.press("r", then_shows: "1 of 50000")
  prompter.wait_for("That's the whole phrase")
  prompter.press("\r", then_shows: "2 of 50000")
  prompter.press("\x1b", then_shows: "1 reached its end, and 49999 are still due")
  prompter.end_with("q", 0)
  if io.read_text("book.txt.progress").lines().size != 50_000 { panic("a record was lost") }
}

// So many records take long enough to move that the signal comes between the two saves.
fn signal_during_correction() {
  save_huge_records()
  var prompter = Running()
  prompter.wait_for("50000 are due")
  prompter.press("eん", then_shows: "あああああん")
  prompter.send("\r")
  tasks.limit_waits(20s, () => {
    while not io.read_text("book.txt").contains("ん") { _ = tasks.sleep(1ms) }
  })

  _ = Exec.signal(prompter.child, :term, false)
  while prompter.next_output() is not none {}
  _ = exec.wait_for_end(prompter.child)
  records = io.read_text("book.txt.progress")
  if records.lines().size != 50_000 { panic("a record was lost, or left behind") }
  if not records.contains("あああああん = tempo 480") { panic("the record wasn't moved") }
}

fn two_prompters() {
  save_huge_records()
  var first = Running(), second = Running()
  first.wait_for("50000 are due")
  second.wait_for("50000 are due")
  first.press("eん\r", then_shows: "due        480  あああああん")
  second.press("\r", then_shows: "The book has changed")
  second.press("\r", then_shows: "480 beats a minute")
  second.end_with(" \x03", 130)
  first.end_with("q", 0)
  if not io.read_text("book.txt.progress").contains("あああああん = tempo 480, stumbled 1") {
    panic("the stumble wasn't saved for the corrected line")
  }
}

fn main() {
  first_session()
  huge_book()
  records_in_another_folder()
  book_in_a_pipe()
  huge_review()
  signal_during_correction()
  two_prompters()
}
