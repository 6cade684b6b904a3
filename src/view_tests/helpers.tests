// What the tests in this folder share. They press keys and read the screen, as a learner does, in a
// Session that runs the view with no terminal.
import clock { FakeClock }
import io
import time
import zone
import extra/term_ui as ui
import ../app { App }
import ../view

// It's noon on 8 January 2027, until a test moves it.
pub fn stopped_clock() -> FakeClock { FakeClock { ms: noon_on(8), frozen: true } }

// The day is in January 2027.
pub fn noon_on(day: Int) -> Int {
  date = time.Date.of(2027, 1, day) else panic("January has that day")
  (date.start_of_day() + 12h).ms()
}

pub const up = "\x1b[A"
pub const down = "\x1b[B"
pub const right = "\x1b[C"
pub const left = "\x1b[D"
pub const escape = "\x1b"
pub const suspend = "\x1a"  // Ctrl-Z

pub const ward = """
  # On the ward
  おなか+が いたい2+ですか = Does your stomach hurt?
  お熱 = a mistake
  はい1 = Yes

  """

pub const yes = `は\い`
pub const stomach = `おなか+が いた\い+です+か`
pub const take_care = "おだいじに"
pub const three_phrases = "{yes} = Yes\n{stomach}\n{take_care}\n"

pub const yes_record = "tempo 320, gap 8, due 2027-01-12"
pub const two_phrases = "{yes} = Yes\n{stomach}\n"

pub const has_changed = "The book has changed"

pub fn records() -> Text { io.read_text("book.progress") }

pub fn write_files(contents: Str, record_lines: [Text]) {
  io.save("book", contents)
  io.save("book.progress", record_lines.join("\n"))
}

// `yes` is due in 4 days, and `stomach` is stumbled on the chunk with this number.
pub fn write_two_records(marked: Int = 1) {
  write_files(two_phrases, ["{yes} = {yes_record}", "{stomach} = tempo 240, stumbled {marked}"])
}

// Adds a line to the records that isn't UTF-8.
pub fn spoil_records() { io.save("book.progress", concat([records(), "\n"]) + [0xff]) }

pub fn mend_records() {
  contents = io.read("book.progress")
  io.save("book.progress", contents[..contents.size - 2])
}

pub data Learner { state: App, session: ui.Session }

// Starts a prompter on the files as they are.
pub fn Learner.start() -> Learner {
  state = App.open("book", zone.Zone.new_utc())
  Learner { state, session: ui.Session.new((80, 24)) }
}

pub fn Learner.new(contents: Str) -> Learner {
  io.save("book", contents)
  Learner.start()
}

pub fn Learner.with_records(contents: Str, lines: [Text]) -> Learner {
  write_files(contents, lines)
  Learner.start()
}

pub fn Learner.with_two_records(marked: Int = 1) -> Learner {
  write_two_records(marked)
  Learner.start()
}

pub fn Learner.screen(edit self) -> Text {
  edit state = @state
  @session
    .render((edit provider) => with ui.View = edit provider { view.show(edit state, "book") })
    .text()
}

pub fn Learner.press(edit self, keys: Str) -> Text {
  @session.send_keys(keys)
  @screen()
}

// The first row of the list that has this text, with single spaces between its words.
pub fn Learner.row(edit self, text: Str) -> Text {
  screen = @screen()
  line = screen.lines().first_where(line => line.contains(text)) else panic("{text} isn't listed")
  line.replace("│", " ").words().list().join(" ")
}

// Whether each bracket on the screen has a `!`, from left to right.
pub fn Learner.marks(edit self) -> List<Bool> {
  screen = @screen()
  brackets = screen.lines().last_where(line => line.contains(" └")) else panic("it's drawn")
  brackets.words().map(bracket => bracket.contains("!"))
}

// The letters beneath the marker, on a phrase of one line. It's none during a count-in.
pub fn Learner.marked_letters(edit self) -> Text? {
  rows = @screen().lines().map(line => line.char_list())
  column = try rows.filter_map(row => row.find('●')).first()
  brackets = try rows.find_where(row => row.has('└'))
  rows[brackets - 1][column - 1..].first_items(4).map(char => "{char}").join("").trim()
}

// Lets time pass until the view's next timer, and returns how long that was.
pub fn Learner.wait_a_beat(edit self) -> Duration {
  wait = @session.next_timeout() else panic("the marker has stopped")
  @session.advance(wait)
  _ = @screen()
  wait
}

// Watches one pass, and returns each beat's letters and the milliseconds that it was marked for.
pub fn Learner.watch_pass(edit self) -> Text {
  while @marked_letters() is none { _ = @wait_a_beat() }
  var seen = List<Text>()
  while @marked_letters() is some(letters) { seen.push("{letters}:{@wait_a_beat().ms()}") }
  seen.join(" ")
}

pub fn Learner.wait_for_marker_on(edit self, letters: Str) {
  while @marked_letters() != letters { _ = @wait_a_beat() }
}

pub fn Learner.wait_until_shown(edit self, text: Str) {
  while not @screen().contains(text) { _ = @wait_a_beat() }
}

pub fn Learner.play_to_end(edit self) { @wait_until_shown("That's the whole phrase") }

// Practices the selected phrase with no keys, and returns the list.
pub fn Learner.practice_cleanly(edit self) -> Text {
  _ = @press("\r")
  @play_to_end()
  @press(escape)
}

// Opens the editor on a row, and types `line` in place of what's there.
pub fn Learner.retype(edit self, row: Size, line: Str) {
  _ = @press(up.repeat(@state.selected) + down.repeat(row))
  _ = @press("e" + "\x7f".repeat(@state.entries[row].text.char_count()) + line)
}

pub fn Learner.correct(edit self, row: Size, line: Str) -> Text {
  @retype(row, line)
  @press("\r")
}
