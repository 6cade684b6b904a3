// A Session runs the view with no terminal.
import io
import system { FakeDisk }

with Fs, Disk, FileInfo, FileControl = FakeDisk.new()

const down = "\x1b[B"

const ward = """
  # On the ward
  おなか+が いたい2+ですか = Does your stomach hurt?
  お熱 = a mistake
  はい1 = Yes

  """

type Learner { state: App, session: ui.Session }

fn Learner.new(contents: Str) -> Learner {
  io.save("book", contents)
  Learner { state: App { entries: book.load("book") }, session: ui.Session.new((80, 24)) }
}

fn Learner.screen(edit self) -> Text {
  edit state = @state
  @session.render((edit provider) => with ui.View = edit provider { show(edit state) }).text()
}

fn Learner.press(edit self, keys: Str) -> Text {
  @session.send_keys(keys)
  @screen()
}

test "the list shows each phrase, and draws the selected one" {
  var learner = Learner.new(ward)
  screen = learner.screen()
  expect screen.contains("はい1  Yes") and not screen.contains("On the ward")
  expect screen.contains("o    na   ka   ga   i    ta   i    de   su   ka")
  expect learner.press(down + down).contains("ha   i")
}

test "a line with a mistake says what's wrong" {
  var learner = Learner.new(ward)
  expect learner.press(down).contains("熱 isn't kana")
}

test "an empty book says so" {
  var learner = Learner.new("")
  expect learner.screen().contains("no phrases yet")
}
