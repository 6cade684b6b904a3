// Adding, editing and deleting phrases, and what that does to the book.
import io
import system { FakeDisk }
import ../book
import ./helpers {
  Learner, down, escape, has_changed, left, records, right, stomach, two_phrases, up, ward,
}

with Fs, Disk, FileInfo, FileControl = FakeDisk.new(), Clock = helpers.stopped_clock()

// Drafts.

test "a phrase is drawn as it's typed, and Enter saves and selects it" {
  var learner = Learner.new(ward)
  expect learner.press("aねつ2+は").contains("ne  tsu   wa")
  screen = learner.press(" = a quick fever \r")
  expect screen.contains("Phrases") and screen.contains("ne  tsu   wa")
  expect io.read_text("book") == "{ward}ねつ2+は = a quick fever\n"
}

test "hello ends in wa in the editor, the list, the practice and the question before deleting" {
  var learner = Learner.new("")
  letters = "ko   n    ni  chi   wa"
  expect learner.press("aこんにちは").contains(letters)
  expect learner.press("\r").contains(letters) and io.read_text("book") == "こんにちは\n"
  _ = learner.press("\r")
  expect learner.watch_pass() == "ko:375 n:375 ni:375 chi:375 wa:375"
  _ = learner.press(escape)
  screen = learner.press("d")
  expect screen.contains("Delete this phrase?") and screen.contains(letters)
}

test "a paste of several lines is saved as one phrase" {
  var learner = Learner.new("いいえ\n")
  _ = learner.press("a\x1b[200~はい = Yes{each("\n", "\r\n", "\r")}please\x1b[201~\r")
  expect io.read_text("book") == "いいえ\nはい = Yes please\n"
}

test "a line with a mistake can be corrected in place" {
  var learner = Learner.new("お熱\nはい\n")
  _ = learner.press("e\x7fねつ2\r")
  expect io.read_text("book") == "おねつ2\nはい\n"
}

test "a draft that can't be saved stays on the screen for another try" {
  var learner = Learner.new("")
  Fs.free_bytes = 0
  screen = learner.press("aはい\r")
  expect screen.contains("Not saved") and screen.contains("ha   i")
  Fs.free_bytes = 1_000_000
  expect not learner.press("\r").contains("Not saved") and io.read_text("book") == "はい\n"
}

// Mistakes that are refused.

test "a draft with a mistake isn't saved, and Esc drops it" {
  var learner = Learner.new(ward)
  expect learner.press("aょ\r").contains("A small ょ must come")
  expect learner.press(escape).contains("Phrases") and io.read_text("book") == ward
}

test "a draft with a number that may be spoken stays open" {
  var learner = Learner.new(ward)
  draft = each("いちにち3かい", "しょくご２じょう", "いちにち3ｶｲ", "ねつ2は", "3かい", "ごご3じ")
  screen = learner.press("a{draft}\r")
  expect screen.contains("Type a phrase") and screen.contains("Spell out a spoken number")
  expect io.read_text("book") == ward
}

test "a number can be spelled out, and one in the meaning doesn't matter" {
  var learner = Learner.new("")
  line = "いちにち さんかい = {each("3 times a day", "3かい", "01")}"
  expect learner.press("a{line}\r").contains("i   chi   ni  chi   sa   n    ka   i")
  expect io.read_text("book") == "{line}\n"
}

test "a saved line with a number that may be spoken is kept, and listed with its reason" {
  saved = "いちにち3かい = Three times a day\nはい1\n"
  var learner = Learner.new(saved)
  screen = learner.screen()
  expect screen.contains("いちにち3かい  Three times a day")
  expect screen.contains("Spell out a spoken number")
  expect learner.press("\r") == screen
  _ = learner.press("aおだいじに\r")
  expect io.read_text("book") == "{saved}おだいじに\n"
}

test "two entries with no space can't be saved, and a saved line that has them is kept" {
  line = each("おなか⓪いたい②", "おはよう[0]ございます[4]")
  var learner = Learner.new(line)
  expect learner.row(line) == "mistake {line}"
  screen = learner.press("a{line}\r")
  expect screen.contains("Type a phrase") and screen.contains("put a space between the words")
  _ = learner.press(escape)
  _ = learner.press("aはい\r")
  expect io.read_text("book") == "{line}\nはい\n"
}

// No phrase is lost.

test "a phrase is deleted only after y" {
  var learner = Learner.new("はい\nいいえ\n")
  _ = learner.press(down + "d\r")
  _ = learner.press(escape)
  expect io.read_text("book") == "はい\nいいえ\n"
  _ = learner.press("dy")
  expect io.read_text("book") == "はい\n"
  expect learner.press("dy").contains("no phrases yet")
}

test "a deletion that can't be saved stays on the screen for another try" {
  var learner = Learner.with_two_records()
  before = records()
  _ = learner.press("d")
  spoiled = concat([two_phrases]) + [0xff]
  io.save("book", spoiled)
  screen = learner.press("y")
  expect screen.contains("Delete this phrase?") and screen.contains("Not saved")
  expect io.read("book") == spoiled
  io.save("book", two_phrases)
  expect learner.press("y").contains("Phrases")
  expect io.read_text("book") == "{stomach}\n" and records() == before
}

test "no keys, at any size of screen, leave the list different from the file" (
  choices: List<u8>,
  columns: u8,
  rows: u8,
) {
  var learner = Learner.new(ward)
  learner.session.resize((columns % 100, rows % 30))
  keys = ["\r", " ", escape, up, down, left, right, "a", "e", "d", "y", "r", "きょ", "\x7f"]
  for choice in choices.first_items(40) {
    _ = learner.press(keys[choice % keys.size])
    if learner.session.next_timeout() is not none { _ = learner.wait_a_beat() }
  }

  expect learner.state.entries == book.load("book")
}

type Chore =
  | add
  | reword
  | delete
  | cancel_edit
  | cancel_delete
  | practice
  | add_from_outside
  | reword_during_outside_add

type Chores = List<(Chore, u8)> where it.size <= 10

test "the file loses only the phrases that were deleted or edited" (chores: Chores) {
  var lines: List<Text> = ["# Ward", "はい = yes", "", "いいえ = no", "え = eh"]
  var learner = Learner.new(lines.join("\n"))
  for turn, (chore, pick) in chores {
    listed = learner.state.entries.map(entry => entry.text)
    if listed.is_empty() { break }
    row = pick % listed.size
    at = lines.find(listed[row]) else panic("every listed phrase is in the file")
    _ = learner.press(up.repeat(learner.state.selected) + down.repeat(row))
    if chore is not :add | :delete | :cancel_delete | :add_from_outside
        and listed.size != book.load("book").size {
      expect learner.press(if chore is :practice { "\r" } else { "e" }).contains(has_changed)
    }

    match chore {
      :add => {
        _ = learner.press("aあ = {turn}\r")
        lines.push("あ = {turn}")
      }
      :reword => {
        _ = learner.press("e!\r")
        lines[at].add("!")
      }
      :delete => {
        _ = learner.press("dy")
        _ = lines.remove(at)
      }
      :cancel_edit => _ = learner.press("e!" + escape)
      :cancel_delete => _ = learner.press("d\r" + escape)
      :practice => _ = learner.press("\rdy" + escape)
      :add_from_outside => {
        io.save("book", "い = {turn}\n" + io.read_text("book"))
        lines.insert(0, "い = {turn}")
      }
      :reword_during_outside_add => {
        _ = learner.press("e!")
        io.save("book", "い = {turn}\n" + io.read_text("book"))
        _ = learner.press("\r")
        lines[at].add("!")
        lines.insert(0, "い = {turn}")
      }
    }

    expect io.read_text("book").lines().map(line => copy line) == lines
  }
}
