// What becomes of a record when its line is corrected with `e`.
import io
import system { FakeDisk }
import ../book
import ../record_file
import ./helpers {
  Learner, down, escape, mend_records, noon_on, records, spoil_records, stomach, two_phrases, up,
  write_files, write_two_records, yes, yes_record,
}

with Fs, Disk, FileInfo, FileControl = FakeDisk.new(), Clock = helpers.stopped_clock()

// What the list shows has to be the same after a restart.
fn Learner.maybe_restart(edit self) {
  if each(false, true) {
    row = @state.selected
    self = Learner.start()
    _ = @press(down.repeat(row))
  }
}

// The record moves.

test "a corrected phrase keeps its tempo, gap and due date" {
  var learner = Learner.with_two_records()
  _ = learner.correct(0, "はい1 = Yes")
  learner.maybe_restart()
  expect learner.row("Yes") == "in 4 days 320 はい1 Yes"
  expect records() == "{stomach} = tempo 240, stumbled 1\nはい1 = {yes_record}\n"
  Clock.ms = noon_on(12)
  expect learner.press("\r").contains("320 beats a minute")
  learner.play_to_end()
  _ = learner.press(escape)
  expect learner.row("Yes") == "in 16 days 360 はい1 Yes"
  expect io.list_names(".") == ["book", "book.progress"]
}

test "a record follows a correction that's undone, and leaves none behind" {
  var learner = Learner.with_two_records()
  _ = learner.correct(0, "はい1 = Yes")
  _ = learner.correct(0, "{yes} = Yes")
  expect learner.row("Yes") == "in 4 days 320 {yes} Yes"
  _ = learner.press("aはい1\r")
  expect learner.row("はい1") == "new はい1"
}

test "a corrected phrase is still stumbled, and its marks follow their kana" {
  (marked, line, marks) = each(
    (1, "おなか+が いたい2+です+か", List.filled(1, true) + [false]),
    (2, `きょ\う+は おなか+が いた\い+です+か`, List.filled(2, false) + [true]),
  )

  var learner = Learner.with_two_records(marked)
  _ = learner.correct(1, line)
  learner.maybe_restart()
  expect learner.row(line) == "stumbled 240 {line}" and learner.marks() == marks
  expect learner.screen().contains("1 is due")
}

test "a corrected phrase that has lost its marks is stumbled until a clean practice" {
  head = `あたま\+が いた\い+です+か`
  var learner = Learner.with_two_records()
  _ = learner.correct(1, head)
  learner.maybe_restart()
  expect learner.row(head) == "stumbled 240 {head}" and learner.marks() == [false, false]
  expect learner.press("r").contains("last 1 of 2 chunks")
  learner.play_to_end()
  _ = learner.press(escape)
  expect learner.row(head) == "in 1 day 240 {head}"
}

test "the record that moves is the one that another prompter has saved meanwhile" {
  var editing = if each(false, true) {
    Learner.new(two_phrases)
  } else {
    Learner.with_two_records()
  }

  editing.retype(0, "はい1 = Yes")
  var other = Learner.start()
  _ = other.press("\r" + up.repeat(20) + " " + escape)
  _ = editing.press("\r")
  expect editing.row("Yes") == "stumbled 480 はい1 Yes" and not records().contains(yes)
}

test "a refused line's record moves when its mistake is corrected" {
  var learner = Learner.with_records("ねつ2は", ["ねつ2は = {yes_record}"])
  _ = learner.correct(0, "ねつ2+は")
  expect learner.row("ねつ") == "in 4 days 320 ねつ2+は"
}

// No record moves.

test "an edit that's canceled, refused, not saved or only of the meaning changes no record" {
  var learner = Learner.with_two_records()
  before = records()
  learner.retype(0, "はい1 = Yes")
  _ = learner.press(escape)
  expect learner.correct(0, "はい1です").contains("Spell out a spoken number")
  _ = learner.press(escape)
  Fs.failing_changes = [0]
  expect learner.correct(0, "はい1 = Yes").contains("Not saved")
  _ = learner.press(escape)
  _ = learner.correct(0, "{yes}　= All right")
  expect learner.row(yes) == "in 4 days 320 {yes} All right" and records() == before
}

test "a phrase that's changed with another editor is new, and its record stays behind" {
  write_two_records()
  before = records()
  var learner = Learner.new("はい1 = Yes\n{stomach}\n")
  expect learner.row("Yes") == "new はい1 Yes" and records() == before
  _ = learner.correct(0, "{yes} = Yes")
  expect learner.row("Yes") == "in 4 days 320 {yes} Yes" and records() == before
}

test "a new phrase stays new when it's corrected, and no file of records is made" {
  var learner = Learner.new(two_phrases)
  _ = learner.correct(0, "はい1 = Yes")
  expect learner.row("Yes") == "new はい1 Yes" and not io.exists("book.progress")
}

// Another line has one of the kana parts.

test "a stumble stays due on a line that still has the old kana part" {
  var learner = Learner.with_records("{stomach} = one\n", ["{stomach} = tempo 240, stumbled 1"])
  learner.retype(0, "おなか+が = one")
  is_still_there = each(false, true)
  io.save("book", "{stomach} = two\n" + if is_still_there { io.read_text("book") } else { "" })
  expect learner.press("\r").contains("2 are due")
  expect learner.row("one") == "stumbled 240 おなか+が one"
  expect learner.row("two") == "stumbled 240 {stomach} two"
}

test "a phrase that's changed into another by mistake, and back, leaves both records" {
  var learner = Learner.with_two_records()
  expect learner.correct(0, "{stomach} = Yes").contains("1 is due")
  expect learner.row("Yes") == "stumbled 240 {stomach} Yes"
  _ = learner.correct(0, "{yes} = Yes")
  expect learner.row("おなか") == "stumbled 240 {stomach}"
  expect learner.row("Yes") == "in 4 days 320 {yes} Yes"
}

test "a stumbled line that's changed into another shares its record, and gets its own back" {
  var learner = Learner.with_two_records()
  before = records()
  _ = learner.correct(1, "{yes} = oops")
  learner.maybe_restart()
  expect learner.row("Yes") == "in 4 days 320 {yes} Yes"
  expect learner.row("oops") == "in 4 days 320 {yes} oops"
    and learner.screen().contains("0 are due")
  _ = learner.correct(1, stomach)
  expect learner.row(stomach) == "stumbled 240 {stomach}" and learner.marks() == [true, false]
  expect records().lines() == before.lines()
}

test "correcting one of two lines that share a record leaves each with it" {
  var learner = Learner.with_records("{two_phrases}{yes} = Here\n", ["{yes} = {yes_record}"])
  _ = learner.correct(0, "はい1 = Yes")
  learner.maybe_restart()
  expect learner.row("Yes") == "in 4 days 320 はい1 Yes"
  expect learner.row("Here") == "in 4 days 320 {yes} Here"
  expect records() == "{yes} = {yes_record}\nはい1 = {yes_record}\n"
}

// The first line is あ. Other lines may have あ or い, and either may have any kind of record.
fn write_any_sharing() {
  others = each("", "あ\n", "い\n", "い\nあ\n")
  write_files("あ\n{others}", [
    "あ = {each("???", "tempo 240, stumbled 1", "tempo 260, gap 2, due 2027-01-09")}",
    "い = {each("???", "tempo 300, stumbled", yes_record)}",
  ])
}

fn expect_other_lines_to_keep(before: record_file.Records) {
  after = record_file.load("book")
  for other in book.load("book")[1..] {
    if before.get(other.text) is some(had) { expect after.get(other.text) == had }
  }
}

test "no correction, nor undoing it, changes a record that another line has" {
  write_any_sharing()
  var learner = Learner.start()
  for kana in ["い", "あ"] {
    before = record_file.load("book")
    _ = learner.correct(0, kana)
    expect_other_lines_to_keep(before)
  }
}

// The records can't be read or saved.

test "an edit is saved in the book even if the records can't be read" {
  Fs.files["book.progress"] = [0x82, 0xcd]
  var learner = Learner.new(two_phrases)
  screen = learner.correct(0, "はい1 = Yes")
  expect screen.contains("Phrases") and screen.contains("The records can't be read")
  expect io.read_text("book") == "はい1 = Yes\n{stomach}\n"
  expect Fs.files["book.progress"] == [0x82, 0xcd]
}

test "a record that can't be moved stays as it was, and the list says why" {
  var learner = Learner.with_two_records()
  before = records()
  Fs.free_bytes = two_phrases.size + 10  // There's room for the book, but not for the records.
  expect learner.correct(0, "はい1 = Yes").contains("The records can't be saved")
  expect io.read_text("book") == "はい1 = Yes\n{stomach}\n" and records() == before
  expect learner.row("Yes") == "new はい1 Yes"
}

test "a stumble that can't be moved stays due, and is saved with the next record" {
  var learner = Learner.with_two_records(2)
  Fs.free_bytes = two_phrases.size + 10
  screen = learner.correct(1, `いた\い+です+か`)
  expect screen.contains("The records can't be saved") and screen.contains("1 is due")
  expect learner.row("いた") == "stumbled 240 いた\\い+です+か" and learner.marks() == [true]
  Fs.free_bytes = 1_000_000
  expect not learner.press(up + "\r" + escape).contains("can't be saved")
  learner = Learner.start()
  expect learner.row("いた") == "stumbled 240 いた\\い+です+か"
}

test "a stumble that couldn't be saved follows its phrase's correction" {
  var learner = if each(false, true) {
    Learner.new(two_phrases)
  } else {
    Learner.with_two_records()
  }

  Fs.free_bytes = 0
  _ = learner.press("\r" + up.repeat(20) + " " + escape)
  Fs.free_bytes = 1_000_000
  Fs.denied = each([], ["book.progress"])
  _ = learner.correct(0, "はい1 = Yes")
  expect learner.row("Yes") == "stumbled 480 はい1 Yes" and learner.marks() == [true]
  was_moved = Fs.denied.is_empty()
  Fs.denied = []
  learner.state.progress.retry_stumbles("book")
  expect records().contains("はい1 = tempo 480, stumbled 1\n")
  expect not records().contains(if was_moved { yes } else { "{yes} = tempo 480" })
}

test "a stumbled line that's corrected while the records are unreadable harms no other's record" {
  write_any_sharing()
  before = record_file.load("book")
  spoil_records()
  var learner = Learner.start()
  _ = learner.press("\r " + escape)
  _ = learner.correct(0, "い")
  mend_records()
  learner.state.progress.retry_stumbles("book")

  after = record_file.load("book")
  others = book.load("book")[1..].map(other => other.text)
  if before.get("い") is some(had) and not others.is_empty() {
    expect after.get("い") == had and after.get("あ")?.standing is some(:stumbled(_))
  } else {
    expect after.get("い")?.standing is some(:stumbled(_))
    expect after.get("い")?.tempo == (before.get("い")?.tempo else 160)
  }
}
