// What the list shows.
import system { FakeDisk }
import ./helpers { Learner, down, noon_on, ward, yes }

with Fs, Disk, FileInfo, FileControl = FakeDisk.new(), Clock = helpers.stopped_clock()

test "the list shows each phrase, and draws the selected one" {
  var learner = Learner.new(ward)
  screen = learner.screen()
  expect screen.contains("はい1  Yes") and not screen.contains("On the ward")
  expect screen.contains("o    na   ka   ga   i    ta   i    de   su   ka")
  expect learner.press(down + down).contains("ha   i")
}

test "an empty book says so" {
  var learner = Learner.new("")
  expect learner.screen().contains("no phrases yet")
}

test "a line with a mistake says what's wrong" {
  var learner = Learner.new(ward)
  expect learner.press(down).contains("熱 isn't kana")
}

test "a mistake that can't be seen is named by its code" {
  (line, code) = each(("は\u{200b}い", "U+200B"), ("はい￣", "U+0304"), ("か゛ん", "U+3099"))
  var learner = Learner.new(line)
  expect learner.screen().contains(code)
}

test "a shared record is due once, and a refused or deleted line's isn't due" {
  var learner = Learner.with_records("あ = one\n　あ　= two\nい\nう\nえ\nお熱\nか", [
    "あ = tempo 200, gap 1, due 2027-01-08",
    "い = tempo 60, stumbled 1",
    "う = tempo 480, gap 4, due 2026-01-08",
    "え = tempo 240, gap 32, due 2027-02-09",
    "お熱 = tempo 200, stumbled 1",
    "ん = tempo 200, stumbled 1",
  ])

  expect learner.screen().contains("3 are due")
  expect ["one", "two", "い", "う", "え", "お", "か"].map(text => learner.row(text)) == [
    "due 200 あ one",
    "due 200 あ two",
    "stumbled 60 い",
    "due 480 う",
    "in 32 days 240 え",
    "mistake お熱",
    "new か",
  ]
}

test "a long row doesn't hide its status or tempo" {
  kana = "あいうえお ".repeat(40).trim()
  var learner = Learner.with_records("{kana} = {"long ".repeat(40)}", [
    "{kana} = tempo 240, gap 16, due 2027-01-20",
  ])

  learner.session.resize((each(24, 40, 80), 24))
  expect learner.screen().contains("in 12 days 240")
}

test "the list moves on to the next day by itself" {
  var learner = Learner.with_records(yes, ["{yes} = tempo 200, gap 1, due 2027-01-09"])
  expect learner.screen().contains("0 are due")
  Clock.ms = noon_on(9)
  expect learner.wait_a_beat() <= 1s
  expect learner.screen().contains("1 is due") and learner.row(yes) == "due 200 {yes}"
}
