import io
import system { FakeDisk }
import ./view_tests/helpers { Learner, down, escape, noon_on, up, ward, yes }

with Fs, Disk, FileInfo, FileControl = FakeDisk.new(), Clock = helpers.stopped_clock()

test "the list shows each phrase, and draws the selected one" {
  var learner = Learner.new(ward)
  screen = learner.screen()
  expect screen.contains("はい1  Yes") and not screen.contains("On the ward")
  expect screen.contains("o    na   ka   ga   i    ta   i    de   su   ka")
  expect learner.press(down + down).contains("ha   i")
}

test "a line with a mistake says what's wrong" {
  var learner = Learner.new(ward)
  expect learner.press(down).contains("熱 isn't kana")
}

test "a mistake that can't be seen is named by its code" {
  (line, code) = each(("は\u{200b}い", "U+200B"), ("はい￣", "U+0304"), ("か゛ん", "U+3099"))
  var learner = Learner.new(line)
  expect learner.screen().contains(code)
}

test "an empty book says so" {
  var learner = Learner.new("")
  expect learner.screen().contains("no phrases yet")
}

test "a shared record is due once, and a refused or deleted line's isn't due" {
  var learner = Learner.with_records("あ = one\n　あ　= two\nい\nう\nえ\nお熱\nか", [
    "あ = tempo 200, gap 1, due 2027-01-08",
    "い = tempo 60, stumbled 1",
    "う = tempo 480, gap 4, due 2026-01-08",
    "え = tempo 240, gap 32, due 2027-02-09",
    "お熱 = tempo 200, stumbled 1",
    "ん = tempo 200, stumbled 1",
  ])

  expect learner.screen().contains("3 are due")
  expect ["one", "two", "い", "う", "え", "お", "か"].map(text => learner.row(text)) == [
    "due 200 あ one",
    "due 200 あ two",
    "stumbled 60 い",
    "due 480 う",
    "in 32 days 240 え",
    "mistake お熱",
    "new か",
  ]
}

test "a long row doesn't hide its status or tempo" {
  kana = "あいうえお ".repeat(40).trim()
  var learner = Learner.with_records("{kana} = {"long ".repeat(40)}", [
    "{kana} = tempo 240, gap 16, due 2027-01-20",
  ])

  learner.session.resize((each(24, 40, 80), 24))
  expect learner.screen().contains("in 12 days 240")
}

test "the list moves on to the next day by itself" {
  var learner = Learner.with_records(yes, ["{yes} = tempo 200, gap 1, due 2027-01-09"])
  expect learner.screen().contains("0 are due")
  Clock.ms = noon_on(9)
  expect learner.wait_a_beat() <= 1s
  expect learner.screen().contains("1 is due") and learner.row(yes) == "due 200 {yes}"
}

// Every phrase has two chunks, and its meaning is its line's number.
fn Learner.with_twelve_lines() -> Learner {
  starts = ["あ", "い", "う", "え", "お", "熱", "い", "か", "き", "く", "け", "こ"]
  lines = List.filled_by(12, at => "{starts[at]}ん ございます = line {at + 1}.")
  Learner.with_records(lines.join("\n"), [
    "いん ございます = tempo 200, gap 1, due 2027-01-08",
    "うん ございます = tempo 200, stumbled 1",
    "えん ございます = tempo 200, gap 2, due 2027-01-05",
    "おん ございます = tempo 200, gap 2, due 2027-01-09",
  ])
}

test "a review goes through the stumbled, the due and five new, and says how it went" {
  var learner = Learner.with_twelve_lines()
  before = io.read("book")
  expect learner.screen().contains("3 are due")
  var screen = learner.press("r")
  for at, line in [3, 4, 2, 1, 8, 9, 10, 11] {
    expect screen.contains("line {line}.") and screen.contains("{at + 1} of 8")
    expect screen.contains(if line is 4 | 2 { "whole phrase (1/2)" } else { "last 1 of 2 chunks" })
    if line == 4 { _ = learner.press(" ") }
    if line == 2 {
      for _ in 0..2 {
        expect learner.watch_pass() == "i:300 n:300 go:300 za:300 i:300 ma:300 su:300"
      }

      expect learner.screen().contains("That's the whole phrase")
    }

    learner.play_to_end()
    screen = learner.press("\r")
  }

  expect screen.contains("8 reached their end, and 1 is still due") and io.read("book") == before
  expect learner.row("line 4.").starts_with("stumbled 200")
  expect learner.row("line 7.").starts_with("in 2 days 240")
  expect learner.row("line 12.").starts_with("new")
}

test "Esc ends a review, and the next practice isn't part of it" {
  var learner = Learner.with_twelve_lines()
  _ = learner.press("r")
  learner.play_to_end()
  _ = learner.press("\r")
  is_finished = each(false, true)
  if is_finished { learner.play_to_end() }
  expect learner.press(escape).contains(
    if is_finished {
      "2 reached their end, and 1 is still due"
    } else {
      "1 reached its end, and 2 are still due"
    }
  )

  screen = learner.press("\r")
  expect screen.contains("line 4.") and screen.contains("last 1 of 2 chunks")
  expect not screen.contains("of 8") and not learner.press(escape).contains("reached")
}

test "with nothing to review, r says so, with the next due date if there is one" {
  var learner = Learner.with_records(each("", "お熱"), ["{yes} = tempo 240, gap 4, due 2027-01-12"])
  expect learner.press("r").contains("There's nothing to review.")
  expect learner.press("a{yes}\rr").contains("nothing is due until 2027-01-12")
  Clock.ms = noon_on(12)
  _ = learner.wait_a_beat()
  expect not learner.screen().contains("nothing") and learner.press("r").contains("1 of 1")
}

// What README.md's rules say of one phrase. Days are counted from the test's first.
type Remembered { tempo: Int, gap: Int = 0, due: Int = 0, is_stumbled: Bool = false }

type Visit {
  row: u8,
  days_later: u8,
  ups: u8,
  is_stumbled: Bool,
  is_finished: Bool,
  restarts: Bool,
  // The kana part that the line is corrected to after the practice.
  respelling: u8?,
}

type Visits = List<Visit> where it.size <= 12

fn expected_row(remembered: Remembered?, day: Int) -> Text {
  had = remembered else return "new"
  if had.is_stumbled { return "stumbled {had.tempo}" }
  if had.due <= day { return "due {had.tempo}" }
  if had.due == day + 1 { "in 1 day {had.tempo}" } else { "in {had.due - day} days {had.tempo}" }
}

// `listed` has the book's kana parts after the edit.
fn correct_model(edit model: Map<Text, Remembered>, from: Str, to: Str, listed: [Text]) {
  had = copy model.get(from) else return
  is_still_listed = listed.any(kana => kana == from)
  has_joined_another = listed.count(kana => kana == to) > 1
  if edit model.get(to) is some(other) {
    if had.is_stumbled and not (is_still_listed or has_joined_another) { other.is_stumbled = true }
    return
  }

  model[to] = had
  if not is_still_listed { _ = model.swap_remove(from) }
}

test "over any days of practice and corrections, the list agrees with a plain model" (
  visits: Visits,
) {
  var kana_parts: List<Text> = ["あ", "い", "あ"]
  meanings = ["first", "second", "third"]
  var learner = Learner.new("あ = first\nい = second\nあ = third")
  var model = Map<Text, Remembered>(), day = 0, new_tempo = 160
  for visit in visits {
    day += [0, 0, 1, 2, 40][visit.days_later % 5]
    Clock.ms = noon_on(8) + day * 24h.ms()
    if visit.restarts { (learner, new_tempo) = (Learner.start(), 160) }
    kana = copy kana_parts[visit.row % 3]
    _ = learner.press(up + up + down.repeat(visit.row % 3) + "\r" + up.repeat(visit.ups % 8))
    if visit.is_stumbled { _ = learner.press(" ") }
    if visit.is_finished { learner.play_to_end() }
    _ = learner.press(escape)

    is_new = not model.has(kana)
    var now = model.get(kana) else Remembered { tempo: new_tempo }
    now.tempo = min(now.tempo + 20 * Int(visit.ups % 8), 480)
    if is_new { new_tempo = now.tempo }
    if visit.is_stumbled {
      now.is_stumbled = true
    } else if visit.is_finished and (is_new or now.is_stumbled or now.due <= day) {
      now.gap = if is_new or now.is_stumbled { 1 } else { min(now.gap * 2, 32) }
      now.due = day + now.gap
      if not now.is_stumbled and now.tempo < 400 { now.tempo = min(now.tempo + 40, 400) }
      now.is_stumbled = false
    }

    if not is_new or visit.is_stumbled or visit.is_finished { model[kana] = now }
    if visit.respelling is some(pick) {
      respelled = ["あ", "い", "あ1", "い1", "う"][pick % 5]
      _ = learner.correct(visit.row % 3, "{respelled} = {meanings[visit.row % 3]}")
      kana_parts[visit.row % 3] = respelled
      correct_model(edit model, kana, respelled, kana_parts)
    }

    for at, meaning in meanings {
      status = expected_row(model.get(kana_parts[at]), day)
      expect learner.row(meaning) == "{status} {kana_parts[at]} {meaning}"
    }

    due_count =
      model.count((part, had) => kana_parts.has(part) and (had.is_stumbled or had.due <= day))
    expect learner.screen().contains(["0 are due", "1 is due", "2 are due", "3 are due"][due_count])
  }
}
