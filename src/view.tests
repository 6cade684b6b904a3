import io
import system { FakeDisk }
import ./record_file
import ./view_tests/helpers {
  Learner, down, escape, left, mend_records, noon_on, records, right, spoil_records, stomach,
  take_care, three_phrases, up, ward, write_two_records, yes, yes_record,
}

with Fs, Disk, FileInfo, FileControl = FakeDisk.new(), Clock = helpers.stopped_clock()

test "the list shows each phrase, and draws the selected one" {
  var learner = Learner.new(ward)
  screen = learner.screen()
  expect screen.contains("はい1  Yes") and not screen.contains("On the ward")
  expect screen.contains("o    na   ka   ga   i    ta   i    de   su   ka")
  expect learner.press(down + down).contains("ha   i")
}

test "a line with a mistake says what's wrong" {
  var learner = Learner.new(ward)
  expect learner.press(down).contains("熱 isn't kana")
}

test "a mistake that can't be seen is named by its code" {
  (line, code) = each(("は\u{200b}い", "U+200B"), ("はい￣", "U+0304"), ("か゛ん", "U+3099"))
  var learner = Learner.new(line)
  expect learner.screen().contains(code)
}

test "an empty book says so" {
  var learner = Learner.new("")
  expect learner.screen().contains("no phrases yet")
}

test "a practice is saved at its end, and judged afresh when it's left" {
  var learner = Learner.new(stomach)
  _ = learner.press("\r")
  learner.play_to_end()
  expect records() == "{stomach} = tempo 200, gap 1, due 2027-01-09\n"
  (keys, saved) = each(
    ("", "tempo 200, gap 1, due 2027-01-09"),
    (up, "tempo 220, gap 1, due 2027-01-09"),
    (right, "tempo 200, gap 1, due 2027-01-09"),
    (" ", "tempo 160, stumbled 2"),
  )

  _ = learner.press(keys + escape)
  expect records() == "{stomach} = {saved}\n" and io.read_text("book") == stomach
}

test "a practice that reaches its end twice counts once" {
  var learner = Learner.with_records(stomach, ["{stomach} = tempo 200, gap 2, due 2027-01-08"])
  _ = learner.press("\r")
  learner.play_to_end()
  _ = learner.press(right)
  learner.play_to_end()
  _ = learner.press("\r")
  expect records() == "{stomach} = tempo 240, gap 4, due 2027-01-12\n"
}

test "a phrase starts at its record's tempo, and a new one at the last new one's" {
  var learner =
    Learner.with_records(three_phrases, ["{stomach} = tempo 320, gap 4, due 2027-01-11"])
  _ = learner.press("\r" + up + up + escape)
  expect learner.press(down + "\r").contains("320 beats a minute")
  _ = learner.press(down + escape)
  expect learner.press(down + "\r").contains("200 beats a minute")
  expect records() == "{stomach} = tempo 300, gap 4, due 2027-01-11\n"
}

test "a practice that runs past midnight is judged by the day that it began on" {
  (due, saved) = each(
    ("2027-01-08", "tempo 240, gap 2, due 2027-01-10"),
    ("2027-01-09", "tempo 200, gap 1, due 2027-01-09"),
  )

  var learner = Learner.with_records(yes, ["{yes} = tempo 200, gap 1, due {due}"])
  _ = learner.press("\r")
  Clock.ms = noon_on(9)
  learner.play_to_end()
  _ = learner.press(escape)
  expect records() == "{yes} = {saved}\n"
}

test "two prompters keep each other's records, and a line that neither understands" {
  var first = Learner.with_records(three_phrases, ["???"]), second = Learner.start()
  _ = second.press(down + down + "\r")
  _ = first.practice_cleanly()
  second.play_to_end()
  learned = "tempo 200, gap 1, due 2027-01-09"
  expect records() == "???\n{yes} = {learned}\n{take_care} = {learned}\n"
}

test "for the same phrase, the later save wins" {
  var stumbling = Learner.new(yes), clean = Learner.start()
  _ = stumbling.press("\r ")
  _ = clean.press("\r")
  is_clean_later = each(false, true)
  if is_clean_later { _ = stumbling.press(escape) }
  clean.play_to_end()
  _ = clean.press(escape)
  if not is_clean_later { _ = stumbling.press(escape) }
  expect records().contains(if is_clean_later { "200, gap 1" } else { "160, stumbled 1" })
}

test "leaving a phrase doesn't clear a stumble that another prompter has saved meanwhile" {
  var first = Learner.with_records(yes, ["{yes} = tempo 400, gap 2, due 2027-01-08"])
  var second = Learner.start()
  _ = first.press("\r")
  if each(false, true) { first.play_to_end() }
  _ = second.press("\r " + escape)
  _ = first.press(up + escape)
  expect records() == "{yes} = tempo 420, stumbled 1\n"
}

test "a phrase that another prompter has practiced is no longer due in this one" {
  var first = Learner.with_records(yes, ["{yes} = tempo 200, gap 2, due 2027-01-08"])
  var second = Learner.start()
  _ = second.screen()
  _ = first.practice_cleanly()
  Clock.ms = noon_on(9)
  _ = second.practice_cleanly()
  expect records() == "{yes} = tempo 240, gap 4, due 2027-01-12\n"
}

test "a save that fails is shown, and tried again when the phrase is left" {
  var learner = Learner.with_records(yes, ["???"])
  Fs.free_bytes = 0
  _ = learner.press("\r")
  learner.play_to_end()
  expect learner.screen().contains("can't be saved") and records() == "???"
  Fs.free_bytes = 1_000_000
  expect not learner.press(escape).contains("can't be saved")
  expect records() == "???\n{yes} = tempo 200, gap 1, due 2027-01-09\n"
}

test "a clean practice is listed, also after a restart, and a second that day changes nothing" {
  var learner = Learner.new(three_phrases)
  expect learner.screen().contains("0 are due") and learner.row(yes) == "new {yes} Yes"
  expect learner.row(stomach) == "new {stomach}" and learner.row(take_care) == "new {take_care}"
  _ = learner.press(down)
  _ = learner.practice_cleanly()
  expect learner.row(stomach) == "in 1 day 200 {stomach}"
  learner = Learner.start()
  expect learner.row(stomach) == "in 1 day 200 {stomach}"
  screen = learner.press(down + "\r")
  expect screen.contains("200 beats a minute") and screen.contains("last 1 of 2 chunks")
  learner.play_to_end()
  _ = learner.press(escape)
  expect learner.row(stomach) == "in 1 day 200 {stomach}" and io.read_text("book") == three_phrases
}

test "a shared record is due once, and a refused or deleted line's isn't due" {
  var learner = Learner.with_records("あ = one\n　あ　= two\nい\nう\nえ\nお熱\nか", [
    "あ = tempo 200, gap 1, due 2027-01-08",
    "い = tempo 60, stumbled 1",
    "う = tempo 480, gap 4, due 2026-01-08",
    "え = tempo 240, gap 32, due 2027-02-09",
    "お熱 = tempo 200, stumbled 1",
    "ん = tempo 200, stumbled 1",
  ])

  expect learner.screen().contains("3 are due")
  expect ["one", "two", "い", "う", "え", "お", "か"].map(text => learner.row(text)) == [
    "due 200 あ one",
    "due 200 あ two",
    "stumbled 60 い",
    "due 480 う",
    "in 32 days 240 え",
    "mistake お熱",
    "new か",
  ]
}

test "a long row doesn't hide its status or tempo" {
  kana = "あいうえお ".repeat(40).trim()
  var learner = Learner.with_records("{kana} = {"long ".repeat(40)}", [
    "{kana} = tempo 240, gap 16, due 2027-01-20",
  ])

  learner.session.resize((each(24, 40, 80), 24))
  expect learner.screen().contains("in 12 days 240")
}

test "the list moves on to the next day by itself" {
  var learner = Learner.with_records(yes, ["{yes} = tempo 200, gap 1, due 2027-01-09"])
  expect learner.screen().contains("0 are due")
  Clock.ms = noon_on(9)
  expect learner.wait_a_beat() <= 1s
  expect learner.screen().contains("1 is due") and learner.row(yes) == "due 200 {yes}"
}

test "a record belongs to the exact kana part, and outlives its line" {
  record = "{yes} = tempo 240, gap 4, due 2027-01-12"
  var learner = Learner.with_records(three_phrases, [record])
  _ = learner.press("e, please\r")
  expect learner.row("Yes") == "in 4 days 240 {yes} Yes, please"
  learner = Learner.new("{stomach}\n{take_care}\n  {yes}\n")
  expect learner.row(yes) == "in 4 days 240 {yes}"
  _ = learner.press(down + down + "dyaはい1\r")
  expect learner.row("はい1") == "new はい1"
  _ = learner.press("dya{yes}\r")
  expect learner.row(yes) == "in 4 days 240 {yes}" and records() == record
}

test "records that can't be read are left as they are, and practice goes on" {
  Fs.files["book.progress"] = [0x82, 0xcd]
  var learner = Learner.new(three_phrases)
  expect learner.screen().contains("The records can't be read")
  expect learner.practice_cleanly().contains("The records can't be read")
  expect Fs.files["book.progress"] == [0x82, 0xcd]
}

test "stumbles are marked until a clean practice, and a moved loop takes its mark along" {
  var learner = Learner.with_records(stomach, ["{stomach} = tempo 240, gap 4, due 2027-01-11"])
  expect learner.row(stomach) == "in 3 days 240 {stomach}" and learner.marks() == [false, false]
  _ = learner.press("\r")
  learner.wait_until_shown("Say the whole phrase")
  learner.wait_for_marker_on("ta")
  _ = learner.press(" ")
  expect learner.marks() == [false, true]
  _ = learner.press(left)
  expect learner.marks() == [true, false]
  _ = learner.press(escape)
  expect learner.row(stomach) == "stumbled 240 {stomach}" and learner.marks() == [true, false]

  learner = Learner.start()
  expect learner.row(stomach) == "stumbled 240 {stomach}" and learner.marks() == [true, false]
  _ = learner.press("\r ")
  learner.play_to_end()
  _ = learner.press(escape)
  expect learner.row(stomach) == "stumbled 240 {stomach}" and learner.marks() == [true, true]

  _ = learner.practice_cleanly()
  expect learner.row(stomach) == "in 1 day 240 {stomach}" and learner.marks() == [false, false]
}

test "a moved loop leaves the mark of an earlier practice's stumble" {
  var learner = Learner.with_records(stomach, ["{stomach} = tempo 160, stumbled 2"])
  _ = learner.press("\r" + left + " " + left)
  expect learner.marks() == [true, true]
  _ = learner.press(right)
  expect learner.marks() == [false, true]
}

test "a mark is drawn in the practice, the editor and the question before deleting" {
  var learner = Learner.with_records(stomach, ["{stomach} = tempo 160, stumbled 1"])
  _ = learner.press(each("\r", "e", "d", "a{stomach} = Again"))
  expect learner.marks() == [true, false]
}

test "the marks go at a clean end, and come back with a stumble after it" {
  var learner = Learner.with_records(stomach, ["{stomach} = tempo 160, stumbled 1"])
  _ = learner.press("\r")
  learner.play_to_end()
  expect learner.marks() == [false, false]
  _ = learner.press(" " + escape)
  expect learner.row(stomach) == "stumbled 160 {stomach}" and learner.marks() == [true, true]
}

test "a stumble that can't be saved stays due, and is saved with the next record" {
  before = "{yes} = tempo 240, gap 4, due 2027-01-11"
  var learner = Learner.with_records(three_phrases, [before])
  Fs.free_bytes = 0
  _ = learner.press("\r " + escape)
  screen = learner.press("\r" + up + escape)
  expect screen.contains("can't be saved") and screen.contains("1 is due")
  expect learner.row(yes) == "stumbled 260 {yes} Yes" and records() == before
  Fs.free_bytes = 1_000_000
  _ = learner.press(down)
  expect not learner.practice_cleanly().contains("can't be saved")
  expect records()
    == "{yes} = tempo 260, stumbled 1\n{stomach} = tempo 200, gap 1, due 2027-01-09\n"
}

test "a clean practice clears a stumble that couldn't be saved" {
  var learner = Learner.new(yes)
  Fs.free_bytes = 0
  _ = learner.press("\r " + escape)
  Fs.free_bytes = 1_000_000
  _ = learner.practice_cleanly()
  expect learner.row(yes) == "in 1 day 160 {yes}"
  expect records() == "{yes} = tempo 160, gap 1, due 2027-01-09\n"
}

// Every phrase has two chunks, and its meaning is its line's number.
fn Learner.with_twelve_lines() -> Learner {
  starts = ["あ", "い", "う", "え", "お", "熱", "い", "か", "き", "く", "け", "こ"]
  lines = List.filled_by(12, at => "{starts[at]}ん ございます = line {at + 1}.")
  Learner.with_records(lines.join("\n"), [
    "いん ございます = tempo 200, gap 1, due 2027-01-08",
    "うん ございます = tempo 200, stumbled 1",
    "えん ございます = tempo 200, gap 2, due 2027-01-05",
    "おん ございます = tempo 200, gap 2, due 2027-01-09",
  ])
}

test "a review goes through the stumbled, the due and five new, and says how it went" {
  var learner = Learner.with_twelve_lines()
  before = io.read("book")
  expect learner.screen().contains("3 are due")
  var screen = learner.press("r")
  for at, line in [3, 4, 2, 1, 8, 9, 10, 11] {
    expect screen.contains("line {line}.") and screen.contains("{at + 1} of 8")
    expect screen.contains(if line is 4 | 2 { "whole phrase (1/2)" } else { "last 1 of 2 chunks" })
    if line == 4 { _ = learner.press(" ") }
    if line == 2 {
      for _ in 0..2 {
        expect learner.watch_pass() == "i:300 n:300 go:300 za:300 i:300 ma:300 su:300"
      }

      expect learner.screen().contains("That's the whole phrase")
    }

    learner.play_to_end()
    screen = learner.press("\r")
  }

  expect screen.contains("8 reached their end, and 1 is still due") and io.read("book") == before
  expect learner.row("line 4.").starts_with("stumbled 200")
  expect learner.row("line 7.").starts_with("in 2 days 240")
  expect learner.row("line 12.").starts_with("new")
}

test "Esc ends a review, and the next practice isn't part of it" {
  var learner = Learner.with_twelve_lines()
  _ = learner.press("r")
  learner.play_to_end()
  _ = learner.press("\r")
  is_finished = each(false, true)
  if is_finished { learner.play_to_end() }
  expect learner.press(escape).contains(
    if is_finished {
      "2 reached their end, and 1 is still due"
    } else {
      "1 reached its end, and 2 are still due"
    }
  )

  screen = learner.press("\r")
  expect screen.contains("line 4.") and screen.contains("last 1 of 2 chunks")
  expect not screen.contains("of 8") and not learner.press(escape).contains("reached")
}

test "with nothing to review, r says so, with the next due date if there is one" {
  var learner = Learner.with_records(each("", "お熱"), ["{yes} = tempo 240, gap 4, due 2027-01-12"])
  expect learner.press("r").contains("There's nothing to review.")
  expect learner.press("a{yes}\rr").contains("nothing is due until 2027-01-12")
  Clock.ms = noon_on(12)
  _ = learner.wait_a_beat()
  expect not learner.screen().contains("nothing") and learner.press("r").contains("1 of 1")
}

// What README.md's rules say of one phrase. Days are counted from the test's first.
type Remembered { tempo: Int, gap: Int = 0, due: Int = 0, is_stumbled: Bool = false }

type Visit {
  row: u8,
  days_later: u8,
  ups: u8,
  is_stumbled: Bool,
  is_finished: Bool,
  restarts: Bool,
  // The kana part that the line is corrected to after the practice.
  respelling: u8?,
}

type Visits = List<Visit> where it.size <= 12

fn expected_row(remembered: Remembered?, day: Int) -> Text {
  had = remembered else return "new"
  if had.is_stumbled { return "stumbled {had.tempo}" }
  if had.due <= day { return "due {had.tempo}" }
  if had.due == day + 1 { "in 1 day {had.tempo}" } else { "in {had.due - day} days {had.tempo}" }
}

// `listed` has the book's kana parts after the edit.
fn correct_model(edit model: Map<Text, Remembered>, from: Str, to: Str, listed: [Text]) {
  had = copy model.get(from) else return
  is_still_listed = listed.any(kana => kana == from)
  has_joined_another = listed.count(kana => kana == to) > 1
  if edit model.get(to) is some(other) {
    if had.is_stumbled and not (is_still_listed or has_joined_another) { other.is_stumbled = true }
    return
  }

  model[to] = had
  if not is_still_listed { _ = model.swap_remove(from) }
}

test "over any days of practice and corrections, the list agrees with a plain model" (
  visits: Visits,
) {
  var kana_parts: List<Text> = ["あ", "い", "あ"]
  meanings = ["first", "second", "third"]
  var learner = Learner.new("あ = first\nい = second\nあ = third")
  var model = Map<Text, Remembered>(), day = 0, new_tempo = 160
  for visit in visits {
    day += [0, 0, 1, 2, 40][visit.days_later % 5]
    Clock.ms = noon_on(8) + day * 24h.ms()
    if visit.restarts { (learner, new_tempo) = (Learner.start(), 160) }
    kana = copy kana_parts[visit.row % 3]
    _ = learner.press(up + up + down.repeat(visit.row % 3) + "\r" + up.repeat(visit.ups % 8))
    if visit.is_stumbled { _ = learner.press(" ") }
    if visit.is_finished { learner.play_to_end() }
    _ = learner.press(escape)

    is_new = not model.has(kana)
    var now = model.get(kana) else Remembered { tempo: new_tempo }
    now.tempo = min(now.tempo + 20 * Int(visit.ups % 8), 480)
    if is_new { new_tempo = now.tempo }
    if visit.is_stumbled {
      now.is_stumbled = true
    } else if visit.is_finished and (is_new or now.is_stumbled or now.due <= day) {
      now.gap = if is_new or now.is_stumbled { 1 } else { min(now.gap * 2, 32) }
      now.due = day + now.gap
      if not now.is_stumbled and now.tempo < 400 { now.tempo = min(now.tempo + 40, 400) }
      now.is_stumbled = false
    }

    if not is_new or visit.is_stumbled or visit.is_finished { model[kana] = now }
    if visit.respelling is some(pick) {
      respelled = ["あ", "い", "あ1", "い1", "う"][pick % 5]
      _ = learner.correct(visit.row % 3, "{respelled} = {meanings[visit.row % 3]}")
      kana_parts[visit.row % 3] = respelled
      correct_model(edit model, kana, respelled, kana_parts)
    }

    for at, meaning in meanings {
      status = expected_row(model.get(kana_parts[at]), day)
      expect learner.row(meaning) == "{status} {kana_parts[at]} {meaning}"
    }

    due_count =
      model.count((part, had) => kana_parts.has(part) and (had.is_stumbled or had.due <= day))
    expect learner.screen().contains(["0 are due", "1 is due", "2 are due", "3 are due"][due_count])
  }
}

fn Learner.with_two_unreadable_records() -> Learner {
  write_two_records()
  spoil_records()
  Learner.start()
}

test "a clean practice that began with unreadable records is judged by them once they're mended" {
  var learner = Learner.with_two_unreadable_records()
  _ = learner.press("\r")
  learner.play_to_end()
  mend_records()
  _ = learner.press(escape)
  expect learner.row(yes) == "in 4 days 320 {yes} Yes"
  expect records().lines() == ["{yes} = {yes_record}", "{stomach} = tempo 240, stumbled 1"]
}

type Mending = before_the_end | before_leaving | after_leaving

// How a practice goes, and whether an earlier one in the same run was stumbled.
type Plan { follows_stumble: Bool, keys_first: Text, is_finished: Bool, keys_last: Text }

// Mends the records at `mending`, if that's given, and returns the record as it is after quitting.
fn Learner.carry_out(edit self, plan: Plan, mending: Mending?) -> record.Record? {
  if plan.follows_stumble { _ = @press("\r" + left + " " + escape) }
  _ = @press("\r" + up + plan.keys_first)
  if mending is some(:before_the_end) { mend_records() }
  if plan.is_finished { @play_to_end() }
  if mending is some(:before_leaving) { mend_records() }
  _ = @press(plan.keys_last + up + escape)
  if mending is some(:after_leaving) { mend_records() }
  @state.progress.retry_stumbles("book")
  record_file.load("book").get(@state.entries[0].text)
}

test "a practice that began with unreadable records ends as any other, but keeps their tempo" {
  set_time_limit(120s)
  kana = "あ いうえおかき"
  saved = each("???", "tempo 240, stumbled 1", "tempo 260, gap 2, due 2027-01-08", yes_record)
  (keys_first, is_finished, keys_last) =
    each(("", true, ""), ("", false, ""), (" ", false, ""), ("", true, " "))
  plan = Plan { follows_stumble: each(false, true), keys_first, is_finished, keys_last }
  mending = each(Mending.all)

  var usual = Learner.with_records(kana, ["{kana} = {saved}"])
  had = record_file.load("book").get(kana)
  var expected = usual.carry_out(plan, none)
  if had is some(before) and edit expected is some(after) { after.tempo = before.tempo }

  // Only a stumble waits for the records after its practice has been left.
  if mending is :after_leaving and is_finished and keys_last.is_empty() { expected = had }

  // What the prompter last read may be nothing, or out of date.
  was_read = each("", "{kana} = tempo 160, gap 16, due 2027-01-01")
  var learner = Learner.with_records(kana, [was_read])
  io.save("book.progress", "{kana} = {saved}")
  spoil_records()
  expect learner.carry_out(plan, mending) == expected
}

test "a practice that has found its record doesn't set the tempo for new phrases" {
  var learner = Learner.with_two_unreadable_records()
  _ = learner.press("\r" + up + " ")
  mend_records()
  _ = learner.press(escape)
  expect learner.row(yes) == "stumbled 320 {yes} Yes"
  expect learner.press("a{take_care}\r\r").contains("160 beats a minute")
}
