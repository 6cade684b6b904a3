// What a practice does to its phrase's record.
import io
import system { FakeDisk }
import ./helpers {
  Learner, down, escape, left, noon_on, records, right, stomach, take_care, three_phrases,
  two_phrases, up, yes,
}

with Fs, Disk, FileInfo, FileControl = FakeDisk.new(), Clock = helpers.stopped_clock()

// What is saved, and when.

test "a practice is saved at its end, and judged afresh when it's left" {
  var learner = Learner.new(stomach)
  _ = learner.press("\r")
  learner.play_to_end()
  expect records() == "{stomach} = tempo 200, gap 1, due 2027-01-09\n"
  (keys, saved) = each(
    ("", "tempo 200, gap 1, due 2027-01-09"),
    (up, "tempo 220, gap 1, due 2027-01-09"),
    (right, "tempo 200, gap 1, due 2027-01-09"),
    (" ", "tempo 160, stumbled 2"),
  )

  _ = learner.press(keys + escape)
  expect records() == "{stomach} = {saved}\n" and io.read_text("book") == stomach
}

test "a practice that reaches its end twice counts once" {
  var learner = Learner.with_records(stomach, ["{stomach} = tempo 200, gap 2, due 2027-01-08"])
  _ = learner.press("\r")
  learner.play_to_end()
  _ = learner.press(right)
  learner.play_to_end()
  _ = learner.press("\r")
  expect records() == "{stomach} = tempo 240, gap 4, due 2027-01-12\n"
}

test "a clean practice is listed, also after a restart, and a second that day changes nothing" {
  var learner = Learner.new(three_phrases)
  expect learner.screen().contains("0 are due") and learner.row(yes) == "new {yes} Yes"
  expect learner.row(stomach) == "new {stomach}" and learner.row(take_care) == "new {take_care}"
  _ = learner.press(down)
  _ = learner.practice_cleanly()
  expect learner.row(stomach) == "in 1 day 200 {stomach}"
  learner = Learner.start()
  expect learner.row(stomach) == "in 1 day 200 {stomach}"
  screen = learner.press(down + "\r")
  expect screen.contains("200 beats a minute") and screen.contains("last 1 of 2 chunks")
  learner.play_to_end()
  _ = learner.press(escape)
  expect learner.row(stomach) == "in 1 day 200 {stomach}" and io.read_text("book") == three_phrases
}

test "a phrase starts at its record's tempo, and a new one at the last new one's" {
  var learner =
    Learner.with_records(three_phrases, ["{stomach} = tempo 320, gap 4, due 2027-01-11"])
  _ = learner.press("\r" + up + up + escape)
  expect learner.press(down + "\r").contains("320 beats a minute")
  _ = learner.press(down + escape)
  expect learner.press(down + "\r").contains("200 beats a minute")
  expect records() == "{stomach} = tempo 300, gap 4, due 2027-01-11\n"
}

test "a tempo that's between two steps stays between them, and can't pass 480" {
  var learner = Learner.with_records(two_phrases, ["{yes} = tempo 470, gap 8, due 2027-01-12"])
  expect learner.press("\r" + up).contains("470 beats a minute")
  _ = learner.press(down + escape)
  expect records() == "{yes} = tempo 450, gap 8, due 2027-01-12\n"
}

test "a practice that runs past midnight is judged by the day that it began on" {
  (due, saved) = each(
    ("2027-01-08", "tempo 240, gap 2, due 2027-01-10"),
    ("2027-01-09", "tempo 200, gap 1, due 2027-01-09"),
  )

  var learner = Learner.with_records(yes, ["{yes} = tempo 200, gap 1, due {due}"])
  _ = learner.press("\r")
  Clock.ms = noon_on(9)
  learner.play_to_end()
  _ = learner.press(escape)
  expect records() == "{yes} = {saved}\n"
}

test "a record belongs to the exact kana part, and outlives its line" {
  record = "{yes} = tempo 240, gap 4, due 2027-01-12"
  var learner = Learner.with_records(three_phrases, [record])
  _ = learner.press("e, please\r")
  expect learner.row("Yes") == "in 4 days 240 {yes} Yes, please"
  learner = Learner.new("{stomach}\n{take_care}\n  {yes}\n")
  expect learner.row(yes) == "in 4 days 240 {yes}"
  _ = learner.press(down + down + "dyaはい1\r")
  expect learner.row("はい1") == "new はい1"
  _ = learner.press("dya{yes}\r")
  expect learner.row(yes) == "in 4 days 240 {yes}" and records() == record
}

// The marks of stumbles.

test "stumbles are marked until a clean practice, and a moved loop takes its mark along" {
  var learner = Learner.with_records(stomach, ["{stomach} = tempo 240, gap 4, due 2027-01-11"])
  expect learner.row(stomach) == "in 3 days 240 {stomach}" and learner.marks() == [false, false]
  _ = learner.press("\r")
  learner.wait_until_shown("Say the whole phrase")
  learner.wait_for_marker_on("ta")
  _ = learner.press(" ")
  expect learner.marks() == [false, true]
  _ = learner.press(left)
  expect learner.marks() == [true, false]
  _ = learner.press(escape)
  expect learner.row(stomach) == "stumbled 240 {stomach}" and learner.marks() == [true, false]

  learner = Learner.start()
  expect learner.row(stomach) == "stumbled 240 {stomach}" and learner.marks() == [true, false]
  _ = learner.press("\r ")
  learner.play_to_end()
  _ = learner.press(escape)
  expect learner.row(stomach) == "stumbled 240 {stomach}" and learner.marks() == [true, true]

  _ = learner.practice_cleanly()
  expect learner.row(stomach) == "in 1 day 240 {stomach}" and learner.marks() == [false, false]
}

test "a moved loop leaves the mark of an earlier practice's stumble" {
  var learner = Learner.with_records(stomach, ["{stomach} = tempo 160, stumbled 2"])
  _ = learner.press("\r" + left + " " + left)
  expect learner.marks() == [true, true]
  _ = learner.press(right)
  expect learner.marks() == [false, true]
}

test "a mark is drawn in the practice, the editor and the question before deleting" {
  var learner = Learner.with_records(stomach, ["{stomach} = tempo 160, stumbled 1"])
  _ = learner.press(each("\r", "e", "d", "a{stomach} = Again"))
  expect learner.marks() == [true, false]
}

test "the marks go at a clean end, and come back with a stumble after it" {
  var learner = Learner.with_records(stomach, ["{stomach} = tempo 160, stumbled 1"])
  _ = learner.press("\r")
  learner.play_to_end()
  expect learner.marks() == [false, false]
  _ = learner.press(" " + escape)
  expect learner.row(stomach) == "stumbled 160 {stomach}" and learner.marks() == [true, true]
}

// Two prompters.

test "two prompters keep each other's records, and a line that neither understands" {
  var first = Learner.with_records(three_phrases, ["???"]), second = Learner.start()
  _ = second.press(down + down + "\r")
  _ = first.practice_cleanly()
  second.play_to_end()
  learned = "tempo 200, gap 1, due 2027-01-09"
  expect records() == "???\n{yes} = {learned}\n{take_care} = {learned}\n"
}

test "for the same phrase, the later save wins" {
  var stumbling = Learner.new(yes), clean = Learner.start()
  _ = stumbling.press("\r ")
  _ = clean.press("\r")
  is_clean_later = each(false, true)
  if is_clean_later { _ = stumbling.press(escape) }
  clean.play_to_end()
  _ = clean.press(escape)
  if not is_clean_later { _ = stumbling.press(escape) }
  expect records().contains(if is_clean_later { "200, gap 1" } else { "160, stumbled 1" })
}

test "a phrase that was new when its practice began is saved as new, over another's record" {
  var first = Learner.new(two_phrases), second = Learner.start()
  expect first.press("\r\r").contains("Paused")
  _ = second.press("\r" + up)
  second.play_to_end()
  expect records() == "{yes} = tempo 220, gap 1, due 2027-01-09\n"
  _ = second.press(escape)
  _ = first.press("\r")
  first.play_to_end()
  _ = first.press(escape)
  expect records() == "{yes} = tempo 200, gap 1, due 2027-01-09\n"
}

test "leaving a phrase doesn't clear a stumble that another prompter has saved meanwhile" {
  var first = Learner.with_records(yes, ["{yes} = tempo 400, gap 2, due 2027-01-08"])
  var second = Learner.start()
  _ = first.press("\r")
  if each(false, true) { first.play_to_end() }
  _ = second.press("\r " + escape)
  _ = first.press(up + escape)
  expect records() == "{yes} = tempo 420, stumbled 1\n"
}

test "a phrase that another prompter has practiced is no longer due in this one" {
  var first = Learner.with_records(yes, ["{yes} = tempo 200, gap 2, due 2027-01-08"])
  var second = Learner.start()
  _ = second.screen()
  _ = first.practice_cleanly()
  Clock.ms = noon_on(9)
  _ = second.practice_cleanly()
  expect records() == "{yes} = tempo 240, gap 4, due 2027-01-12\n"
}
