// Practicing while the records can't be saved or can't be read.
import io
import system { FakeDisk }
import ../record
import ../record_file
import ./helpers {
  Learner, down, escape, left, mend_records, records, spoil_records, stomach, take_care,
  three_phrases, up, write_two_records, yes, yes_record,
}

with Fs, Disk, FileInfo, FileControl = FakeDisk.new(), Clock = helpers.stopped_clock()

// They can't be saved.

test "a save that fails is shown, and tried again when the phrase is left" {
  var learner = Learner.with_records(yes, ["???"])
  Fs.free_bytes = 0
  _ = learner.press("\r")
  learner.play_to_end()
  expect learner.screen().contains("can't be saved") and records() == "???"
  Fs.free_bytes = 1_000_000
  expect not learner.press(escape).contains("can't be saved")
  expect records() == "???\n{yes} = tempo 200, gap 1, due 2027-01-09\n"
}

test "a stumble that can't be saved stays due, and is saved with the next record" {
  before = "{yes} = tempo 240, gap 4, due 2027-01-11"
  var learner = Learner.with_records(three_phrases, [before])
  Fs.free_bytes = 0
  _ = learner.press("\r " + escape)
  screen = learner.press("\r" + up + escape)
  expect screen.contains("can't be saved") and screen.contains("1 is due")
  expect learner.row(yes) == "stumbled 260 {yes} Yes" and records() == before
  Fs.free_bytes = 1_000_000
  _ = learner.press(down)
  expect not learner.practice_cleanly().contains("can't be saved")
  expect records()
    == "{yes} = tempo 260, stumbled 1\n{stomach} = tempo 200, gap 1, due 2027-01-09\n"
}

test "a clean practice clears a stumble that couldn't be saved" {
  var learner = Learner.new(yes)
  Fs.free_bytes = 0
  _ = learner.press("\r " + escape)
  Fs.free_bytes = 1_000_000
  _ = learner.practice_cleanly()
  expect learner.row(yes) == "in 1 day 160 {yes}"
  expect records() == "{yes} = tempo 160, gap 1, due 2027-01-09\n"
}

// They can't be read.

test "records that can't be read are left as they are, and practice goes on" {
  Fs.files["book.progress"] = [0x82, 0xcd]
  var learner = Learner.new(three_phrases)
  expect learner.screen().contains("The records can't be read")
  expect learner.practice_cleanly().contains("The records can't be read")
  expect Fs.files["book.progress"] == [0x82, 0xcd]
}

fn Learner.with_two_unreadable_records() -> Learner {
  write_two_records()
  spoil_records()
  Learner.start()
}

test "a clean practice that began with unreadable records is judged by them once they're mended" {
  var learner = Learner.with_two_unreadable_records()
  _ = learner.press("\r")
  learner.play_to_end()
  mend_records()
  _ = learner.press(escape)
  expect learner.row(yes) == "in 4 days 320 {yes} Yes"
  expect records().lines() == ["{yes} = {yes_record}", "{stomach} = tempo 240, stumbled 1"]
}

test "a practice starts from the record that was last read, but keeps the tempo that it finds" {
  var learner = Learner.with_two_records()
  spoil_records()
  screen = learner.press("\r")
  expect screen.contains("320 beats a minute") and screen.contains("The records can't be read")
  _ = learner.press(up + " ")
  mend_records()
  io.save("book.progress", records().replace("tempo 320", "tempo 280"))
  _ = learner.press(escape)
  expect records() == "{yes} = tempo 280, stumbled 1\n{stomach} = tempo 240, stumbled 1\n"
}

test "a practice that has found its record doesn't set the tempo for new phrases" {
  var learner = Learner.with_two_unreadable_records()
  _ = learner.press("\r" + up + " ")
  mend_records()
  _ = learner.press(escape)
  expect learner.row(yes) == "stumbled 320 {yes} Yes"
  expect learner.press("a{take_care}\r\r").contains("160 beats a minute")
}

type Mending = before_the_end | before_leaving | after_leaving

// How a practice goes, and whether an earlier one in the same run was stumbled.
type Plan { follows_stumble: Bool, keys_first: Text, is_finished: Bool, keys_last: Text }

// Mends the records at `mending`, if that's given, and returns the record as it is after quitting.
fn Learner.carry_out(edit self, plan: Plan, mending: Mending?) -> record.Record? {
  if plan.follows_stumble { _ = @press("\r" + left + " " + escape) }
  _ = @press("\r" + up + plan.keys_first)
  if mending is some(:before_the_end) { mend_records() }
  if plan.is_finished { @play_to_end() }
  if mending is some(:before_leaving) { mend_records() }
  _ = @press(plan.keys_last + up + escape)
  if mending is some(:after_leaving) { mend_records() }
  @state.progress.retry_stumbles("book")
  record_file.load("book").get(@state.entries[0].text)
}

test "a practice that began with unreadable records ends as any other, but keeps their tempo" {
  set_time_limit(120s)
  kana = "あ いうえおかき"
  saved = each("???", "tempo 240, stumbled 1", "tempo 260, gap 2, due 2027-01-08", yes_record)
  (keys_first, is_finished, keys_last) =
    each(("", true, ""), ("", false, ""), (" ", false, ""), ("", true, " "))
  plan = Plan { follows_stumble: each(false, true), keys_first, is_finished, keys_last }
  mending = each(Mending.all)

  var usual = Learner.with_records(kana, ["{kana} = {saved}"])
  had = record_file.load("book").get(kana)
  var expected = usual.carry_out(plan, none)
  if had is some(before) and edit expected is some(after) { after.tempo = before.tempo }

  // Only a stumble waits for the records after its practice has been left.
  if mending is :after_leaving and is_finished and keys_last.is_empty() { expected = had }

  // What the prompter last read may be nothing, or out of date.
  was_read = each("", "{kana} = tempo 160, gap 16, due 2027-01-01")
  var learner = Learner.with_records(kana, [was_read])
  io.save("book.progress", "{kana} = {saved}")
  spoil_records()
  expect learner.carry_out(plan, mending) == expected
}
