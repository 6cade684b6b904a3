// The review that `r` starts.
import io
import system { FakeDisk }
import ./helpers { Learner, escape, noon_on, yes }

with Fs, Disk, FileInfo, FileControl = FakeDisk.new(), Clock = helpers.stopped_clock()

// Every phrase has two chunks, and its meaning is its line's number.
fn Learner.with_twelve_lines() -> Learner {
  starts = ["あ", "い", "う", "え", "お", "熱", "い", "か", "き", "く", "け", "こ"]
  lines = List.filled_by(12, at => "{starts[at]}ん ございます = line {at + 1}.")
  Learner.with_records(lines.join("\n"), [
    "いん ございます = tempo 200, gap 1, due 2027-01-08",
    "うん ございます = tempo 200, stumbled 1",
    "えん ございます = tempo 200, gap 2, due 2027-01-05",
    "おん ございます = tempo 200, gap 2, due 2027-01-09",
  ])
}

test "a review goes through the stumbled, the due and five new, and says how it went" {
  var learner = Learner.with_twelve_lines()
  before = io.read("book")
  expect learner.screen().contains("3 are due")
  var screen = learner.press("r")
  for at, line in [3, 4, 2, 1, 8, 9, 10, 11] {
    expect screen.contains("line {line}.") and screen.contains("{at + 1} of 8")
    expect screen.contains(if line is 4 | 2 { "whole phrase (1/2)" } else { "last 1 of 2 chunks" })
    if line == 4 { _ = learner.press(" ") }
    if line == 2 {
      for _ in 0..2 {
        expect learner.watch_pass() == "i:300 n:300 go:300 za:300 i:300 ma:300 su:300"
      }

      expect learner.screen().contains("That's the whole phrase")
    }

    learner.play_to_end()
    screen = learner.press("\r")
  }

  expect screen.contains("8 reached their end, and 1 is still due") and io.read("book") == before
  expect learner.row("line 4.").starts_with("stumbled 200")
  expect learner.row("line 7.").starts_with("in 2 days 240")
  expect learner.row("line 12.").starts_with("new")
}

test "Esc ends a review, and the next practice isn't part of it" {
  var learner = Learner.with_twelve_lines()
  _ = learner.press("r")
  learner.play_to_end()
  _ = learner.press("\r")
  is_finished = each(false, true)
  if is_finished { learner.play_to_end() }
  expect learner.press(escape).contains(
    if is_finished {
      "2 reached their end, and 1 is still due"
    } else {
      "1 reached its end, and 2 are still due"
    }
  )

  screen = learner.press("\r")
  expect screen.contains("line 4.") and screen.contains("last 1 of 2 chunks")
  expect not screen.contains("of 8") and not learner.press(escape).contains("reached")
}

test "with nothing to review, r says so, with the next due date if there is one" {
  var learner = Learner.with_records(each("", "お熱"), ["{yes} = tempo 240, gap 4, due 2027-01-12"])
  expect learner.press("r").contains("There's nothing to review.")
  expect learner.press("a{yes}\rr").contains("nothing is due until 2027-01-12")
  Clock.ms = noon_on(12)
  _ = learner.wait_a_beat()
  expect not learner.screen().contains("nothing") and learner.press("r").contains("1 of 1")
}
