// What happens when another program changes the book while the prompter is open.
import io
import system { FakeDisk }
import ../book
import ./helpers { Learner, down, escape, has_changed, records, take_care, two_phrases, yes }

with Fs, Disk, FileInfo, FileControl = FakeDisk.new(), Clock = helpers.stopped_clock()

test "a second prompter shows a corrected line before it practices it, and keeps the stumble" {
  var first = Learner.with_two_records(), second = Learner.start()
  _ = second.screen()
  _ = first.correct(0, "はい1 = Yes")
  screen = second.press("\r")
  expect screen.contains("Phrases") and screen.contains(has_changed)
  expect second.row("Yes") == "in 4 days 320 はい1 Yes"
  expect second.press("\r").contains("320 beats a minute")
  expect not second.press(" " + escape).contains(has_changed)
  var later = Learner.start()
  expect later.row("Yes") == "stumbled 320 はい1 Yes" and not records().contains(yes)
}

const books = ["あ\nい", "い\nあ", "あ1\nい", "あ\nい = two", "あ", "熱\nあ\nい", "# Empty"]

test "however the phrases have changed, the list shows them before it starts anything" {
  (listed, now, key) = (each(books), each(books), each("\r", "r", "e"))
  if listed == now { return }
  var learner = Learner.new(listed)
  _ = learner.screen()
  io.save("book", now)
  expect learner.press(key).contains(has_changed) and learner.state.screen is :listing
  expect learner.state.entries == book.load("book")

  // The next press does what it would in a prompter that had just been started.
  var fresh = Learner.start()
  _ = fresh.press(down.repeat(learner.state.selected) + key)
  _ = learner.press(key)
  expect learner.screen() == fresh.screen()
}

test "the list goes on if the book has the same phrases, is missing or can't be read" {
  var learner = Learner.with_two_records(), usual = Learner.start()
  key = each("\r", "r", "e")
  expected = usual.press(key)
  match each(0..4) {
    0 => io.save("book", "# Ward\r\n\r\n" + two_phrases.replace("\n", "\r\n"))
    1 => io.remove("book")
    2 => Fs.files["book"] = [0xff]
    else => Fs.denied = ["book"]
  }

  expect learner.press(key) == expected
}

test "the selection follows its line when the book changes, or keeps its row" {
  (now, row) = each(("う\nえ\nあ\nい", 3), ("あ\nい1\nう", 1), ("い\nい", 1), ("う", 0))
  var learner = Learner.new("あ\nい")
  _ = learner.press(down)
  io.save("book", now)
  expect learner.press("e").contains(has_changed) and learner.state.selected == row
}

test "an open practice, review or draft goes on when the book changes" {
  (keys, shows) = each(("\r", "last 1 of 2"), ("r", "2 of 2"), ("e", "Phrases"))
  var learner = Learner.new(two_phrases)
  _ = learner.press(keys)
  io.save("book", take_care)
  if keys != "e" { learner.play_to_end() }
  screen = learner.press("\r")
  expect screen.contains(shows) and not screen.contains(has_changed)
}
