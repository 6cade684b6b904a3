import sim
import system { FakeDisk }
import tasks

with Fs, Disk, FileInfo, FileControl = FakeDisk.new()

test "a line has kana, and may have a meaning" {
  expect parts("はい") == ("はい", "")
  expect parts("はい　\u{ff1d}　yes") == ("はい", "yes")
  expect parts("ねつ = 38 = high") == ("ねつ", "38 = high")
}

test "comments and blank lines aren't phrases, but a line with a mistake is" {
  io.save("book", "\u{feff}# Ward\r\nはい\r\n　\r\n熱")
  expect load("book")
    == [Entry { line_index: 1, text: "はい" }, Entry { line_index: 3, text: "熱" }]
}

test "only a missing file counts as empty" {
  expect load("book").is_empty()
  Fs.files["book"] = [0x82, 0xcd]
  expect load("book") fails io.Error { reason: :not_utf8, .. }
}

test "a change leaves the other lines as they were" {
  io.save("book", "# Ward\nはい\n\n熱\nはい")
  expect save("book", :add("いいえ")).nearest == 3
  expect save("book", :replace(load("book")[2], "ええ")).nearest == 2
  expect save("book", :remove(load("book")[1])).nearest == 1
  expect io.read_text("book") == "# Ward\nはい\n\nええ\nいいえ\n"
}

test "a phrase is deleted alone from a file whose lines end in CR" {
  io.save("book", "はい = Yes\rいいえ = No\r")
  _ = save("book", :remove(load("book")[0]))
  expect io.read_text("book") == "いいえ = No\n"
}

test "a second phrase can be deleted from a file that was converted twice, or joined to another" {
  io.save("book", each("はい\r\r\nいいえ\r\r\n", "\u{feff}はい\n\u{feff}いいえ\n"))
  saved = save("book", :remove(load("book")[0]))
  _ = save("book", :remove(saved.entries[0]))
  expect load("book").is_empty()
}

const line_starts = ["", "\u{feff}", "\u{feff}\u{feff}"]
const line_ends = ["\n", "\r\n", "\r", "\r\r\n", "\n\r", "\r# A comment\r"]

type Layouts = List<(u8, u8)> where 1 <= it.size <= 5

test "however its lines are ended, each phrase is listed, edited and deleted by itself" (
  layouts: Layouts,
  picks: List<u8>,
) {
  var phrases = List.filled_by(layouts.size, at => "はい = {at}"), contents = ""
  for at, (start, end) in layouts {
    contents.add(line_starts[start % line_starts.size])
    contents.add(phrases[at] + line_ends[end % line_ends.size])
  }

  io.save("book", contents)
  var entries = load("book")
  expect entries.map(entry => entry.text) == phrases
  for pick in picks.first_items(phrases.size) {
    at = pick / 2 % phrases.size
    if pick % 2 == 0 {
      _ = phrases.remove(at)
      entries = save("book", :remove(entries[at])).entries
    } else {
      phrases[at].add("!")
      entries = save("book", :replace(entries[at], phrases[at])).entries
    }

    expect entries.map(entry => entry.text) == phrases and entries == load("book")
  }
}

test "whatever a file holds, a save leaves the list as the next run will read it" (
  picks: List<u8>,
) {
  symbols = ["\r", "\n", "\u{feff}", " ", "#", "あ"]
  io.save("book", picks.map(pick => symbols[pick % symbols.size]).join(""))
  before = load("book").map(entry => entry.text)
  saved = save("book", :add("はい"))
  expect saved.entries == load("book")
    and saved.entries.map(entry => entry.text) == before + ["はい"]
}

test "a line that another program has moved is still the one that changes" {
  io.save("book", "はい\nいいえ\n")
  entry = load("book")[0]
  io.save("book", "ええ\nはい\nいいえ\n")
  _ = save("book", :remove(entry))
  _ = save("book", :remove(entry))
  expect io.read_text("book") == "ええ\nいいえ\n"
}

test "if another program has rewritten the line being edited, both versions are kept" {
  io.save("book", "はい\n")
  entry = load("book")[0]
  io.save("book", "はい = yes\n")
  _ = save("book", :replace(entry, "はい1"))
  expect io.read_text("book") == "はい = yes\nはい1\n"
}

test "a file that has become unreadable isn't overwritten" {
  Fs.files["book"] = [0x82, 0xcd]
  expect save("book", :add("はい")) fails io.Error { reason: :not_utf8, .. }
  expect Fs.files["book"] == [0x82, 0xcd]
}

test "a power cut leaves the old book or the new one" {
  io.save("book", "はい\n")
  Disk.power_loss_after = each(0..10)
  is_saved = {
    _ = save("book", :add("ええ"))
    true
  } catch _ {
    false
  }

  Disk.restart(each(0..10))
  contents = io.read_text("book")
  expect contents == "はい\nええ\n" or (not is_saved and contents == "はい\n")
}

test "saves that are made at the same time all keep their phrases" {
  io.save("book", "はい\n")
  var saved: List<Text> = ["はい"]
  simulate(() => {
    results = tasks.map(["あ", "い", "う"], text => {
      _ = save("book", :add(text)) catch _ { return none }
      some("{text}")
    })

    saved.append(results.filter_map(text => text))
  })

  for text in saved { expect load("book").count(entry => entry.text == text) == 1 }
}

const ward: [u8] = embed "../examples/ward.txt"

test "every sample phrase can be read" {
  io.save("book", ward)
  expect load("book").map(entry => phrase_of(entry.text)).size == 10
}
