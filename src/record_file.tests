import system { FakeDisk }
import tasks
import ./correction { Spelling }
import ./record { Update }

with Fs, Disk, FileInfo, FileControl = FakeDisk.new()

const tomorrow = Date { year: 2027, month: 1, day: 9 }
const learned = Record { tempo: 200, standing: :scheduled(1, tomorrow) }
const learned_line = "はい = tempo 200, gap 1, due 2027-01-09\n"

fn save_update(book_path: Path, kana: Str, update: Update) -> Records {
  save(book_path, kana, [:judged(update)]).records
}

test "records are plain text, under the book's name with .progress added" {
  expect load("ward.txt").is_empty()
  _ = save_update("ward.txt", "はい", :record(learned))
  _ = save_update("ward.txt", `は\い、え`, :record(Record {
    tempo: 60,
    standing: :stumbled([0, 2]),
  }))

  expect io.read_text("ward.txt.progress") == "{learned_line}は\\い、え = tempo 60, stumbled 1 3\n"
  expect not io.exists("ward.txt")
}

test "a line that can't be understood is kept and ignored" {
  line = each(
    "???",
    "",
    "はい",
    "はい = tempo 200",
    "はい = tempo 20, stumbled 1",
    "はい = tempo 200, stumbled 0",
    "はい = tempo 200, stumbled 99999999999999999999",
    "はい = tempo 200, gap 0, due 2027-01-09",
    "はい = tempo 200, gap 33, due 2027-01-09",
    "はい = tempo 200, gap 1, due 2027-02-30",
    "はい = tempo 200, gap 1, due 2027-01-09, and more",
  )

  io.save("book.progress", "{line}\n")
  expect load("book").is_empty()
  expect save_update("book", "はい", :record(learned)).get("はい") == learned
  expect io.read_text("book.progress") == "{line}\n{learned_line}"
}

test "a file that another editor has saved is still understood" {
  io.save("book.progress", "\u{feff}" + learned_line.replace("\n", each("\r\n", "\r", " ")))
  expect load("book").get("はい") == learned
}

test "of two lines for one phrase, the last is read and saved" {
  earlier = "はい = tempo 100, stumbled 1\n"
  io.save("book.progress", earlier + learned_line)
  expect load("book").get("はい") == learned
  _ = save_update("book", "はい", :only_tempo(220))
  expect io.read_text("book.progress") == earlier + learned_line.replace("200", "220")
}

// Some of these are read as the same phrase, but none has exactly another's kana part.
const kana_parts = ["はい", "はい1", `は\い`, "は い", "は\u{3000}い", "は,い", "は\u{2028}い"]

test "each record reads back as it was last saved" (saves: List<(u8, Update)>) {
  io.save("book.progress", "???")
  var expected = Records()
  for (pick, update) in saves.first_items(12) {
    kana = kana_parts[pick % kana_parts.size]
    match update {
      :record(record) => expected[kana] = record
      :only_tempo(speed) => if edit expected.get(kana) is some(record) { record.tempo = speed }
      :nothing => {}
    }

    expect save_update("book", kana, update) == expected and load("book") == expected
  }

  expect io.read_text("book.progress").lines().size == expected.size + 1
}

test "a file that isn't UTF-8 is neither read nor overwritten" {
  Fs.files["book.progress"] = [0x82, 0xcd]
  expect load("book") fails io.Error { reason: :not_utf8, .. }
  expect save_update("book", "はい", :record(learned)) fails io.Error { reason: :not_utf8, .. }
  expect Fs.files["book.progress"] == [0x82, 0xcd]
}

test "a power cut leaves the old records or the new ones" {
  io.save("book.progress", "???\n")
  Disk.power_loss_after = each(0..10)
  saved: Records? = some(save_update("book", "はい", :record(learned))) catch _ { none }
  Disk.restart(each(0..10))
  contents = io.read_text("book.progress")
  expect contents == "???\n{learned_line}" or (saved is none and contents == "???\n")
}

test "saves that are made at the same time all keep their records" {
  io.save("book.progress", learned_line)
  var saved: List<Text> = ["はい"]
  simulate(() => {
    results = tasks.map(["あ", "い", "う"], kana => {
      _ = save_update("book", kana, :record(learned)) catch _ { return none }
      some("{kana}")
    })

    saved.append(results.filter_map(kana => kana))
  })

  for kana in saved { expect load("book").get(kana) == learned }
}

fn respelling(from: Str, to: Str) -> Correction {
  Correction {
    from: Spelling.of(from),
    to: Spelling.of(to),
    is_from_shared: false,
    is_to_shared: false,
  }
}

const moved_line = "はい1 = tempo 200, gap 1, due 2027-01-09\n"

test "a correction moves the record that counts, and leaves no earlier one to take its place" {
  others = "はい = ???\nえ = tempo 60,  stumbled 1\n"
  io.save("book.progress", "はい = tempo 100, stumbled 1\n" + learned_line + others)
  expect correct("book", respelling("はい", "はい1")) == load("book")
  expect io.read_text("book.progress") == others + moved_line
}

test "a correction to a kana part that has a record leaves both lines as they were" {
  contents = learned_line + "はい1 = tempo 60,  stumbled 1\n"
  io.save("book.progress", contents)
  _ = correct("book", respelling("はい", "はい1"))
  expect io.read_text("book.progress") == contents
}

test "a power cut leaves a corrected record under just one of its kana parts" {
  io.save("book.progress", learned_line)
  Disk.power_loss_after = each(0..10)
  saved: Records? = some(correct("book", respelling("はい", "はい1"))) catch _ { none }
  Disk.restart(each(0..10))
  contents = io.read_text("book.progress")
  expect contents == moved_line or (saved is none and contents == learned_line)
}

test "corrections that are made at the same time lose no record" {
  phrases = ["あ", "い", "う"]
  for kana in phrases { _ = save_update("book", kana, :record(learned)) }
  var moved = List<Text>()
  simulate(() => {
    results = tasks.map(phrases, kana => {
      _ = correct("book", respelling(kana, "{kana}1")) catch _ { return none }
      some("{kana}1")
    })

    moved.append(results.filter_map(kana => kana))
  })

  records = load("book")
  for kana in moved { expect records.get(kana) == learned }
  for kana in phrases { expect records.has(kana) != records.has("{kana}1") }
}
