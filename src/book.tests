import system { FakeDisk }

with Fs, Disk, FileInfo, FileControl = FakeDisk.new()

test "a line has kana, and may have a meaning" {
  expect parts("はい") == ("はい", "")
  expect parts("はい　\u{ff1d}　yes") == ("はい", "yes")
  expect parts("ねつ = 38 = high") == ("ねつ", "38 = high")
}

test "comments and blank lines aren't phrases, but a line with a mistake is" {
  io.save("book", "\u{feff}# Ward\r\nはい\r\n　\r\n熱")
  expect load("book")
    == [Entry { line_index: 1, text: "はい" }, Entry { line_index: 3, text: "熱" }]
}

test "only a missing file counts as empty" {
  expect load("book").is_empty()
  Fs.files["book"] = [0x82, 0xcd]
  expect load("book") fails io.Error { reason: :not_utf8, .. }
}
