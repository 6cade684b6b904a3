import ./phrase { Phrase }

fn chunked(text: Str) -> List<Text> {
  beats = Phrase.read(text).beats
  split(beats).map(chunk => beats[chunk.start..chunk.end].map(beat => beat.mora.text()).join(""))
}

test "a short phrase is one chunk" {
  expect chunked("え") == ["え"]
  expect chunked("はい どうぞ") == ["はいどうぞ"]
}

test "short words are grouped from the end, up to six beats" {
  expect chunked("いきを すって ください") == ["いきをすって", "ください"]
  expect chunked("あさ ひる よる ねる") == ["あさ", "ひるよるねる"]
  expect chunked("きょう ちゅうしゃ") == ["きょうちゅうしゃ"]
}

test "a は that's read as wa stays in its word's chunk" {
  expect chunked(`それで\は、はかりま\す`) == ["それでは", "はかります"]
  expect chunked(`びょうき+で\は+ありません`) == ["びょうきではありません"]
}

test "a long word is never cut, and keeps its particle" {
  expect chunked("この ナースステーション+に きて") == ["この", "ナースステーションに", "きて"]
}
