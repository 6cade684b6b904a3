fn divided(kana: Str) -> Text { divide(kana.char_list()).map(mora => mora.text()).join(" ") }

test "a small ya, yu or yo shares the beat before it" {
  expect divided("びょういん") == "びょ う い ん"
  expect divided("びよういん") == "び よ う い ん"
  expect divided("ちゅうしゃ") == "ちゅ う しゃ"
  expect divided("ショック") == "ショ ッ ク"
}

test "a small tsu or a long vowel mark gets its own beat" {
  expect divided("すって") == "す っ て"
  expect divided("ナースコール") == "ナ ー ス コ ー ル"
  expect divided("チューブ") == "チュ ー ブ"
}

test "a loanword's small vowel shares a beat" { expect divided("ティッシュ") == "ティ ッ シュ" }

test "a small kana with no beat to share is refused" {
  expect divided("ょう") fails StraySmallKana { kana: 'ょ' }
  expect divided("きゃゅ") fails StraySmallKana { kana: 'ゅ' }
}
