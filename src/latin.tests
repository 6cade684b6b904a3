import ./morae

fn spelled(word: Str) -> Text { spell(morae.divide(word.char_list()), _ => false).join(" ") }

test "hiragana and katakana are spelled alike" {
  expect spelled("ちゅうしゃ") == "chu u sha"
  expect spelled("チュウシャ") == "chu u sha"
  expect spelled("けつあつ") == "ke tsu a tsu"
  expect spelled("ヴァイタル") == "va i ta ru"
}

test "a small tsu shows the consonant that it holds" {
  expect spelled("すって") == "su t te"
  expect spelled("ティッシュ") == "ti s shu"
  expect spelled("こっち") == "ko t chi"
  expect spelled("あっ") == "a '"
}

test "a long vowel mark shows the vowel that it carries on" {
  expect spelled("ナースコール") == "na a su ko o ru"
  expect spelled("チューーブ") == "chu u u bu"
  expect spelled("ース") fails :nothing_to_lengthen
  expect spelled("あっー") fails :nothing_to_lengthen
}

test "は and へ are wa and e only as particles" {
  expect spell(morae.divide("ははは".char_list()), at => at == 2) == ["ha", "ha", "wa"]
  expect spell(morae.divide("へやへ".char_list()), at => at == 2) == ["he", "ya", "e"]
}

test "what isn't a Japanese sound is refused" {
  expect spelled(each("かゃ", "っゃ", "んょ", "あーゅ", "ねぇ", "熱", "a")) fails :unknown_sound(_)
}

test "every full-size kana has letters, and so does a small ya, yu or yo after the i column" {
  for code in Int('ぁ')..=Int('ゔ') {
    kana = Char.of(u32(code)) else panic("it's a kana")
    if not "ぁぃぅぇぉゃゅょゎ".contains("{kana}") { expect spelled("{kana}").size > 0 }
  }

  for kana in "きぎしじちぢにひびぴみり".chars {
    stem = spelled("{kana}").trim_suffix("i")
    glide = if ["sh", "ch", "j"].has(stem) { stem } else { "{stem}y" }
    expect spelled("{kana}ゃ{kana}ゅ{kana}ょ") == "{glide}a {glide}u {glide}o"
  }
}

test "a small tsu holds the sound that's shown for the next beat, whichever beats are particles" {
  particles = each(0..16)  // One bit for each beat.
  for next in syllables.keys() + ["っ", "ハ", "ヘ"] {
    word = morae.divide("あっ{next}は".char_list())
    letters = spell(word, at => (particles >> at) % 2 == 1)
    for at in 1..word.size - 1 {
      if word[at].kana != 'っ' { continue }
      (held, following) = (letters[at], letters[at + 1])
      if word[at + 1].kana == 'っ' or "aiueo".has(following[0]) {
        expect held == "'"
      } else {
        expect held == if following.starts_with("ch") { "t" } else { following.first_bytes(1) }
      }
    }
  }
}
