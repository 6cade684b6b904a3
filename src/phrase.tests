// Writes high beats in capitals, with a dot between beats and a space between words.
fn spoken(text: Str) -> Text {
  var out = ""
  for beat in Phrase.read(text).beats {
    if not out.is_empty() {
      out.add(if beat.begins_word { " " } else { "." })
    }

    out.add(if beat.pitch is :high { beat.letters.upper_ascii() } else { beat.letters })
  }

  out
}

test "each word has its own rise and fall" {
  expect spoken(`おなかが いた\いですか`) == "o.NA.KA.GA i.TA.i.de.su.ka"
  expect spoken(`ど\こが ナースコ\ール`) == "DO.ko.ga na.A.SU.KO.o.ru"
  expect spoken(`きょ\う`) == "KYO.u"
}

test "a drop after a word's last beat is heard on its particle" {
  expect spoken(`ねつ\+が`) == "ne.TSU.ga"
  expect Phrase.read(`ねつ\`).beats.map(beat => beat.precedes_drop) == [false, true]
}

test "は and へ are particles only when they're joined on alone" {
  expect spoken(`は\は+は`) == "HA.ha.wa"
  expect spoken(`は\ へや\+へ`) == "HA he.YA.e"
  expect spoken(`お+はな`) == "o.HA.NA"
  expect spoken(`ここ+に\+は`) == "ko.KO.NI.wa"
}

test "a greeting ends in wa" {
  expect spoken(each("こんにちは", "コンニチハ", "ｺﾝﾆﾁﾊ")) == "ko.N.NI.CHI.WA"
  expect Phrase.read("こんにちは").beats.map(beat => beat.kana).join(" ") == "こ ん に ち は"
  expect spoken(each("こんばんは[0]", "こんばんは5")) == "ko.N.BA.N.WA"
  expect spoken(`それで\は、はかりま\す`) == "so.RE.DE.wa ha.KA.RI.MA.su"
}

test "a double particle ends in wa" {
  expect spoken(each("ここ+には", "ここ+に+は")) == "ko.KO.NI.WA"
  expect spoken(`びょうき+で\は+ありません`) == "byo.U.KI.DE.wa.a.ri.ma.se.n"
}

test "a は that only looks like one of those is ha" {
  expect spoken("は1+が") == "HA.ga"
  expect spoken("はは1+は") == "HA.ha.wa"
  expect spoken("のうは1+の") == "NO.u.ha.no"
  expect spoken("ではじめる") == "de.HA.JI.ME.RU"
  expect spoken("このは1") == "KO.no.ha"
  expect spoken("ねつ2は") == "ne.TSU.ha"
}

test "any dictionary's drop mark will do" {
  expect spoken("いた{each(`\`, "\u{ff3c}", "ꜜ", "↓", "¥", "￥", "'", "’")}い") == "i.TA.i"
}

test "a dictionary's number counts beats, and not kana" {
  expect spoken(each("ねつ2+が", "ねつ[2]+が", "ねつ②+が", "ねつ２が")) == "ne.TSU.ga"
  expect spoken("きょう1") == "KYO.u"
  expect spoken("しょくどう2") == "sho.KU.do.u"
  expect spoken("ちゅうしゃ0+が") == "chu.U.SHA.GA"
}

test "a number counts from the start of the part that it follows" {
  expect spoken("くすり⓪+です1") == "ku.SU.RI.DE.su"
  expect Phrase.read("くすり+です3") fails :number_too_large
}

test "a number that doesn't fit its word is refused" {
  expect Phrase.read(each("きょう3", "あ99999999999999999999")) fails :number_too_large
  expect Phrase.read(each("3かい", "あ 1", `あ\1`)) fails :stray_drop
  expect Phrase.read(`ね\つ2`) fails :two_drops
  expect Phrase.read(each("ねつ[2", "ねつ[]")) fails :not_kana('[')
}

test "what a Japanese keyboard or a paste sends is understood" {
  expect spoken("ねつ\u{ff3c}＋は　あります") == "ne.TSU.wa a.RI.MA.SU"
  expect spoken(`ｶﾞ\ｰｾﾞ`) == "GA.a.ze"
  expect spoken("か\u{3099}ん") == "ga.N"
}

test "punctuation ends a word, and takes no beat" {
  expect spoken(`は\い、ど\うぞ。 え？`) == "HA.i DO.u.zo e"
}

test "a phrase that can't be spoken as it's written is refused" {
  expect Phrase.read(each("", " ", "。")) fails :no_kana
  expect Phrase.read("お熱") fails :not_kana('熱')
  expect Phrase.read("netsu") fails :not_kana('n')
  expect Phrase.read(each(`き\ょう`, "き ょう", "き+ょう")) fails :stray_small_kana('ょ')
  expect Phrase.read("ねぇ") fails :unknown_sound(_)
  expect Phrase.read("あ ー") fails :nothing_to_lengthen
  expect Phrase.read(each(`\あ`, `あ \`, `あ\\`, `あ+\が`)) fails :stray_drop
  expect Phrase.read(`いた\い+で\す`) fails :two_drops
  expect Phrase.read(each("+は", "ねつ+", "ねつ++は", "ねつ +は")) fails :stray_plus
}

test "any text is either read or refused" (text: Text, picks: List<u8>) {
  symbols = `あはへきょっーんャ\+ 。a012[]`.char_list()
  for input in [text, picks.map(pick => "{symbols[pick % symbols.size]}").join("")] {
    _ = Phrase.read(input) catch problem { expect not problem.explain().is_empty() }
  }
}

// A word is generated as beats, written out with its mark, and has to come back the same.
test "the beats, words and drops that were written are the ones that are read" (
  words: List<(List<u8>, u8)>,
) {
  sounds = ["き", "きょ", "シャ", "っ", "ん", "ティ", "あ"]
  var text = "", expected = List<(Text, Bool, Bool)>()
  for (picks, drop) in words {
    for at, pick in picks {
      sound = sounds[pick % sounds.size]
      is_marked = at + 1 == drop % (picks.size + 1)
      text.add(if is_marked { "{sound}\u{ff3c}" } else { sound })
      expected.push((sound, at == 0, is_marked))
    }

    text.add(" ")
  }

  if expected.is_empty() { return }
  beats = Phrase.read(text).beats
  expect beats.map(beat => (beat.kana, beat.begins_word, beat.precedes_drop)) == expected
}
