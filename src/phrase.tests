// Writes high beats in capitals, with a dot between beats and a space between words.
fn spoken(text: Str) -> Text {
  var out = ""
  for beat in Phrase.read(text).beats {
    if not out.is_empty() {
      out.add(if beat.begins_word { " " } else { "." })
    }

    out.add(if beat.pitch is :high { beat.letters.upper_ascii() } else { beat.letters })
  }

  out
}

test "each word has its own rise and fall" {
  expect spoken(`おなかが いた\いですか`) == "o.NA.KA.GA i.TA.i.de.su.ka"
  expect spoken(`ど\こが ナースコ\ール`) == "DO.ko.ga na.A.SU.KO.o.ru"
  expect spoken(`きょ\う`) == "KYO.u"
}

test "a drop after a word's last beat is heard on its particle" {
  expect spoken(`ねつ\+が`) == "ne.TSU.ga"
  expect Phrase.read(`ねつ\`).beats.map(beat => beat.precedes_drop) == [false, true]
}

test "は and へ are particles only when they're joined on alone" {
  expect spoken(`は\は+は`) == "HA.ha.wa"
  expect spoken(`は\ へや\+へ`) == "HA he.YA.e"
  expect spoken(`お+はな`) == "o.HA.NA"
  expect spoken(`ここ+に\+は`) == "ko.KO.NI.wa"
}

test "a greeting ends in wa" {
  expect spoken(each("こんにちは", "コンニチハ", "ｺﾝﾆﾁﾊ")) == "ko.N.NI.CHI.WA"
  expect Phrase.read("こんにちは").beats.map(beat => beat.mora.text()).join(" ") == "こ ん に ち は"
  expect spoken(each("こんばんは[0]", "こんばんは5")) == "ko.N.BA.N.WA"
  expect spoken(`それで\は、はかりま\す`) == "so.RE.DE.wa ha.KA.RI.MA.su"
}

test "a double particle ends in wa" {
  expect spoken(each("ここ+には", "ここ+に+は")) == "ko.KO.NI.WA"
  expect spoken(`びょうき+で\は+ありません`) == "byo.U.KI.DE.wa.a.ri.ma.se.n"
}

test "a は that only looks like one of those is ha" {
  expect spoken("は1+が") == "HA.ga"
  expect spoken("はは1+は") == "HA.ha.wa"
  expect spoken("のうは1+の") == "NO.u.ha.no"
  expect spoken("ではじめる") == "de.HA.JI.ME.RU"
  expect spoken("このは1") == "KO.no.ha"
  expect spoken("ねつ[2]は") == "ne.TSU.ha"
}

test "any dictionary's drop mark will do" {
  expect spoken("いた{each(`\`, "\u{ff3c}", "ꜜ", "↓", "¥", "￥", "'", "’")}い") == "i.TA.i"
}

test "a dictionary's number counts beats, and not kana" {
  expect spoken(each("ねつ2+が", "ねつ[2]+が", "ねつ②+が", "ねつ２+が", "ねつ［２］が"))
    == "ne.TSU.ga"
  expect spoken("きょう1") == "KYO.u"
  expect spoken("しょくどう2") == "sho.KU.do.u"
  expect spoken("ちゅうしゃ0+が") == "chu.U.SHA.GA"
}

test "a number counts from the start of the part that it follows" {
  expect spoken("くすり⓪+です1") == "ku.SU.RI.DE.su"
  expect Phrase.read("くすり+です3") fails :number_too_large
}

test "a number that doesn't fit its word is refused" {
  expect Phrase.read(each("きょう3", "あ99999999999999999999")) fails :number_too_large
  expect Phrase.read(each("[3]かい", "3+かい", "あ 1", `あ\1`)) fails :stray_drop
  expect Phrase.read(`ね\つ2`) fails :two_drops
  expect Phrase.read(each("ねつ[2", "ねつ[]")) fails :not_kana('[')
}

fn reason_for(text: Str) -> Text {
  _ = Phrase.read(text) catch problem { return problem.explain() }
  "It's accepted."
}

const spell_it_out = "Spell out a spoken number in kana. If it marks a drop, put a + after it."

test "a number that may be spoken isn't taken for a drop" {
  text = each("いちにち3かい", "しょくご２じょう", "いちにち3ｶｲ", "ねつ2は", "3かい", "ごご3じ")
  expect reason_for(text) == spell_it_out
  expect spoken("いちにち さんかい") == "i.CHI.NI.CHI sa.N.KA.I"
}

test "a number marks a drop if it's set apart from the next kana" {
  expect spoken("ねつ2+は") == "ne.TSU.wa"
  expect spoken(each("ねつ[2]は", "ねつ②は", "ねつ²は")) == "ne.TSU.ha"
  expect spoken("ねつ2、いたい2") == "ne.TSU i.TA.i"
  expect spoken("いちにち3 かい") == "i.CHI.NI.chi ka.I"
}

test "a plain number is read like a bracketed one, unless its word goes straight on after it" {
  digit = each("1", "１")

  // These have the punctuation, the kana blocks, and the signs that stand for kana, such as ㌘.
  for (first, last) in [(0, 0xff), (0x3000, 0x33ff), (0xff00, 0xffef), (0x1f200, 0x1f2ff)] {
    for code in first..=last {
      next = Char.of(u32(code)) else panic("it isn't a surrogate")
      plain = "あ{digit}{next}"
      beats = Phrase.read("あ[1]{next}").beats catch _ {
        expect Phrase.read(plain) fails _
        continue
      }

      if beats.size > 1 and not beats[1].begins_word {
        expect reason_for(plain) == spell_it_out
      } else {
        expect Phrase.read(plain).beats == beats
      }
    }
  }
}

test "a dictionary's two accents aren't read as one number" {
  expect Phrase.read(each("でんしゃ⓪①", "インフルエンザワクチン①⓪")) fails :two_accents
}

test "two accents in plain digits aren't read as one number either" {
  text = each("でんしゃ01", "でんしゃ０１", "でんしゃ[01]", "でんしゃ00")
  expect reason_for(text) == reason_for("でんしゃ⓪①")
    and reason_for(text).contains("keep the first")
  expect spoken("でんしゃ0") == "de.N.SHA"
  expect spoken("おねがいいたしますよね10") == "o.NE.GA.I.I.TA.SHI.MA.SU.YO.ne"
}

test "two entries with no space between them are refused" {
  text = each("おなか⓪いたい②", "おはよう[0]ございます[4]")
  expect reason_for(text).contains("put a space between the words")
}

test "two entries are accepted with a space, a + or only one number" {
  beats = Phrase.read(each("おなか⓪ いたい②", "おなか⓪+いたい②", `おなか⓪いた\い`)).beats
  expect beats.filter(beat => beat.precedes_drop).map(beat => beat.mora.text()) == ["た"]
}

test "two entries that have another mistake are refused for that one" {
  expect Phrase.read("ねつ②いたい②") fails :two_drops
  expect Phrase.read("おなか0いたい2") fails :number_before_kana
  expect Phrase.read("おなか⓪いたい⑦") fails :number_too_large
  expect Phrase.read("おなか⓪いたい②⓪") fails :two_accents
  expect Phrase.read("おなか⓪いたい② 熱") fails :not_kana('熱')
  expect Phrase.read("おなか⓪いたい②+ねぇ") fails :unknown_sound(_)
}

const circled = "⓪①②③④⑤⑥⑦⑧⑨⑩⑪⑫⑬⑭⑮⑯⑰⑱⑲⑳㉑㉒㉓㉔㉕㉖㉗㉘㉙㉚㉛㉜㉝㉞㉟㊱㊲㊳㊴㊵㊶㊷㊸㊹㊺㊻㊼㊽㊾㊿"

// The word is so long that a number of three digits fits it. A flat word gives 0.
fn drop_of_long_word(mark: Str) -> Int {
  beats = Phrase.read("あ".repeat(999) + mark).beats
  (beats.find_where(beat => beat.precedes_drop) else -1) + 1
}

test "a circled number is read by itself, and is never a digit of another" {
  for number, char in circled.char_list() {
    expect drop_of_long_word("{char}") == number and drop_of_long_word("[{char}]") == number
    for other in "⓪①⑩㊿01０２²⒈".chars {
      for mark in ["{char}{other}", "{other}{char}", "[{char}{other}]"] {
        expect drop_of_long_word(mark) fails :two_accents
      }
    }
  }

  expect drop_of_long_word(each("12", "１２", "¹²")) == 12
  expect spoken("ねつ② き①+が") == "ne.TSU KI.ga"
}

test "digits are one number only if that's how the number is written" {
  forms = each("0123456789", "０１２３４５６７８９", "⁰¹²³⁴⁵⁶⁷⁸⁹").char_list()
  (opening, closing) = each(("", ""), ("[", "]"))
  for number in [0, 1, 2, 9, 10, 11, 20, 100, 101, 999] {
    for width in 1..=4 {
      digits = number.zero_pad(width)
      mark = opening + digits.bytes.map(digit => "{forms[digit - '0']}").join("") + closing
      if digits == "{number}" {
        expect drop_of_long_word(mark) == number
      } else {
        expect drop_of_long_word(mark) fails :two_accents
        expect Phrase.read("あ{mark}") fails :two_accents
      }
    }
  }
}

test "what a Japanese keyboard or a paste sends is understood" {
  expect spoken("ねつ\u{ff3c}＋は　あります") == "ne.TSU.wa a.RI.MA.SU"
  expect spoken(`ｶﾞ\ｰｾﾞ`) == "GA.a.ze"
  expect spoken("か\u{3099}ん") == "ga.N"
}

test "punctuation ends a word, and takes no beat" {
  expect spoken(`は\い、ど\うぞ。 え？`) == "HA.i DO.u.zo e"
}

test "a phrase that can't be spoken as it's written is refused" {
  expect Phrase.read(each("", " ", "。")) fails :no_kana
  expect Phrase.read("お熱") fails :not_kana('熱')
  expect Phrase.read("netsu") fails :not_kana('n')
  expect Phrase.read(each(`き\ょう`, "き ょう", "き+ょう")) fails :stray_small_kana('ょ')
  expect Phrase.read("ねぇ") fails :unknown_sound(_)
  expect Phrase.read("あ ー") fails :nothing_to_lengthen
  expect Phrase.read(each(`\あ`, `あ \`, `あ\\`, `あ+\が`)) fails :stray_drop
  expect Phrase.read(`いた\い+で\す`) fails :two_drops
  expect Phrase.read(each("+は", "ねつ+", "ねつ++は", "ねつ +は")) fails :stray_plus
}

test "a character that isn't kana is either shown or named by its code" {
  // These have the controls, the accents, the kana blocks, the fillers and the variation selectors.
  for (first, last) in [(0, 0x3200), (0xfe00, 0xffff), (0xe0000, 0xe01ef)] {
    for code in first..=last {
      char = Char.of(u32(code)) else panic("it isn't a surrogate")
      reason = Problem.not_kana(char).explain()
      if reason.contains("U+{code.hex(4).upper_ascii()}") { continue }
      expect reason.starts_with("{char} ") and unicode.display_width("{char}") > 0
      expect unicode.is_printable(char) and not unicode.is_default_ignorable(char)
    }
  }
}

test "any text is either read or refused" (text: Text, picks: List<u8>) {
  symbols = `あはへきょっーんャ\+ 。a012[]`.char_list()
  for input in [text, picks.map(pick => "{symbols[pick % symbols.size]}").join("")] {
    _ = Phrase.read(input) catch problem { expect not problem.explain().is_empty() }
  }
}

// A word is generated as beats, written out with its mark, and has to come back the same.
test "the beats, words and drops that were written are the ones that are read" (
  words: List<(List<u8>, u8)>,
) {
  sounds = ["き", "きょ", "シャ", "っ", "ん", "ティ", "あ"]
  var text = "", expected = List<(Text, Bool, Bool)>()
  for (picks, drop) in words {
    for at, pick in picks {
      sound = sounds[pick % sounds.size]
      is_marked = at + 1 == drop % (picks.size + 1)
      text.add(if is_marked { "{sound}\u{ff3c}" } else { sound })
      expected.push((sound, at == 0, is_marked))
    }

    text.add(" ")
  }

  if expected.is_empty() { return }
  beats = Phrase.read(text).beats
  expect beats.map(beat => (beat.mora.text(), beat.begins_word, beat.precedes_drop)) == expected
}

// Dictionary entries, with their numbers.
const entries = [("おなか", 0), ("いたい", 2), ("きょう", 1), ("え", 0), ("ございます", 4)]

fn written_number(number: Size, form: u8) -> Text {
  digit = ["01234", "０１２３４", "⁰¹²³⁴", "⓪①②③④"][form % 4].char_list()[number]
  if form % 8 < 4 { "{digit}" } else { "[{digit}]" }
}

type PastedEntries = List<(u8, u8, u8)> where 1 <= it.size <= 4

test "however entries are pasted together, they're refused or fall as the dictionary says" (
  pasted: PastedEntries,
) {
  var text = "", drops = List<Bool>()
  for (pick, form, joint) in pasted {
    (kana, number) = entries[pick % entries.size]
    if not text.is_empty() { text.add(["", "", "+", " ", "、"][joint % 5]) }
    text.add(kana + written_number(number, form))
    drops.append(List.filled_by(Phrase.read(kana).beats.size, at => at + 1 == number))
  }

  beats = Phrase.read(text).beats catch _ { return }
  expect beats.map(beat => beat.precedes_drop) == drops
}

// The pieces that README.md lists, with the letters that come before their last beat. They're
// written out again here, so that the tests don't rely on the program's list.
const listed_pieces = [
  ("こんにちは", "ko n ni chi"),
  ("こんばんは", "ko n ba n"),
  ("それでは", "so re de"),
  ("じつは", "ji tsu"),
  ("または", "ma ta"),
  ("では", "de"),
  ("には", "ni"),
  ("とは", "to"),
  ("のは", "no"),
  ("からは", "ka ra"),
  ("までは", "ma de"),
  ("よりは", "yo ri"),
]

fn letters_of(text: Str) -> Text { Phrase.read(text).beats.map(beat => beat.letters).join(" ") }

fn to_katakana(hiragana: Char) -> Char {
  Char.of(u32(Int(hiragana) + Int('ア') - Int('あ'))) else panic("it's a kana")
}

// Ways to write a piece: in either script or a mix, and with no mark or one for any of its beats.
fn ways_to_write(piece: Str) -> List<Text> {
  hiragana = piece.char_list().map(char => "{char}")
  katakana = piece.char_list().map(char => "{to_katakana(char)}")
  var ways = List<Text>()
  for kana in [hiragana, katakana, katakana[..1] + hiragana[1..]] {
    unmarked = kana.join("")
    ways.append([unmarked, "{unmarked}0", "{unmarked}[0]"])
    for drop in 1..=kana.size {
      (before, after) = (kana[..drop].join(""), kana[drop..].join(""))
      ways.append(["{before}\\{after}", "{before}ꜜ{after}", "{before}[{drop}]{after}"])
      ways.append(["{unmarked}{drop}", "{unmarked}[{drop}]"])
    }
  }

  ways
}

test "a listed piece ends in wa, wherever it stands and however it's written" {
  for (piece, stem) in listed_pieces {
    for written in ways_to_write(piece) {
      expect letters_of(written) == "{stem} wa"
      expect letters_of("きょう+{written}") == "kyo u {stem} wa"
      expect letters_of("{written}+ね") == "{stem} wa ne"
      expect letters_of("は、はは+{written}+{piece}。は") == "ha ha ha {stem} wa {stem} wa ha"
    }
  }
}

// Kana and their letters, to put around a listed piece.
const other_beats = [("は", "ha"), ("へ", "he"), ("こ", "ko"), ("な", "na"), ("しょ", "sho")]

type FewPicks = List<u8> where 1 <= it.size <= 4

test "a longer piece that contains a listed one keeps its ha" (picks: FewPicks, position: u8) {
  for (piece, stem) in listed_pieces {
    var sounds = picks.map(pick => other_beats[pick % other_beats.size])
    sounds.insert(position % (picks.size + 1), (piece, "{stem} ha"))
    kana = sounds.map(sound => sound.0)
    letters = sounds.map(sound => sound.1).join(" ")
    expect letters_of(kana.join("")) == letters
    expect letters_of("きょう+{kana.join("")}+は") == "kyo u {letters} wa"

    // A mark doesn't divide a piece, as a + does.
    for at in 1..kana.size {
      for mark in [`\`, "①", "[0]"] {
        expect letters_of("{kana[..at].join("")}{mark}{kana[at..].join("")}") == letters
      }
    }
  }
}

test "a piece that's nearly a listed one keeps its ha" {
  for written in ways_to_write(each("にちは", "ばんは", "れでは", "つは", "ては", "へは")) {
    expect letters_of(written).ends_with(" ha") and letters_of("ここ+{written}").ends_with(" ha")
  }

  expect letters_of("こんに+ちは で は") == "ko n ni chi ha de ha"
  expect letters_of("でぃは にゃは ではー") == "di ha nya ha de ha a"
}

test "a は or へ is a particle when it's alone after a +, in either script and with any mark" {
  (kana, plain, particle) = each(("は", "ha", "wa"), ("へ", "he", "e"))
  for typed in ways_to_write(kana) {
    expect letters_of("きょう+{typed}") == "kyo u {particle}"
    expect letters_of("{kana}+{typed}+{kana}+ね") == "{plain} {particle} {particle} ne"
    expect letters_of("きょう {typed}+ね") == "kyo u {plain} ne"
    expect letters_of("お+な{typed}") == "o na {plain}"
    if typed.bytes.last() is some('0'..='9') {
      expect Phrase.read("お+{typed}な") fails :number_before_kana
    } else {
      expect letters_of("お+{typed}な") == "o {plain} na"
    }
  }
}

test "a small tsu before a particle holds the particle's sound" {
  expect spoken(each("あっ+は", "アッ+ハ")) == "a.W.WA"
  expect spoken("あっ+へ") == "a.'.E"
}

test "a small tsu holds h before a は or へ that isn't a particle" {
  expect spoken("あっは") == "a.H.HA"
  expect spoken("あっ+へや") == "a.H.HE.YA"
  expect spoken("あっ+には") == "a.N.NI.WA"
}
