// The Latin letters that go beneath each beat, in Hepburn spelling.
import ./morae { Mora }

// Each row has some beats in hiragana, and then their letters in the same order.
const syllable_rows = [
  ("あ い う え お", "a i u e o"),
  ("か き く け こ きゃ きゅ きょ", "ka ki ku ke ko kya kyu kyo"),
  ("が ぎ ぐ げ ご ぎゃ ぎゅ ぎょ", "ga gi gu ge go gya gyu gyo"),
  ("さ し す せ そ しゃ しゅ しょ", "sa shi su se so sha shu sho"),
  ("ざ じ ず ぜ ぞ じゃ じゅ じょ", "za ji zu ze zo ja ju jo"),
  ("た ち つ て と ちゃ ちゅ ちょ", "ta chi tsu te to cha chu cho"),
  ("だ ぢ づ で ど ぢゃ ぢゅ ぢょ", "da ji zu de do ja ju jo"),
  ("な に ぬ ね の にゃ にゅ にょ", "na ni nu ne no nya nyu nyo"),
  ("は ひ ふ へ ほ ひゃ ひゅ ひょ", "ha hi fu he ho hya hyu hyo"),
  ("ば び ぶ べ ぼ びゃ びゅ びょ", "ba bi bu be bo bya byu byo"),
  ("ぱ ぴ ぷ ぺ ぽ ぴゃ ぴゅ ぴょ", "pa pi pu pe po pya pyu pyo"),
  ("ま み む め も みゃ みゅ みょ", "ma mi mu me mo mya myu myo"),
  ("や ゆ よ", "ya yu yo"),
  ("ら り る れ ろ りゃ りゅ りょ", "ra ri ru re ro rya ryu ryo"),
  ("わ ゐ ゑ を ん", "wa i e o n"),
  // The rest are found in loanwords.
  ("いぇ うぃ うぇ うぉ", "ye wi we wo"),
  ("ゔぁ ゔぃ ゔ ゔぇ ゔぉ ゔゃ ゔゅ ゔょ", "va vi vu ve vo vya vyu vyo"),
  ("くぁ くぃ くぇ くぉ くゎ", "kwa kwi kwe kwo kwa"),
  ("ぐぁ ぐぃ ぐぇ ぐぉ ぐゎ", "gwa gwi gwe gwo gwa"),
  ("しぇ じぇ ちぇ すぃ ずぃ きぇ にぇ ひぇ", "she je che si zi kye nye hye"),
  ("つぁ つぃ つぇ つぉ", "tsa tsi tse tso"),
  ("てぃ とぅ てゅ でぃ どぅ でゅ", "ti tu tyu di du dyu"),
  ("ふぁ ふぃ ふぇ ふぉ ふゃ ふゅ ふょ", "fa fi fe fo fya fyu fyo"),
]

const syllables: Map<Text, Text> = index_syllables()

fn index_syllables() -> Map<Text, Text> {
  var index = Map<Text, Text>()
  for (kana, letters) in syllable_rows {
    spellings = letters.words().list()
    for at, syllable in kana.words().list() { index[syllable] = spellings[at] }
  }

  index
}

pub type Unspeakable = unknown_sound(Mora) | nothing_to_lengthen

// Unicode lays out katakana in the same order as hiragana.
fn to_hiragana(kana: Char) -> Char {
  if kana is not 'ァ'..='ヶ' { return kana }
  Char.of(u32(Int(kana) - Int('ァ') + Int('ぁ'))) else panic("every katakana has a hiragana")
}

fn in_hiragana(mora: Mora) -> Text {
  Mora { kana: to_hiragana(mora.kana), small: mora.small.map(small => to_hiragana(small)) }.text()
}

// Greetings and double particles whose last は is a particle. README.md gives the same list.
const ending_in_wa = [
  "こんにちは", "こんばんは", "それでは", "じつは", "または",
  "では", "には", "とは", "のは", "からは", "までは", "よりは",
]

// Only an exact match counts, since kana alone can't settle how は is read: このは is a leaf.
pub fn ends_in_wa(piece: [Mora]) -> Bool {
  if piece.last()?.kana is not some('は' | 'ハ') { return false }  // This is only for speed.
  ending_in_wa.has(piece.map(mora => in_hiragana(mora)).join(""))
}

// Returns how a beat in hiragana is read, if it has a sound of its own.
fn reading_of(sound: Str, is_particle: Bool) -> Text? {
  match sound {
    "は" if is_particle => "wa"
    "へ" if is_particle => "e"
    else => syllables.get(sound)
  }
}

// A small tsu holds the consonant that comes next. With none to hold, it's a catch in the breath.
fn held_consonant(next: Mora, is_particle: Bool) -> Text {
  letters = reading_of(in_hiragana(next), is_particle) else return "'"
  match letters[0] {
    'a' | 'i' | 'u' | 'e' | 'o' => "'"
    'c' => "t"
    else => letters.first_bytes(1)
  }
}

// Returns the letters for each beat of one word. `is_particle` says which beats are particles,
// since は and へ are then read as wa and e.
pub fn spell(word: [Mora], is_particle: fn(Size) -> Bool) -> List<Text> {
  claim if succeeds { result.size == word.size }

  var spelled = List<Text>()
  for at, mora in word {
    sound = in_hiragana(mora)
    letters: Text = match sound[..] {
      "っ" if word.get(at + 1) is some(next) => held_consonant(next, is_particle(at + 1))
      "っ" => "'"
      "ー" if at == 0 or in_hiragana(word[at - 1]) == "っ" => fail Unspeakable.nothing_to_lengthen
      "ー" => spelled[at - 1].last_bytes(1)
      else => reading_of(sound, is_particle(at)) else fail Unspeakable.unknown_sound(mora)
    }

    spelled.push(letters)
  }

  spelled
}
