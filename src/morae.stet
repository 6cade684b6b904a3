// Divides kana into morae, the equal beats of Japanese speech.

// One beat: a kana, and the small kana that shares it, as ょ does in きょ.
pub data Mora { kana: Char, small: Char? = none }

pub fn Mora.text(self) -> Text {
  claim result.char_list() == written([self])

  if @small is some(small) { "{@kana}{small}" } else { "{@kana}" }
}

// A small kana that has no full-size kana right before it.
pub data StraySmallKana { kana: Char }

// The small vowels of loanwords, as in ファ, behave like a small ya. A small tsu doesn't.
const small_kana = "ゃゅょャュョぁぃぅぇぉゎァィゥェォヮ".char_list()

// The claims spell the rule out again, so that they don't rely on `small_kana`.
pub spec fn shares_a_beat(kana: Char) -> Bool {
  kana is 'ゃ' | 'ゅ' | 'ょ' | 'ャ' | 'ュ' | 'ョ'
    or kana is 'ぁ' | 'ぃ' | 'ぅ' | 'ぇ' | 'ぉ' | 'ゎ' | 'ァ' | 'ィ' | 'ゥ' | 'ェ' | 'ォ' | 'ヮ'
}

pub spec fn is_one_beat(mora: Mora) -> Bool {
  not shares_a_beat(mora.kana) and if mora.small is some(small) { shares_a_beat(small) }
}

pub spec fn written(morae: [Mora]) -> [Char] {
  morae.flat_map(mora => if mora.small is some(small) { [mora.kana, small] } else { [mora.kana] })
}

pub fn divide(kana: [Char]) -> List<Mora> {
  // No kana is lost, added or moved.
  claim if succeeds { written(result) == kana }

  // A small ya, yu or yo never begins a beat. Everything else does, including っ and ー.
  claim if succeeds {
    every mora in result { is_one_beat(mora) }
  }

  claim succeeds == every i in 0..kana.size {
    if shares_a_beat(kana[i]) { i > 0 and not shares_a_beat(kana[i - 1]) }
  }

  var morae = List<Mora>()
  for at, char in kana {
    invariant written(morae) == kana[..at]

    if not small_kana.has(char) {
      morae.push(Mora { kana: char })
    } else if morae.pop() is some(previous) and previous.small is none {
      morae.push(Mora { kana: previous.kana, small: char })
    } else {
      fail StraySmallKana { kana: char }
    }
  }

  morae
}
