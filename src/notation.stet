// What typed text means, as README.md and NOTES.md describe it. Only claims use this module. It
// shares no code with the reader in phrase.stet, so that one slip can't change both.
import ./morae { shares_a_beat }

pub spec fn is_kana(char: Char) -> Bool { char is 'ぁ'..='ゔ' | 'ァ'..='ヴ' | 'ー' }

pub spec fn ends_word(char: Char) -> Bool {
  char.is_space() or char is '、' | '。' | ',' | '.' | '?' | '!'
}

pub spec fn kana_in(typed: [Char]) -> [Char] { typed.filter(char => is_kana(char)) }

pub spec fn begins_beat(char: Char) -> Bool { is_kana(char) and not shares_a_beat(char) }

pub spec fn beat_count(typed: [Char]) -> Int { typed.count(char => begins_beat(char)) }

// Two separators in a row have an empty word between them, which has no beats.
pub spec fn words_in(typed: [Char]) -> List<List<Char>> {
  typed.split_where(char => ends_word(char))
}

// For each beat of these words, whether it's the first of its word.
pub spec fn first_beats(words: [List<Char>]) -> [Bool] {
  words.flat_map(word => range_list(0, beat_count(word)).map(at => at == 0))
}
