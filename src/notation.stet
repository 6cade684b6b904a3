// What typed text means, as README.md and NOTES.md describe it. Only claims use this module. It
// shares no code with the reader in phrase.stet, so that one slip can't change both.

pub spec fn is_kana(char: Char) -> Bool { char is 'ぁ'..='ゔ' | 'ァ'..='ヴ' | 'ー' }

pub spec fn ends_word(char: Char) -> Bool {
  char.is_space() or char is '、' | '。' | ',' | '.' | '?' | '!'
}

pub spec fn kana_in(typed: [Char]) -> [Char] { typed.filter(char => is_kana(char)) }
