// What typed text means, as README.md and NOTES.md describe it. Only claims use this module. It
// shares no code with the reader in phrase.stet, so that one slip can't change both.
import unicode
import ./morae { shares_a_beat }

pub spec fn is_kana(char: Char) -> Bool { char is 'ぁ'..='ゔ' | 'ァ'..='ヴ' | 'ー' }

pub spec fn ends_word(char: Char) -> Bool {
  char.is_space() or char is '、' | '。' | ',' | '.' | '?' | '!'
}

pub spec fn kana_in(typed: [Char]) -> [Char] { typed.filter(char => is_kana(char)) }

pub spec fn begins_beat(char: Char) -> Bool { is_kana(char) and not shares_a_beat(char) }

pub spec fn beat_count(typed: [Char]) -> Int { typed.count(char => begins_beat(char)) }

// Two separators in a row have an empty word between them, which has no beats.
pub spec fn words_in(typed: [Char]) -> List<List<Char>> {
  typed.split_where(char => ends_word(char))
}

// For each beat of these words, whether it's the first of its word.
pub spec fn first_beats(words: [List<Char>]) -> [Bool] {
  words.flat_map(word => range_list(0, beat_count(word)).map(at => at == 0))
}

pub spec fn pieces_in(word: [Char]) -> List<List<Char>> { word.split_where(char => char == '+') }

pub spec fn is_drop_mark(char: Char) -> Bool { char is '\\' | 'ꜜ' | '↓' | '¥' | '\'' | '’' }

pub spec fn has_digit_at(piece: [Char], at: Int) -> Bool { piece.get(at) is some('0'..='9') }

pub spec fn end_of_digits(piece: [Char], start: Int) -> Int {
  decreases piece.size - start
  claim start <= result <= max(start, piece.size) and not has_digit_at(piece, result)
  claim every at in start..result { has_digit_at(piece, at) }

  if has_digit_at(piece, start) { end_of_digits(piece, start + 1) } else { start }
}

pub spec fn value_of(digits: [Char]) -> Int {
  last = digits.last() else return 0
  10 * value_of(digits[..digits.size - 1]) + Int(last) - Int('0')
}

// The number whose first digit is at `at`, if there's one.
pub spec fn number_at(piece: [Char], at: Int) -> Int? {
  if not has_digit_at(piece, at) or has_digit_at(piece, at - 1) { return none }
  value_of(piece[at..end_of_digits(piece, at)])
}

// No number is written as 01, so that's two accents.
pub spec fn has_leading_zero(piece: [Char], at: Int) -> Bool {
  piece.get(at) == '0' and has_digit_at(piece, at + 1)
}

// The drop that's typed at `at`, if any, counted in beats from the start of the word. The word has
// `earlier_beats` before this piece. A 0 means that there's no drop.
pub spec fn drop_at(piece: [Char], at: Int, earlier_beats: Int) -> [Int] {
  if piece.get(at) is some(char) and is_drop_mark(char) {
    [earlier_beats + beat_count(piece[..at])]
  } else if number_at(piece, at) is some(number) and number != 0 {
    [earlier_beats + number]
  } else {
    []
  }
}

// The drops that are typed in a piece's first `end` characters.
pub spec fn drops_up_to(piece: [Char], end: Int, earlier_beats: Int) -> [Int] {
  if end <= 0 { return [] }
  drops_up_to(piece, end - 1, earlier_beats) + drop_at(piece, end - 1, earlier_beats)
}

// All the drops that are typed in a word's pieces.
pub spec fn drops_in(pieces: [List<Char>]) -> [Int] {
  last = pieces.last() else return []
  earlier = pieces[..pieces.size - 1]
  drops_in(earlier) + drops_up_to(last, last.size, earlier.sum(piece => beat_count(piece)))
}

// For each beat of these words, whether a drop was typed for it.
pub spec fn marked_beats(words: [List<Char>]) -> [Bool] {
  words.flat_map(word => {
    range_list(0, beat_count(word)).map(at => drops_in(pieces_in(word)).has(at + 1))
  })
}

// Whether the character at `at` may stand where it does.
pub spec fn is_in_place(piece: [Char], at: Int) -> Bool {
  char = piece.get(at) else return false
  if begins_beat(char) { return true }

  previous = piece.get(at - 1) else return false
  if shares_a_beat(char) { return begins_beat(previous) }
  if is_drop_mark(char) { return is_kana(previous) }
  if number_at(piece, at) is some(number) {
    return (is_kana(previous) or previous == '[')
      and not has_leading_zero(piece, at)
      and number <= beat_count(piece[..at])
  }

  match char {
    '[' => is_kana(previous)
      and has_digit_at(piece, at + 1)
      and piece.get(end_of_digits(piece, at + 1)) == ']'
    ']' => any opening in 0..at {
      piece[opening] == '[' and end_of_digits(piece, opening + 1) == at
    }
    else => has_digit_at(piece, at)
  }
}

pub spec fn is_valid_piece(piece: [Char]) -> Bool {
  piece.size > 0 and every at in 0..piece.size { is_in_place(piece, at) }
}

pub spec fn is_valid_word(word: [Char]) -> Bool {
  pieces = pieces_in(word)
  drops_in(pieces).size <= 1 and every piece in pieces { is_valid_piece(piece) }
}

pub spec fn has_valid_words(typed: [Char]) -> Bool {
  every word in words_in(typed) { word.size == 0 or is_valid_word(word) }
}

// A number counts from the start of its piece, so it's only right for the piece's first dictionary
// entry. A second number, even after a 0, was meant for another entry.
pub spec fn has_one_entry_per_piece(typed: [Char]) -> Bool {
  every word in words_in(typed) {
    every piece in pieces_in(word) { has_one_number_at_most(piece) }
  }
}

pub spec fn has_one_number_at_most(piece: [Char]) -> Bool {
  every later in 0..piece.size {
    every earlier in 0..later {
      number_at(piece, earlier) is none or number_at(piece, later) is none
    }
  }
}

// The rules from here on are about the text before NFKC, which makes ①⓪ and 10 alike.

pub spec fn is_circled(char: Char) -> Bool { char is '⓪' | '①'..='⑳' | '㉑'..='㉟' | '㊱'..='㊿' }

pub spec fn is_numeral(char: Char) -> Bool {
  unicode.category(char) is :decimal_number | :other_number
}

// A circled number is complete, so no numeral stands next to it.
pub spec fn keeps_numbers_apart(raw: [Char]) -> Bool {
  every at in 1..raw.size {
    not (is_circled(raw[at - 1]) and is_numeral(raw[at]))
      and not (is_numeral(raw[at - 1]) and is_circled(raw[at]))
  }
}

// Whether a character is read as kana, as half-width ｶ and the unit ㌘ are.
pub spec fn reads_as_kana(char: Char) -> Bool {
  unicode.nfkc("{char}").char_list().first() is some(first) and is_kana(first)
}

// A plain number with kana right after it may be one that's spoken, as in いちにち3かい.
pub spec fn has_spoken_number(raw: [Char]) -> Bool {
  any at in 1..raw.size {
    raw[at - 1] is '0'..='9' | '０'..='９' and reads_as_kana(raw[at])
  }
}
