// Lemmas for the claims in phrase.stet.
part of phrase

// Splitting at characters that aren't kana loses no kana.
proof fn parts_keep_kana(typed: [Char], is_separator: fn(Char) -> Bool) {
  decreases typed.size
  require every char in typed { not (is_separator(char) and notation.is_kana(char)) }
  claim typed.split_where(is_separator).flat_map(part => kana_in(part)) == kana_in(typed)

  if typed.find_where(is_separator) is some(end) {
    parts_keep_kana(typed[end + 1..], is_separator)
    prove typed == typed[..end] + [typed[end]] + typed[end + 1..]
  }
}

proof fn one_mora_per_beat(found: [Mora], typed: [Char]) {
  require has_kana_of(found, typed)
  claim found.size == beat_count(typed)

  one_full_kana_per_mora(found)
  prove kana_in(typed).count(char => not morae.shares_a_beat(char)) == beat_count(typed)
}

proof fn one_full_kana_per_mora(found: [Mora]) {
  require every mora in found { is_one_beat(mora) }
  claim written(found).count(char => not morae.shares_a_beat(char)) == found.size

  if found.last() is some(last) {
    one_full_kana_per_mora(found[..found.size - 1])
    prove written(found) == written(found[..found.size - 1]) + written([last])
  }
}

// A run of kana adds its kana and their beats to what has been read, and no drop.
proof fn past_kana(piece: [Char], start: Int, end: Int, earlier_beats: Int) {
  decreases end - start
  require 0 <= start <= end <= piece.size, every at in start..end { notation.is_kana(piece[at]) }
  claim kana_in(piece[..end]) == kana_in(piece[..start]) + piece[start..end]
  claim beat_count(piece[..end])
    == beat_count(piece[..start]) + piece[start..end].count(char => not morae.shares_a_beat(char))
  claim drops_up_to(piece, end, earlier_beats) == drops_up_to(piece, start, earlier_beats)

  if start < end {
    past_kana(piece, start, end - 1, earlier_beats)
    prove piece[..end] == piece[..end - 1] + [piece[end - 1]]
    prove piece[start..end] == piece[start..end - 1] + [piece[end - 1]]
  }
}

spec fn past_bracket(piece: [Char], start: Int) -> Int {
  if piece.get(start) == '[' { start + 1 } else { start }
}

// From `start` up to `end` is a drop mark, a number, or a number in brackets.
spec fn is_one_mark(piece: [Char], start: Int, end: Int) -> Bool {
  char = piece.get(start) else return false
  if notation.is_drop_mark(char) { return end == start + 1 }
  if char != '[' {
    return start < end and end == notation.end_of_digits(piece, start)
  }

  start + 2 < end
    and end - 1 == notation.end_of_digits(piece, start + 1)
    and piece.get(end - 1) == ']'
}

// A mark adds its drop to what has been read, and no kana.
proof fn past_mark(piece: [Char], start: Int, end: Int, earlier_beats: Int) {
  require is_one_mark(piece, start, end)
  claim kana_in(piece[..end]) == kana_in(piece[..start])
  claim beat_count(piece[..end]) == beat_count(piece[..start])
  claim drops_up_to(piece, end, earlier_beats)
    == drops_up_to(piece, start, earlier_beats)
      + drop_at(piece, past_bracket(piece, start), earlier_beats)

  prove every at in start..end { not notation.is_kana(piece[at]) }
  prove kana_in(piece[start..end]) == [] and beat_count(piece[start..end]) == 0
  prove piece[..end] == piece[..start] + piece[start..end]

  first = past_bracket(piece, start)
  past_no_drops(piece, start, first, earlier_beats)
  past_no_drops(piece, first + 1, end, earlier_beats)
}

proof fn past_no_drops(piece: [Char], start: Int, end: Int, earlier_beats: Int) {
  decreases end - start
  require 0 <= start <= end, every at in start..end { drop_at(piece, at, earlier_beats) == [] }
  claim drops_up_to(piece, end, earlier_beats) == drops_up_to(piece, start, earlier_beats)

  if start < end { past_no_drops(piece, start, end - 1, earlier_beats) }
}
