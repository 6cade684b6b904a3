// Lemmas for the claims in phrase.stet.
part of phrase

// Splitting at characters that aren't kana loses no kana.
proof fn parts_keep_kana(typed: [Char], is_separator: fn(Char) -> Bool) {
  decreases typed.size
  require every char in typed { not (is_separator(char) and notation.is_kana(char)) }
  claim typed.split_where(is_separator).flat_map(part => kana_in(part)) == kana_in(typed)

  if typed.find_where(is_separator) is some(end) { parts_keep_kana(typed[end + 1..], is_separator) }
}

proof fn one_mora_per_beat(found: [Mora], typed: [Char]) {
  require has_kana_of(found, typed)
  claim found.size == beat_count(typed)

  one_full_kana_per_mora(found)
}

proof fn one_full_kana_per_mora(found: [Mora]) {
  require every mora in found { is_one_beat(mora) }
  claim written(found).count(char => not morae.shares_a_beat(char)) == found.size

  if found.last() is some(last) { one_full_kana_per_mora(found[..found.size - 1]) }
}

// A run of kana adds its kana and their beats to what has been read, and no drop.
proof fn past_kana(piece: [Char], start: Int, end: Int, earlier_beats: Int) {
  decreases end - start
  require 0 <= start <= end <= piece.size, every at in start..end { notation.is_kana(piece[at]) }
  claim kana_in(piece[..end]) == kana_in(piece[..start]) + piece[start..end]
  claim beat_count(piece[..end])
    == beat_count(piece[..start]) + piece[start..end].count(char => not morae.shares_a_beat(char))
  claim drops_up_to(piece, end, earlier_beats) == drops_up_to(piece, start, earlier_beats)

  if start < end { past_kana(piece, start, end - 1, earlier_beats) }
}

spec fn past_bracket(piece: [Char], start: Int) -> Int {
  if piece.get(start) == '[' { start + 1 } else { start }
}

// From `start` up to `end` is a drop mark, a number, or a number in brackets.
spec fn is_one_mark(piece: [Char], start: Int, end: Int) -> Bool {
  char = piece.get(start) else return false
  if notation.is_drop_mark(char) { return end == start + 1 }
  if char != '[' {
    return start < end and end == notation.end_of_digits(piece, start)
  }

  start + 2 < end
    and end - 1 == notation.end_of_digits(piece, start + 1)
    and piece.get(end - 1) == ']'
}

// A mark adds its drop to what has been read, and no kana.
proof fn past_mark(piece: [Char], start: Int, end: Int, earlier_beats: Int) {
  require is_one_mark(piece, start, end)
  claim kana_in(piece[..end]) == kana_in(piece[..start])
  claim beat_count(piece[..end]) == beat_count(piece[..start])
  claim drops_up_to(piece, end, earlier_beats)
    == drops_up_to(piece, start, earlier_beats)
      + drop_at(piece, past_bracket(piece, start), earlier_beats)

  prove kana_in(piece[start..end]) == [] and beat_count(piece[start..end]) == 0

  first = past_bracket(piece, start)
  past_no_drops(piece, first + 1, end, earlier_beats)
}

proof fn past_no_drops(piece: [Char], start: Int, end: Int, earlier_beats: Int) {
  decreases end - start
  require 0 <= start <= end, every at in start..end { drop_at(piece, at, earlier_beats) == [] }
  claim drops_up_to(piece, end, earlier_beats) == drops_up_to(piece, start, earlier_beats)

  if start < end { past_no_drops(piece, start, end - 1, earlier_beats) }
}

proof fn pieces_only_add_drops(pieces: [List<Char>], count: Int) {
  decreases pieces.size
  require 0 <= count <= pieces.size
  claim drops_in(pieces[..count]).size <= drops_in(pieces).size

  if count < pieces.size { pieces_only_add_drops(pieces[..pieces.size - 1], count) }
}

proof fn characters_only_add_drops(piece: [Char], start: Int, end: Int, earlier_beats: Int) {
  decreases end - start
  require 0 <= start <= end
  claim drops_up_to(piece, start, earlier_beats).size <= drops_up_to(piece, end, earlier_beats).size

  if start < end {
    characters_only_add_drops(piece, start, end - 1, earlier_beats)
  }
}

// At the start of a piece and after a mark, only the start of a beat is in place.
spec fn needs_a_beat(piece: [Char], at: Int) -> Bool {
  if piece.get(at) is some(char) and notation.is_in_place(piece, at) { notation.begins_beat(char) }
}

spec fn has_no_stray_small_kana(kana: [Char]) -> Bool {
  every i in 0..kana.size {
    if morae.shares_a_beat(kana[i]) { i > 0 and not morae.shares_a_beat(kana[i - 1]) }
  }
}

// A mark that follows a kana is in place, unless it's a number that's too large or has a leading 0.
proof fn mark_in_place(piece: [Char], start: Int, end: Int) {
  require is_one_mark(piece, start, end), start > 0, notation.is_kana(piece[start - 1])

  spec first = past_bracket(piece, start)
  claim every at in start..end { at == first or notation.is_in_place(piece, at) }
  claim notation.is_in_place(piece, first)
    == if notation.number_at(piece, first) is some(number) {
      not notation.has_leading_zero(piece, first) and number <= beat_count(piece[..start])
    }

  claim needs_a_beat(piece, end)
}
