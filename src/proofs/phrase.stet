// Lemmas for the claims in phrase.stet.
part of phrase

// Splitting at characters that aren't kana loses no kana.
proof fn parts_keep_kana(typed: [Char], is_separator: fn(Char) -> Bool) {
  decreases typed.size
  require every char in typed { not (is_separator(char) and notation.is_kana(char)) }
  claim typed.split_where(is_separator).flat_map(part => kana_in(part)) == kana_in(typed)

  if typed.find_where(is_separator) is some(end) {
    parts_keep_kana(typed[end + 1..], is_separator)
    prove typed == typed[..end] + [typed[end]] + typed[end + 1..]
  }
}

proof fn one_mora_per_beat(found: [Mora], typed: [Char]) {
  require has_kana_of(found, typed)
  claim found.size == beat_count(typed)

  one_full_kana_per_mora(found)
  prove kana_in(typed).count(char => not morae.shares_a_beat(char)) == beat_count(typed)
}

proof fn one_full_kana_per_mora(found: [Mora]) {
  require every mora in found { is_one_beat(mora) }
  claim written(found).count(char => not morae.shares_a_beat(char)) == found.size

  if found.last() is some(last) {
    one_full_kana_per_mora(found[..found.size - 1])
    prove written(found) == written(found[..found.size - 1]) + written([last])
  }
}
