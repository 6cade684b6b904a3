// Lemmas for the claims in phrase.stet.
part of phrase

// Splitting at characters that aren't kana loses no kana.
proof fn parts_keep_kana(typed: [Char], is_separator: fn(Char) -> Bool) {
  decreases typed.size
  require every char in typed { not (is_separator(char) and notation.is_kana(char)) }
  claim typed.split_where(is_separator).flat_map(part => kana_in(part)) == kana_in(typed)

  if typed.find_where(is_separator) is some(end) {
    parts_keep_kana(typed[end + 1..], is_separator)
    prove typed == typed[..end] + [typed[end]] + typed[end + 1..]
  }
}
