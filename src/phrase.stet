// Reads a phrase as the learner writes it, such as `ねつ\+は あり+ま\す+か`.
//
// Spaces separate words. A backslash follows a word's last high beat, or else the dictionary's
// number follows the word, as in `ねつ2`. A plus joins a particle or an ending to its word.
part proofs/phrase

import unicode
import ./latin
import ./morae { Mora, is_one_beat, written }
import ./notation {
  beat_count, drop_at, drops_in, drops_up_to, first_beats, kana_in, marked_beats, pieces_in,
  words_in,
}
import ./pitch { Drop, Pitch }

pub data Beat {
  mora: Mora,
  letters: Text,
  pitch: Pitch,
  begins_word: Bool,
  // This isn't the same as a change of pitch, since a drop can follow a word's last beat.
  precedes_drop: Bool,
}

pub type Phrase { pub readonly beats: List<Beat> } where beats.size > 0 and beats[0].begins_word
  claim every at in 0..@beats.size { has_right_pitch(@beats, at) }

spec fn has_right_pitch(beats: [Beat], at: Int) -> Bool {
  beat = beats.get(at) else return false
  is_high = beat.pitch is :high

  // A drop is always from a high beat, and a word starts high only if it drops at once.
  if beat.precedes_drop and not is_high { return false }
  if beat.begins_word { return is_high == beat.precedes_drop }

  // The pitch falls at the drop and nowhere else, and rises only from a word's low first beat.
  previous = beats.get(at - 1) else return false
  is_high == if previous.pitch is :high { not previous.precedes_drop } else { previous.begins_word }
}

pub type Problem =
  | no_kana
  | not_kana(Char)
  | stray_small_kana(Char)
  | unknown_sound(Mora)
  | nothing_to_lengthen
  | stray_drop
  | two_drops
  // One word's alternative accents, copied together from the dictionary, as in ⓪① or 01.
  | two_accents
  // Two words that each have a number, as in おなか⓪いたい②.
  | missing_space
  | number_too_large
  | number_before_kana
  | stray_plus

pub fn Problem.explain(self) -> Text {
  match self {
    :no_kana => "Write the phrase in kana."
    :not_kana(char) if not can_be_seen(char) => {
      code = Int(char).hex(4).upper_ascii()
      "There's a hidden character or a loose accent (U+{code}). Delete it, or type the kana again."
    }
    :not_kana(char) => "{char} isn't kana. Write the phrase as it sounds, in hiragana or katakana."
    :stray_small_kana(kana) => "A small {kana} must come right after the kana whose beat it shares."
    :unknown_sound(mora) =>
      "{mora.text()} isn't one beat. Try full-size kana, or ー for a long vowel."
    :nothing_to_lengthen => "ー must come after the sound that it lengthens."
    :stray_drop => "A drop goes right after a word's last high beat."
    :two_drops => "A word drops only once. Keep its first drop, or put a space between two words."
    :two_accents => "A word takes one number. If your dictionary lists several, keep the first."
    :missing_space => "There are two numbers in one word, so put a space between the words."
    :number_too_large => "A drop's number can't be more than its word's beats."
    :number_before_kana =>
      "Spell out a spoken number in kana. If it marks a drop, put a + after it."
    :stray_plus => "A + needs kana on both sides."
  }
}

fn can_be_seen(char: Char) -> Bool {
  unicode.is_printable(char)
    and not unicode.is_default_ignorable(char)
    and unicode.char_width(char) > 0
}

// Dictionaries print a backslash or an arrow, and a Japanese keyboard has ¥ in place of the former.
fn is_drop_mark(char: Char) -> Bool { char is '\\' | 'ꜜ' | '↓' | '¥' | '\'' | '’' }

fn is_kana(char: Char) -> Bool { char is 'ぁ'..='ゔ' | 'ァ'..='ヴ' | 'ー' }

fn ends_word(char: Char) -> Bool {
  char.is_space() or char is '、' | '。' | ',' | '.' | '?' | '!'
}

fn is_circled(char: Char) -> Bool { char is '⓪' | '①'..='⑳' | '㉑'..='㉟' | '㊱'..='㊿' }

fn is_numeral(char: Char) -> Bool { unicode.category(char) is :decimal_number | :other_number }

// Dictionaries list a word's two accents as ①⓪, which NFKC would turn into 10. If they're in plain
// digits, as 01 is, `read_mark` finds them.
fn has_two_circled_accents(raw: [Char]) -> Bool {
  claim result == not notation.keeps_numbers_apart(raw)

  for at in 1..raw.size {
    (left, right) = (raw[at - 1], raw[at])
    if is_circled(left) and is_numeral(right) { return true }
    if is_circled(right) and is_numeral(left) { return true }
  }

  false
}

// The 3 of いちにち3かい could be spoken or be a drop. This looks before NFKC, which turns ③
// into 3.
fn has_number_before_kana(raw: [Char]) -> Bool {
  claim result == notation.has_spoken_number(raw)

  for at in 1..raw.size {
    if raw[at - 1] is '0'..='9' | '０'..='９' and becomes_kana(raw[at]) { return true }
  }

  false
}

fn becomes_kana(char: Char) -> Bool {
  unicode.nfkc("{char}").char_list().first() is some(first) and is_kana(first)
}

// In おなか⓪いたい②, the ② would be counted from the start of おなか.
fn is_missing_a_space(typed: [Char]) -> Bool {
  claim result == not notation.has_one_entry_per_piece(typed)

  typed.split_where(char => ends_word(char)).any(word => {
    word.split_where(char => char == '+').any(piece => has_two_entries(piece))
  })
}

fn has_two_entries(piece: [Char]) -> Bool {
  claim result == not notation.has_one_number_at_most(piece)

  first = piece.find_where(char => char.is_digit()) else return false
  for at in first + 1..piece.size {
    if piece[at].is_digit() and not piece[at - 1].is_digit() { return true }
  }

  false
}

spec fn is_about_sound(problem: Problem) -> Bool {
  problem is :unknown_sound(_) | :nothing_to_lengthen
}

spec fn morae_of(beats: [Beat]) -> [Mora] { beats.map(beat => beat.mora) }

// The morae are all the kana that were typed, in order, and each is one beat.
spec fn has_kana_of(found: [Mora], typed: [Char]) -> Bool {
  written(found) == kana_in(typed) and every mora in found { is_one_beat(mora) }
}

pub fn Phrase.read(text: Str) -> Phrase {
  spec typed = unicode.nfkc(text).char_list()
  claim if succeeds { has_kana_of(morae_of(result.beats), typed) }

  // A word begins at each typed word's first beat, and nowhere else.
  claim if succeeds {
    result.beats.map(beat => beat.begins_word) == first_beats(words_in(typed))
  }

  // A drop follows each beat that one was typed for, by a mark or a number, and no other beat.
  claim if succeeds {
    result.beats.map(beat => beat.precedes_drop) == marked_beats(words_in(typed))
  }

  // A mistake in the notation is always refused, and nothing else is, except for its sounds.
  spec is_valid = notation.has_valid_words(typed)
    and notation.keeps_numbers_apart(text.char_list())
    and not notation.has_spoken_number(text.char_list())
    and notation.has_one_entry_per_piece(typed)
    and kana_in(typed).size > 0
  claim if succeeds { is_valid }
  claim if fails problem { not is_valid or is_about_sound(problem) }

  raw = text.char_list()
  if has_two_circled_accents(raw) { fail Problem.two_accents }
  if has_number_before_kana(raw) { fail Problem.number_before_kana }

  // This turns half-width kana, full-width marks and combining voicing marks into the usual ones.
  normalized = unicode.nfkc(text).char_list()
  beats = read_words(normalized)
  if beats.is_empty() { fail Problem.no_kana }

  // This comes last, so that any other mistake keeps its own reason.
  if is_missing_a_space(normalized) { fail Problem.missing_space }
  Phrase { beats }
}

fn read_words(typed: [Char]) -> List<Beat> {
  claim if succeeds { has_kana_of(morae_of(result), typed) }
  claim if succeeds {
    result.map(beat => beat.begins_word) == first_beats(words_in(typed))
  }

  claim if succeeds {
    result.map(beat => beat.precedes_drop) == marked_beats(words_in(typed))
  }

  claim if succeeds {
    every at in 0..result.size { has_right_pitch(result, at) }
  }

  claim if succeeds { notation.has_valid_words(typed) }
  claim if fails problem {
    not notation.has_valid_words(typed) or is_about_sound(problem)
  }

  var beats = List<Beat>()
  words = typed.split_where(char => ends_word(char))
  for index, word in words {
    invariant written(morae_of(beats)) == words[..index].flat_map(part => kana_in(part))
    invariant every beat in beats { is_one_beat(beat.mora) }
    invariant beats.map(beat => beat.begins_word) == first_beats(words[..index])
    invariant beats.map(beat => beat.precedes_drop) == marked_beats(words[..index])
    invariant every done in words[..index] { done.size == 0 or notation.is_valid_word(done) }
    invariant every at in 0..beats.size { has_right_pitch(beats, at) }

    if not word.is_empty() { beats.append(Word.read(word).beats()) }
  }

  proof parts_keep_kana(typed, char => ends_word(char))
  beats
}

// A word, as far as it has been read.
type Word { morae: List<Mora> = [], drop: Drop? = none, particles: Set<Size> = Set() }
  claim every mora in @morae { is_one_beat(mora) }
  claim if @drop is some(drop) { drop <= @morae.size }

spec fn Word.drops(self) -> [Int] {
  if @drop is some(drop) { [drop] } else { [] }
}

fn Word.read(typed: [Char]) -> Word {
  claim if succeeds { written(result.morae) == kana_in(typed) }
  claim if succeeds { result.morae.size == beat_count(typed) }
  claim if succeeds { result.drops() == drops_in(pieces_in(typed)) }
  claim succeeds == notation.is_valid_word(typed)

  var word = Word {}
  pieces = typed.split_where(char => char == '+')
  for index, piece in pieces {
    invariant written(word.morae) == pieces[..index].flat_map(part => kana_in(part))
    invariant word.morae.size == pieces[..index].sum(part => beat_count(part))
    invariant word.drops() == drops_in(pieces[..index])
    invariant every done in pieces[..index] { notation.is_valid_piece(done) }

    proof pieces_only_add_drops(pieces, index + 1)

    if piece.is_empty() { fail Problem.stray_plus }
    start = word.morae.size
    word.add_piece(piece)
    added = word.morae[start..]
    is_lone_particle = index > 0 and added.size == 1
    if is_lone_particle or latin.ends_in_wa(added) { word.particles.add(word.morae.size - 1) }
  }

  proof parts_keep_kana(typed, char => char == '+')
  proof one_mora_per_beat(word.morae, typed)
  word
}

fn Word.add_piece(edit self, piece: [Char]) {
  require piece.size > 0

  spec drops = (old self).drops() + drops_up_to(piece, piece.size, old @morae.size)
  claim succeeds == (notation.is_valid_piece(piece) and drops.size <= 1)
  claim if succeeds { written(@morae) == written(old @morae) + kana_in(piece) }
  claim if succeeds { @morae.size == old @morae.size + beat_count(piece) }
  claim if succeeds { @drops() == drops }

  start = @morae.size
  var at: Size = 0
  while at < piece.size {
    invariant @morae.size == start + beat_count(piece[..at])
    invariant @drops() == (old self).drops() + drops_up_to(piece, at, start)
    invariant every done in 0..at { notation.is_in_place(piece, done) }
    invariant needs_a_beat(piece, at)

    end = end_of_kana(piece, at)
    @add_kana(piece[at..end])
    proof past_kana(piece, at, end, start)
    if end == piece.size { return }

    (mark, after_mark) = read_mark(piece, end)
    if end == at { fail Problem.stray_drop }
    proof past_mark(piece, end, after_mark, start)
    proof mark_in_place(piece, end, after_mark)
    proof characters_only_add_drops(piece, after_mark, piece.size, start)
    match mark {
      :here => @mark_drop(@morae.size)
      :numbered(0) => {}
      :numbered(number) if number <= @morae.size - start => @mark_drop(start + number)
      :numbered(_) => fail Problem.number_too_large
    }

    at = after_mark
  }
}

// Returns where the run of kana that begins at `start` ends.
fn end_of_kana(piece: [Char], start: Size) -> Size {
  require start <= piece.size
  claim start <= result <= piece.size and every at in start..result { notation.is_kana(piece[at]) }
  claim result == piece.size or not notation.is_kana(piece[result])

  var end = start
  while end < piece.size and is_kana(piece[end]) { end += 1 }
  end
}

type Mark = here | numbered(Size)

// Returns the mark that begins at `start`, and where it ends. A number may be in brackets.
fn read_mark(piece: [Char], start: Size) -> (Mark, Size) {
  require start < piece.size
  claim if succeeds { is_one_mark(piece, start, result.1) }

  spec digits_start = past_bracket(piece, start)
  spec digits = piece[digits_start..notation.end_of_digits(piece, digits_start)]
  claim if succeeds { (result.0 is :here) == notation.is_drop_mark(piece[start]) }
  claim if succeeds and result.0 is :numbered(number) { number == notation.value_of(digits) }
  claim if succeeds { not notation.has_leading_zero(piece, digits_start) }

  // At the end of a run of kana, only a mistake is refused.
  spec follows_kana = start > 0 and notation.is_kana(piece[start - 1])
  claim if fails and follows_kana and not notation.is_kana(piece[start]) {
    not (notation.is_in_place(piece, start) and notation.is_in_place(piece, digits_start))
  }

  char = piece[start]
  if is_drop_mark(char) { return (:here, start + 1) }

  is_bracketed = char == '['
  first = if is_bracketed { start + 1 } else { start }
  var end = first
  while end < piece.size and piece[end].is_digit() { end += 1 }
  if end == first or (is_bracketed and piece.get(end) != some(']')) { fail Problem.not_kana(char) }
  if end - first > 1 and piece[first] == '0' { fail Problem.two_accents }
  (:numbered(read_number(piece[first..end])), if is_bracketed { end + 1 } else { end })
}

fn read_number(digits: [Char]) -> Size {
  require every digit in digits { digit.is_digit() }
  claim if succeeds {
    result == notation.value_of(digits)
  } else {
    notation.value_of(digits) > 1 << 56
  }

  var number: Size = 0
  for digit in digits {
    number = Size.of(number * 10 + Int(digit) - Int('0')) else fail Problem.number_too_large
  }

  number
}

// Each run of kana is divided by itself, so that a mark can't split a beat.
fn Word.add_kana(edit self, kana: [Char]) {
  claim if succeeds { written(@morae) == written(old @morae) + kana }
  claim succeeds == has_no_stray_small_kana(kana)
  claim if succeeds {
    @morae.size == old @morae.size + kana.count(char => not morae.shares_a_beat(char))
  }

  divided = morae.divide(kana) catch stray { fail Problem.stray_small_kana(stray.kana) }
  proof one_full_kana_per_mora(divided)
  @morae.append(divided)
}

fn Word.mark_drop(edit self, drop: Drop) {
  require drop <= @morae.size

  if @drop is not none { fail Problem.two_drops }
  @drop = drop
}

fn Word.beats(self) -> List<Beat> {
  claim if succeeds { result.size == @morae.size }
  claim if succeeds { morae_of(result) == @morae }
  claim if succeeds {
    result.map(beat => beat.pitch) == pitch.contour(@morae.size, @drop)
  }

  // Chunks begin only at beats that have this flag.
  claim if succeeds {
    every i in 0..result.size { result[i].begins_word == (i == 0) }
  }

  claim if succeeds {
    every i in 0..result.size { result[i].precedes_drop == @drops().has(i + 1) }
  }

  claim if fails problem { is_about_sound(problem) }

  pitches = pitch.contour(@morae.size, @drop)
  letters = latin.spell(@morae, at => @particles.has(at)) catch e {
    fail match e {
      :unknown_sound(mora) => Problem.unknown_sound(mora)
      :nothing_to_lengthen => Problem.nothing_to_lengthen
    }
  }

  List.filled_by(@morae.size, at => Beat {
    mora: @morae[at],
    letters: letters[at],
    pitch: pitches[at],
    begins_word: at == 0,
    precedes_drop: @drop == some(at + 1),
  })
}
