// Reads a phrase as the learner writes it, such as `ねつ\+は あり+ま\す+か`.
//
// Spaces separate words. A backslash follows a word's last high beat, or else the dictionary's
// number follows the word, as in `ねつ2`. A plus joins a particle or an ending to its word.
import unicode
import ./latin
import ./morae { Mora }
import ./pitch { Drop, Pitch }

pub data Beat {
  kana: Text,
  letters: Text,
  pitch: Pitch,
  begins_word: Bool,
  // This isn't the same as a change of pitch, since a drop can follow a word's last beat.
  precedes_drop: Bool,
}

pub type Phrase { pub readonly beats: List<Beat> } where beats.size > 0 and beats[0].begins_word

pub type Problem =
  | no_kana
  | not_kana(Char)
  | stray_small_kana(Char)
  | unknown_sound(Mora)
  | nothing_to_lengthen
  | stray_drop
  | two_drops
  | number_too_large
  | stray_plus

pub fn Problem.explain(self) -> Text {
  match self {
    :no_kana => "Write the phrase in kana."
    :not_kana(char) => "{char} isn't kana. Write the phrase as it sounds, in hiragana or katakana."
    :stray_small_kana(kana) => "A small {kana} must come right after the kana whose beat it shares."
    :unknown_sound(mora) =>
      "{mora.text()} isn't one beat. Try full-size kana, or ー for a long vowel."
    :nothing_to_lengthen => "ー must come after the sound that it lengthens."
    :stray_drop => "A drop goes right after a word's last high beat."
    :two_drops => "A word drops only once. Keep its first drop, or put a space between two words."
    :number_too_large => "A drop's number can't be more than its word's beats."
    :stray_plus => "A + needs kana on both sides."
  }
}

// Dictionaries print a backslash or an arrow, and a Japanese keyboard has ¥ in place of the former.
fn is_drop_mark(char: Char) -> Bool { char is '\\' | 'ꜜ' | '↓' | '¥' | '\'' | '’' }

fn is_kana(char: Char) -> Bool { char is 'ぁ'..='ゔ' | 'ァ'..='ヴ' | 'ー' }

fn ends_word(char: Char) -> Bool {
  char.is_space() or char is '、' | '。' | ',' | '.' | '?' | '!'
}

pub fn Phrase.read(text: Str) -> Phrase {
  var beats = List<Beat>()

  // This turns half-width kana, full-width marks and detached voicing marks into the usual ones.
  for word in unicode.split_where(unicode.nfkc(text), char => ends_word(char)) {
    if not word.is_empty() { beats.append(read_word(word)) }
  }

  if beats.is_empty() { fail Problem.no_kana }
  Phrase { beats }
}

// A word, as far as it has been read.
type Word { morae: List<Mora> = [], drop: Drop? = none, particles: Set<Size> = Set() }

fn read_word(text: Str) -> List<Beat> {
  var word = Word {}
  for index, piece in text.split('+').list() {
    if piece.is_empty() { fail Problem.stray_plus }
    start = word.morae.size
    word.add_piece(piece)
    added = word.morae[start..]
    is_lone_particle = index > 0 and added.size == 1
    if is_lone_particle or latin.ends_in_wa(added) { word.particles.add(word.morae.size - 1) }
  }

  word.beats()
}

fn Word.add_piece(edit self, piece: Str) {
  start = @morae.size
  var rest = piece
  while not rest.is_empty() {
    (kana, after_kana) = unicode.split_prefix_where(rest, char => is_kana(char))
    @add_kana(kana)
    if after_kana.is_empty() { return }

    (mark, after_mark) = read_mark(after_kana)
    if kana.is_empty() { fail Problem.stray_drop }
    match mark {
      :here => @mark_drop(@morae.size)
      :numbered(0) => {}
      :numbered(number) if number <= @morae.size - start => @mark_drop(start + number)
      :numbered(_) => fail Problem.number_too_large
    }

    rest = after_mark
  }
}

type Mark = here | numbered(Size)

// Returns the mark that the text begins with, and what follows it. A number may be in brackets.
fn read_mark(text: Str) -> (Mark, Str) {
  (char, size) = text.decode_char(0) else panic("the text isn't empty")
  if is_drop_mark(char) { return (:here, text[size..]) }

  (opening, closing) = if char == '[' { ("[", "]") } else { ("", "") }
  (digits, after_digits) = unicode.split_prefix_where(text[opening.size..], c => c.is_digit())
  if digits.is_empty() { fail Problem.not_kana(char) }
  rest = after_digits.strip_prefix(closing) else fail Problem.not_kana(char)
  number = digits.to_int() else fail Problem.number_too_large
  (:numbered(Size.of(number) else fail Problem.number_too_large), rest)
}

// Each run of kana is divided by itself, so that a mark can't split a beat.
fn Word.add_kana(edit self, kana: Str) {
  divided = morae.divide(kana.char_list()) catch stray { fail Problem.stray_small_kana(stray.kana) }
  @morae.append(divided)
}

fn Word.mark_drop(edit self, drop: Drop) {
  if @drop is not none { fail Problem.two_drops }
  @drop = drop
}

fn Word.beats(self) -> List<Beat> {
  claim if succeeds { result.size == @morae.size }
  claim if succeeds {
    result.map(beat => beat.pitch) == pitch.contour(@morae.size, @drop)
  }

  // Chunks begin only at beats that have this flag.
  claim if succeeds {
    every i in 0..result.size { result[i].begins_word == (i == 0) }
  }

  pitches = pitch.contour(@morae.size, @drop)
  letters = latin.spell(@morae, at => @particles.has(at)) catch e {
    fail match e {
      :unknown_sound(mora) => Problem.unknown_sound(mora)
      :nothing_to_lengthen => Problem.nothing_to_lengthen
    }
  }

  List.filled_by(@morae.size, at => Beat {
    kana: @morae[at].text(),
    letters: letters[at],
    pitch: pitches[at],
    begins_word: at == 0,
    precedes_drop: @drop == some(at + 1),
  })
}
