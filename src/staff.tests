import ./phrase { Phrase }

fn drawn(text: Str, size: (Int, Int), marker: Marker? = none, stumbles: [Size] = []) -> List<Text> {
  beats = Phrase.read(text).beats
  var frame = Frame.new(size)
  cue = Cue { pass: Span { start: 0, end: beats.size }, marker, stumbles: copy stumbles }
  draw(edit frame, beats, chunks.split(beats), cue)
  frame.text().lines().map(line => "{line.trim_end()}")
}

test "the marker rides the pitch line, above its kana and letters" {
  expect drawn("きょう1+は いたい2+です", (60, 6), :on_beat(4)) == [
    "high ··○──╮··············╭ ● ─╮··············",
    "          │              │    │",
    "low  ·····╰─○────○····○──╯····╰─○────○────○··",
    "      きょ  う   は   い   た   い   で   す",
    "      kyo   u    wa   i    ta   i    de   su",
    "      └────────────┘ └──────────────────────┘",
  ]
}

test "the count-in is at the first beat, and a word's final drop is an arrow" {
  expect drawn("ねつ2", (60, 6), :counting(3)) == [
    "high ·····╭─○─╮",
    "       3  │   ↓",
    "low  ··○──╯····",
    "       ね   つ",
    "       ne  tsu",
    "      └───────┘",
  ]
}

test "a stumbled chunk has a ! in its bracket, on each line that it's on" {
  expect drawn("え あいうえおか", (60, 6), stumbles: [0, 7])[chunk_row]
    == "      └!─┘ └───────────────────────────┘"
  cut = drawn("あいうえおかきく", (30, 13), stumbles: [0])
  expect cut[chunk_row] == "      └!──────────────────────" and cut[12] == "     ──!───────────┘"
}

fn kana_lines(lines: [Text]) -> List<Text> {
  lines.chunks(line_height + line_gap).map(rows => rows[kana_row].replace(" ", ""))
}

const long_phrase = "あいうえお かきくけこ さしすせそ たちつてと"

test "lines break between chunks, unless one is wider than the screen" {
  expect kana_lines(drawn(long_phrase, (70, 13)))
    == ["あいうえおかきくけこ", "さしすせそたちつてと"]
  expect kana_lines(drawn("あいうえおかきく", (30, 13))) == ["あいうえお", "かきく"]
}

test "a phrase that's too long for the screen scrolls a line ahead of the marker" {
  expect kana_lines(drawn(long_phrase, (30, 13), :on_beat(4))) == ["あいうえお", "かきくけこ"]
  expect kana_lines(drawn(long_phrase, (30, 13), :on_beat(5))) == ["↑かきくけこ", "さしすせそ"]
  expect kana_lines(drawn(long_phrase, (30, 13), :on_beat(19))) == ["↑さしすせそ", "たちつてと"]
}

test "the marker is in sight at any size that has room for a beat" (
  columns: u8,
  rows: u8,
  beat: u8,
) {
  screen = drawn(long_phrase, (10 + Int(columns), 6 + rows % 40), :on_beat(beat % 20))
  expect screen.sum(line => line.count("●")) == 1
}

test "a screen with no room is left blank" {
  expect not drawn(long_phrase, (each(0, 1, 5), each(0, 1, 6))).any(line => line.contains("○"))
}

// Reads a drawing back as it would be typed, with a backslash wherever the line or an arrow falls.
fn retyped(lines: [Text]) -> Text {
  var text = ""
  for rows in lines.chunks(line_height + line_gap) {
    (high, low) = (rows[high_row].char_list(), rows[low_row].char_list())
    for at, kana in rows[kana_row].words().list() {
      column = margin + at * beat_width
      if high[column] == '·' and low[column] == '·' { text.add(" ") }
      if high[column] == '╮' { text.add(`\`) }
      text.add(kana)
      if high[column + 4] == '╮' { text.add(`\`) }
    }
  }

  text.trim()
}

type Picks = List<u8> where 1 <= it.size <= 12
type Words = List<(Picks, u8)> where 1 <= it.size <= 5

test "the drawing has the kana, words and drops that were typed, however its lines break" (
  words: Words,
  columns: u8,
) {
  sounds = ["き", "きょ", "シャ", "っ", "ん", "ティ", "あ"]
  var marked = List<Text>(), numbered = List<Text>()
  for (picks, choice) in words {
    var kana = picks.map(pick => sounds[pick % sounds.size])
    drop = choice % (picks.size + 1)
    numbered.push("{kana.join("")}{drop}")
    if drop > 0 { kana.insert(drop, `\`) }
    marked.push(kana.join(""))
  }

  for typed in [marked, numbered] {
    expect retyped(drawn(typed.join(" "), (10 + columns % 80, 420))) == marked.join(" ")
  }
}
