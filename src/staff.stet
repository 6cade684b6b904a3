// Draws a phrase on its high and low tracks. Every beat is equally wide, as it's equally long.
import unicode
import extra/tui { Color, Frame, Style }
import ./chunks { Span }
import ./drill { Marker }
import ./phrase { Beat }
import ./pitch { Pitch }

const margin = 5
const beat_width = 5

const high_row = 0
const middle_row = 1
const low_row = 2
const kana_row = 3
const letters_row = 4
const chunk_row = 5
pub const line_height = 6
const line_gap = 1

const faint = Style { dim: true }

// What to pick out: the beats outside `pass` are faint, and the chunks in `stumbles` have a `!`.
pub data Cue { pass: Span, marker: Marker? = none, color: Color = :cyan, stumbles: List<Size> = [] }

// Breaks the phrase into lines between chunks. Only a chunk that's wider than a line is cut.
fn break_lines(spans: [Span], beats_per_line: Size) -> List<Span> {
  require beats_per_line > 0

  var lines = List<Span>()
  for chunk in spans {
    if edit lines.last() is some(line) and chunk.end - line.start <= beats_per_line {
      line.end = chunk.end
      continue
    }

    var start = chunk.start
    while start < chunk.end {
      end = min(start + beats_per_line, chunk.end)
      lines.push(Span { start, end })
      start = end
    }
  }

  lines
}

// Scrolls as little as it can while it keeps the marker in sight, and the line after it if there's
// room, so that the learner can read ahead.
fn top_line(lines: [Span], visible: Size, cue: Cue) -> Size {
  first = line_of(lines, cue.pass.start)
  last = line_of(lines, cue.pass.end - 1)
  current = if cue.marker is some(:on_beat(beat)) { line_of(lines, beat) } else { first }
  resting = min(first, max(lines.size - visible, 0))
  min(current, max(resting, min(current + 1, last) + 1 - visible))
}

fn line_of(lines: [Span], beat: Size) -> Size {
  lines.find_where(line => line.has(beat)) else panic("every beat is on a line")
}

// `spans` are the chunks of `beats`.
pub fn draw(edit frame: Frame, beats: [Beat], spans: [Span], cue: Cue) {
  lines = break_lines(spans, max((frame.columns - margin) / beat_width, 1))
  visible = max((frame.rows + line_gap) / (line_height + line_gap), 1)
  top = top_line(lines, visible, cue)
  for slot, line in lines[top..].first_items(visible) {
    var strip = Frame.new((frame.columns, line_height))
    draw_line(edit strip, beats, spans, line, cue)
    if slot == 0 and top > 0 { strip.put(0, kana_row, "↑", faint) }
    if slot + 1 == visible and top + visible < lines.size { strip.put(0, chunk_row, "↓", faint) }
    frame.put_frame(0, slot * (line_height + line_gap), strip)
  }
}

fn draw_line(edit frame: Frame, beats: [Beat], spans: [Span], line: Span, cue: Cue) {
  track = "·".repeat((line.end - line.start) * beat_width)
  frame.put(0, high_row, "high {track}", faint)
  frame.put(0, low_row, "low  {track}", faint)

  for at in line.start..line.end {
    column = margin + (at - line.start) * beat_width
    style = if cue.pass.has(at) { Style { color: cue.color } } else { faint }
    chunk = spans.find_where(span => span.has(at)) else panic("every beat is in a chunk")
    draw_pitch(edit frame, column, beats, at, style)
    draw_sound(edit frame, column, beats[at], Style { dim: style.dim })
    frame.put(column, chunk_row, bracket_piece(spans[chunk], at), style)

    // A chunk that's cut has it on each of its lines, since the others may be out of sight.
    if at == max(spans[chunk].start, line.start) and cue.stumbles.has(chunk) {
      frame.put(column + 2, chunk_row, "!", Style { color: :red, bold: true })
    }

    draw_marker(edit frame, column, beats[at], at, cue)
  }
}

fn row_of(level: Pitch) -> Int {
  match level {
    :high => high_row
    :low => low_row
  }
}

// A word's beats are joined by a line, which breaks between words.
fn draw_pitch(edit frame: Frame, column: Int, beats: [Beat], at: Size, style: Style) {
  beat = beats[at]
  row = row_of(beat.pitch)
  frame.put(column + 2, row, "○", style)

  if not beat.begins_word {
    frame.put(column, row, "──", style)
    if beats[at - 1].pitch != beat.pitch {
      (upper, lower) = if beat.pitch is :high { ("╭", "╯") } else { ("╮", "╰") }
      frame.put(column, high_row, upper, style)
      frame.put(column, middle_row, "│", style)
      frame.put(column, low_row, lower, style)
    }
  }

  if beats.get(at + 1) is some(next) and not next.begins_word {
    frame.put(column + 3, row, "──", style)
  } else if beat.precedes_drop {
    frame.put(column + 3, high_row, "─╮", style)
    frame.put(column + 4, middle_row, "↓", style)
  }
}

fn draw_sound(edit frame: Frame, column: Int, beat: Beat, style: Style) {
  frame.put(column + 1, kana_row, unicode.center(beat.mora.text(), beat_width - 1), style)
  frame.put(column + 1, letters_row, unicode.center(beat.letters, beat_width - 1), style)
}

fn bracket_piece(chunk: Span, at: Size) -> Text {
  left = if at == chunk.start { " └" } else { "──" }
  right = if at + 1 == chunk.end { "┘" } else { "─" }
  "{left}──{right}"
}

// The count-in is shown between the tracks, at the beat where the learner will come in.
fn draw_marker(edit frame: Frame, column: Int, beat: Beat, at: Size, cue: Cue) {
  bright = Style { color: cue.color, bold: true, reverse: true }
  match cue.marker {
    some(:counting(left)) if at == cue.pass.start =>
      frame.put(column + 1, middle_row, " {left} ", bright)
    some(:on_beat(current)) if at == current => {
      frame.put(column + 1, row_of(beat.pitch), " ● ", bright)
      draw_sound(edit frame, column, beat, bright)
    }
    else => {}
  }
}
