// The practice of one phrase. It's a series of passes, and each is a count-in followed by some
// chunks. There's no clock here: the caller calls `tick` once for each beat.
import ./chunks { Span }
import ./phrase { Phrase }
import ./tempo { Pace, Tempo }

pub const count_in = 3
pub const passes_to_build = 2

pub type Step =
  // Everything from the newest chunk to the end of the phrase.
  | building(passes_done: Size)
  | finished

pub type Marker = counting(beats_left: Size) | on_beat(Size)

pub type Drill {
  pub readonly chunks: List<Span>,
  // The earliest chunk that has been added so far.
  pub readonly newest: Size,
  pub readonly step: Step = :building(0),
  pub readonly marker: Marker = :counting(count_in),
  pub readonly tempo: Tempo,
}
  claim chunks.are_in_a_row(@chunks) and @newest < @chunks.size

  // The marker stays inside the pass.
  claim if @marker is :on_beat(beat) { pass_of(@chunks, @newest).has(beat) }

fn pass_of(spans: [Span], newest: Size) -> Span {
  Span { start: spans[newest].start, end: spans[spans.size - 1].end }
}

pub fn Drill.new(phrase: Phrase, tempo: Tempo) -> Drill {
  // Practice begins with the last chunk alone.
  claim result.chunks == chunks.split(phrase.beats) and result.newest == result.chunks.size - 1

  spans = chunks.split(phrase.beats)
  Drill { chunks: spans, newest: spans.size - 1, tempo }
}

// The beats that this pass goes through.
pub fn Drill.pass(self) -> Span { pass_of(@chunks, @newest) }

pub fn Drill.pace(self) -> Pace { :full }

pub fn Drill.beat_ms(self) -> Int { tempo.beat_ms(@tempo, @pace()) }

pub fn Drill.tick(edit self) {
  spec before = old self
  spec ends_pass = before.marker is :on_beat(beat) and beat + 1 == before.pass().end

  // The marker enters at the start of the pass, and then moves one beat at a time.
  claim if @marker is :on_beat(beat) {
    if before.marker is :on_beat(previous) { beat == previous + 1 } else { beat == @pass().start }
  }

  // A pass is played to its end, and all its beats are as long as each other.
  claim if not ends_pass { @pass() == before.pass() and @beat_ms() == before.beat_ms() }
  claim if before.marker is :on_beat(_) and not ends_pass { @marker is :on_beat(_) }

  // The phrase grows by one chunk after two passes, and is finished only when it's whole.
  spec ends_stage = ends_pass and before.step is :building(done) and done >= 1
  claim @newest == if ends_stage and before.newest > 0 { before.newest - 1 } else { before.newest }
  claim (@step is :finished) == (before.step is :finished or (ends_stage and before.newest == 0))
  claim @chunks == before.chunks

  match @marker {
    :counting(_) if @step is :finished => {}
    :counting(left) if left > 1 => @marker = :counting(left - 1)
    :counting(_) => @marker = :on_beat(@pass().start)
    :on_beat(beat) if beat + 1 < @pass().end => @marker = :on_beat(beat + 1)
    :on_beat(_) => @end_pass()
  }
}

fn Drill.end_pass(edit self) {
  match @step {
    :building(done) if done + 1 < passes_to_build => @begin(:building(done + 1))
    :building(_) if @newest > 0 => @add_chunk()
    :building(_) | :finished => @begin(:finished)
  }
}

fn Drill.begin(edit self, step: Step) {
  @marker = :counting(count_in)
  @step = step
}

pub fn Drill.restart_pass(edit self) { @begin(@step) }

pub fn Drill.add_chunk(edit self) {
  if @newest > 0 { @build_from(@newest - 1) }
}

pub fn Drill.remove_chunk(edit self) {
  if @newest + 1 < @chunks.size { @build_from(@newest + 1) }
}

fn Drill.build_from(edit self, chunk: Size) {
  require chunk < @chunks.size

  @begin(:building(0))
  @newest = chunk
}

// Changes the tempo by `change`, unless that would take it out of range.
pub fn Drill.change_tempo(edit self, change: i16) {
  // The pass starts again, so that it's never partly at one speed and partly at another.
  claim if @tempo != old @tempo { @marker is :counting(_) }

  @tempo = Tempo.of(@tempo + Int(change)) else return
  @restart_pass()
}
