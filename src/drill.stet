// The practice of one phrase. It's a series of passes, and each is a count-in followed by some
// chunks. There's no clock here: the caller calls `tick` once for each beat.
import ./chunks { Span }
import ./phrase { Phrase }
import ./tempo { Pace, Tempo }

pub const count_in = 3
pub const passes_to_build = 2
pub const passes_to_loop = 3

pub type Step =
  // Everything from the newest chunk to the end of the phrase.
  | building(passes_done: Size)
  // The chunk that was stumbled on, alone.
  | looping(chunk: Size, passes_done: Size)
  // That chunk with the ones on either side, if they've been added.
  | rejoining(chunk: Size)
  | finished

pub type Marker = counting(beats_left: Size) | on_beat(Size)

// Some chunks in a row, including both `first` and `last`.
pub data Stretch { first: Size, last: Size }

// Where the learner is in the phrase.
pub data Place {
  // The chunk under the marker. In the count-in of a loop or a rejoining pass, it's the one that's
  // looping or was just said. In a building pass's count-in, and after the last pass, it's stale,
  // and may not even be in the pass, so nothing goes by it then.
  spoken: Size,
  // The earliest chunk that has been added so far.
  newest: Size,
  // A rejoining pass that another stumble cut short. The next rejoining pass takes it in.
  unjoined: Stretch? = none,
}

pub type Drill {
  pub readonly chunks: List<Span>,
  pub readonly place: Place,
  pub readonly step: Step = :building(0),
  pub readonly marker: Marker = :counting(count_in),
  pub readonly tempo: Tempo,
  // Where a stumble on the last beat would have led, since one is often marked a moment later. It's
  // none until something has been said.
  last_said: Place? = none,
  // The chunk of each stumble, in the order that they were marked.
  pub readonly stumbles: List<Size> = [],
  // This stays true if a key starts the practice again after its end.
  pub readonly has_reached_end: Bool = false,
}
  claim chunks.are_in_a_row(@chunks)
    and @place.newest < @chunks.size
    and @place.spoken < @chunks.size
  claim if is_recovering(@step) { @place.newest <= @place.spoken }
  claim if @step is :looping(chunk, _) { chunk == @place.spoken }
  claim if @step is :rejoining(chunk) { @place.newest <= chunk < @chunks.size }
  claim if @place.unjoined is some(owed) {
    is_recovering(@step) and @place.newest <= owed.first <= owed.last < @chunks.size
  }

  // The marker stays inside the pass.
  claim if @marker is :on_beat(beat) {
    Stretch { first, last } = @chunks_in_pass()
    first <= @place.spoken <= last and @chunks[@place.spoken].has(beat)
  }

  // The last beat is remembered as it was, whatever happens before the next one.
  claim if @marker is :on_beat(_) { @last_said == @place_of_stumble_on(@place.spoken) }
  claim every method { @marker is :on_beat(_) or @last_said == old @last_said }
  claim if @last_said is some(said) {
    said.newest <= said.spoken < @chunks.size
      and if said.unjoined is some(owed) { said.newest <= owed.first <= owed.last < @chunks.size }
  }

  // No key changes where the phrase is divided.
  claim every method { @chunks == old @chunks }

  // A key either leaves the pass alone or counts it in afresh, so no pass changes speed partway.
  claim every method except [tick, enter_chunk] { self == old self or @marker == :counting(3) }
  claim every method except [change_tempo] { @tempo == old @tempo }

  // Chunks come and go one at a time, unless a stumble undoes that, and never between a stumble and
  // the end of its rejoining.
  claim every method except [mark_stumble] {
    old @place.newest - 1 <= @place.newest <= old @place.newest + 1
  }

  claim every method {
    if is_recovering(old @step) { @place.newest == old @place.newest }
  }

  // No key gets past a loop or a rejoining pass. Only playing them does.
  claim every method except [tick, end_pass] {
    if is_recovering(old @step) { @step == old @step or @step is :looping(_, 0) }
  }

  // Whatever interrupts it, a rejoining is owed until a pass that has it is played to its end.
  claim every method except [end_pass] {
    every chunk in 0..@chunks.size {
      if (old self).owes_rejoining(chunk) and not @owes_rejoining(chunk) {
        (old self).ends_rejoining_of(chunk)
      }
    }
  }

  // The latest stumble is wherever its loop is. No key forgets a stumble, or moves an earlier one.
  claim if @step is :looping(chunk, _) { @stumbles.last() == chunk }
  claim every method except [mark_stumble] {
    if old @step is :looping(_, _) {
      @stumbles.size == (old @stumbles).size
        and every at in 0..@stumbles.size - 1 { @stumbles[at] == (old @stumbles)[at] }
    } else {
      @stumbles == old @stumbles
    }
  }

  // Only playing the last pass reaches the end.
  claim if @step is :finished { @has_reached_end }
  claim every method {
    @has_reached_end == (old @has_reached_end or @step is :finished)
  }

spec fn is_recovering(step: Step) -> Bool { step is :looping(_, _) | :rejoining(_) }

// Whether this chunk, or a neighbor of it, has been looped and hasn't yet been joined up again.
spec fn Drill.owes_rejoining(self, chunk: Int) -> Bool {
  (@step is :rejoining(looped) and looped - 1 <= chunk <= looped + 1 and chunk >= @place.newest)
    or (@place.unjoined is some(owed) and owed.first <= chunk <= owed.last)
}

// Whether the marker is on the last beat of a rejoining pass that has this chunk in it.
spec fn Drill.ends_rejoining_of(self, chunk: Int) -> Bool {
  Stretch { first, last } = @chunks_in_pass()
  @step is :rejoining(_)
    and first <= chunk <= last
    and @marker is :on_beat(beat)
    and @chunks.get(last)?.end == beat + 1
}

fn Drill.chunks_in_pass(self) -> Stretch {
  last_chunk = @chunks.size - 1
  match @step {
    :building(_) | :finished => Stretch { first: @place.newest, last: last_chunk }
    :looping(chunk, _) => Stretch { first: chunk, last: chunk }
    :rejoining(chunk) => {
      owed = @place.unjoined else Stretch { first: chunk, last: chunk }
      Stretch {
        first: min(owed.first, max(chunk - 1, @place.newest)),
        last: max(owed.last, min(chunk + 1, last_chunk)),
      }
    }
  }
}

// Where a stumble on this chunk of the pass leads. It cuts a rejoining pass short.
fn Drill.place_of_stumble_on(self, chunk: Size) -> Place {
  unjoined = if @step is :rejoining(_) { @chunks_in_pass() } else { @place.unjoined }
  Place { spoken: chunk, newest: @place.newest, unjoined }
}

pub fn Drill.new(phrase: Phrase, tempo: Tempo) -> Drill {
  // Practice begins with the last chunk alone.
  claim result.chunks == chunks.split(phrase.beats)
    and result.place.newest == result.chunks.size - 1
  claim result.step == :building(0) and result.marker == :counting(3) and result.tempo == tempo
  claim result.stumbles.is_empty() and not result.has_reached_end and result.last_said is none

  spans = chunks.split(phrase.beats)
  last = spans.size - 1
  Drill { chunks: spans, place: Place { spoken: last, newest: last }, tempo }
}

// Begins with the whole phrase, for a review of one that's already known.
pub fn Drill.at_last_stage(phrase: Phrase, tempo: Tempo) -> Drill {
  claim result.chunks == chunks.split(phrase.beats) and result.place.newest == 0
  claim result.step == :building(0) and result.marker == :counting(3) and result.tempo == tempo
  claim result.stumbles.is_empty() and not result.has_reached_end and result.last_said is none

  Drill { chunks: chunks.split(phrase.beats), place: Place { spoken: 0, newest: 0 }, tempo }
}

// The beats that this pass goes through.
pub fn Drill.pass(self) -> Span {
  // Whatever the step, a pass begins where a chunk does.
  claim any chunk in @chunks { result.start == chunk.start }

  claim if @step is :building(_) {
    result.start == @chunks[@place.newest].start and result.end == @chunks[@chunks.size - 1].end
  }

  claim if @step is :looping(chunk, _) { result == @chunks[chunk] }
  claim if @step is :rejoining(chunk) {
    earlier = if chunk > @place.newest { chunk - 1 } else { chunk }
    later = if chunk + 1 < @chunks.size { chunk + 1 } else { chunk }
    owed = @place.unjoined else Stretch { first: chunk, last: chunk }
    result.start == @chunks[min(earlier, owed.first)].start
      and result.end == @chunks[max(later, owed.last)].end
  }

  Stretch { first, last } = @chunks_in_pass()
  Span { start: @chunks[first].start, end: @chunks[last].end }
}

pub fn Drill.pace(self) -> Pace {
  match @step {
    :building(_) | :finished => :full
    :looping(_, _) => :slow
    :rejoining(_) => :easy
  }
}

pub fn Drill.beat_ms(self) -> Int {
  // A loop is plainly slower than the learner's tempo, and rejoining lies between the two.
  spec usual = 60_000 / @tempo
  claim match @step {
    :building(_) | :finished => result == usual
    :looping(_, _) => 2 * result >= 3 * usual
    :rejoining(_) => usual < result and 2 * result < 3 * usual
  }

  tempo.beat_ms(@tempo, @pace())
}

pub fn Drill.tick(edit self) {
  spec before = old self
  spec ends_pass = before.marker is :on_beat(beat) and beat + 1 == before.pass().end

  // Every pass is counted in, and a count-in always runs out.
  claim if ends_pass { @marker == :counting(3) }
  claim if before.marker is :counting(left) and before.step is not :finished {
    if left > 1 { @marker is :counting(now) and now == left - 1 } else { @marker is :on_beat(_) }
  }

  // The marker enters at the start of the pass, and then moves one beat at a time.
  claim if @marker is :on_beat(beat) {
    if before.marker is :on_beat(previous) { beat == previous + 1 } else { beat == @pass().start }
  }

  // A pass is played to its end, and all its beats are as long as each other.
  claim if not ends_pass { @pass() == before.pass() and @beat_ms() == before.beat_ms() }
  claim if before.marker is :on_beat(_) and not ends_pass { @marker is :on_beat(_) }

  // The phrase grows by one chunk after two passes, and is finished only when it's whole.
  spec ends_stage = ends_pass and before.step is :building(done) and done >= 1
  spec newest = before.place.newest
  claim @place.newest == if ends_stage and newest > 0 { newest - 1 } else { newest }
  claim (@step is :finished) == (before.step is :finished or (ends_stage and newest == 0))
  claim if ends_pass and before.step is :building(done) and @step is not :finished {
    @step == :building(if done == 0 { 1 } else { 0 })
  }

  // A stumble loops three times and rejoins once, and then the stage that it broke starts over.
  claim if before.step is :looping(chunk, done) and ends_pass {
    if done < 2 {
      @step is :looping(c, n) and c == chunk and n == done + 1
    } else {
      @step == :rejoining(chunk)
    }
  }

  claim if before.step is :rejoining(_) and ends_pass { @step == :building(0) }
  claim if not ends_pass { @step == before.step }

  // In a loop or a rejoining pass, a stumble during a count-in is for the chunk that was just said.
  claim if @marker is :counting(_) { @place.spoken == before.place.spoken }

  Stretch { first, last } = @chunks_in_pass()
  match @marker {
    :counting(_) if @step is :finished => {}
    :counting(left) if left > 1 => @marker = :counting(left - 1)
    :counting(_) => @enter_chunk(first)
    :on_beat(beat) if beat + 1 < @chunks[@place.spoken].end => @marker = :on_beat(beat + 1)
    :on_beat(_) if @place.spoken < last => @enter_chunk(@place.spoken + 1)
    :on_beat(_) => @end_pass()
  }
}

fn Drill.enter_chunk(edit self, chunk: Size) {
  require @chunks_in_pass().first <= chunk <= @chunks_in_pass().last

  @last_said = @place_of_stumble_on(chunk)
  @place.spoken = chunk
  @marker = :on_beat(@chunks[chunk].start)
}

fn Drill.end_pass(edit self) {
  @restart_pass()
  match @step {
    :building(done) if done + 1 < passes_to_build => @step = :building(done + 1)
    :building(_) if @place.newest > 0 => @build_from(@place.newest - 1)
    :building(_) | :finished => (@step, @has_reached_end) = (:finished, true)
    :looping(chunk, done) if done + 1 < passes_to_loop => @step = :looping(chunk, done + 1)
    :looping(chunk, _) => @step = :rejoining(chunk)
    :rejoining(_) => {
      @step = :building(0)
      @place.unjoined = none
    }
  }
}

pub fn Drill.restart_pass(edit self) { @marker = :counting(count_in) }

pub fn Drill.mark_stumble(edit self) {
  spec before = old self
  claim @step == :looping(@place.spoken, 0) and @marker is :counting(_) and @pace() is :slow
  claim @stumbles == before.stumbles + [@place.spoken]

  // A stumble is late if it's marked between two building passes, or before or after them all.
  spec is_late = before.marker is :counting(_) and not is_recovering(before.step)
  claim if not is_late {
    // The chunk under the marker loops, and what has been built so far is kept. Only a rejoining
    // pass has to be made up later.
    @place.spoken == before.place.spoken
      and @place.newest == before.place.newest
      and if before.step is :rejoining(_) {
        @place.unjoined is some(owed)
          and before.pass()
            == Span { start: @chunks[owed.first].start, end: @chunks[owed.last].end }
      } else {
        @place.unjoined == before.place.unjoined
      }
  } else if before.last_said is some(said) {
    // The count-in changes nothing: the stumble is where it would have been on the last beat.
    @place == said
  } else {
    // Before anything has been said, it's for the chunk that the count-in is on.
    @pass().start == before.pass().start
      and @place.newest == before.place.newest
      and @place.unjoined is none
  }

  // A stumble on a beat loops that beat. It leads to `last_said`, so a late one does the same.
  claim if before.marker is :on_beat(beat) { @pass().has(beat) and @place == before.last_said }

  place = match @step {
    :building(_) | :finished => @last_said else @place_of_stumble_on(@place.newest)
    :looping(_, _) | :rejoining(_) => @place_of_stumble_on(@place.spoken)
  }

  @restart_pass()
  (@step, @place) = (:looping(place.spoken, 0), place)
  @stumbles.push(place.spoken)
}

// Adds a chunk. During a loop it moves the loop instead, for a stumble that was marked too late.
pub fn Drill.step_earlier(edit self) {
  spec before = old self
  claim match before.step {
    :building(_) | :finished if before.place.newest > 0 =>
      @place.newest == before.place.newest - 1 and @step == :building(0)
    :looping(chunk, _) if chunk > before.place.newest =>
      @step is :looping(now, 0) and now == chunk - 1
    else => self == before
  }

  match @step {
    :building(_) | :finished => if @place.newest > 0 { @build_from(@place.newest - 1) }
    :looping(chunk, _) => if chunk > @place.newest { @move_loop(chunk - 1) }
    :rejoining(_) => {}
  }
}

// Takes a chunk away, or moves a loop the other way.
pub fn Drill.step_later(edit self) {
  spec before = old self
  claim match before.step {
    :building(_) | :finished if before.place.newest + 1 < @chunks.size =>
      @place.newest == before.place.newest + 1 and @step == :building(0)
    :looping(chunk, _) if chunk + 1 < @chunks.size => @step is :looping(now, 0) and now == chunk + 1
    else => self == before
  }

  match @step {
    :building(_) | :finished => if @place.newest + 1 < @chunks.size {
      @build_from(@place.newest + 1)
    }
    :looping(chunk, _) => if chunk + 1 < @chunks.size { @move_loop(chunk + 1) }
    :rejoining(_) => {}
  }
}

// The latest stumble moves with its loop.
fn Drill.move_loop(edit self, chunk: Size) {
  require @place.newest <= chunk < @chunks.size and @step is :looping(_, _)

  @restart_pass()
  @step = :looping(chunk, 0)
  @place.spoken = chunk
  @stumbles[@stumbles.size - 1] = chunk
}

fn Drill.build_from(edit self, chunk: Size) {
  require chunk < @chunks.size and @place.newest - 1 <= chunk <= @place.newest + 1
  require @step is :building(_) | :finished

  @restart_pass()
  @step = :building(0)
  @place.newest = chunk
}

// Changes the tempo by `change`, unless that would take it out of range.
pub fn Drill.change_tempo(edit self, change: i16) {
  // The pass starts again, so that it's never partly at one speed and partly at another.
  claim if @tempo != old @tempo { @marker is :counting(_) }

  spec asked = old @tempo + Int(change)
  claim @tempo == if 60 <= asked <= 480 { asked } else { old @tempo }

  @tempo = Tempo.of(@tempo + Int(change)) else return
  @restart_pass()
}
