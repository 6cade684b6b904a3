// Groups a phrase's words into chunks, each short enough to say in one go.
import ./phrase { Beat }

// The beats from `start` up to, but not including, `end`.
pub data Span { start: Size, end: Size }

pub fn Span.has(self, beat: Size) -> Bool { @start <= beat < @end }

const comfortable_beats = 6

// Each chunk has at least one beat, and begins where the one before it ends.
pub spec fn are_in_a_row(chunks: [Span]) -> Bool {
  (every chunk in chunks { chunk.start < chunk.end })
    and every i in 1..chunks.size { chunks[i].start == chunks[i - 1].end }
}

// Works from the end, as the practice does. A word that's too long is a chunk by itself.
pub fn split(beats: [Beat]) -> List<Span> {
  require beats.size > 0 and beats[0].begins_word

  // A chunk never begins inside a word.
  claim every chunk in result { chunk.start < beats.size and beats[chunk.start].begins_word }

  // Every beat is in exactly one chunk.
  claim result.size > 0 and result[0].start == 0 and result[result.size - 1].end == beats.size
  claim are_in_a_row(result)

  // A chunk of more than six beats is a single word.
  claim every chunk in result {
    chunk.end - chunk.start <= 6
      or every i in chunk.start + 1..chunk.end { i < beats.size and not beats[i].begins_word }
  }

  var backward = List<Span>(), end = beats.size
  while end > 0 {
    // The chunks that have been found reach from `end` to the end of the phrase.
    invariant end == (backward.last()?.start else beats.size)
    invariant backward.is_empty() or backward[0].end == beats.size

    // Each new chunk ends where the one that was found before it begins.
    invariant every i in 1..backward.size { backward[i].end == backward[i - 1].start }

    start = chunk_start(beats, end)
    backward.push(Span { start, end })
    end = start
  }

  backward.reversed()
}

// Returns where the chunk that ends at `end` begins.
fn chunk_start(beats: [Beat], end: Size) -> Size {
  require 0 < end <= beats.size and beats[0].begins_word

  for start in max(end - comfortable_beats, 0)..end {
    if beats[start].begins_word { return start }
  }

  beats[..end].find_last_where(beat => beat.begins_word) else panic("the first beat begins a word")
}
