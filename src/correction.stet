// What becomes of a phrase's record when the learner corrects its kana part.
import ./book
import ./chunks
import ./record { Record, Standing, stumbles_of }

// One version of a phrase: its kana part, and the kana that are drawn in each of its chunks.
pub data Spelling { kana: Text, chunks: List<Text> }

// A line that's refused isn't drawn, so it has no chunks.
pub fn Spelling.of(line: Str) -> Spelling {
  kana = book.kana_part(line)
  phrase = book.phrase_of(line) catch _ { return Spelling { kana, chunks: [] } }
  drawn = chunks.split(phrase.beats).map(chunk => {
    phrase.beats[chunk.start..chunk.end].map(beat => beat.mora.text()).join("")
  })

  Spelling { kana, chunks: drawn }
}

// A kana part is shared if a line of the book other than the corrected one has it.
pub data Correction { from: Spelling, to: Spelling, is_from_shared: Bool, is_to_shared: Bool }

// The records of the old kana part and the new one.
pub data Pair { from: Record?, to: Record? }

spec fn is_stumbled(record: Record?) -> Bool { record?.standing is some(:stumbled(_)) }

pub fn Correction.applied_to(self, before: Pair) -> Pair {
  // A record that another line has is never changed or taken away.
  claim if @is_from_shared { result.from == before.from }
  claim if @is_to_shared and before.to is not none { result == before }

  // A record moves or is copied to a kana part that has none, with its tempo, gap and due date.
  claim if before.from is some(had) and before.to is none {
    result.to is some(moved)
      and moved.tempo == had.tempo
      and (if is_stumbled(had) { is_stumbled(moved) } else { moved == had })
      and result.from == if @is_from_shared { before.from } else { none }
  }

  // A new phrase changes no record.
  claim if before.from is none { result == before }

  // A stumble stays due, under a kana part that's in the book, unless the line has joined another
  // that has a record.
  claim if is_stumbled(before.to) { result.to == before.to }
  claim if is_stumbled(before.from) and not (@is_to_shared and before.to is not none) {
    if @is_from_shared { result.from == before.from } else { is_stumbled(result.to) }
  }

  // If both have a record, neither changes, except to keep a stumble due.
  claim if before.to is some(other) {
    result.from == before.from
      and result.to?.tempo == other.tempo
      and (result.to == other or (is_stumbled(before.from) and not @is_from_shared))
  }

  // A stumble that's passed on marks just the chunks that have the kana of a marked one.
  claim if is_stumbled(before.from) and result.to != before.to {
    every chunk: Size {
      stumbles_of(result.to).has(chunk) == @matches_a_mark(chunk, stumbles_of(before.from))
    }
  }

  had = before.from else return before
  standing: Standing = match had.standing {
    :stumbled(marks) => :stumbled(@carry(marks))
    unchanged => unchanged
  }

  other = before.to else return Pair {
    from: if @is_from_shared { had } else { none },
    to: Record { ..had, standing },
  }

  // Only a record that had no line can be made stumbled, and only if the stumble would have none.
  if @is_from_shared or @is_to_shared or other.standing is :stumbled(_) { return before }
  if standing is :stumbled(_) {
    Pair { ..before, to: Record { ..other, standing } }
  } else {
    before
  }
}

spec fn Correction.matches_a_mark(self, chunk: Int, marks: [Size]) -> Bool {
  0 <= chunk < @to.chunks.size and any mark in marks {
    mark < @from.chunks.size and @from.chunks[mark] == @to.chunks[chunk]
  }
}

// A file that was edited by hand may mark a chunk that the phrase doesn't have.
fn Correction.carry(self, marks: [Size]) -> List<Size> {
  claim every chunk: Size { result.has(chunk) == @matches_a_mark(chunk, marks) }

  marked = Set.of(marks.filter_map(mark => @from.chunks.get(mark)))
  var carried = List<Size>()
  for chunk, kana in @to.chunks {
    if marked.has(kana) { carried.push(chunk) }
  }

  carried
}
