// The state of the interface, and what the learner can do to it.
import ./book { Entry }
import ./practice { Exit, Practice }
import ./tempo { Tempo }

pub type Screen = listing | practicing(Practice)

pub data App {
  entries: List<Entry>,
  selected: Size = 0,
  screen: Screen = :listing,
  // The tempo carries over from one phrase to the next.
  tempo: Tempo = tempo.starting_tempo,
}

pub fn App.selected_entry(self) -> read Entry? { @entries.get(@selected) }

// A line with a mistake stays in the list, where its preview says what's wrong.
pub fn App.start_practice(edit self) {
  entry = @selected_entry() else return
  phrase = book.phrase_of(entry.text) catch _ { return }
  @screen = :practicing(Practice.new(phrase, book.parts(entry.text).1, @tempo))
}

pub fn App.end_practice(edit self, exit: Exit) {
  if @screen is :practicing(ended) { @tempo = ended.drill.tempo }
  @screen = :listing
  if exit is :to_next_phrase and @selected + 1 < @entries.size {
    @selected += 1
    @start_practice()
  }
}
