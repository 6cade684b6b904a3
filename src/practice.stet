// The practice screen: the moving marker, and what the learner should do next.
import extra/term_ui as ui
import extra/tui { Color, Style }
import ./drill { Drill }
import ./phrase { Phrase }
import ./record { Attempt }
import ./saver { Saver }
import ./staff { Cue }
import ./tempo { Tempo }

pub type Practice {
  phrase: Phrase,
  meaning: Text,
  // Such as `2 of 8`. It's none outside a review.
  place_in_review: Text?,
  pub saver: Saver,
  pub readonly drill: Drill,
  is_paused: Bool = false,
  // How many times a key has started a count-in. The beat's timer starts afresh with each.
  restarts: Int = 0,
}

pub fn Practice.new(
  take phrase: Phrase,
  meaning: Str,
  take saver: Saver,
  speed: Tempo,
  take place_in_review: Text?,
) -> Practice {
  // Only a review skips the building, and only of a phrase that's neither new nor stumbled.
  claim result.drill.place.newest
    == if place_in_review is none
        or saver.before is none
        or saver.before?.standing is some(:stumbled(_)) {
          result.drill.chunks.size - 1
        } else {
          0
        }

  is_known = place_in_review is not none and saver.before?.standing is some(:scheduled(_, _))
  drill = if is_known { Drill.at_last_stage(phrase, speed) } else { Drill.new(phrase, speed) }
  Practice { drill, phrase, meaning, place_in_review, saver }
}

pub fn Practice.attempt(self) -> Attempt {
  Attempt {
    tempo: @drill.tempo,
    stumbles: @drill.stumbles,
    has_reached_end: @drill.has_reached_end,
  }
}

pub type Exit = to_list | to_next_phrase
pub type Event = reached_end | left(Exit)

pub fn Practice.show(edit self) -> Event? {
  ui.row(gap: 2, () => {
    ui.label(@meaning, style: Style { bold: true }, width: :fill)
    if @place_in_review is some(place) { ui.label(place) }
    ui.label("{@drill.tempo} beats a minute", style: Style { dim: true })
  })

  ui.separator()
  ui.label(@instruction(), style: Style { color: @color(), bold: true })
  ui.label("")
  cue = Cue {
    pass: @drill.pass(),
    marker: if @is_finished() { none } else { @drill.marker },
    color: @color(),
    stumbles: @saver.marks(@attempt()),
  }

  ui.canvas((edit frame) => staff.draw(edit frame, @phrase.beats, @drill.chunks, cue))

  @pause_if_suspended()
  has_just_ended = @keep_time()
  if @handle_keys() is some(exit) { return :left(exit) }
  if has_just_ended { :reached_end } else { none }
}

fn Practice.is_finished(self) -> Bool { @drill.step is :finished }

// Ctrl-Z pauses too, so that the learner isn't brought back into the middle of a word.
fn Practice.pause_if_suspended(edit self) {
  ui.intercept_keys(event => {
    if event is :key(:char('z'), :ctrl) and not @is_finished() { @is_paused = true }
    false  // The key goes on to the library, which suspends the program.
  })
}

// Returns true as the last pass ends.
fn Practice.keep_time(edit self) -> Bool {
  if @is_paused or @is_finished() { return false }

  // A new name makes a new timer, so the first beat at a new speed gets its full length.
  length = @drill.beat_ms()
  if ui.every("beat {length} {@restarts}", Duration.from_ms(length)) { @drill.tick() }
  @is_finished()
}

// Practice needs no letter keys, so it works while a Japanese input method is switched on.
fn Practice.handle_keys(edit self) -> Exit? {
  before = (@drill.marker, @drill.step, @drill.place.newest)
  if ui.is_pressed(:char(' '), help: "stumble") or ui.is_pressed(:char('\u{3000}')) {
    @drill.mark_stumble()
    @is_paused = false
  }

  if @is_finished() {
    if ui.is_pressed(:enter, help: "next") { return :to_next_phrase }
  } else if ui.is_pressed(:enter, help: if @is_paused { "go on" } else { "pause" }) {
    @is_paused = not @is_paused
    if not @is_paused { @drill.restart_pass() }
  }

  match @drill.step {
    :building(_) | :finished => @handle_left_and_right("longer", "shorter")
    :looping(_, _) => @handle_left_and_right("earlier", "later")
    :rejoining(_) => {}  // The drill would ignore them, so the help doesn't offer them.
  }

  if ui.is_pressed(:up, help: "faster") { @drill.change_tempo(tempo.tempo_step) }
  if ui.is_pressed(:down, help: "slower") { @drill.change_tempo(-tempo.tempo_step) }
  if (@drill.marker, @drill.step, @drill.place.newest) != before { @restarts += 1 }

  if ui.is_pressed(:escape, help: "back") { :to_list } else { none }
}

fn Practice.handle_left_and_right(edit self, left_help: Str, right_help: Str) {
  if ui.is_pressed(:left, help: left_help) { @drill.step_earlier() }
  if ui.is_pressed(:right, help: right_help) { @drill.step_later() }
}

fn Practice.color(self) -> Color {
  match @drill.step {
    :building(_) => :cyan
    :looping(_, _) => :yellow
    :rejoining(_) => :magenta
    :finished => :green
  }
}

fn Practice.instruction(self) -> Text {
  total = @drill.chunks.size
  built = total - @drill.place.newest
  speed = "at {@drill.pace().percent}% speed"
  goal: Text = match @drill.step {
    :building(done) if built == total => "Say the whole phrase{round(done, drill.passes_to_build)}"
    :building(done) => "Say the last {built} of {total} chunks{round(done, drill.passes_to_build)}"
    :looping(_, done) => "Just this chunk, {speed}{round(done, drill.passes_to_loop)}"
    :rejoining(_) => "Now join it up again, {speed}"
    :finished => "That's the whole phrase. よくできました!"
  }

  if @is_paused { "Paused. {goal}" } else { goal }
}

fn round(done: Size, passes: Size) -> Text { " ({done + 1}/{passes})" }
