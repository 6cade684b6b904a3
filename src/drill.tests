// Its chunks are the beats 0-3, 4-8 and 9-12.
const three_chunks = "ゆっくり しんこきゅう ください"

fn drill_of(text: Str) -> Drill { Drill.new(Phrase.read(text), 120) }

fn Drill.tick_until(edit self, beat: Size) {
  while @marker != :on_beat(beat) { @tick() }
}

// Plays one pass, and returns the beats that the marker visited and how long each lasted.
fn Drill.play_pass(edit self) -> Text {
  while @marker is :counting(_) { @tick() }
  var beats = List<Size>(), lengths = Set<Int>()
  while @marker is :on_beat(beat) {
    beats.push(beat)
    lengths.add(@beat_ms())
    @tick()
  }

  expect lengths.size == 1 and beats == List.filled_by(beats.size, i => beats[0] + i)
  "{beats[0]}-{beats[beats.size - 1]} at {lengths.keys()[0]}"
}

fn Drill.play_to_end(edit self) -> List<Text> {
  var passes = List<Text>()
  while @step is not :finished { passes.push(@play_pass()) }
  passes
}

test "a long phrase is built up from its end, twice at each length" {
  var drill = drill_of(three_chunks)
  expect drill.play_to_end()
    == ["9-12 at 500", "9-12 at 500", "4-12 at 500", "4-12 at 500", "0-12 at 500", "0-12 at 500"]
}

test "a phrase of one beat is said twice, and then nothing moves" {
  var drill = drill_of("え")
  expect drill.play_to_end() == ["0-0 at 500", "0-0 at 500"]
  finished = drill
  drill.tick()
  expect drill == finished
}

test "the last stage is the whole phrase twice, and a stumble there loops as usual" {
  var drill = Drill.at_last_stage(Phrase.read(three_chunks), 120)
  var stumbling = copy drill
  expect drill.play_to_end() == ["0-12 at 500", "0-12 at 500"]
  stumbling.tick_until(9)
  stumbling.mark_stumble()
  expect stumbling.play_to_end()[2..]
    == ["9-12 at 833", "4-12 at 625", "0-12 at 500", "0-12 at 500"]
}

test "a pass is counted in" {
  var drill = drill_of("はい")
  for expected in [
    Marker.counting(3),
    :counting(2),
    :counting(1),
    :on_beat(0),
    :on_beat(1),
    :counting(3),
  ] {
    expect drill.marker == expected
    drill.tick()
  }
}

test "chunks can be added and removed by hand, as far as the phrase's ends" {
  var drill = drill_of(three_chunks)
  for _ in 0..5 { drill.step_earlier() }
  expect drill.play_pass() == "0-12 at 500"
  for _ in 0..5 { drill.step_later() }
  expect drill.play_to_end()[..3] == ["9-12 at 500", "9-12 at 500", "4-12 at 500"]
}

test "a new tempo starts the pass again, and one that's out of range changes nothing" {
  var drill = drill_of(three_chunks)
  drill.tick_until(11)
  drill.change_tempo(-80)
  expect drill.marker == :on_beat(11) and drill.tempo == 120
  drill.change_tempo(-60)
  expect drill.play_pass() == "9-12 at 1000"
}

// All three chunks have been added, and the marker is on `beat`.
fn whole_phrase_at(beat: Size) -> Drill {
  var drill = drill_of(three_chunks)
  while drill.place.newest > 0 { drill.tick() }
  drill.tick_until(beat)
  drill
}

test "a stumble loops slowly, rejoins both neighbors, and then the phrase is said twice more" {
  var drill = whole_phrase_at(each(4, 8))
  drill.mark_stumble()
  expect drill.play_to_end()
    == ["4-8 at 833", "4-8 at 833", "4-8 at 833", "0-12 at 625", "0-12 at 500", "0-12 at 500"]
}

test "a chunk at either end has one neighbor" {
  (beat, rejoined) = each((0, "0-8 at 625"), (12, "4-12 at 625"))
  var drill = whole_phrase_at(beat)
  drill.mark_stumble()
  expect drill.play_to_end()[3] == rejoined
}

test "rejoining doesn't bring in a chunk that hasn't been added" {
  var drill = drill_of(three_chunks)
  drill.tick_until(4)
  drill.mark_stumble()
  expect drill.play_to_end()[2..6] == ["4-8 at 833", "4-12 at 625", "4-12 at 500", "4-12 at 500"]
}

test "a stumble that's marked just after a pass is for the chunk that was last said" {
  var drill = drill_of(three_chunks)
  for _ in 0..each(0, 1, 2, 6) { _ = drill.play_pass() }
  drill.mark_stumble()
  expect drill.play_pass() == "9-12 at 833"
}

test "a second stumble starts the loop over" {
  var drill = whole_phrase_at(5)
  drill.mark_stumble()
  _ = drill.play_pass()
  drill.mark_stumble()
  expect drill.play_to_end().count(pass => pass == "4-8 at 833") == 3
}

test "a loop can be moved to the chunk that was meant" {
  var drill = whole_phrase_at(9)
  drill.mark_stumble()
  drill.step_earlier()
  expect drill.play_pass() == "4-8 at 833"
  for _ in 0..3 { drill.step_earlier() }
  expect drill.play_pass() == "0-3 at 833"
  for _ in 0..3 { drill.step_later() }
  expect drill.play_pass() == "9-12 at 833"
}

test "a moved loop takes its stumble along, and leaves an earlier one" {
  var drill = whole_phrase_at(4)
  drill.mark_stumble()
  while drill.step is not :building(_) { drill.tick() }
  drill.tick_until(9)
  drill.mark_stumble()
  expect drill.stumbles == [1, 2]
  for _ in 0..2 { drill.step_earlier() }
  expect drill.stumbles == [1, 0]
  _ = drill.play_to_end()
  drill.step_later()
  expect drill.stumbles == [1, 0]
}

test "a practice that has reached its end still has if it goes on" {
  var drill = drill_of(three_chunks)
  while drill.step is not :finished {
    expect not drill.has_reached_end
    drill.tick()
  }

  if each(true, false) { drill.step_later() } else { drill.mark_stumble() }
  expect drill.step is not :finished and drill.has_reached_end
}

test "no chunk can be added or removed until the rejoining pass has ended" {
  var drill = drill_of(three_chunks)
  drill.tick_until(4)
  drill.mark_stumble()
  while drill.step is not :rejoining(_) { drill.tick() }
  while drill.step is :rejoining(_) {
    before = drill
    drill.step_earlier()
    expect drill == before
    drill.step_later()
    expect drill == before
    drill.tick()
  }

  drill.step_earlier()
  expect drill.play_pass() == "0-12 at 500"
}

// Its chunks have five beats each.
const five_chunks = "あいうえお かきくけこ さしすせそ たちつてと なにぬねの"

fn Drill.stumble_while_rejoining(edit self, beat: Size) {
  while @step is not :rejoining(_) { @tick() }
  @tick_until(beat)
  @mark_stumble()
}

test "a rejoining pass that a stumble cuts short is made up in the next one" {
  var drill = drill_of(five_chunks)
  for _ in 0..3 { drill.step_earlier() }
  drill.tick_until(10)
  drill.mark_stumble()
  drill.stumble_while_rejoining(5)
  expect drill.play_to_end()[2..5] == ["5-9 at 833", "5-19 at 625", "5-24 at 500"]
}

test "stumbles in a row all rejoin in one pass, and a later one starts afresh" {
  var drill = drill_of(five_chunks)
  for _ in 0..4 { drill.step_earlier() }
  drill.tick_until(0)
  drill.mark_stumble()
  for beat in [5, 10] { drill.stumble_while_rejoining(beat) }
  for _ in 0..3 { expect drill.play_pass() == "10-14 at 833" }
  expect drill.play_pass() == "0-19 at 625"
  drill.tick_until(20)
  drill.mark_stumble()
  expect drill.play_to_end()[3] == "15-24 at 625"
}

type Action = ticks(u8) | stumble | earlier | later | faster | slower

test "whatever is pressed, no pass begins inside a word, and the whole phrase comes last" (
  word_sizes: List<u8>,
  actions: List<Action>,
) {
  words = word_sizes.first_items(8).map(size => "か".repeat(1 + size % 9))
  phrase = Phrase.read(words.join(" ") + " きょう")
  var drill = Drill.new(phrase, 120)
  for action in actions {
    match action {
      :ticks(count) => for _ in 0..count % 32 { drill.tick() }
      :stumble => drill.mark_stumble()
      :earlier => drill.step_earlier()
      :later => drill.step_later()
      :faster => drill.change_tempo(20)
      :slower => drill.change_tempo(-20)
    }

    expect phrase.beats[drill.pass().start].begins_word
  }

  drill.restart_pass()
  if drill.play_to_end().last() is some(last) {
    expect last == "0-{phrase.beats.size - 1} at {60_000 / drill.tempo}"
  }
}

// Follows a drill by ear. It knows the beats that were played and their speed, but not the steps.
type Listener {
  heard: List<Size> = [],
  slow_passes: Size = 0,
  // The chunks that have been looped, and not yet heard with their neighbors.
  waiting: List<Size> = [],
}

// The drill is of `five_chunks`.
fn Listener.hear_a_beat(edit self, edit drill: Drill) {
  (length, newest) = (drill.beat_ms(), drill.place.newest)
  if drill.marker is :on_beat(beat) { @heard.push(beat) } else { @heard.clear() }
  drill.tick()
  if @heard.is_empty() or drill.marker is :on_beat(_) { return }

  (first, last) = (@heard[0] / 5, @heard[@heard.size - 1] / 5)
  expect @heard == List.filled_by((last + 1 - first) * 5, i => first * 5 + i)
  @slow_passes = if length == 833 { @slow_passes + 1 } else { 0 }
  if @slow_passes == 3 { @waiting.push(first) }
  if length == 500 { expect @waiting.is_empty() }
  if length == 625 {
    @waiting.retain(chunk => first > max(chunk - 1, newest) or last < min(chunk + 1, 4))
  }
}

type Press = space | left | right | enter

fn Drill.press(edit self, key: Press) {
  match key {
    :space => @mark_stumble()
    :left => @step_earlier()
    :right => @step_later()
    :enter => @restart_pass()
  }
}

test "whatever is pressed, a looped chunk is heard with its neighbors before the phrase grows" (
  presses: List<(Press, u8)>,
) {
  var drill = drill_of(five_chunks), listener = Listener {}
  for _ in 0..3 { drill.step_earlier() }
  for (press, beats) in presses {
    before = drill
    drill.press(press)
    if drill.place.newest != before.place.newest { expect listener.waiting.is_empty() }
    if press is not :enter and drill != before { listener.slow_passes = 0 }
    for _ in 0..beats % 48 { listener.hear_a_beat(edit drill) }
  }

  while drill.step is not :finished { listener.hear_a_beat(edit drill) }
  expect listener.waiting.is_empty()
}

// Checks what Space would do now. `on_last_beat` is the drill as it was when the marker was last on
// a beat.
fn Drill.expect_space_as_on(self, on_last_beat: Drill?) {
  if @step is :looping(_, _) | :rejoining(_) { return }
  var late = copy self
  late.mark_stumble()
  if on_last_beat is some(earlier) {
    var in_time = copy earlier
    in_time.mark_stumble()
    expect (late.step, late.place, late.stumbles) == (in_time.step, in_time.place, in_time.stumbles)
  } else {
    expect late.pass().start == @pass().start and late.place.newest == @place.newest
  }
}

test "whatever was pressed, Space in a count-in does what it would have on the last beat" (
  is_review: Bool,
  presses: List<(Press, u8)>,
) {
  phrase = Phrase.read(five_chunks)
  var drill = if is_review { Drill.at_last_stage(phrase, 120) } else { Drill.new(phrase, 120) }
  var on_last_beat: Drill? = none
  for (press, beats) in presses {
    drill.press(press)
    drill.expect_space_as_on(on_last_beat)

    // Half of the time, the next key comes in the same count-in.
    for _ in 0..if beats % 2 == 0 { 0 } else { beats % 96 } {
      drill.tick()
      if drill.marker is :on_beat(_) { on_last_beat = drill }
      drill.expect_space_as_on(on_last_beat)
    }
  }
}
