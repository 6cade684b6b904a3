// Its chunks are the beats 0-3, 4-8 and 9-12.
const three_chunks = "ゆっくり しんこきゅう ください"

fn drill_of(text: Str) -> Drill { Drill.new(Phrase.read(text), 120) }

fn Drill.tick_until(edit self, beat: Size) {
  while @marker != :on_beat(beat) { @tick() }
}

// Plays one pass, and returns the beats that the marker visited and how long each lasted.
fn Drill.play_pass(edit self) -> Text {
  while @marker is :counting(_) { @tick() }
  var beats = List<Size>(), lengths = Set<Int>()
  while @marker is :on_beat(beat) {
    beats.push(beat)
    lengths.add(@beat_ms())
    @tick()
  }

  expect lengths.size == 1 and beats == List.filled_by(beats.size, i => beats[0] + i)
  "{beats[0]}-{beats[beats.size - 1]} at {lengths.keys()[0]}"
}

fn Drill.play_to_end(edit self) -> List<Text> {
  var passes = List<Text>()
  while @step is not :finished { passes.push(@play_pass()) }
  passes
}

test "a long phrase is built up from its end, twice at each length" {
  var drill = drill_of(three_chunks)
  expect drill.play_to_end()
    == ["9-12 at 500", "9-12 at 500", "4-12 at 500", "4-12 at 500", "0-12 at 500", "0-12 at 500"]
}

test "a phrase of one beat is said twice, and then nothing moves" {
  var drill = drill_of("え")
  expect drill.play_to_end() == ["0-0 at 500", "0-0 at 500"]
  finished = drill
  drill.tick()
  expect drill == finished
}

test "a pass is counted in" {
  var drill = drill_of("はい")
  for expected in [
    Marker.counting(3),
    :counting(2),
    :counting(1),
    :on_beat(0),
    :on_beat(1),
    :counting(3),
  ] {
    expect drill.marker == expected
    drill.tick()
  }
}

test "chunks can be added and removed by hand, as far as the phrase's ends" {
  var drill = drill_of(three_chunks)
  for _ in 0..5 { drill.add_chunk() }
  expect drill.play_pass() == "0-12 at 500"
  for _ in 0..5 { drill.remove_chunk() }
  expect drill.play_to_end()[..3] == ["9-12 at 500", "9-12 at 500", "4-12 at 500"]
}

test "a new tempo starts the pass again, and one that's out of range changes nothing" {
  var drill = drill_of(three_chunks)
  drill.tick_until(11)
  drill.change_tempo(-80)
  expect drill.marker == :on_beat(11) and drill.tempo == 120
  drill.change_tempo(-60)
  expect drill.play_pass() == "9-12 at 1000"
}
