// Practicing a phrase: the marker, its timing, and what each key does to them.
import system { FakeDisk }
import extra/term_ui as ui
import ./helpers {
  Learner, down, escape, left, records, right, stomach, suspend, up, ward, write_two_records, yes,
}

with Fs, Disk, FileInfo, FileControl = FakeDisk.new(), Clock = helpers.stopped_clock()

// Building up the phrase.

test "the marker builds the phrase from its end, in equal beats" {
  var learner = Learner.new("きょう1+は ずっと ベッド1+で")
  expect learner.press("\r").contains("Say the last 1 of 2 chunks (1/2)")
  for _ in 0..2 { expect learner.watch_pass() == "be:375 d:375 do:375 de:375" }
  expect learner.screen().contains("Say the whole phrase (1/2)")
  for _ in 0..2 {
    expect learner.watch_pass().starts_with("kyo:375 u:375 wa:375 zu:375 t:375 to:375 be:375")
  }

  expect learner.screen().contains("よくできました") and learner.session.next_timeout() is none
}

test "the tempo carries over to the next phrase, and the last phrase leads back to the list" {
  var learner = Learner.new("はい1\nえ")
  expect learner.press("\r" + up + up + up + down).contains("200 beats a minute")
  for _ in 0..2 { expect learner.watch_pass() == "ha:300 i:300" }
  _ = learner.press("\r")
  for _ in 0..2 { expect learner.watch_pass() == "e:300" }
  expect learner.press("\r").contains("Phrases")
}

test "Esc goes back to the list, and a line with a mistake can't be practiced" {
  var learner = Learner.new(ward)
  expect not learner.press("\r").contains("Phrases")
  expect learner.press(escape).contains("Phrases")
  expect learner.press(down + "\r").contains("熱 isn't kana")
}

test "Enter after the last pass stops at a line with a mistake, and doesn't skip it" {
  write_two_records()
  var learner = Learner.new("{yes}\nお熱\n{stomach}\n")
  _ = learner.press("\r")
  learner.play_to_end()
  screen = learner.press("\r")
  expect screen.contains("Phrases") and screen.contains("熱 isn't kana")
  expect learner.state.selected == 1
}

// Stumbles.

test "a stumble slows every beat of its chunk alike, and then it rejoins" {
  var learner = Learner.new("チューブ1+を ください3")
  _ = learner.press("\r" + left)
  learner.wait_for_marker_on("bu")
  learner.session.advance(100ms)
  expect learner.press(each(" ", "\u{3000}")).contains("Just this chunk, at 60% speed (1/3)")
  for _ in 0..3 { expect learner.watch_pass() == "chu:625 u:625 bu:625 o:625" }
  expect learner.watch_pass() == "chu:468 u:468 bu:468 o:468 ku:468 da:468 sa:468 i:468"
  expect learner.watch_pass() == "chu:375 u:375 bu:375 o:375 ku:375 da:375 sa:375 i:375"
}

test "Left and Right don't skip the rejoining pass" {
  var learner = Learner.new(`きょう1+は けつあつ+を はかりま\す`)
  _ = learner.press("\r" + left + " ")
  learner.wait_until_shown("Now join it up again")
  screen = learner.press(each(left, right))
  expect screen.contains("Now join it up again")
  expect not screen.contains("longer") and not screen.contains("shorter")
  expect learner.watch_pass()
    == "ke:468 tsu:468 a:468 tsu:468 o:468 ha:468 ka:468 ri:468 ma:468 su:468"
  expect learner.screen().contains("Say the last 2 of 3 chunks (1/2)")
  expect learner.press(left).contains("Say the whole phrase (1/2)")
}

// Watches the rest of the practice. For each pass, returns its first and last letters, and its
// beats' milliseconds.
fn Learner.watch_to_end(edit self) -> List<Text> {
  var passes = List<Text>()
  while not @screen().contains("That's the whole phrase") {
    seen = @watch_pass()
    beats = seen.words().list()
    passes.push("{beats[0].cut(':').0}-{beats[beats.size - 1]}")
  }

  passes
}

test "Space after Right loops the chunk that was being said, and brings it back" {
  today = `きょ\う+は おなか+が いた\い+です+か`
  var learner = Learner.with_records(today, ["{today} = tempo 160, gap 16, due 2027-01-08"])
  _ = learner.press("r")
  learner.wait_for_marker_on("u")
  _ = learner.press(right.repeat(each(1, 2)) + " ")
  expect learner.watch_to_end()
    == ["kyo-wa:625", "kyo-wa:625", "kyo-wa:625", "kyo-ga:468", "kyo-ka:375", "kyo-ka:375"]
  expect records() == "{today} = tempo 160, stumbled 1\n"
}

test "Space just after a stage holds the next chunk back" {
  var learner = Learner.new(stomach)
  _ = learner.press("\r")
  for _ in 0..2 { _ = learner.watch_pass() }
  _ = learner.press(" ")
  passes = learner.watch_to_end()
  expect passes[..4] == ["i-ka:625", "i-ka:625", "i-ka:625", "i-ka:468"]
  expect passes[4..] == ["i-ka:375", "i-ka:375", "o-ka:375", "o-ka:375"]
  expect records() == "{stomach} = tempo 160, stumbled 2\n"
}

test "Space in a count-in doesn't undo a change of tempo" {
  var learner = Learner.new(stomach)
  _ = learner.press("\r")
  for _ in 0..2 { _ = learner.watch_pass() }
  expect learner.press(up + " ").contains("180 beats a minute")
  passes = learner.watch_to_end()
  expect passes[..4] == ["i-ka:555", "i-ka:555", "i-ka:555", "i-ka:416"]
  expect passes[4..] == ["i-ka:333", "i-ka:333", "o-ka:333", "o-ka:333"]
  expect records() == "{stomach} = tempo 180, stumbled 2\n"
}

test "Space just after a rejoining pass loops its last chunk, and rejoins all of it again" {
  today = `きょ\う+は おなか+が いた\い+です+か`
  var learner = Learner.with_records(today, ["{today} = tempo 320, gap 8, due 2027-01-08"])
  _ = learner.press("r")
  learner.wait_for_marker_on("kyo")
  _ = learner.press(" ")
  for _ in 0..3 { expect learner.watch_pass() == "kyo:312 u:312 wa:312" }
  expect learner.watch_pass() == "kyo:234 u:234 wa:234 o:234 na:234 ka:234 ga:234"
  _ = learner.press(" ")
  expect learner.watch_to_end()
    == ["o-ga:312", "o-ga:312", "o-ga:312", "kyo-ka:234", "kyo-ka:187", "kyo-ka:187"]
  expect records() == "{today} = tempo 320, stumbled 1 2\n"
}

test "Space before anything is said loops the chunk that the count-in is on" {
  var learner = Learner.new(stomach)
  _ = learner.press("\r" + left + " ")
  expect learner.watch_to_end()
    == ["o-ga:625", "o-ga:625", "o-ga:625", "o-ka:468", "o-ka:375", "o-ka:375"]
  expect records() == "{stomach} = tempo 160, stumbled 1\n"
}

// Keeping time.

test "a key that starts a count-in gives its first beat in full" {
  var learner = Learner.new(ward)
  _ = learner.press("\r")
  learner.session.advance(300ms)
  _ = learner.press(left)
  expect learner.wait_a_beat() == 375ms
  expect learner.press(right).contains("Say the last 1 of 2 chunks")
}

test "a key that does nothing neither stretches a beat nor cuts it short" {
  // The phrase is one chunk, so Left and Right have nothing to do in any pass.
  var learner = Learner.new("はい1")
  key = each(left, right, "x")
  _ = learner.press("\r ")
  for length in [625ms, 625ms, 625ms, 468ms, 375ms, 375ms] {
    // A pass is three beats of counting in, and two of speech.
    for _ in 0..5 {
      learner.session.advance(100ms)
      _ = learner.press(key)
      expect learner.wait_a_beat() == length - 100ms
    }
  }

  expect learner.screen().contains("よくできました")
}

test "a change of tempo in the middle of a loop leaves its beats equal" {
  var learner = Learner.new("チューブ1")
  _ = learner.press("\r ")
  learner.wait_for_marker_on("u")
  learner.session.advance(100ms)
  _ = learner.press(up + up)
  for _ in 0..3 { expect learner.watch_pass() == "chu:500 u:500 bu:500" }
  expect learner.watch_pass() == "chu:375 u:375 bu:375"
}

// Pausing.

test "a pause holds the marker, and the pass is counted in again" {
  var learner = Learner.new("はい1")
  _ = learner.press("\r")
  learner.wait_for_marker_on("i")
  expect learner.press("\r").contains("Paused")
  learner.session.advance(1h)
  expect learner.marked_letters() == "i"
  _ = learner.press("\r")
  expect learner.watch_pass() == "ha:375 i:375"
}

test "a stumble that's marked while paused ends the pause, and its loop starts by itself" {
  var learner = Learner.new(`おなか+が いた\い+です+か`)
  _ = learner.press("\r")
  learner.wait_for_marker_on("ta")
  _ = learner.wait_a_beat()
  expect learner.press("\r").contains("Paused") and learner.marked_letters() == "i"
  expect not learner.press(each(" ", "\u{3000}")).contains("Paused")
  for _ in 0..3 {
    expect learner.marked_letters() is none and learner.wait_a_beat() == 625ms
  }

  expect learner.marked_letters() == "i"
  for _ in 0..3 {
    expect learner.watch_pass() == "i:625 ta:625 i:625 de:625 su:625 ka:625"
  }

  expect learner.watch_pass() == "i:468 ta:468 i:468 de:468 su:468 ka:468"
  expect learner.screen().contains("Say the last 1 of 2 chunks (1/2)")
}

// A Session takes no keys after Ctrl-Z, so a new one stands for the shell's fg.
fn Learner.come_back(edit self) {
  @session = ui.Session.new((80, 24))
  _ = @screen()
}

test "after Ctrl-Z, practice doesn't go on from the middle of a word" {
  var learner = Learner.new("チューブ1")
  _ = learner.press("\r")
  learner.wait_for_marker_on("u")
  _ = learner.press(suspend)
  learner.session.advance(1h)
  expect learner.marked_letters() == "u" and learner.screen().contains("Paused")
  learner.come_back()
  _ = learner.press("\r")
  expect learner.watch_pass() == "chu:375 u:375 bu:375"
}

// Any keys at all.

// Follows the marker through `words` by eye and by the clock, with no knowledge of the drill.
type Watcher { marked: Text? = none, marked_for: Duration = 0s, beat_length: Duration? = none }

const words = "あいう かきくけ さしす"
const first_letters = ["a", "ka", "sa"]

fn Watcher.watch_for(edit self, edit learner: Learner, time: Duration) {
  learner.session.advance(time)
  @marked_for += time
  now = learner.marked_letters()
  if now == @marked { return }

  if @marked is none {
    expect now is some(letters) and first_letters.has(letters)
    @beat_length = none
  } else {
    expect @marked_for < 2s and @marked_for == (@beat_length else @marked_for)
    @beat_length = @marked_for
  }

  (@marked, @marked_for) = (now, 0s)
}

type Presses = List<(u8, u8)> where it.size <= 12

test "whatever is pressed, the marker comes in at the start of a word, and keeps even time" (
  presses: Presses,
) {
  var learner = Learner.new(words), watcher = Watcher {}
  _ = learner.press("\r")
  keys = ["\r", " ", up, down, left, right, suspend, "x"]
  for (choice, beats) in presses {
    for _ in 0..beats % 12 {
      watcher.watch_for(edit learner, learner.session.next_timeout() else 1m)
    }

    watcher.watch_for(edit learner, 10ms)

    // A key may cut a pass short, but only time may bring the marker in.
    key = keys[choice % keys.size]
    _ = learner.press(key)
    if learner.marked_letters() is none { watcher = Watcher {} }
    if key == suspend {
      watcher.watch_for(edit learner, 1h)
      learner.come_back()
    }
  }
}

test "whatever was pressed before it, a stumble starts its loop with no other key" (
  presses: Presses,
) {
  var learner = Learner.new(words)
  _ = learner.press("\r")
  keys = ["\r", " ", up, down, left, right, suspend]
  for (choice, beats) in presses {
    for _ in 0..beats % 12 {
      if learner.session.next_timeout() is not none { _ = learner.wait_a_beat() }
    }

    // After the last pass, Enter would leave the phrase.
    if learner.screen().contains("よくできました") { break }
    key = keys[choice % keys.size]
    _ = learner.press(key)
    if key == suspend { learner.come_back() }
  }

  screen = learner.press(" ")
  expect screen.contains("at 60% speed (1/3)") and not screen.contains("Paused")
  for _ in 0..3 { _ = learner.watch_pass() }
  expect learner.screen().contains("Now join it up again")
}
