// Compares the list with a plain model of the records, which shares no code with the program.
import system { FakeDisk }
import ./helpers { Learner, down, escape, noon_on, up }

with Fs, Disk, FileInfo, FileControl = FakeDisk.new(), Clock = helpers.stopped_clock()

// What README.md's rules say of one phrase. Days are counted from the test's first.
type Remembered { tempo: Int, gap: Int = 0, due: Int = 0, is_stumbled: Bool = false }

type Visit {
  row: u8,
  days_later: u8,
  ups: u8,
  is_stumbled: Bool,
  is_finished: Bool,
  restarts: Bool,
  // The kana part that the line is corrected to after the practice.
  respelling: u8?,
}

type Visits = List<Visit> where it.size <= 12

fn expected_row(remembered: Remembered?, day: Int) -> Text {
  had = remembered else return "new"
  if had.is_stumbled { return "stumbled {had.tempo}" }
  if had.due <= day { return "due {had.tempo}" }
  if had.due == day + 1 { "in 1 day {had.tempo}" } else { "in {had.due - day} days {had.tempo}" }
}

// `listed` has the book's kana parts after the edit.
fn correct_model(edit model: Map<Text, Remembered>, from: Str, to: Str, listed: [Text]) {
  had = copy model.get(from) else return
  is_still_listed = listed.any(kana => kana == from)
  has_joined_another = listed.count(kana => kana == to) > 1
  if edit model.get(to) is some(other) {
    if had.is_stumbled and not (is_still_listed or has_joined_another) { other.is_stumbled = true }
    return
  }

  model[to] = had
  if not is_still_listed { _ = model.swap_remove(from) }
}

test "over any days of practice and corrections, the list agrees with a plain model" (
  visits: Visits,
) {
  var kana_parts: List<Text> = ["あ", "い", "あ"]
  meanings = ["first", "second", "third"]
  var learner = Learner.new("あ = first\nい = second\nあ = third")
  var model = Map<Text, Remembered>(), day = 0, new_tempo = 160
  for visit in visits {
    day += [0, 0, 1, 2, 40][visit.days_later % 5]
    Clock.ms = noon_on(8) + day * 24h.ms()
    if visit.restarts { (learner, new_tempo) = (Learner.start(), 160) }
    kana = copy kana_parts[visit.row % 3]
    _ = learner.press(up + up + down.repeat(visit.row % 3) + "\r" + up.repeat(visit.ups % 8))
    if visit.is_stumbled { _ = learner.press(" ") }
    if visit.is_finished { learner.play_to_end() }
    _ = learner.press(escape)

    is_new = not model.has(kana)
    var now = model.get(kana) else Remembered { tempo: new_tempo }
    now.tempo = min(now.tempo + 20 * Int(visit.ups % 8), 480)
    if is_new { new_tempo = now.tempo }
    if visit.is_stumbled {
      now.is_stumbled = true
    } else if visit.is_finished and (is_new or now.is_stumbled or now.due <= day) {
      now.gap = if is_new or now.is_stumbled { 1 } else { min(now.gap * 2, 32) }
      now.due = day + now.gap
      if not now.is_stumbled and now.tempo < 400 { now.tempo = min(now.tempo + 40, 400) }
      now.is_stumbled = false
    }

    if not is_new or visit.is_stumbled or visit.is_finished { model[kana] = now }
    if visit.respelling is some(pick) {
      respelled = ["あ", "い", "あ1", "い1", "う"][pick % 5]
      _ = learner.correct(visit.row % 3, "{respelled} = {meanings[visit.row % 3]}")
      kana_parts[visit.row % 3] = respelled
      correct_model(edit model, kana, respelled, kana_parts)
    }

    for at, meaning in meanings {
      status = expected_row(model.get(kana_parts[at]), day)
      expect learner.row(meaning) == "{status} {kana_parts[at]} {meaning}"
    }

    due_count =
      model.count((part, had) => kana_parts.has(part) and (had.is_stumbled or had.due <= day))
    expect learner.screen().contains(["0 are due", "1 is due", "2 are due", "3 are due"][due_count])
  }
}
