fn date(text: Str) -> Date { Date.parse(text) else panic("it's a date") }

pub fn scheduled(speed: Tempo, gap: Gap = 8, due: Str = "2027-01-12") -> Record {
  Record { tempo: speed, standing: :scheduled(gap, date(due)) }
}

pub fn stumbled(speed: Tempo, chunks: [Size]) -> Record {
  Record { tempo: speed, standing: :stumbled(copy chunks) }
}

fn after(before: Record?, today: Str, attempt: Attempt) -> Record? {
  judge(before, date(today), attempt).applied_to(before)
}

fn clean_at(speed: Tempo) -> Attempt { Attempt { tempo: speed, has_reached_end: true } }

test "the gap doubles up to 32 days, and the tempo rises up to 400" {
  var record = after(none, "2027-01-08", clean_at(160))
  days: [(Str, Tempo); 7] = [
    ("2027-01-09", 200),
    ("2027-01-11", 240),
    ("2027-01-15", 280),
    ("2027-01-23", 320),
    ("2027-02-08", 360),
    ("2027-03-12", 400),
    ("2027-04-13", 400),
  ]

  for (day, speed) in days {
    expect record is some(had) and had.tempo == speed
    expect record?.standing is some(:scheduled(_, due)) and due == date(day)
    record = after(record, day, clean_at(speed))
  }
}

test "a late practice counts its gap from the day that it's done" {
  expect after(scheduled(240, 2, "2027-01-11"), "2027-01-20", clean_at(240))
    == scheduled(280, 4, "2027-01-24")
}

test "a rise stops at 400, and a higher tempo stays" {
  due = scheduled(200, 1, "2027-01-08")
  expect after(due, "2027-01-08", clean_at(380))?.tempo == 400
  expect after(due, "2027-01-08", clean_at(440))?.tempo == 440
}

test "an early or unfinished practice saves only its tempo" {
  before = scheduled(200, 4, "2027-01-09")
  expect after(before, "2027-01-08", clean_at(180)) == scheduled(180, 4, "2027-01-09")
  expect after(before, "2027-01-20", Attempt { tempo: 180 }) == scheduled(180, 4, "2027-01-09")
  expect after(stumbled(200, [1]), "2027-01-08", Attempt { tempo: 180 }) == stumbled(180, [1])
  expect after(none, "2027-01-08", Attempt { tempo: 180 }) is none
}

test "stumbles add up until a clean practice, which starts the gap again at the same tempo" {
  attempt = Attempt { tempo: 240, stumbles: [1, 0, 1], has_reached_end: each(false, true) }
  expect after(none, "2027-01-08", attempt) == stumbled(240, [1, 0])
  expect after(scheduled(200, 8, "2027-01-11"), "2027-01-08", attempt) == stumbled(240, [1, 0])
  expect after(stumbled(200, [2, 0]), "2027-01-08", attempt) == stumbled(240, [2, 0, 1])
  expect after(stumbled(200, [0]), "2027-01-08", clean_at(240)) == scheduled(240, 1, "2027-01-09")
}

test "a date far in the future stays where it is" {
  before = scheduled(200, 32, "9999-12-31")
  expect after(before, "2027-01-08", clean_at(200)) == before
}
