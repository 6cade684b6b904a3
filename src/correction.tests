import ./record { scheduled, stumbled }

const stomach = `おなか+が いた\い+です+か`

fn correct(
  from: Str,
  to: Str,
  before: Pair,
  is_from_shared: Bool = false,
  is_to_shared: Bool = false,
) -> Pair {
  Correction {
    from: Spelling.of(from),
    to: Spelling.of(to),
    is_from_shared,
    is_to_shared,
  }.applied_to(before)
}

fn marks_after(from: Str, marks: [Size], to: Str) -> List<Size> {
  after = correct(from, to, Pair { from: stumbled(240, marks), to: none })
  expect after.from is none and after.to?.tempo == 240
  expect after.to?.standing is some(:stumbled(_))
  stumbles_of(after.to)
}

test "a record moves, however much was changed, and a new phrase stays new" {
  record = each(none, some(scheduled(320)))
  expect correct(`は\い`, each("はい1", stomach), Pair { from: record, to: none })
    == Pair { from: none, to: record }
}

test "a mark follows its chunk's kana, and goes if they change" {
  expect marks_after(stomach, [0], "おなか+が いたい2+です+か") == [0]
  expect marks_after(stomach, [1], `きょ\う+は ` + stomach) == [2]
  expect marks_after(stomach, [0], `いた\い+です+か おなか+が`) == [1]
  expect marks_after(stomach, [1, 0], `あたま\+が いた\い+です+か`) == [1]
  expect marks_after(stomach, [0], `あたま\+が いた\い+です+か`).is_empty()
  expect marks_after(stomach, [0], "え {stomach}").is_empty()
}

test "kana are compared as they're drawn" {
  expect marks_after("ﾍﾞｯﾄﾞ1+で", [0], "ベッド、で。") == [0]
  expect marks_after("べっど", [0], "ベッド").is_empty()
  expect marks_after("きょう", [0], "きゅう").is_empty()
}

test "every chunk that has a marked chunk's kana is marked" {
  expect marks_after("ください ください", [1], "ください おだいじに ください") == [0, 2]
}

test "a mark that isn't drawn isn't passed on" {
  expect marks_after(stomach, [2, 99], "{stomach} おだいじに").is_empty()
  expect marks_after("ねつ2は", [0], "ねつ2+は").is_empty()
}

test "a line that shared the record keeps it, and the corrected one gets a copy" {
  expect correct("あ", "あ1", Pair { from: scheduled(320), to: none }, is_from_shared: true)
    == Pair { from: scheduled(320), to: scheduled(320) }
  expect correct("あ", "あ1", Pair { from: stumbled(240, [0]), to: none }, is_from_shared: true)
    == Pair { from: stumbled(240, [0]), to: stumbled(240, [0]) }
}

test "a record isn't moved onto another" {
  before = each(
    Pair { from: none, to: scheduled(200) },
    Pair { from: scheduled(320), to: scheduled(200) },
    Pair { from: scheduled(320), to: stumbled(200, [0]) },
    Pair { from: stumbled(240, [0]), to: stumbled(200, []) },
  )

  expect correct("あ", "あ1", before, each(false, true), each(false, true)) == before
}

test "a stumble is passed on to another record only if no other line has either" {
  before = Pair { from: stumbled(240, [0]), to: scheduled(200) }
  expect correct("あ", "あ1", before) == Pair { ..before, to: stumbled(200, [0]) }
  expect correct("あ", "あ1", before, is_from_shared: true) == before
  expect correct("あ", "あ1", before, is_to_shared: true) == before
}
