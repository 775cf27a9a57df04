import ./examples { dip }

test "a day takes one sketch, and can't be skipped or left twice" {
  var week = Week(1)
  week.go_on_from(:monday)
  week.hand_in(:tuesday, dip(3.0))
  expect week == Week(1)

  week.hand_in(:monday, dip(4.0))
  week.hand_in(:monday, dip(5.0))
  week.go_on_from(:monday)
  week.hand_in(:tuesday, dip(6.0))
  week.go_on_from(:monday)
  expect week.sketches == [dip(4.0), dip(6.0)] and week.today() == Day.tuesday
}

fn played(weeks: Int) -> List<Week> {
  List.filled_by(weeks, i => Week { number: i + 1, sketches: [dip(4.0)] })
}

test "the diary keeps the twenty played weeks that were opened last" {
  var diary = Diary { weeks: played(19) }
  diary.hand_in(20, :monday, dip(5.0))
  for number in [1, 30, 31] { diary.open(number) }
  expect diary.weeks.map(it => Int(it.number)) == List.filled_by(19, i => i + 2) + [1, 31]

  diary.hand_in(21, :monday, dip(5.0))
  expect diary.weeks.map(it => Int(it.number)) == List.filled_by(18, i => i + 3) + [1, 21]
  expect diary.week(1).sketches == [dip(4.0)]
}

test "going back to a saved week forgets none, even in a diary that was overfilled by hand" {
  var diary = Diary { weeks: played(21) }
  diary.open(1)
  expect diary.weeks.map(it => Int(it.number)) == List.filled_by(20, i => i + 2) + [1]
}

test "a Sunday that isn't over doesn't set the best total" {
  var diary = Diary { best_total: 100 }
  diary.go_on_from(1, :sunday, 700)
  expect diary.week(1).today() == Day.monday and diary.best_total == 100
}

test "a saved week that makes no sense isn't read" {
  read = each(
    `{"number":1,"sketches":[],"days_done":3}`,
    `{"number":0}`,
    `{"number":1,"sketches":[{"points":[{"x":5,"y":1},{"x":5,"y":2}]}]}`,
    `{"number":1,"sketches":[{"points":[{"x":5,"y":1},{"x":1e300,"y":2}]}]}`,
  )
  expect json.try_decode<Week>(read) is none
  expect json.try_decode<Week>(`{"number":1,"sketches":[{"points":[{"x":5,"y":1},{"x":6,"y":2}]}]}`)
    is not none
}

test "a diary is read back whole, or else in the parts that are sound" {
  diary = Diary { weeks: played(2), best_total: 612 }
  text = json.encode(diary)
  expect Diary.read(text) == diary
  expect Diary.read(text.replace("612", "6.5")) == Diary { weeks: played(2) }
  expect Diary.read(text.replace(`"number":2`, `"number":0`)) == Diary { ..diary, weeks: played(1) }
  expect Diary.read("[]") == Diary {} and Diary.read("not a diary") is none
}
