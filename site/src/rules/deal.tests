test "each day has its own washing and peaks" (week: u32, day: Day) {
  line = deal(week, day).line
  expect line.garments.map(it => it.kind.name).sorted()
    == days.basket(day).map(it => it.name).sorted()
  expect line.garments.all(it => it.kind.lightest <= it.kilograms <= it.kind.heaviest)
  expect line.length() <= 12.0

  is_late = Int(day) >= Int(Day.thursday)
  expect (line.left.y != line.right.y) == (is_late and day != :saturday)
  quilts = line.garments.count(it => it.kilograms >= 20)
  expect quilts == if day is :saturday | :sunday { 1 } else { 0 }
}

test "a week's rounds are the same every time, and differ from another week's" {
  expect deal(7, :friday) == deal(7, :friday)
  expect deal(7, :friday).line != deal(8, :friday).line
}

test "at least one line in ten is good enough to offer" {
  day = each(Day.all)
  var rng = random.new(1), offered = 0
  for _ in 0..200 {
    if attempt(edit rng, day) is not none { offered += 1 }
  }

  expect offered >= 20
}
