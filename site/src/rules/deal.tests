import ./records { fingerprint, line_record }

test "each day has its own washing and peaks" (week: u32, day: Day) {
  line = deal(week, day).line
  expect line.garments.map(it => it.kind.name).sorted()
    == days.basket(day).map(it => it.name).sorted()
  expect line.garments.all(it => it.kind.lightest <= it.kilograms <= it.kind.heaviest)
  expect line.length() <= 12.0

  is_late = Int(day) >= Int(Day.thursday)
  expect (line.left.y != line.right.y) == (is_late and day != :saturday)
  quilts = line.garments.count(it => it.kilograms >= 20)
  expect quilts == if day is :saturday | :sunday { 1 } else { 0 }
}

test "a round's rope falls to one bottom and rises again, and is marked from there" (
  week: u32,
  day: Day,
) {
  round = deal(week, day)
  lowest = round.joints.min_by(it => it.y) else panic("It has no joints.")
  for i in 1..round.joints.size {
    (from, to) = (round.joints[i - 1], round.joints[i])
    expect if to.x <= lowest.x { to.y <= from.y } else { to.y >= from.y }
  }

  expect round.curve().low_point() == lowest
}

test "a week's rounds are the same every time, and differ from another week's" {
  expect deal(7, :friday) == deal(7, :friday)
  expect deal(7, :friday).line != deal(8, :friday).line
}

// Saved and shared weeks are dealt again from their numbers. If either of the next two tests fails,
// players' sketches would be marked against lines that they never saw. So mend the code, and leave
// these answers as they are.
test "week 1 deals the lines that it always has" {
  expect Day.all.map(day => line_record(deal(1, day).line)).join("\n") == """
    2.250,7.000 11.750,7.000, 44 links
      overcoat 9 at 18
    2.500,7.000 11.500,7.000, 44 links
      socks 1 at 6, trousers 3 at 22, sheet 5 at 34
    2.500,7.000 11.500,7.000, 44 links
      sheet 4 at 8, shirt 2 at 16, overcoat 7 at 26, socks 1 at 34
    2.250,5.900 11.750,7.400, 46 links
      overcoat 8 at 16, sheet 5 at 38
    2.250,5.400 11.750,7.400, 44 links
      overcoat 8 at 6, overcoat 8 at 14, socks 1 at 20, trousers 2 at 30, shirt 2 at 38
    2.250,7.000 11.750,7.000, 44 links
      sheet 4 at 14, socks 1 at 26, quilt 27 at 32
    2.250,5.400 11.750,7.400, 46 links
      sheet 5 at 6, quilt 25 at 18, trousers 3 at 24, socks 1 at 32, overcoat 8 at 38
    """
}

test "weeks from the first to the last deal the lines, ground and ropes that they always have" {
  set_time_limit(120s)
  expect fingerprint(List.filled_by(100, i => 1 + i)) == "4ddc4fba37250774"
  expect fingerprint(List.filled_by(100, i => 99_999 - 1001 * i)) == "d9e08fa93d12688a"
}

test "at least one line in ten is good enough to offer" {
  day = each(Day.all)
  var rng = random.new(1), offered = 0
  for _ in 0..200 {
    if attempt(edit rng, day) is not none { offered += 1 }
  }

  expect offered >= 20
}
