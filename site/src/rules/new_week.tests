import ./curve { Curve }
import ./point { Point }

test "chance passes over the open week, a played one and an unfinished one, and no others" {
  dip = Curve { points: [Point { x: 2.0, y: 7.0 }, Point { x: 7.0 }, Point { x: 12.0, y: 7.0 }] }
  var diary = Diary {}, drafts = Drafts()
  for number in [2, last_week] { diary.hand_in(number, :monday, dip) }
  drafts.keep(3, each(Day.all), dip)

  // Week 4 has only been looked at.
  diary.open(4)
  for drawn in [1, 2, 3, 4, last_week] { expect choose(drawn, 1, diary, drafts) == 4 }
  for drawn in [5, last_week - 1] { expect choose(drawn, 1, diary, drafts) == drawn }
  expect choose(last_week, none, diary, drafts) == 1
}
