import ./examples { dip }

test "chance passes over the open week, a played one and an unfinished one, and no others" {
  var diary = Diary {}, drafts = Drafts()
  for number in [2, last_week] { diary.hand_in(number, :monday, dip(0.0)) }
  drafts.keep(3, each(Day.all), dip(0.0))

  // Week 4 has only been looked at.
  diary.open(4)
  for drawn in [1, 2, 3, 4, last_week] { expect choose(drawn, 1, diary, drafts) == 4 }
  for drawn in [5, last_week - 1] { expect choose(drawn, 1, diary, drafts) == drawn }
  expect choose(last_week, none, diary, drafts) == 1
}
