import ./examples { dip }

test "a draft is only found for its own week and day" {
  var drafts = Drafts()
  drafts.keep(1, :tuesday, dip(3.0))
  drafts.keep(1, :tuesday, dip(4.0))
  expect drafts.find(1, :tuesday) == dip(4.0)
  expect drafts.find(1, :monday) is none and drafts.find(2, :tuesday) is none
}

test "the twenty drafts that changed last are kept" {
  var drafts = Drafts()
  for number in 1..=20 { drafts.keep(number, :monday, dip(3.0)) }
  for number in [1, 21] { drafts.keep(number, :monday, dip(4.0)) }
  for number in 1..=21 {
    expect (drafts.find(number, :monday) is none) == (number == 2)
  }
}
