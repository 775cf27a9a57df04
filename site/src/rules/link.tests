import ./setup { Move, changed }

const monday = "week=1&practise=monday"

test "a link gives the rope and each garment from left to right, with no needless .0" {
  tuesday = Link { number: 1, day: :tuesday, setup: changed(1, :tuesday, [:add(:quilt, 7)]) }
  expect tuesday.query()
    == "week=1&practise=tuesday&rope=11&washing=socks-1-1.5_quilt-24-3.5_trousers-3-5.5_sheet-5-8.5"

  longer = Link { number: 1, day: :monday, setup: changed(1, :monday, [:rope(23), :peg(0, 20)]) }
  expect longer.query() == "{monday}&rope=11.5&washing=overcoat-9-10"
}

// Links that have been sent depend on these names.
expect Kind.all.map(it => it.name).join(" ") == "socks shirt trousers sheet overcoat quilt"

expect Day.all.map(it => it.name).join(" ")
  == "monday tuesday wednesday thursday friday saturday sunday"

test "any line reads back as it was" (number: WeekNumber, day: Day, moves: List<Move>) {
  link = Link { number, day, setup: changed(number, day, moves.map(it => it.change())) }
  expect Request.read(link.query()) == :line(link) and Link.read(link.query()) == link
}

test "the parts may be in any order, escaped, or among others" {
  query = each(
    "washing=overcoat-9-4.5&rope=11&practise=monday&week=1",
    "{monday}&rope=11&washing=overcoat%2D9%2D4%2E5",
    "from=chat&{monday}&rope=11&washing=overcoat-9-4.5&from=&",
  )
  expect Link.read(query) == Link { number: 1, day: :monday, setup: changed(1, :monday, []) }
}

test "each kind of address is told from the others" {
  requests: List<(Str, Request)> = [
    ("", :just_the_page),
    ("from=rope", :just_the_page),
    ("week=1", :week(1)),
    ("week=7&from=rope", :week(7)),
    ("week=1&week=2&from=rope", :bad_week),
    ("practise", :bad_week),
    ("washing=", :bad_week),
    ("rope=11", :bad_week),
    ("week=1&practise", :bad_line(1, :unreadable(:practise))),
    ("week=1&rope=11", :bad_line(1, :missing(:practise))),
    ("week=7&washing=", :bad_line(7, :missing(:practise))),
  ]
  for (query, request) in requests { expect Request.read(query) == request }
}

fn refusal_of(query: Str) -> Refusal? {
  _ = Link.read(query) catch why { return why }
  none
}

test "each part has to be there, just once" {
  whole: List<Text> = ["week=1", "practise=monday", "rope=11", "washing=socks-1-4.5"]
  for i, part in Part.all {
    without = refusal_of((whole[..i] + whole[i + 1..]).join("&"))
    twice = refusal_of((whole + [whole[i]]).join("&"))
    if part == :week {
      expect without == Refusal.unreadable(:week) and twice == without
    } else {
      expect without == Refusal.missing(part) and twice == Refusal.repeated(part)
    }
  }
}

test "a week or a day that isn't one is refused" {
  rest = "rope=11&washing=socks-1-4.5"
  for number in ["", "0", "100000", "01", "1.5", "one"] {
    expect Link.read("week={number}&practise=monday&{rest}") fails :unreadable(:week)
  }

  for day in ["", "someday", "Monday", "mon", "0"] {
    expect Link.read("week=1&practise={day}&{rest}") fails :unreadable(:practise)
  }
}

test "a length is whole or half metres, and is never rounded" {
  for rope in "|11.25|11.|.5|11.0|11.50|11.5.5|11,5|-11|%2B11|+11|011|1e1|11m|NaN|١١".split('|') {
    expect Link.read("{monday}&rope={rope}&washing=socks-1-4.5") fails :unreadable(:rope)
  }

  expect Link.read(
    "{monday}&rope={"9".repeat(each(10, 19, 400))}&washing=socks-1-4.5"
  ) fails :unreadable(:rope)
}

test "one garment that can't be read spoils the washing" {
  washing = each(
    "",
    "hat-1-4.5",
    "socks-1",
    "socks--4.5",
    "socks-1-4.",
    "socks-1-4.25",
    "socks-1.5-4",
    "socks-1-4.5-6",
    "socks-1-4.5_",
    "socks-1-4.5_hat-1-7",
    "socks-1-4.5__sheet-5-7",
  )
  expect Link.read("{monday}&rope=11&washing={washing}") fails :unreadable(:washing)
}

// Monday's posts are 9.5 m apart.
test "a line is read at each of practice's limits, and refused just past it" {
  five = "socks-1-1.5_socks-1-3_socks-1-4.5_socks-1-6_socks-1-7.5"
  (at, past) = each(
    ("10&washing=socks-1-4.5", "9.5&washing=socks-1-4.5"),
    ("12&washing=socks-1-4.5", "12.5&washing=socks-1-4.5"),
    ("12&washing=socks-1-4.5", "4000000000&washing=socks-1-4.5"),
    ("11&washing=socks-40-4.5", "11&washing=socks-41-4.5"),
    ("11&washing=socks-40-4.5", "11&washing=socks-100-4.5"),
    ("11&washing=socks-1-4.5", "11&washing=socks-0-4.5"),
    ("11&washing=socks-1-1.5", "11&washing=socks-1-1"),
    ("11&washing=socks-1-9.5", "11&washing=socks-1-10"),
    ("11&washing=socks-1-3_sheet-5-4.5", "11&washing=socks-1-3_sheet-5-4"),
    ("11&washing=socks-1-3_sheet-5-7", "11&washing=sheet-5-7_socks-1-3"),
    ("11&washing={five}", "11&washing={five}_socks-1-9"),
  )
  expect Link.read("{monday}&rope={at}").query() == "{monday}&rope={at}"
  expect Link.read("{monday}&rope={past}") fails :outside_limits
}

type Place = Size where it <= 70
type Letter = Size where it < 12

test "a link with a letter changed or lost is refused, or read as just what it says" (
  place: Place,
  letter: Letter?,
) {
  sound = "week=12&practise=monday&rope=11.5&washing=socks-1-1.5_quilt-24-3.5_shirt-2-9"
  put = letter.map(it => "0159.-_+e%, "[it..it + 1]) else ""
  damaged = "{sound[..place]}{put}{sound[place + 1..]}"
  link = Link.read(damaged) catch _ { return }
  expect link.query() == damaged
}
