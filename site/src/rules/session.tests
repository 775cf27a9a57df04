import ./point { Point }

// Monday's sketch has been handed in, and Tuesday's hasn't.
fn first_week() -> Week {
  var week = Week(1)
  week.hand_in(:monday, Pad(deal(1, :monday).line).sketch.curve())
  week.go_on_from(:monday)
  week
}

fn with_a_pin() -> Session {
  var session = Session.open(first_week(), :monday) else panic("It didn't open.")
  session.use_pad(:press(1, Point { x: 5.85, y: 4.3 }, 0.3))
  session.use_pad(:release(1))
  session
}

fn dropped() -> Session {
  var session = with_a_pin()
  if not session.let_go() { panic("It wasn't let go.") }
  session
}

fn Session.is_fresh(self) -> Bool {
  @drop is none and @pad.sketch.is_blank() and not @pad.can_undo()
}

expect Day.all.filter(day => Session.open(first_week(), day) is not none) == [:monday]

test "a link opens on just the days that are handed in, with its line and nothing else" {
  var copied = with_a_pin()
  copied.change(:rope(23))
  expect copied.let_go()
  opened = Session.follow(first_week(), Link.read(copied.link().query()))
  expect opened.is_fresh() and opened.setup == copied.setup and opened.dealt == copied.dealt
  expect Session.follow(Week(1), copied.link()) fails :not_handed_in(:monday)
}

test "a change keeps the sketch before a drop, and blanks it after one" {
  var before = with_a_pin(), after = dropped()
  before.change(:weight(0, 18))
  after.change(:weight(0, 18))
  expect before.pad.sketch.pins().size == 1 and after.is_fresh()
  expect before.setup == after.setup and after.is_changed()
}

test "a change that changes nothing leaves the rope hanging" {
  var session = dropped()
  session.change(each(:take_off(0), :weight(0, 9), :add(:socks, 10)))
  expect session.drop?.sketch?.points.size == 3
}

test "a line that's changed back is the day's line again" {
  var session = with_a_pin()
  session.change(:rope(23))
  session.change(:rope(22))
  expect not session.is_changed()
}

test "trying again keeps the changed line, and starting over doesn't" {
  var session = with_a_pin()
  session.change(:rope(23))
  if each(true, false) { expect session.let_go() }
  var again = copy session
  again.try_again()
  session.start_over()
  expect again.is_fresh() and again.setup.line.length() == 11.5
  expect session.is_fresh() and session.setup.line.length() == 11.0
}

test "a line that's too low isn't let go" {
  var session = with_a_pin()
  session.change(:peg(0, 5))
  session.change(:rope(24))
  expect not session.let_go() and session.drop is none
}

test "a blank sketch drops too, and nothing can be drawn afterward" {
  var session = with_a_pin()
  session.use_pad(:undo)
  expect session.let_go() and session.drop?.sketch is none
  for _ in 0..2 { session.use_pad(:pin_at_pencil) }
  expect session.pad.sketch.is_blank()
}
