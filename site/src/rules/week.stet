// The diary, which is saved: how far the player has got in each week, and their best total. The
// rounds and the marks are worked out again from it. Unfinished sketches are in drafts.stet.
import json { Json }
import ./curve { Curve }
import ./days { Day }
import ./ground { picture_height, picture_width }
import ./salvage

pub const last_week = 99_999
const days_in_week = 7
const weeks_kept = 20

pub type WeekNumber = Int where 1 <= it <= last_week

// A sketch as it's saved, whether it's unfinished or handed in. What's saved may have been edited
// by hand, and only a curve like this can be judged.
pub type SavedSketch = Curve where could_be_drawn(it)

fn could_be_drawn(curve: Curve) -> Bool {
  for i, point in curve.points {
    if not (0.0 <= point.x <= picture_width and 0.0 <= point.y <= picture_height) { return false }
    if i > 0 and curve.points[i - 1].x >= point.x { return false }
  }

  true
}

// A day isn't done until the player has seen its verdict and gone on.
pub type Week {
  pub readonly number: WeekNumber,
  pub readonly sketches: List<SavedSketch> = [],
  pub readonly days_done: Size = 0,
}
  claim @days_done <= @sketches.size <= min(@days_done + 1, days_in_week)

pub Week is Json

pub fn Week.new(number: WeekNumber) -> Week {
  claim result.number == number and result.today() == Day.monday and result.sketches.is_empty()

  Week { number }
}

// This is none once the week is over.
pub fn Week.today(self) -> Day? { Day.all.get(@days_done) }

// The caller names the day, as another tab may have moved on since.
pub fn Week.hand_in(edit self, day: Day, sketch: SavedSketch) {
  claim has_handed_in(old self, self, day, sketch)

  if Int(day) == @days_done and @sketches.size == @days_done { @sketches.push(sketch) }
}

// Each day takes one sketch, which then stands.
spec fn has_handed_in(was: Week, now: Week, day: Day, sketch: SavedSketch) -> Bool {
  is_due = Int(day) == was.days_done and was.sketches.size == was.days_done
  identical(now.sketches, if is_due { was.sketches + [sketch] } else { was.sketches })
    and now.days_done == was.days_done
    and now.number == was.number
}

pub fn Week.go_on_from(edit self, day: Day) {
  claim has_gone_on(old self, self, day)

  if Int(day) == @days_done and @sketches.size > @days_done { @days_done += 1 }
}

// Only today can be left, only once it has its sketch, and only for the day after.
spec fn has_gone_on(was: Week, now: Week, day: Day) -> Bool {
  if was.today() != day or was.sketches.size <= Int(day) { return identical(now, was) }
  now.today() == day_after(day)
    and identical(now.sketches, was.sketches)
    and now.number == was.number
}

spec fn day_after(day: Day) -> Day? {
  match day {
    :monday => Day.tuesday
    :tuesday => Day.wednesday
    :wednesday => Day.thursday
    :thursday => Day.friday
    :friday => Day.saturday
    :saturday => Day.sunday
    :sunday => none
  }
}

// The week that was opened last comes last.
pub data Diary { weeks: List<Week> = [], best_total: Int = 0 }
pub Diary is Json

// Leaves out just the weeks that can't be read, and the best total if that can't be.
pub fn Diary.read(text: Str) -> Diary? {
  if json.try_decode<Diary>(text) is some(whole) { return whole }
  saved = try salvage.parse(text)
  Diary {
    weeks: salvage.items<Week>(saved.at("weeks")),
    best_total: saved.at("best_total").as_int() else 0,
  }
}

// A week that isn't saved starts afresh.
pub fn Diary.week(self, number: WeekNumber) -> Week {
  claim result.number == number
  claim if @weeks.any(week => week.number == number) {
    any week in @weeks { identical(result, week) }
  } else {
    identical(result, Week(number))
  }

  @weeks.first_where(week => week.number == number) else Week(number)
}

// The other weeks that have a sketch in them, from the oldest on.
spec fn Diary.played_beside(self, number: WeekNumber) -> [Week] {
  @weeks.filter(week => week.number != number and not week.sketches.is_empty())
}

// Makes a week the latest. One with no sketches has nothing to keep once it isn't the latest.
pub fn Diary.open(edit self, number: WeekNumber) {
  claim identical(@weeks, old @played_beside(number) + [old @week(number)])
  claim @best_total == old @best_total

  // Just looking at a week never loses a sketch, in that week or in any other.
  claim every other: WeekNumber {
    old @week(other).sketches.is_empty() or identical(@week(other), old @week(other))
  }

  opened = @week(number)
  @weeks.retain(week => week.number != number and not week.sketches.is_empty())
  @weeks.push(opened)
}

// A move opens its week first, since another tab may have opened a different one.
pub fn Diary.hand_in(edit self, number: WeekNumber, day: Day, sketch: SavedSketch) {
  claim has_handed_in(old @week(number), @week(number), day, sketch)
  claim @best_total == old @best_total

  // A week's first sketch pushes out the oldest week, if twenty others have been played.
  spec others = old @played_beside(number)
  spec is_first = day == :monday and old @week(number).sketches.is_empty()
  spec kept = if is_first and others.size >= 20 { others[1..] } else { others }
  claim identical(@weeks, kept + [@week(number)])

  @open(number)
  starts_week = day == :monday and @weeks[@weeks.size - 1].sketches.is_empty()
  if starts_week and @weeks.size > weeks_kept { @weeks.remove(0) }
  @weeks[@weeks.size - 1].hand_in(day, sketch)
}

// `total` is what the week has earned so far.
pub fn Diary.go_on_from(edit self, number: WeekNumber, day: Day, total: Int) {
  claim has_gone_on(old @week(number), @week(number), day)
  claim identical(@weeks, old @played_beside(number) + [@week(number)])

  // Only the move that ends a week can set a record.
  claim if old @week(number).today() is not none and @week(number).today() is none {
    @best_total == max(old @best_total, total)
  } else {
    @best_total == old @best_total
  }

  @open(number)
  edit week = @weeks[@weeks.size - 1]
  if week.today() is none { return }
  week.go_on_from(day)
  if week.today() is none { @best_total = max(@best_total, total) }
}
