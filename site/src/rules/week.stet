// How far the player has got in each week. This is all that's saved, apart from their best total,
// since the rounds and the marks can be worked out again from it.
import json { Json }
import ./curve { Curve }
import ./days { Day }
import ./ground { picture_height, picture_width }

pub const last_week = 99_999
const days_in_week = 7
const weeks_kept = 20

pub type WeekNumber = Int where 1 <= it <= last_week

// What's saved may have been edited by hand, and only a curve like this can be judged.
pub type HandedIn = Curve where could_be_drawn(it)

fn could_be_drawn(curve: Curve) -> Bool {
  for i, point in curve.points {
    if not (0.0 <= point.x <= picture_width and 0.0 <= point.y <= picture_height) { return false }
    if i > 0 and curve.points[i - 1].x >= point.x { return false }
  }

  true
}

// A day isn't done until the player has seen its verdict and gone on.
pub type Week {
  pub readonly number: WeekNumber,
  pub readonly sketches: List<HandedIn> = [],
  pub readonly days_done: Size = 0,
}
  claim @days_done <= @sketches.size <= min(@days_done + 1, days_in_week)

pub Week is Json

pub fn Week.new(number: WeekNumber) -> Week { Week { number } }

// This is none once the week is over.
pub fn Week.today(self) -> Day? { Day.all.get(@days_done) }

// Each day takes one sketch, which then stands. The caller names the day, as another tab may have
// moved on since.
pub fn Week.hand_in(edit self, day: Day, sketch: HandedIn) {
  spec is_due = Int(day) == old @days_done and old @sketches.size == old @days_done
  claim identical(@sketches, if is_due { old @sketches + [sketch] } else { old @sketches })
  claim @days_done == old @days_done

  if Int(day) == @days_done and @sketches.size == @days_done { @sketches.push(sketch) }
}

pub fn Week.go_on_from(edit self, day: Day) {
  claim identical(@sketches, old @sketches)

  if Int(day) == @days_done and @sketches.size > @days_done { @days_done += 1 }
}

// The week that was opened last comes last.
pub data Diary { weeks: List<Week> = [], best_total: Int = 0 }
pub Diary is Json

pub fn Diary.week(self, number: WeekNumber) -> Week {
  @weeks.first_where(week => week.number == number) else Week(number)
}

// Makes a week the latest, so that it can be changed. The oldest is forgotten if there are too
// many.
pub fn Diary.open(edit self, number: WeekNumber) -> edit Week {
  opened = @week(number)
  @weeks.retain(week => week.number != number)
  if @weeks.size >= weeks_kept { @weeks.remove(0) }
  @weeks.push(opened)
  @weeks[@weeks.size - 1]
}
