// Chooses the week to start when the player hasn't named one.
import ./days { Day }
import ./drafts { Drafts }
import ./week { Diary, WeekNumber }

// `drawn` is what chance gave.
pub fn choose(
  drawn: WeekNumber,
  current: WeekNumber?,
  diary: Diary,
  drafts: Drafts,
) -> WeekNumber? {
  // The player is shown another week, and a blank Monday in it.
  claim if result is some(number) {
    current != number
      and diary.week(number).today() == Day.monday
      and diary.week(number).sketches.is_empty()
      and every day: Day { drafts.find(number, day) is none }
  }

  drawn
}
