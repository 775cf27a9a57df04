// Chooses the week to start when the player hasn't named one.
import ./days { Day }
import ./drafts { Drafts }
import ./week { Diary, WeekNumber, last_week }

// `drawn` is what chance gave. If that week is taken, this is the next that isn't, going round.
pub fn choose(
  drawn: WeekNumber,
  current: WeekNumber?,
  diary: Diary,
  drafts: Drafts,
) -> WeekNumber? {
  // The player is shown another week, and a blank Monday in it.
  claim if result is some(number) {
    current != number
      and diary.week(number).today() == Day.monday
      and diary.week(number).sketches.is_empty()
      and every day: Day { drafts.find(number, day) is none }
  }

  // Chance decides when it can, and a week is found as long as there's one left.
  claim if is_free(drawn, current, diary, drafts) { result == drawn }
  claim (result is none) == every number: WeekNumber { not is_free(number, current, diary, drafts) }

  for number in drawn..=last_week {
    if is_free(number, current, diary, drafts) { return number }
  }

  for number in 1..drawn {
    if is_free(number, current, diary, drafts) { return number }
  }

  none
}

fn is_free(number: WeekNumber, current: WeekNumber?, diary: Diary, drafts: Drafts) -> Bool {
  current != number and diary.week(number).sketches.is_empty() and not drafts.has(number)
}
