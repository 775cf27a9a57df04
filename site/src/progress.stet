// How far the player has got in the week that's open, and the moves that are saved in it.
import ./address
import ./rules/days { Day }
import ./rules/deal { deal }
import ./rules/round { Round }
import ./rules/tally
import ./rules/verdict { Verdict, judge }
import ./rules/week { SavedSketch }
import ./saves

pub data PlayedDay { key day: Day, round: Round, sketch: SavedSketch, verdict: Verdict }

pub live this_week = saves.diary.week(address.week_number)

// There's one for each sketch that has been handed in.
pub live played_days = List.filled_by(@this_week.sketches.size, index => {
  (day, sketch) = (Day.all[index], @this_week.sketches[index])
  round = deal(address.week_number, day)
  PlayedDay { day, round, sketch, verdict: judge(round, sketch) }
})

pub live total = tally.total(@played_days.map(played => played.verdict))
pub live best_total = saves.diary.best_total

pub fn draft_for(day: Day) -> SavedSketch? { saves.drafts.find(address.week_number, day) }

pub fn keep_draft(day: Day, sketch: SavedSketch) {
  current = address.week_number
  saves.change_drafts(it => it.keep(current, day, sketch))
}

pub fn forget_draft() {
  current = address.week_number
  saves.change_drafts(it => it.forget(current))
}

pub fn hand_in(day: Day, sketch: SavedSketch) {
  current = address.week_number
  saves.change_diary(it => it.hand_in(current, day, sketch))
  forget_draft()
}

pub fn go_on_from(day: Day) {
  (current, earned) = (address.week_number, @total)
  saves.change_diary(it => it.go_on_from(current, day, earned))
}
