// Which week is being played, and what has been saved of it.
import router
import widgets/toasts
import ./picture/figures
import ./rules/days { Day }
import ./rules/deal { deal }
import ./rules/link { Refusal }
import ./rules/new_week
import ./rules/round { Round }
import ./rules/tally
import ./rules/verdict { Verdict, judge }
import ./rules/week { HandedIn, WeekNumber, last_week }
import ./saves

pub data Outcome { key day: Day, round: Round, sketch: HandedIn, verdict: Verdict }

pub live query: Text = router.url.cut('#').0.cut('?').1 else ""

// With no week that can be read in its address, the page carries on with the latest one.
var usual_number: WeekNumber = saves.diary.weeks.last()?.number else new_number(none)

pub live number = link.week_in(@query) else @usual_number
pub live this_week = saves.diary.week(@number)

// There's one for each sketch that has been handed in.
pub live outcomes = List.filled_by(@this_week.sketches.size, index => {
  (day, sketch) = (Day.all[index], @this_week.sketches[index])
  round = deal(@number, day)
  Outcome { day, round, sketch, verdict: judge(round, sketch) }
})

pub live total = tally.total(@outcomes.map(outcome => outcome.verdict))
pub live best_total = saves.diary.best_total

fn new_number(current: WeekNumber?) -> WeekNumber {
  new_week.choose(1 + Random.below(last_week), current, saves.diary, saves.drafts)
    else panic("Every week has been played.")
}

// With the week in the address, it can be shared, and Back returns to the week before.
task note_week {
  restart on @number

  opened = @number
  saves.change_diary(it => it.open(opened))
  if link.week_in(@query) is not none { return }
  if link.is_link(@query) { refuse_link(:unreadable(:week)) }
  router.replace("?week={opened}")
}

pub fn refuse_link(why: Refusal) {
  toasts.show(figures.refusal(why), kind: :warning, duration: 0s)
}

pub fn start_new_week() { router.push("?week={new_number(@number)}") }

pub fn draft_for(day: Day) -> HandedIn? { saves.drafts.find(@number, day) }

pub fn keep_draft(day: Day, sketch: HandedIn) {
  current = @number
  saves.change_drafts(it => it.keep(current, day, sketch))
}

pub fn forget_draft() {
  current = @number
  saves.change_drafts(it => it.forget(current))
}

pub fn hand_in(day: Day, sketch: HandedIn) {
  current = @number
  saves.change_diary(it => it.hand_in(current, day, sketch))
  forget_draft()
}

pub fn go_on_from(day: Day) {
  (current, earned) = (@number, @total)
  saves.change_diary(it => it.go_on_from(current, day, earned))
}
