// Which week is being played, and what has been saved of it.
import router
import storage
import ./rules/days { Day }
import ./rules/deal { deal }
import ./rules/drafts { Drafts }
import ./rules/round { Round }
import ./rules/tally
import ./rules/verdict { Verdict, judge }
import ./rules/week { Diary, HandedIn, WeekNumber, last_week }

pub data Outcome { key day: Day, round: Round, sketch: HandedIn, verdict: Verdict }

live diary = storage.slot("diary", Diary {})
live drafts = storage.slot("drafts", Drafts())

// With no week in its address, the page carries on with the latest one.
var usual_number: WeekNumber = @diary.value.weeks.last()?.number else random_number()

pub live number = number_in_address() else @usual_number
pub live this_week = @diary.value.week(@number)

// There's one for each sketch that has been handed in.
pub live outcomes = List.filled_by(@this_week.sketches.size, index => {
  (day, sketch) = (Day.all[index], @this_week.sketches[index])
  round = deal(@number, day)
  Outcome { day, round, sketch, verdict: judge(round, sketch) }
})

pub live total = tally.total(@outcomes.map(outcome => outcome.verdict))
pub live best_total = @diary.value.best_total

fn random_number() -> WeekNumber { 1 + Random.below(last_week) }

fn number_in_address() -> WeekNumber? { WeekNumber.of(try (try router.query("week")).to_int()) }

// With the week in the address, it can be shared, and Back returns to the week before.
task note_week {
  restart on @number

  opened = @number
  @diary.change(it => it.open(opened))
  if number_in_address() is none { router.replace("?week={opened}") }
}

pub fn start_new_week() { router.push("?week={random_number()}") }

pub fn draft_for(day: Day) -> HandedIn? { @drafts.value.find(@number, day) }

pub fn keep_draft(day: Day, sketch: HandedIn) {
  current = @number
  @drafts.change(it => it.keep(current, day, sketch))
}

pub fn forget_draft() {
  current = @number
  @drafts.change(it => it.forget(current))
}

pub fn hand_in(day: Day, sketch: HandedIn) {
  current = @number
  @diary.change(it => it.hand_in(current, day, sketch))
  forget_draft()
}

pub fn go_on_from(day: Day) {
  (current, earned) = (@number, @total)
  @diary.change(it => it.go_on_from(current, day, earned))
}
