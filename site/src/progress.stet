// Which week is being played, and what has been saved of it.
import json { Json }
import router
import storage
import widgets/toasts
import ./picture/figures
import ./rules/days { Day }
import ./rules/deal { deal }
import ./rules/drafts { Drafts }
import ./rules/link { Refusal }
import ./rules/new_week
import ./rules/round { Round }
import ./rules/tally
import ./rules/verdict { Verdict, judge }
import ./rules/week { Diary, HandedIn, WeekNumber, last_week }

pub data Outcome { key day: Day, round: Round, sketch: HandedIn, verdict: Verdict }

const diary_key = "diary"
const drafts_key = "drafts"

live diary = storage.slot(diary_key, Diary {}, from_text: Diary.read)
live drafts = storage.slot(drafts_key, Drafts(), from_text: Drafts.read)

var has_warned = false

pub live query: Text = router.url.cut('#').0.cut('?').1 else ""

// With no week that can be read in its address, the page carries on with the latest one.
var usual_number: WeekNumber = @diary.value.weeks.last()?.number else new_number(none)

pub live number = link.week_in(@query) else @usual_number
pub live this_week = @diary.value.week(@number)

// There's one for each sketch that has been handed in.
pub live outcomes = List.filled_by(@this_week.sketches.size, index => {
  (day, sketch) = (Day.all[index], @this_week.sketches[index])
  round = deal(@number, day)
  Outcome { day, round, sketch, verdict: judge(round, sketch) }
})

pub live total = tally.total(@outcomes.map(outcome => outcome.verdict))
pub live best_total = @diary.value.best_total

fn new_number(current: WeekNumber?) -> WeekNumber {
  new_week.choose(1 + Random.below(last_week), current, @diary.value, @drafts.value)
    else panic("Every week has been played.")
}

// Replaces a damaged text with what can be read of it, so that the player is only told once. A slot
// won't do that, since its value is the same either way. The text is copied first, as a slot would.
fn mend<T: Json>(key: Str, read_rest: fn(Str) -> T?) {
  text = Storage.get(:local, key) else return
  if json.try_decode<T>(text) is not none { return }
  _ = Storage.set(:local, "{key}.unread", text)
  _ = Storage.set(:local, key, read_rest(text).map(rest => json.encode(rest)))

  // Both texts may be damaged, and one stays so if storage is full.
  if @has_warned { return }
  @has_warned = true
  warning = "Some of what was saved couldn't be read, and was left out."
  toasts.show(warning, kind: :warning, duration: 0s)
}

// Every save comes through one of these two, so that none writes over damage without a word.
fn change_diary(change: pure fn(edit Diary)) {
  mend(diary_key, Diary.read)
  @diary.change(change)
}

fn change_drafts(change: pure fn(edit Drafts)) {
  mend(drafts_key, Drafts.read)
  @drafts.change(change)
}

// The diary needs no such task, since opening a week saves it.
task mend_drafts { mend(drafts_key, Drafts.read) }

// A tab that's frozen in the background isn't told what the others save.
task catch_up {
  loop {
    await Window.wait_for(["visibilitychange"])
    @diary.read_again()
    @drafts.read_again()
  }
}

// With the week in the address, it can be shared, and Back returns to the week before.
task note_week {
  restart on @number

  opened = @number
  change_diary(it => it.open(opened))
  if link.week_in(@query) is not none { return }
  if link.is_link(@query) { refuse_link(:unreadable(:week)) }
  router.replace("?week={opened}")
}

pub fn refuse_link(why: Refusal) {
  toasts.show(figures.refusal(why), kind: :warning, duration: 0s)
}

pub fn start_new_week() { router.push("?week={new_number(@number)}") }

pub fn draft_for(day: Day) -> HandedIn? { @drafts.value.find(@number, day) }

pub fn keep_draft(day: Day, sketch: HandedIn) {
  current = @number
  change_drafts(it => it.keep(current, day, sketch))
}

pub fn forget_draft() {
  current = @number
  change_drafts(it => it.forget(current))
}

pub fn hand_in(day: Day, sketch: HandedIn) {
  current = @number
  change_diary(it => it.hand_in(current, day, sketch))
  forget_draft()
}

pub fn go_on_from(day: Day) {
  (current, earned) = (@number, @total)
  change_diary(it => it.go_on_from(current, day, earned))
}
