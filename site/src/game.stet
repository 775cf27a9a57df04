// The round that's in play, and all that the player can do in it.
import ./address
import ./controls { Phase }
import ./falling
import ./practice
import ./progress
import ./rules/days { Day }
import ./rules/deal { deal }
import ./rules/fall { Fall }
import ./rules/pad { Input, Pad }
import ./rules/verdict { Drop, Verdict, judge }

pub live day = progress.this_week.today() else Day.sunday
pub live round = deal(address.week_number, @day)
live handed_in = progress.this_week.sketches.get(Int(@day))

live saved_draft = progress.draft_for(@day)

pub var pad = Pad(@round.line)
pub var fall: Fall? = none

pub live phase: Phase = if @handed_in is none {
  :sketching
} else if @fall is none {
  :settled
} else {
  :falling
}

live sketch = @handed_in else @pad.sketch.curve()
pub live drop = @handed_in.map(curve => Drop { round: @round, sketch: some(curve) })
pub live verdict: Verdict? = if @phase == :settled { judge(@round, @sketch) } else { none }
pub live can_let_go = @phase == :sketching and not @pad.sketch.is_blank()

// The round changes with the day, and also by Back or by a move in another tab.
task lay_out_the_pad {
  restart on address.week_number, @day

  drop_rope.stop()
  @fall = none
  @pad = Pad(@round.line, draft: @saved_draft)
}

// A sketch that was changed elsewhere comes with no Undo steps, since these would take it away.
task follow_the_saved_draft {
  restart on @saved_draft

  latest = Pad(@round.line, draft: @saved_draft)
  if latest.sketch != @pad.draft() { @pad = latest }
}

// A change to the pad is saved once its gesture is over. Nothing is saved if nothing changed, since
// another tab may have a newer draft.
pub fn use_pad(input: Input) {
  if input is :press(_, _, _) and @phase != :sketching { return }
  before = @pad.draft()
  @pad.apply(input)
  draft = @pad.draft()
  if draft == before or @phase != :sketching { return }
  if draft.is_blank() { progress.forget_draft() } else { progress.keep_draft(@day, draft.curve()) }
}

pub fn practise(day: Day) {
  claim never uses Storage.set

  // Once the picture has gone, it won't hear that a stroke has ended.
  @pad.abandon_gesture()
  practice.open(progress.this_week, day)
}

pub fn let_go() {
  if not @can_let_go { return }
  progress.hand_in(@day, @sketch)
  drop_rope()
}

pub fn go_on() {
  if @phase != :settled { return }
  progress.go_on_from(@day)
  if progress.this_week.today() is not none { Window.focus("scene") }
}

pub action drop_rope() {
  skip if running

  await falling.play(@round, fall => @fall = fall)
}
