// The round that's in play, and all that the player can do in it.
import ./address
import ./falling
import ./practice
import ./progress
import ./rules/days { Day }
import ./rules/deal { deal }
import ./rules/pad { Input, Pad }
import ./rules/verdict { Drop }

pub live day = progress.this_week.today() else Day.sunday
pub live round = deal(address.week_number, @day)
live handed_in = progress.this_week.sketches.get(Int(@day))
live saved_draft = progress.draft_for(@day)

pub var pad = Pad(@round.line)

pub live drop = @handed_in.map(curve => Drop { round: @round, sketch: some(curve) })
pub live rope = falling.rope(@drop)
pub live can_let_go = @rope.phase == :sketching and not @pad.sketch.is_blank()

// The round changes with the day, and also by Back or by a move in another tab.
task lay_out_the_pad {
  restart on address.week_number, @day

  @rope.stop_fall()
  @pad = Pad(@round.line, draft: @saved_draft)
}

// A sketch that was changed elsewhere comes with no Undo steps, since these would take it away.
task follow_the_saved_draft {
  restart on @saved_draft

  latest = Pad(@round.line, draft: @saved_draft)
  if latest.sketch != @pad.draft() { @pad = latest }
}

// A change to the pad is saved once its gesture is over. Nothing is saved if nothing changed, since
// another tab may have a newer draft.
pub fn use_pad(input: Input) {
  if input is :press(_, _, _) and @rope.phase != :sketching { return }
  before = @pad.draft()
  @pad.apply(input)
  draft = @pad.draft()
  if draft == before or @rope.phase != :sketching { return }
  if draft.is_blank() { progress.forget_draft() } else { progress.keep_draft(@day, draft.curve()) }
}

pub fn practise(day: Day) {
  claim never uses Storage.set

  // Once the picture has gone, it won't hear that a stroke has ended.
  @pad.abandon_gesture()
  practice.open(progress.this_week, day)
}

pub fn let_go() {
  if not @can_let_go { return }
  progress.hand_in(@day, @pad.sketch.curve())
  @rope.play_fall()
}

pub fn go_on() {
  if @rope.phase != :settled { return }
  progress.go_on_from(@day)
  if progress.this_week.today() is not none { Window.focus("scene") }
}
