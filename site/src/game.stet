// The round that's in play, and all that the player can do in it.
import ./progress
import ./rules/days { Day }
import ./rules/deal { deal }
import ./rules/fall { Fall }
import ./rules/pad { Pad }
import ./rules/point { Point }
import ./rules/verdict { Verdict, judge }

pub type Phase = sketching | falling | settled

pub live day = progress.this_week.today() else Day.sunday
pub live round = deal(progress.number, @day)
live handed_in = progress.this_week.sketches.get(Int(@day))

pub var pad = Pad(@round.line)
pub var fall: Fall? = none

// The keyboard's cursor, which appears at the first arrow key.
pub var pencil: Point? = none

pub live phase: Phase = if @handed_in is none {
  :sketching
} else if @fall is none {
  :settled
} else {
  :falling
}

pub live sketch = @handed_in else @pad.sketch.curve()
pub live verdict: Verdict? = if @phase == :settled { judge(@round, @sketch) } else { none }
pub live can_let_go = @phase == :sketching and not @pad.sketch.is_blank()

// The round changes with the day, and also by Back or by a move in another tab.
task lay_out_the_pad {
  restart on progress.number, @day

  drop_rope.stop()
  @fall = none
  @pad = Pad(@round.line, draft: progress.draft_for(@day))
  @pencil = none
}

// Every change to the pad comes through here, so that it's saved once its gesture is over. Nothing
// is saved if nothing changed, since another tab may have a newer draft.
fn change_pad(change: fn(edit Pad)) {
  before = @pad.draft()
  change(edit @pad)
  draft = @pad.draft()
  if draft == before or @phase != :sketching { return }
  if draft.is_blank() { progress.forget_draft() } else { progress.keep_draft(@day, draft.curve()) }
}

pub fn press(pointer: Int, at: Point, reach: F64) {
  if @phase != :sketching { return }
  @pencil = none
  change_pad(it => it.press(pointer, at, reach))
}

pub fn move(pointer: Int, to: Point) { change_pad(it => it.move(pointer, to)) }
pub fn release(pointer: Int) { change_pad(it => it.release(pointer)) }
pub fn cancel(pointer: Int) { change_pad(it => it.cancel(pointer)) }
pub fn undo() { change_pad(it => it.undo()) }
pub fn clear() { change_pad(it => it.clear()) }

// The pencil starts halfway between the posts, and only goes where a pin can.
pub fn move_pencil(by: Point) {
  line = @round.line
  to = (@pencil else line.left.toward(line.right, 0.5)) + by
  @pencil = @pad.sketch.nearest_pin_place(to)
}

pub fn pin_at_pencil() {
  if @pencil is some(at) { change_pad(it => it.add_pin(at)) } else { move_pencil(Point {}) }
}

pub fn let_go() {
  if not @can_let_go { return }
  progress.hand_in(@day, @sketch)
  drop_rope()
}

pub fn go_on() {
  if @phase != :settled { return }
  progress.go_on_from(@day)
  if progress.this_week.today() is not none { Window.focus("scene") }
}

pub action drop_rope() {
  skip if running

  @fall = Fall(@round)
  if Window.matches_media("(prefers-reduced-motion: reduce)") {
    // The pause keeps a double click from going straight on to the next day.
    await sleep(500ms)
  } else {
    await play_fall()
  }

  @fall = none
}

fn play_fall() {
  var last_frame = await Window.next_frame()
  loop {
    now = await Window.next_frame()
    edit falling = @fall else return

    // A hidden tab gets no frames, so a long gap counts as a short one.
    falling.advance(min(now - last_frame, 100.0) / 1000.0)
    if falling.is_over() { return }
    last_frame = now
  }
}
