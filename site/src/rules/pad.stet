// Turns presses and drags into a sketch, and remembers each one so that it can be undone.
import extra/undo
import ./curve { Curve }
import ./line { Line }
import ./point { Point }
import ./sketch { Sketch }

// `trail` is the sketch with all of the stroke but its tip, which only leaves a dot if it's lifted
// there. The stroke isn't shown while it may still be a tap.
data Stroke { start: Point, tip: Point, trail: Sketch, is_tap: Bool = true }

type Motion = drawing(stroke: Stroke) | carrying_pin(pin: Point, grabbed_at: Point)

// `reach` is the size of a fingertip or a cursor, in the picture's metres.
data Gesture { pointer: Int, reach: F64, before: Sketch, motion: Motion }

fn Stroke.new(take trail: Sketch, start: Point) -> Stroke {
  trail.add_dot(start)
  Stroke { start, tip: start, trail }
}

pub type Pad {
  pub readonly sketch: Sketch,
  // The keyboard's cursor, which appears at the first arrow key.
  pub readonly pencil: Point? = none,
  blank: Sketch,
  history: undo.History<Sketch> = undo.History<Sketch>.new(),
  gesture: Gesture? = none,
}

// It starts with the draft on it, if there is one.
pub fn Pad.new(line: Line, draft: Curve? = none) -> Pad {
  var sketch = Sketch(line)
  if draft is some(curve) {
    for point in curve.points { sketch.add_dot(point) }
  }

  Pad { sketch, blank: Sketch(line) }
}

// The sketch without any gesture that's still under way.
pub fn Pad.draft(self) -> Sketch { @gesture?.before else @sketch }

pub fn Pad.can_undo(self) -> Bool { @history.can_undo() }

// All that the player can do to a pad.
pub type Input =
  | press(pointer: Int, at: Point, reach: F64)
  | move(pointer: Int, to: Point)
  | release(pointer: Int)
  | cancel(pointer: Int)
  | move_pencil(by: Point)
  | pin_at_pencil
  | undo
  | clear

pub fn Pad.apply(edit self, input: Input) {
  match input {
    :press(pointer, at, reach) => @press(pointer, at, reach)
    :move(pointer, to) => @move(pointer, to)
    :release(pointer) => @release(pointer)
    :cancel(pointer) => @cancel(pointer)
    :move_pencil(by) => @move_pencil(by)
    :pin_at_pencil => if @pencil is some(at) { @add_pin(at) } else { @move_pencil(Point {}) }
    :undo => @undo()
    :clear => @clear()
  }
}

// The pencil starts halfway between the posts, and only goes where a pin can.
fn Pad.move_pencil(edit self, by: Point) {
  posts = @blank.curve()
  to = (@pencil else posts.start().toward(posts.end(), 0.5)) + by
  @pencil = @sketch.nearest_pin_place(to)
}

// A second pointer is ignored. If the same pointer presses again, its release must have been lost.
pub fn Pad.press(edit self, pointer: Int, at: Point, reach: F64) {
  @pencil = none
  @release(pointer)
  if @gesture is not none { return }

  motion: Motion = match @sketch.pins().min_by(pin => pin.distance_to(at)) {
    some(pin) if pin.distance_to(at) <= reach => :carrying_pin(pin, at)
    else => :drawing(Stroke(@sketch, at))
  }

  @gesture = Gesture { pointer, reach, before: @sketch, motion }
}

pub fn Pad.move(edit self, pointer: Int, to: Point) {
  edit gesture = @gesture else return
  if gesture.pointer != pointer { return }

  match edit gesture.motion {
    :drawing(stroke) => {
      stroke.trail.draw(stroke.tip, to)
      stroke.tip = to

      // A tap often wobbles a little, and shouldn't turn into a stroke.
      if stroke.is_tap and stroke.start.distance_to(to) < gesture.reach / 2.0 { return }
      stroke.is_tap = false
      @sketch = stroke.trail
      @sketch.add_dot(to)
    }
    // Starting afresh each time brings back whatever the pin has passed over.
    :carrying_pin(pin, grabbed_at) => {
      @sketch = gesture.before
      @sketch.remove_pin(pin)
      @sketch.add_pin(pin + to - grabbed_at)
    }
  }
}

pub fn Pad.release(edit self, pointer: Int) {
  gesture = @end_gesture(pointer) else return
  if gesture.motion is :drawing(stroke) and stroke.is_tap and @sketch.spans(stroke.start.x) {
    @sketch.add_pin(stroke.start)
  }

  if @sketch != gesture.before { @history.record(gesture.before) }
}

// Takes back a gesture that the browser or a pinch has interrupted.
pub fn Pad.cancel(edit self, pointer: Int) {
  if @end_gesture(pointer) is some(gesture) { @sketch = gesture.before }
}

pub fn Pad.add_pin(edit self, at: Point) {
  @abandon_gesture()
  @history.change(edit @sketch, it => it.add_pin(at))
}

pub fn Pad.clear(edit self) {
  @abandon_gesture()
  blank = copy @blank
  @history.change(edit @sketch, it => it = copy blank)
}

// In the middle of a gesture, this takes back just that.
pub fn Pad.undo(edit self) {
  if @gesture is none { @history.undo(edit @sketch) } else { @abandon_gesture() }
}

pub fn Pad.abandon_gesture(edit self) {
  if @gesture.take() is some(gesture) { @sketch = gesture.before }
}

fn Pad.end_gesture(edit self, pointer: Int) -> Gesture? {
  if @gesture?.pointer == pointer { @gesture.take() } else { none }
}
