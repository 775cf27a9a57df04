import ./examples { triangle_line }
import ./week { SavedSketch }

const mouse = 1
const reach = 0.3

fn at(x: F64, y: F64) -> Point { Point { x, y } }

fn Pad.trace_out(edit self, path: [Point]) {
  @press(mouse, path[0], reach)
  for point in path[1..] { @move(mouse, point) }
  @release(mouse)
}

test "a tap pins a corner, which is joined to both posts" {
  var pad = Pad(triangle_line())
  pad.trace_out([at(5.0, 4.0), at(5.1, 4.05)])
  expect pad.sketch.curve().points == [at(2.0, 8.0), at(5.0, 4.0), at(12.0, 8.0)]
  expect pad.sketch.pins() == [at(5.0, 4.0)]
}

test "a stroke gives the same sketch in either direction, and stops at the posts" {
  path = [at(0.0, 9.0), at(6.0, 3.0), at(14.0, 7.0)]
  var forward = Pad(triangle_line()), backward = Pad(triangle_line())
  forward.trace_out(path)
  backward.trace_out(path.reversed())
  expect forward.sketch == backward.sketch

  curve = forward.sketch.curve()
  expect (curve.start(), curve.end()) == (at(2.0, 8.0), at(12.0, 8.0))
  expect (curve.height_at(4.0), curve.height_at(6.0), curve.height_at(10.0)) == (5.0, 3.0, 5.0)
  expect forward.sketch.pins().is_empty()
}

test "a slow stroke is drawn where the pointer went" {
  var pad = Pad(triangle_line())
  pad.trace_out(List.filled_by(101, i => at(3.0 + 0.02 * F64(i), 7.0 - 0.04 * F64(i))))
  expect pad.sketch.curve().height_at(4.0) == 5.0
}

type Stride = Int where 1 <= it <= 30

// Each move goes across by a number of centimetres, and up or down by any amount.
test "at any speed and in either direction, a stroke leaves its dots on the pointer's path" (
  moves: List<(Stride, i8)>,
  is_backward: Bool,
) {
  var path: List<Point> = [at(2.53, 5.0), at(3.04, 5.0)]
  for i, (stride, height) in moves {
    path.push(at(path[i + 1].x + F64(stride) / 100.0, 5.0 + F64(height) / 50.0))
  }

  var pad = Pad(triangle_line())
  pad.trace_out(if is_backward { path.reversed() } else { path })
  (drawn, followed) = (pad.sketch.curve(), Curve { points: path })
  for column in 1..100 {
    // The very end of a stroke goes on the nearest column.
    x = 2.0 + F64(column) / 10.0
    if not (followed.start().x + 0.06 < x < followed.end().x - 0.06) { continue }
    expect drawn.height_at(x).is_near(followed.height_at(x), 0.001)
  }
}

test "a stroke's ends go on the nearest columns, and one that's pulled straight down follows" {
  var short = Pad(triangle_line()), upright = Pad(triangle_line())
  short.trace_out([at(5.03, 4.0), at(5.17, 4.7)])
  expect short.sketch.curve().points[1..4] == [at(5.0, 4.0), at(5.1, 4.35), at(5.2, 4.7)]
  upright.trace_out([at(5.03, 8.0), at(5.03, 6.0), at(5.03, 4.0)])
  expect upright.sketch.pins() == [at(5.0, 4.0)]
}

test "drawing over a part replaces just that part" {
  var pad = Pad(triangle_line())
  pad.trace_out([at(2.0, 6.0), at(12.0, 6.0)])
  pad.trace_out([at(5.0, 4.0), at(7.0, 4.0)])
  curve = pad.sketch.curve()
  expect [4.9, 5.0, 7.0, 7.1].map(x => curve.height_at(x)) == [6.0, 4.0, 4.0, 6.0]
}

test "a pin can be carried past another without harming it" {
  var pad = Pad(triangle_line())
  pad.add_pin(at(5.0, 4.0))
  pad.add_pin(at(7.0, 5.0))
  pad.trace_out([at(5.1, 4.1), at(7.1, 5.1), at(9.1, 6.1)])
  expect pad.sketch.pins() == [at(7.0, 5.0), at(9.0, 6.0)]
}

test "a tap beside the line leaves nothing to undo" {
  var pad = Pad(triangle_line())
  pad.trace_out([at(1.0, 4.0)])
  expect pad.sketch.is_blank() and not pad.can_undo()
}

test "an interrupted stroke leaves no trace, and a second finger does nothing" {
  var pad = Pad(triangle_line())
  pad.press(1, at(3.0, 6.0), reach)
  pad.press(2, at(8.0, 2.0), reach)
  pad.move(2, at(9.0, 2.0))
  pad.release(2)
  expect pad.sketch.is_blank()
  pad.move(1, at(5.0, 5.0))
  expect not pad.sketch.is_blank()
  pad.cancel(1)
  expect pad.sketch.is_blank() and not pad.can_undo()
}

type Step =
  | press(Bool, i8, i8)
  | move(Bool, i8, i8)
  | release(Bool)
  | cancel(Bool)
  | pin(i8, i8)
  | clear
  | undo

fn finger(is_second: Bool) -> Int {
  if is_second { 2 } else { 1 }
}

fn place(x: i8, y: i8) -> Point { at(7.0 + F64(x) / 7.0, 5.0 + F64(y) / 7.0) }

test "whatever two fingers do, the sketch joins the posts, and can be handed in, restored or undone" (
  steps: List<Step>,
) {
  var pad = Pad(triangle_line())
  for step in steps {
    match step {
      :press(which, x, y) => pad.press(finger(which), place(x, y), reach)
      :move(which, x, y) => pad.move(finger(which), place(x, y))
      :release(which) => pad.release(finger(which))
      :cancel(which) => pad.cancel(finger(which))
      :pin(x, y) => pad.add_pin(place(x, y))
      :clear => pad.clear()
      :undo => pad.undo()
    }

    curve = pad.sketch.curve()
    expect (curve.start(), curve.end()) == (at(2.0, 8.0), at(12.0, 8.0))
    expect curve.points.all(point => 0.0 <= point.y <= 10.5)
    expect SavedSketch.of(curve) is not none
    expect Pad(triangle_line(), draft: curve).sketch == pad.sketch
  }

  for _ in 0..=steps.size { pad.undo() }
  expect pad.sketch.is_blank()
}
