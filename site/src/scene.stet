// The picture, which is also what the player draws on.
import ./picture/corrections
import ./picture/measures
import ./picture/pencil
import ./picture/scenery
import ./picture/svg
import ./picture/washing
import ./presses
import ./rules/fall { Fall }
import ./rules/ground { Ground, picture_height, picture_width }
import ./rules/line { Garment, Line }
import ./rules/pad { Input, Pad }
import ./rules/point { Point }
import ./rules/ruler
import ./rules/verdict { Drop, Verdict }

// How near to a pin a press has to be to pick it up, in pixels on the screen.
const cursor_reach = 14.0
const finger_reach = 20.0

fn metres_per_pixel(event: PointerEvent) -> F64 { picture_width / event.width }

fn place_under(event: PointerEvent) -> Point {
  scale = metres_per_pixel(event)
  Point { x: event.x * scale, y: picture_height - event.y * scale }
}

// The browser also gives the picture a touch that's just beside it, which may be meant to scroll.
fn is_on_picture(event: PointerEvent) -> Bool {
  0.0 <= event.x <= event.width and 0.0 <= event.y <= event.height
}

// The rope is in its coil until there's a `drop`.
pub view Scene(
  line: Line,
  ground: Ground,
  pad: Pad,
  drop: Drop?,
  fall: Fall?,
  verdict: Verdict?,
  faint_rope: List<Point>? = none,
  on.input: Input,
  on.let_go,
) {
  live rope = fall?.rope() else drop?.round.joints else ruler.coil(line.length(), 0.0)

  fn peg_of(garment: Garment) -> Point {
    fall?.peg_of(garment) else drop?.round.peg_of(garment) else ruler.place_at(garment.metres())
  }

  fn press(event: PointerEvent) {
    if event.button != 0 or drop is not none or not is_on_picture(event) { return }
    reach = if event.touch { finger_reach } else { cursor_reach }
    on.input(:press(event.id, place_under(event), reach * metres_per_pixel(event)))
  }

  task call_off_at_a_pinch {
    restart on presses.pinching_finger

    if presses.pinching_finger is some(finger) { on.input(:cancel(finger)) }
  }

  fn use_key(event: KeyEvent) {
    if drop is not none or event.ctrl or event.meta or event.alt { return }
    step = if event.shift { 1.0 } else { 0.1 }
    match event.key {
      "ArrowLeft" => on.input(:move_pencil(Point { x: -step }))
      "ArrowRight" => on.input(:move_pencil(Point { x: step }))
      "ArrowUp" => on.input(:move_pencil(Point { y: step }))
      "ArrowDown" => on.input(:move_pencil(Point { y: -step }))
      " " => on.input(:pin_at_pencil)
      "Enter" => on.let_go()
      else => return
    }

    event.prevent_default()
  }

  <svg
    id="scene"
    class="picture scene"
    class.sketching={drop is none}
    viewBox="0 0 {svg.width} {svg.height}"
    role="application"
    aria-label="The valley. Arrow keys move the pencil, Space pins a corner and Enter lets go."
    tabindex="0"
    on.keydown={use_key(event)}
    on.pointerdown={press(event)}
    on.pointermove={on.input(:move(event.id, place_under(event)))}
    on.pointerup={on.input(:release(event.id))}
    on.pointercancel={on.input(:cancel(event.id))}
  >
    <scenery.Backdrop/>
    if drop is none { <measures.Grid line={line}/> }
    <scenery.Land ground={ground}/>
    <scenery.Households line={line}/>
    <measures.Ruler line={line}/>
    if faint_rope is some(points) { <washing.FaintRope points={points}/> }
    if drop is none { <Draft line={line} pad={pad}/> }
    if drop is some(dropped) and dropped.sketch is some(sketch) {
      <pencil.Stroke curve={sketch}/>
      if verdict is some(marked) {
        <corrections.Gauges verdict={marked} round={dropped.round} sketch={sketch}/>
      }
    }
    <washing.Rope points={@rope}/>
    for i, garment in line.garments key i {
      <washing.Hanging
        garment={garment}
        at={peg_of(garment)}
        swing={fall?.swing_of(garment) else 0.0}
      />
    }
    if verdict is some(marked) and drop?.sketch is some(sketch) {
      <pencil.Ghost curve={sketch}/>
      <corrections.Kinks verdict={marked}/>
    }
  </svg>
}

view Draft(line: Line, pad: Pad) {
  <measures.RopeLength line={line}/>
  if pad.sketch.is_blank() {
    <pencil.Invitation line={line}/>
  } else {
    <pencil.Stroke curve={pad.sketch.curve()}/>
    <pencil.Pins pins={pad.sketch.pins()}/>
  }
  if pad.pencil is some(at) { <pencil.Cursor at={at}/> }
}
