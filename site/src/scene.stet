// The picture, which is also what the player draws on.
import ./game
import ./picture/corrections
import ./picture/measures
import ./picture/pencil
import ./picture/scenery
import ./picture/svg
import ./picture/washing
import ./rules/ground { picture_height, picture_width }
import ./rules/line { Garment }
import ./rules/point { Point }
import ./rules/ruler

// How near to a pin a press has to be to pick it up, in pixels on the screen.
const cursor_reach = 14.0
const finger_reach = 20.0

fn metres_per_pixel(event: PointerEvent) -> F64 { picture_width / event.width }

fn place_under(event: PointerEvent) -> Point {
  scale = metres_per_pixel(event)
  Point { x: event.x * scale, y: picture_height - event.y * scale }
}

fn press(event: PointerEvent) {
  if event.button != 0 { return }
  reach = if event.touch { finger_reach } else { cursor_reach }
  game.press(event.id, place_under(event), reach * metres_per_pixel(event))
}

fn use_key(event: KeyEvent) {
  if game.phase != :sketching or event.ctrl or event.meta or event.alt { return }
  step = if event.shift { 1.0 } else { 0.1 }
  match event.key {
    "ArrowLeft" => game.move_pencil(Point { x: -step })
    "ArrowRight" => game.move_pencil(Point { x: step })
    "ArrowUp" => game.move_pencil(Point { y: step })
    "ArrowDown" => game.move_pencil(Point { y: -step })
    " " => game.pin_at_pencil()
    "Enter" => game.let_go()
    else => return
  }

  event.prevent_default()
}

live rope = match game.fall {
  some(fall) => fall.rope()
  none if game.phase == :sketching => ruler.coil(game.round.line.length(), 0.0)
  none => game.round.joints
}

fn peg_of(garment: Garment) -> Point {
  match game.fall {
    some(fall) => fall.peg_of(garment)
    none if game.phase == :sketching => ruler.mark(garment.metres())
    none => game.round.peg_of(garment)
  }
}

pub view Scene() {
  live line = game.round.line

  <svg
    id="scene"
    class="picture scene"
    class.sketching={game.phase == :sketching}
    viewBox="0 0 {svg.width} {svg.height}"
    role="application"
    aria-label="The valley. Arrow keys move the pencil, Space pins a corner and Enter lets go."
    tabindex="0"
    on.keydown={use_key(event)}
    on.pointerdown={press(event)}
    on.pointermove={game.move(event.id, place_under(event))}
    on.pointerup={game.release(event.id)}
    on.pointercancel={game.cancel(event.id)}
  >
    <scenery.Backdrop/>
    if game.phase == :sketching { <measures.Grid line={@line}/> }
    <scenery.Land ground={game.round.ground}/>
    <scenery.Households line={@line}/>
    <measures.Ruler line={@line}/>
    if game.phase == :sketching { <Draft/> } else { <pencil.Stroke curve={game.sketch}/> }
    if game.verdict is some(verdict) {
      <corrections.Gauges verdict={verdict} round={game.round} sketch={game.sketch}/>
    }
    <washing.Rope points={@rope}/>
    for garment in @line.garments key garment.peg {
      <washing.Hanging
        garment={garment}
        at={peg_of(garment)}
        swing={game.fall?.swing_of(garment) else 0.0}
      />
    }
    if game.verdict is some(verdict) {
      <pencil.Ghost curve={game.sketch}/>
      <corrections.Kinks verdict={verdict}/>
    }
  </svg>
}

view Draft() {
  <measures.RopeLength line={game.round.line}/>
  if game.pad.sketch.is_blank() {
    <pencil.Invitation line={game.round.line}/>
  } else {
    <pencil.Stroke curve={game.sketch}/>
    <pencil.Pins pins={game.pad.sketch.pins()}/>
  }
  if game.pencil is some(at) { <pencil.Cursor at={at}/> }
}
