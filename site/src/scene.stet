// The picture, which is also what the player draws on.
import ./game
import ./picture/measures
import ./picture/pencil
import ./picture/scenery
import ./picture/svg
import ./picture/washing
import ./rules/ground { picture_height, picture_width }
import ./rules/point { Point }
import ./rules/ruler

// How near to a pin a press has to be to pick it up, in pixels on the screen.
const cursor_reach = 14.0
const finger_reach = 20.0

fn metres_per_pixel(event: PointerEvent) -> F64 { picture_width / event.width }

fn place_of(event: PointerEvent) -> Point {
  scale = metres_per_pixel(event)
  Point { x: event.x * scale, y: picture_height - event.y * scale }
}

fn press(event: PointerEvent) {
  if event.button != 0 { return }
  reach = if event.touch { finger_reach } else { cursor_reach }
  game.press(event.id, place_of(event), reach * metres_per_pixel(event))
}

pub view Scene() {
  live line = game.round.line

  <svg
    id="scene"
    class="scene"
    viewBox="0 0 {svg.width} {svg.height}"
    role="img"
    aria-label="The valley"
    on.pointerdown={press(event)}
    on.pointermove={game.move(event.id, place_of(event))}
    on.pointerup={game.release(event.id)}
    on.pointercancel={game.cancel(event.id)}
  >
    <scenery.Backdrop/>
    <measures.Grid line={@line}/>
    <scenery.Land ground={game.round.ground}/>
    <scenery.Households line={@line}/>
    <measures.Ruler line={@line}/>
    <measures.RopeLength line={@line}/>
    if game.pad.sketch.is_blank() {
      <pencil.Invitation line={@line}/>
    } else {
      <pencil.Stroke curve={game.sketch}/>
      <pencil.Pins pins={game.pad.sketch.pins()}/>
    }
    <washing.Rope points={ruler.coil(@line.length(), 0.0)}/>
    for garment in @line.garments key garment.peg {
      <washing.Hanging garment={garment} at={ruler.mark(garment.metres())}/>
    }
  </svg>
}
