// Handles that lie over the picture's ruler, by which the pegs are dragged. They're HTML, since not
// every browser lets a part of an SVG keep a finger from scrolling. A keyboard has the editor.
import ./presses
import ./rules/ground { picture_height, picture_width }
import ./rules/line { Garment, Line }
import ./rules/notches { metres_per_notch, notch_of }
import ./rules/ruler
import ./rules/setup { Change }

// In metres. Pegs are 1.5 m apart, so no two grips overlap.
const grip_width = 1.4

// `grabbed_at` is in the window's pixels, and `notch` is where the peg was then.
data Hold { pointer: Int, grabbed_at: F64, notch: Int }

pub view Grips(line: Line, is_coiled: Bool, on.change: Change) {
  for index, garment in line.garments key index {
    <Grip garment={garment} is_coiled={is_coiled} on.move={on.change(:peg(index, value))}/>
  }
}

// It covers the garment too, while that hangs from the ruler.
view Grip(garment: Garment, is_coiled: Bool, on.move: Int) {
  var hold: Hold? = none

  live peg = ruler.place_at(garment.metres())
  live height = picture_height - @peg.y + if is_coiled { garment.kind.height + 0.2 } else { 0.3 }

  fn grab(event: PointerEvent) {
    if event.button != 0 { return }
    @hold = Hold { pointer: event.id, grabbed_at: event.client_x, notch: notch_of(garment) }
  }

  fn drag(event: PointerEvent) {
    held = @hold else return
    if held.pointer != event.id { return }
    metres = (event.client_x - held.grabbed_at) * grip_width / event.width
    on.move(held.notch + (metres / metres_per_notch).round().to_int_clamped(-100, 100))
  }

  task call_off_at_a_pinch {
    restart on presses.pinching_finger

    held = @hold else return
    if presses.pinching_finger != held.pointer { return }
    @hold = none
    on.move(held.notch)
  }

  <div
    class="grip"
    class.held={@hold is not none}
    aria-hidden="true"
    style.left="{100.0 * (@peg.x - grip_width / 2.0) / picture_width}%"
    style.width="{100.0 * grip_width / picture_width}%"
    style.height="{100.0 * @height / picture_height}%"
    on.pointerdown={grab(event)}
    on.pointermove={drag(event)}
    on.pointerup={@hold = none}
    on.pointercancel={@hold = none}
  ></div>
}
