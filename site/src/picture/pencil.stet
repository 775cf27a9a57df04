// The player's sketch.
import ../rules/curve { Curve }
import ../rules/line { Line }
import ../rules/point { Point }
import ./svg

pub view Stroke(curve: Curve) {
  live path = svg.points(curve.points)

  <polyline class="halo" points={@path}/>
  <polyline class="sketch" points={@path}/>
}

// Drawn over the washing, so that a garment doesn't hide where the sketch went.
pub view Ghost(curve: Curve) {
  <polyline class="ghost-line" points={svg.points(curve.points)}/>
}

pub view Pins(pins: List<Point>) {
  for i, pin in pins key i {
    <g transform={svg.move_to(pin)}><circle class="pin" r="11"/></g>
  }
}

pub view Cursor(at: Point) {
  <path class="cursor" transform={svg.move_to(at)} d="M-34 0h20M14 0h20M0-34v20M0 14v20"/>
}

// Shown until something is drawn.
pub view Invitation(line: Line) {
  for i, post in [line.left, line.right] key i {
    <g transform={svg.move_to(post)}><circle class="beckon" r="24"/></g>
  }
  <text class="invitation" x={svg.width / 2.0} y="545">"Draw how the line will hang"</text>
}
