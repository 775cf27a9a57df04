// The rope and the garments. Each garment is drawn hanging from the origin, inside the box that its
// Kind gives, since that box is what a round keeps clear of the ground.
import ../rules/line { Garment, Kind }
import ../rules/point { Point }
import ./svg

pub view Rope(points: List<Point>) {
  live path = svg.points(points)

  <polyline class="rope" points={@path}/>
  <polyline class="strand" points={@path}/>
}

pub view FaintRope(points: List<Point>) {
  <polyline class="faint-rope" points={svg.points(points)}/>
}

pub view Hanging(garment: Garment, at: Point, swing: F64 = 0.0) {
  // The colour and the breeze depend on the peg, so that neighbours differ.
  <g
    class="garment dye-{garment.peg / 2 % 3}"
    data-kind={garment.kind.name}
    transform={svg.move_to(at)}
  >
    <g transform="rotate({swing.round_to(1)})">
      <g
        class="breeze"
        class.heavy={garment.kilograms > 3}
        style.animation-delay="{-F64(garment.peg) / 9.0}s"
      >
        <Cloth kind={garment.kind}/>
      </g>
    </g>
    <rect class="peg" x="-5" y="-14" width="10" height="30" rx="3"/>
    <g transform="translate(0 {svg.x(garment.kind.height)})">
      <g class="tag">
        <rect x="-38" y="-17" width="76" height="34" rx="17"/>
        <text y="8">"{garment.kilograms} kg"</text>
      </g>
    </g>
  </g>
}

view Cloth(kind: Kind) {
  match kind {
    :socks => <Socks/>
    :shirt => <Shirt/>
    :trousers => <Trousers/>
    :sheet => <Sheet/>
    :overcoat => <Overcoat/>
    :quilt => <Quilt/>
  }
}

view Socks() {
  <path class="wire" d="M0 10-22 22H22Z"/>
  for side in [-1, 1] {
    <g transform="scale({side} 1)">
      <path class="cloth" d="M4 21H23V50L35 57a9 9 0 0 1-8 15L8 63Q4 61 4 56Z"/>
      <path class="stripe" d="M5 29H22M5 40H22"/>
    </g>
  }
}

view Shirt() {
  <path
    class="cloth"
    d="M-11 14-33 22-53 54-38 63-28 48V90Q0 98 28 90V48L38 63 53 54 33 22 11 14Z"
  />
  <path class="linen" d="M-11 14 0 28-13 32-17 17ZM11 14 0 28 13 32 17 17Z"/>
  <path class="seam" d="M0 28V92M9 44h12v11h-12Z"/>
}

view Trousers() {
  <path class="wire" d="M0 10-26 22H26Z"/>
  <path class="cloth" d="M-26 21H26L33 114H8L0 52-8 114H-33Z"/>
  <path class="seam" d="M-26 31H26M0 31V52M-27 46q11-2 12-15M27 46q-11-2-12-15"/>
  <path class="patch" d="M-26 70h15v16h-15Z"/>
}

view Sheet() {
  <path class="wire" d="M0 10-46 26H46Z"/>
  <path class="linen" d="M-46 25H46Q52 70 52 118 36 126 18 120T-18 120-52 118Q-52 70-46 25Z"/>
  <path class="hem" d="M-50 104Q-34 110-18 105T18 105 50 104"/>
  <path class="linen" d="M-46 25H46L49 60Q30 68 8 63T-49 66Z"/>
  <path class="seam" d="M-22 70-25 116M20 70 23 118M-20 28-22 56M18 28 20 56"/>
}

view Overcoat() {
  <path class="wool" d="M-14 16-38 26-53 94-39 97-30 56-37 130H37L30 56 39 97 53 94 38 26 14 16Z"/>
  <path class="lapel" d="M-14 14 0 24 14 14 23 32 0 60-23 32Z"/>
  <path class="belt" d="M-32 80H32"/>
  <path class="coat-buttons" d="M-10 66h0M10 66h0M-10 94h0M10 94h0M-10 108h0M10 108h0"/>
  for side in [-1, 1] {
    <g transform="translate({side * 46} 100)">
      <path class="drip" d="M0 0q9 13 0 13t0-13" style.animation-delay="{F64(side - 1) / 3.0}s"/>
    </g>
  }
}

view Quilt() {
  <path class="wire" d="M0 10-62 28H62Z"/>
  <rect class="binding" x="-67" y="26" width="134" height="120" rx="11"/>
  for row in 0..4 {
    for column in 0..5 {
      <g transform="translate({column * 24 - 60} {row * 26 + 34})">
        <rect class="square-{(column + 2 * row) % 4}" width="24" height="26"/>
        <path class="diamond" d="M12 6 18 13 12 20 6 13Z"/>
      </g>
    }
  }
}
