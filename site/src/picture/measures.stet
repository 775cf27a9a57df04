// The ruler, and the grid that carries its scale into the valley.
import ../rules/line { Line }
import ../rules/ruler
import ./figures
import ./svg

pub view Ruler(line: Line) {
  <g class="ruler" transform={svg.move_to(ruler.zero)}>
    <rect class="wood" x="-26" y="-70" width={ruler.metres * 100 + 56} height="62" rx="7"/>
    <rect class="extent" y="-22" width={svg.x(line.length())} height="14"/>
    <path class="ticks" d={ticks()}/>
    for metre in 0..=ruler.metres {
      <text class="numeral" x={metre * 100} y="-39">"{metre}"</text>
    }
  </g>
}

fn ticks() -> Text {
  List
    .filled_by(ruler.metres * 10 + 1, tenth => {
      height = if tenth % 10 == 0 { 25 } else if tenth % 5 == 0 { 19 } else { 9 }
      "M{tenth * 10}-8v{-height}"
    })
    .join("")
}

// The dashes show where the rope will lie when it's unrolled.
pub view RopeLength(line: Line) {
  <g transform={svg.move_to(ruler.zero)}>
    <path class="dashes" d="M0 0H{svg.x(line.length())}v-22"/>
    <text class="caption rope-length" y="164">{figures.metres(line.length())}</text>
  </g>
}

// A dot for every metre, counted from the left post, and the width of the gap.
pub view Grid(line: Line) {
  live middle = line.left.toward(line.right, 0.5)

  for across in 1..line.span().ceil().to_int_clamped() {
    for down in -2..=5 {
      y = line.left.y - F64(down)
      if 1.5 < y < 7.5 {
        <circle class="dot" cx={svg.x(line.left.x + F64(across))} cy={svg.y(y)} r="3"/>
      }
    }
  }
  <polyline class="dashes" points={svg.points([line.left, line.right])}/>
  <text class="caption gap" transform={svg.move_to(@middle)} y="50">
    "{figures.metres(line.span())} across"
  </text>
}
