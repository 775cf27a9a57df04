// The mistakes, shown on the picture. Depth is gauged at the side and the low point along the
// bottom, like the two axes of a graph, so that neither can be taken for the other.
import ../rules/curve { Curve }
import ../rules/ground { picture_width }
import ../rules/point { Point }
import ../rules/round { Round }
import ../rules/ruler
import ../rules/verdict { Verdict }
import ./figures
import ./svg

const gauge_margin = 0.4

pub view Gauges(verdict: Verdict, round: Round, sketch: Curve) {
  live bottom = round.curve().low_point()

  <RopeUsed sketched={sketch.length()} real={round.settled_length()}/>
  <DepthGauge verdict={verdict} real={@bottom} sketch={sketch}/>
  if verdict.low_point.error() is some(error) {
    <LowPointGauge error={error} real={@bottom} drawn={sketch.low_point()}/>
  }
}

// Lays the sketch out straight along the ruler, which shows why its depth was wrong.
view RopeUsed(sketched: F64, real: F64) {
  <g class="correction" transform={svg.move_to(ruler.zero)}>
    <path class="used" d="M0 6H{svg.x(min(sketched, F64(ruler.metres) + 0.3))}"/>
    <text class="used-label" x={ruler.metres * 50} y="62">
      "Your sketch takes {figures.metres(sketched)} of rope. The line has {figures.metres(real)}."
    </text>
  </g>
}

// It stands on the higher peak's rock, where there's no house in the way.
view DepthGauge(verdict: Verdict, real: Point, sketch: Curve) {
  live is_left = sketch.start().y >= sketch.end().y

  // With no low point to start from, a guide runs all the way from the far post.
  live far_x = if @is_left { sketch.end().x } else { sketch.start().x }
  live bottom = if verdict.low_point.real is none { Point { ..real, x: @far_x } } else { real }
  live drawn = if verdict.low_point.error() is none {
    Point { ..sketch.low_point(), x: @far_x }
  } else {
    sketch.low_point()
  }

  live x = if @is_left { gauge_margin } else { picture_width - gauge_margin }
  live (from, to) = (Point { x: @x, y: @drawn.y }, Point { x: @x, y: real.y })

  <g class="correction depth">
    <Gauge drawn={@drawn} from={@from} to={@to} real={@bottom}/>
    <Label
      text={figures.depth_error(verdict.depth.error())}
      at={Point { x: @x, y: max(min(@drawn.y, real.y) - 0.5, 1.4) }}
      lean={if @is_left { 1.0 } else { -1.0 }}
    />
  </g>
}

view LowPointGauge(error: Int, real: Point, drawn: Point) {
  <g class="correction low-point">
    <Gauge
      drawn={drawn}
      from={Point { x: drawn.x, y: gauge_margin }}
      to={Point { x: real.x, y: gauge_margin }}
      real={real}
    />
    <Label
      text={figures.low_point_error(error)}
      at={Point { x: (drawn.x + real.x) / 2.0, y: 0.9 }}
    />
  </g>
}

// A bar as long as the error, with a guide from each low point. Its hollow end is the sketch's.
view Gauge(drawn: Point, from: Point, to: Point, real: Point) {
  <polyline class="guide" points={svg.points([drawn, from])}/>
  <polyline class="guide" points={svg.points([real, to])}/>
  <polyline class="bar-edge" points={svg.points([from, to])}/>
  <polyline class="bar" points={svg.points([from, to])}/>
  <circle class="drawn-end" cx={svg.x(from.x)} cy={svg.y(from.y)} r="10"/>
  <circle class="real-end" cx={svg.x(to.x)} cy={svg.y(to.y)} r="11"/>
}

// It's centred on `at`, unless it leans to the right (1) or the left (-1).
view Label(text: Str, at: Point, lean: F64 = 0.0) {
  live half_width = 6.0 * F64(text.char_count()) + 15.0

  <g transform={svg.move_to(at)}>
    <g class="label">
      <g transform="translate({lean * (@half_width - 18.0)} 0)">
        <rect x={-@half_width} y="-17" width={2.0 * @half_width} height="34" rx="17"/>
        <text y="8">{text}</text>
      </g>
    </g>
  </g>
}

pub view Kinks(verdict: Verdict) {
  <g class="correction kinks">
    for kink in verdict.kinks key kink.garment.peg {
      <g class="kink" class.missing={not kink.is_drawn}>
        <circle class="ring" transform={svg.move_to(kink.at)} r="27"/>
        <Label text={if kink.is_drawn { "✓" } else { "missing" }} at={kink.at + Point { y: 0.68 }}/>
      </g>
    }
    for i, stray in verdict.strays key i {
      <g class="stray" transform={svg.move_to(stray)}>
        <path class="bar-edge" d="M-13-13 13 13M13-13-13 13"/>
        <path class="bar" d="M-13-13 13 13M13-13-13 13"/>
      </g>
    }
  </g>
}
