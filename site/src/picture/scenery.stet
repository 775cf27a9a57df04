// The sky, the mountains and the two households.
import ../rules/ground { Ground, picture_width, post_height }
import ../rules/line { Line }
import ../rules/point { Point }
import ./svg

// All that's far away. Its colours come from the day's class, in skies.css.
pub view Backdrop() {
  <defs>
    <linearGradient id="sky" x2="0" y2="1">
      <stop class="sky-top"/>
      <stop class="sky-bottom" offset="0.75"/>
    </linearGradient>
  </defs>
  <rect width={svg.width} height={svg.height} fill="url(#sky)"/>
  <g class="sun"><circle r="120" opacity="0.25"/><circle r="85" opacity="0.4"/><circle r="54"/></g>
  <Cloud x={130.0} y={345.0} size={0.9}/>
  <Cloud x={820.0} y={440.0} size={1.15}/>
  <Cloud x={1200.0} y={300.0} size={0.7}/>
  <path
    class="far-range"
    d="M0 700 120 610 230 680 400 560 480 630 540 600 690 730 800 650 860 680 990 545 1110 650 1250 590 1400 690V1050H0Z"
  />
  <path
    class="snow"
    d="M400 560 480 630 438 614 418 640 392 606 356 628 350 595ZM990 545 1064 610 1022 596 1000 628 974 592 940 614 936 601ZM800 650 860 680 822 678 802 698 788 678 752 685Z"
  />
  <path
    class="near-range"
    d="M0 800 200 740 380 800 500 760 650 850 760 815 900 770 1040 810 1220 745 1400 800V1050H0Z"
  />
  <path class="foothills" d="M0 900Q300 850 520 905T900 895 1400 890V1050H0Z"/>
  for i, x in [452.0, 486.0, 530.0, 640.0, 790.0, 826.0, 905.0, 940.0] key i {
    <path
      class="far-pine"
      transform="translate({x} {935 + i % 3 * 9})"
      d="M0-62 13-34H7L19-8H-19L-7-34H-13Z"
    />
  }
}

view Cloud(x: F64, y: F64, size: F64) {
  <g transform="translate({x} {y}) scale({size})">
    <path
      class="cloud"
      style.animation-delay="{-x / 30.0}s"
      d="M-80 0a22 22 0 0 1 8-42 34 34 0 0 1 58-18 30 30 0 0 1 52 14 24 24 0 0 1 34 46Z"
    />
  </g>
}

// The ground is drawn from the very heights that the round was checked against.
pub view Land(ground: Ground) {
  live outline = ground.outline() + [Point { x: picture_width }, Point {}]

  <polygon class="turf" points={svg.points(@outline)}/>
  for layer in 1..=3 {
    <polygon class="rock-{layer}" points={svg.points(stratum(ground, layer))}/>
  }
}

// Each layer of rock is a lower copy of the ground, which makes the peaks look carved.
fn stratum(ground: Ground, layer: Int) -> List<Point> {
  depth = F64(layer - 1)
  top = ground.outline().map(spot => {
    ripple = 0.09 * (spot.x * 4.3 + depth * 2.0).sin() + 0.05 * (spot.x * 9.1).sin()
    Point { x: spot.x, y: spot.y * (1.0 - 0.27 * depth) - 0.32 + ripple }
  })

  top + [Point { x: picture_width }, Point {}]
}

pub view Households(line: Line) {
  <g class="west" transform={svg.move_to(line.left)}><Household/></g>
  <g class="east" transform="{svg.move_to(line.right)} scale(-1 1)"><Household/></g>
}

// It's drawn from the top of its post, with the valley to the right.
view Household() {
  <g transform="translate(0 {post_height * 100.0})">
    <g transform="translate(-136 0) scale(0.92)"><Chalet/></g>
    <g transform="translate(-36 0)"><Neighbour/></g>
  </g>
  <path class="post" d="M0-14V{post_height * 100.0 + 6.0}"/>
}

view Chalet() {
  for puff in 0..3 {
    <circle class="smoke" cx="-36" cy="-160" r="11" style.animation-delay="{-2 * puff}s"/>
  }
  <rect class="stone" x="-46" y="-152" width="20" height="44"/>
  <path class="wall" d="M-64 0V-88L0-142 64-88V0Z"/>
  <path class="timber" d="M-64-78H64V-88L0-142-64-88Z"/>
  <path class="roof" d="M-78-80 0-146 78-80"/>
  <path class="painted" d="M16 0V-44a15 15 0 0 1 30 0V0ZM-54-58h9v30h-9ZM-17-58h9v30h-9Z"/>
  <path class="window" d="M-44-58h26v30h-26ZM-9-112h18v20h-18Z"/>
}

view Neighbour() {
  <path class="limb" d="M-6 0V-24M6 0V-24"/>
  <path class="limb arm" d="M4-54 30-68"/>
  <path class="painted" d="M-17-20-10-58Q0-66 10-58L17-20Z"/>
  <circle class="face" cy="-73" r="12"/>
  <path class="painted" d="M-17-77H17L9-83 1-99-9-83Z"/>
}
