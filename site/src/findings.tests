import test_tabs { css }
import ./playing {
  draw, is_at, let_go, open_first_week, open_on, open_verdict, place_of, points_of, scene,
}

with test_tabs

test "a shallow V with its corner too far right is told so, and keeps its kink" {
  tab = open_first_week()
  draw(tab, [(725.0, 550.0)])
  let_go(tab)

  // The marks are 40 × (150 - 71) / 140 and 30 × (200 - 141) / 185, rounded down.
  expect tab.texts(css(".headline"))
    == ["0.71 m too shallow", "1.41 m too far right", "1 of 1 drawn"]
  expect tab.texts(css(".earned")) == ["22 / 40", "9 / 30", "30 / 30"]
  expect tab.texts(css(".score")) == ["61 / 100"]
  filled = tab.bounding_box(css(".depth .meter div")).width
  expect (filled / tab.bounding_box(css(".depth .meter")).width).is_near(22.0 / 40.0, 0.01)
  expect tab.texts(css(".detail")) == [
    "The rope sank 2.71 m below the posts. You drew 2.00 m.",
    "It's 3.59 m across from the left post, at the wet overcoat. You put it at 5.00 m.",
    "You caught the wet overcoat (56°).",
  ]
}

test "the picture's gauges run from the sketch's low point to the rope's" {
  tab = open_first_week()
  draw(tab, [(425.0, 700.0)])
  let_go(tab)
  depth = points_of(tab, ".depth .bar")
  expect is_at(depth[0], 40.0, 700.0) and is_at(depth[1], 40.0, 621.0)
  low_point = points_of(tab, ".low-point .bar")
  expect is_at(low_point[0], 425.0, 1010.0) and is_at(low_point[1], 584.0, 1010.0)
  expect is_at(place_of(tab, ".ring"), 584.0, 621.0)

  // The sketch's legs are 4.03 m and 8.28 m long.
  expect tab.attribute(css(".used"), "d") == "M0 6H1230"
  expect tab.texts(css(".correction text")) == [
    "Your sketch takes 12.3 m of rope. The line has 11 m.",
    "0.79 m too deep",
    "1.59 m too far left",
    "✓",
  ]
}

test "a smooth curve is told which kink it's missing" {
  tab = open_first_week()
  draw(tab, List.filled_by(20, i => {
    x = 225.0 + 50.0 * F64(i)
    (x, 621.0 - 271.0 * ((x - 700.0) / 475.0).powi(2))
  }))

  let_go(tab)
  expect tab.texts(css(".depth .headline")) == ["Spot on"]
  expect tab.texts(css(".kinks .headline")) == ["0 of 1 drawn"]
  expect tab.texts(css(".kinks .detail")) == ["Missing: the wet overcoat (56°)."]
  expect tab.texts(css(".kink.missing")) == ["missing"]
}

test "a smooth bowl through the true low point scores 70, by mouse or by a finger on a phone" {
  set_time_limit(120s)

  // The posts are at (250, 410) and (1150, 310).
  bowl = List.filled_by(61, i => {
    x = 250.0 + 15.0 * F64(i)
    (width, rise) = if x < 553.0 { (303.0, 251.0) } else { (597.0, 351.0) }
    (x, 661.0 - rise * ((x - 553.0) / width).powi(2))
  })

  tab = open_on(2, :friday)
  if each("mouse", "finger") == "mouse" {
    draw(tab, bowl)
  } else {
    tab.resize(390, 720)
    tab.finger_down(scene(), bowl[0].0, bowl[0].1)
    for (x, y) in bowl[1..] { tab.finger_move(scene(), x, y) }
    tab.finger_up()
  }

  let_go(tab)
  expect tab.texts(css(".kinks .headline")) == ["0 of 2 drawn"]
  expect tab.texts(css(".earned")) == ["40 / 40", "30 / 30", "0 / 30"]
  expect tab.texts(css(".score")) == ["70 / 100"]
  expect tab.texts(css(".kink.missing")) == ["missing", "missing"]
  expect tab.count(css(".stray")) == 0
}

test "a corner where nothing hangs is crossed out" {
  tab = open_first_week()
  draw(tab, [(585.0, 621.0)])
  draw(tab, [(1025.0, 580.0)])
  let_go(tab)
  expect tab.texts(css(".earned")) == ["40 / 40", "30 / 30", "24 / 30"]
  expect tab.texts(css(".kinks .detail")) == ["You drew 1 corner that no garment makes (×)."]
  expect is_at(place_of(tab, ".stray"), 1025.0, 580.0)
}

test "a line that dips 10 cm or less has no low point, on its card or in the picture" {
  tab = open_verdict(1, :tuesday, each([], [(4.7, 0.10)]))
  expect tab.texts(css(".score")) == ["0 / 100"]
  expect tab.texts(css(".low-point .earned")) == ["0 / 30"]
  expect tab.texts(css(".low-point .headline")) == ["No low point drawn"]
  expect tab.texts(css(".low-point .detail"))
    == ["The rope's is 4.68 m across from the left post, at the trousers."]
  expect tab.count(css(".correction.low-point")) == 0

  // The depth's guide passes both posts, and so points to no place between them.
  expect points_of(tab, ".depth .guide:first-child")[0].0 == points_of(tab, ".sketch").last()?.0
}

test "a dip of 11 cm is a low point" {
  tab = open_verdict(1, :tuesday, [(4.7, 0.11)])
  expect tab.texts(css(".earned")) == ["0 / 40", "30 / 30", "0 / 30"]
  expect tab.texts(css(".low-point .headline")) == ["Spot on"]
  expect tab.texts(css(".correction.low-point")) == ["Spot on"]
  expect points_of(tab, ".depth .guide:first-child")[0] == points_of(tab, ".sketch")[1]
}

test "a straight line between uneven posts keeps its marks for depth, but has no low point" {
  tab = open_verdict(70, :thursday, [])
  expect tab.texts(css(".earned")) == ["15 / 40", "0 / 30", "0 / 30"]
  expect tab.texts(css(".score")) == ["15 / 100"]
}

test "a hump has no low point" {
  tab = open_verdict(1, :monday, [(4.8, -1.0)])
  expect tab.texts(css(".score")) == ["0 / 100"]
  expect tab.texts(css(".low-point .headline")) == ["No low point drawn"]
  expect not tab.screen().contains("too far")
}

test "a bottom counts from its middle only if it's flat to within a centimetre" {
  (down, place, earned) = each((2.687, "3.60 m", "30 / 30"), (2.692, "5.10 m", "7 / 30"))
  tab = open_verdict(1, :monday, [(3.6, 2.7), (6.6, down)])
  expect tab.texts(css(".low-point .detail"))[0].ends_with("You put it at {place}.")
  expect tab.texts(css(".low-point .earned")) == [earned]
}

test "Friday's two overcoats are named by their pegs" {
  tab = open_verdict(1, :friday, [(3.0, 1.62)])
  expect tab.texts(css(".score")) == ["85 / 100"]
  expect tab.has_text(css(".low-point .detail"), "left post, at the wet overcoat at 3.5 m. You put")
  expect tab.has_text(css(".kinks .detail"), "Missing: the wet overcoat at 1.5 m (26°).")
}
