// These check the brief's rules against what is really drawn.
import test_tabs { css }
import ./playing { draw, let_go, open_on, pin_by_keys, place_of, points_of, scene }
import ./rules/days { Day }
import ./rules/deal { deal }
import ./rules/week { last_week }

with test_tabs

test "uneven peaks and the quilt are stated, and drawn as stated" {
  tab = open_on(1, :sunday)
  expect tab.texts(css(".facts div")) == ["Rope 11.5 m", "Across 9.5 m", "Right post 2 m up"]
  expect tab.texts(css(".tag")) == ["5 kg", "25 kg", "3 kg", "1 kg", "8 kg"]
  expect tab.attribute(css(".extent"), "width") == "1150"
  expect place_of(tab, ".west") == (225.0, 510.0)

  draw(tab, [(625.0, 610.0)])
  let_go(tab)
  joints = points_of(tab, ".rope")
  expect joints[0] == (225.0, 510.0) and joints[46] == (1175.0, 310.0)
  expect tab.texts(css(".depth .detail"))
    == ["The rope sank 2.16 m below the lower post. You drew 1.00 m."]
  expect tab.has_text(css(".low-point .detail"), "3.93 m across from the left post, at the quilt.")
  expect tab.texts(css(".kinks .detail"))
    == ["You caught the quilt (53°). The rest of the washing bends the rope too little to count."]
}

// The page writes centimetres from the top left corner, to one decimal place.
fn is_drawing_of(drawn: [(F64, F64)], points: [Point]) -> Bool {
  if drawn.size != points.size { return false }
  for i, (x, y) in drawn {
    if Point { x: x / 100.0, y: 10.5 - y / 100.0 }.distance_to(points[i]) > 0.001 { return false }
  }

  true
}

test "on every day, the page shows each weight beforehand, and draws the round that was dealt" {
  set_time_limit(120s)
  day = each(Day.all)
  (tab, round) = (open_on(last_week, day), deal(last_week, day))
  weights = round.line.garments.map(it => "{it.kilograms} kg")
  expect tab.texts(css(".tag")) == weights and tab.texts(css(".basket strong")) == weights
  expect is_drawing_of(points_of(tab, ".turf")[..57], round.ground.outline())

  pin_by_keys(tab)
  let_go(tab)
  expect is_drawing_of(points_of(tab, ".rope"), round.joints)
}

test "the settled washing is in its pegged order, inside its boxes and above the ground" {
  set_time_limit(120s)
  (week, day) = each((1, Day.sunday), (2, Day.friday), (3, Day.saturday))
  tab = open_on(week, day)
  tab.set_reduced_motion(true)
  weights = tab.texts(css(".tag"))
  draw(tab, [(700.0, 600.0)])
  let_go(tab)
  expect tab.texts(css(".tag")) == weights

  (picture, ground) = (tab.bounding_box(scene()), points_of(tab, ".turf")[..57])
  scale = 1400.0 / picture.width
  garments = deal(week, day).line.garments
  var last_middle = 0.0
  for i, box in tab.bounding_boxes(css(".breeze")) {
    (left, width) = ((box.x - picture.x) * scale, box.width * scale)
    hem = (box.y + box.height - picture.y) * scale
    peg = points_of(tab, ".rope")[garments[i].peg]
    expect (left + width / 2.0).is_near(peg.0, 1.0) and peg.0 > last_middle
    expect width <= 100.0 * garments[i].kind.width
      and hem <= peg.1 + 100.0 * garments[i].kind.height
    expect ground.all(((x, y)) => x < left or x > left + width or y > hem)
    last_middle = peg.0
  }
}
