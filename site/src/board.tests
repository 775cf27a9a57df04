import test_tabs { css, wait }
import ./playing { draw, is_at, let_go, open_first_week, place_of, points_of, scene, swipe }

with test_tabs

test "the length, the gap, the peg and the weight are all shown before drawing" {
  tab = open_first_week()
  expect tab.texts(css(".facts dd")) == ["11 m", "9.5 m", "level"]
  expect tab.texts(css(".basket li")) == ["Wet overcoat at 4.5 m 9 kg"]
  expect tab.texts(css(".caption")) == ["9.5 m across", "11 m"]
  expect tab.texts(css(".tag")) == ["9 kg"]
  expect place_of(tab, ".garment").0 - place_of(tab, ".ruler").0 == 450.0
  expect tab.attribute(css(".numeral", text: "4"), "x") == "400"
}

test "a click pins a corner, which can be dragged, undone and cleared" {
  tab = open_first_week()
  expect tab.is_disabled("Undo") and tab.is_disabled("Clear")
  draw(tab, [(525.0, 600.0)])
  [left, corner, right] = points_of(tab, ".sketch") else panic("It isn't a V.")
  expect left == (225.0, 350.0) and right == (1175.0, 350.0) and is_at(corner, 525.0, 600.0)

  draw(tab, [(525.0, 600.0), (825.0, 700.0)])
  expect tab.count(css(".pin")) == 1 and is_at(points_of(tab, ".sketch")[1], 825.0, 700.0)
  tab.click("Clear")
  expect tab.is_visible("Draw how the line will hang")
  tab.click("Undo")
  tab.click("Undo")
  expect is_at(points_of(tab, ".sketch")[1], 525.0, 600.0)
}

test "a stroke follows the pointer, and ends when it's let go outside the picture" {
  tab = open_first_week()
  draw(tab, [(225.0, 350.0), (625.0, 750.0), (1425.0, 350.0)])
  tab.point_at(scene(), 700.0, 300.0)
  points = points_of(tab, ".sketch")
  expect points.size == 96 and tab.count(css(".pin")) == 0
  expect is_at(points[40], 625.0, 750.0) and is_at(points[60], 825.0, 650.0)
}

test "a touch that's interrupted draws nothing, and the next one works" {
  tab = open_first_week()
  tab.finger_down(scene(), 300.0, 400.0)
  tab.finger_move(scene(), 600.0, 600.0)
  expect tab.count(css(".sketch")) == 1
  tab.cancel_touch()
  expect tab.count(css(".sketch")) == 0
  tab.tap(scene())
  expect tab.count(css(".pin")) == 1
}

test "a swipe that starts beside the picture never draws, however near it is" {
  set_time_limit(120s)
  tab = open_first_week()
  (width, height) = each((390, 800), (568, 320), (844, 390))
  tab.resize(width, height)
  for gap in [1.0, 3.0, 5.0] {
    for (across, down) in [(-1.0, 0.0), (1.0, 0.0), (0.0, -1.0), (0.0, 1.0)] {
      tab.scroll_by(css("h2"), 0.0, -2000.0)
      wait(1s)
      picture = tab.bounding_box(scene())
      (x, y) = (picture.x + picture.width / 2.0, picture.y + picture.height / 2.0)
      beside = (x + across * (picture.width / 2.0 + gap), y + down * (picture.height / 2.0 + gap))
      swipe(tab, beside, (x, y))
      expect tab.count(css(".sketch")) == 0
    }
  }
}

test "a right click draws nothing" {
  tab = open_first_week()
  tab.right_click(scene())
  expect tab.is_disabled("Clear")
}

fn length_of(points: [(F64, F64)]) -> F64 {
  var length = 0.0
  for i in 1..points.size {
    length += (points[i].0 - points[i - 1].0).hypot(points[i].1 - points[i - 1].1)
  }

  length
}

test "the rope that's drawn is 11 m long, in its coil and once it has settled" {
  tab = open_first_week()
  expect length_of(points_of(tab, ".rope")).is_near(1100.0, 1.0)
  expect tab.is_disabled("Let go of the rope")
  draw(tab, [(725.0, 550.0)])
  let_go(tab)

  rope = points_of(tab, ".rope")
  expect length_of(rope).is_near(1100.0, 0.5)
  expect rope[0] == (225.0, 350.0) and rope[44] == (1175.0, 350.0)
  expect is_at(rope[18], 584.0, 621.0) and place_of(tab, ".garment") == rope[18]
}

test "the sketch can't be changed once the rope is let go, even to drop it again" {
  tab = open_first_week()
  draw(tab, [(725.0, 550.0)])
  sketch = points_of(tab, ".sketch")
  let_go(tab)
  draw(tab, [(585.0, 500.0)])
  tab.click("Drop it again")
  wait(500ms)
  expect place_of(tab, ".garment").1 == 95.0 and tab.is_disabled("Drop it again")
  draw(tab, [(585.0, 621.0)])
  wait(4s)
  expect points_of(tab, ".sketch") == sketch
}

test "the next day starts with a clean pad and its own washing" {
  tab = open_first_week()
  draw(tab, [(725.0, 550.0)])
  tab.click("Let go of the rope")
  expect tab.is_disabled("On to Tuesday") and tab.count(css(".scored")) == 0
  wait(4s)
  expect tab.texts(css(".scored")) == ["Mon 61"] and tab.is_focused("On to Tuesday")

  tab.double_click("On to Tuesday")
  expect tab.texts(css("[aria-current]")) == ["Tue"]
  expect tab.is_disabled("Undo") and tab.count(css(".sketch")) == 0
  expect tab.texts(css(".basket li"))
    == ["Socks at 1.5 m 1 kg", "Trousers at 5.5 m 3 kg", "Sheet at 8.5 m 5 kg"]
  expect tab.texts(css(".tag")) == ["1 kg", "3 kg", "5 kg"]
}
