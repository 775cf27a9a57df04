import test_tabs { css }
import ./playing { draw, is_at, open_first_week, place_of, points_of, scene }

with test_tabs

test "the length, the gap, the peg and the weight are all shown before drawing" {
  tab = open_first_week()
  expect tab.texts(css(".facts dd")) == ["11 m", "9.5 m", "level"]
  expect tab.texts(css(".basket li")) == ["wet overcoat at 4.5 m 9 kg"]
  expect tab.texts(css(".caption")) == ["9.5 m across", "11 m"]
  expect tab.texts(css(".tag")) == ["9 kg"]
  expect place_of(tab, ".garment").0 - place_of(tab, ".ruler").0 == 450.0
}

test "a click pins a corner, which can be dragged, undone and cleared" {
  tab = open_first_week()
  expect tab.is_disabled("Undo") and tab.is_disabled("Clear")
  draw(tab, [(525.0, 600.0)])
  [left, corner, right] = points_of(tab, ".sketch") else panic("It isn't a V.")
  expect left == (225.0, 350.0) and right == (1175.0, 350.0) and is_at(corner, 525.0, 600.0)

  draw(tab, [(525.0, 600.0), (825.0, 700.0)])
  expect tab.count(css(".pin")) == 1 and is_at(points_of(tab, ".sketch")[1], 825.0, 700.0)
  tab.click("Clear")
  expect tab.is_visible("Draw how the line will hang")
  tab.click("Undo")
  tab.click("Undo")
  expect is_at(points_of(tab, ".sketch")[1], 525.0, 600.0)
}

test "a stroke follows the pointer, and ends when it's let go outside the picture" {
  tab = open_first_week()
  draw(tab, [(225.0, 350.0), (625.0, 750.0), (1425.0, 350.0)])
  tab.point_at(scene(), 700.0, 300.0)
  points = points_of(tab, ".sketch")
  expect points.size == 96 and tab.count(css(".pin")) == 0
  expect is_at(points[40], 625.0, 750.0) and is_at(points[60], 825.0, 650.0)
}

test "a touch that's interrupted leaves no mark, and the next one works" {
  tab = open_first_week()
  tab.finger_down(scene(), 300.0, 400.0)
  tab.finger_move(scene(), 600.0, 600.0)
  expect tab.count(css(".sketch")) == 1
  tab.cancel_touch()
  expect tab.count(css(".sketch")) == 0
  tab.tap(scene())
  expect tab.count(css(".pin")) == 1
}

test "a right click draws nothing" {
  tab = open_first_week()
  tab.right_click(scene())
  expect tab.is_disabled("Clear")
}
