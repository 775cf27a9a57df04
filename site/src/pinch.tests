// Touching the picture with more than one finger.
import test_tabs { css }
import ./playing { drawn, open_on, pin_by_finger, place_at, saved, scene }

with test_tabs

test "a pinch leaves the sketch as it was, and one finger then draws as usual" {
  tab = open_on(1, :wednesday)
  tab.resize(390, 800)
  pin_by_finger(tab, 4.0, 2.0)
  (sketch, before) = (drawn(tab), saved(tab))
  (x, y) = place_at(tab, each(5.0, 4.0), 2.0)
  pixel = 1400.0 / tab.bounding_box(scene()).width
  tab.finger_down(scene(), x, y)
  tab.finger_down(scene(), x + 30.0 * pixel, y, finger: 2)
  tab.finger_move(scene(), x - 60.0 * pixel, y)
  tab.finger_move(scene(), x + 90.0 * pixel, y, finger: 2)
  for finger in [1, 2] { tab.finger_up(finger: finger) }
  expect drawn(tab) == sketch and saved(tab) == before

  pin_by_finger(tab, 7.0, 1.0)
  expect tab.count(css(".pin")) == 2
  tab.click("Undo")
  tab.reload()
  expect drawn(tab) == sketch
}
