// Pressing twice, where the first press takes away what was pressed.
import test_tabs { BrowserTab, css, wait }
import ./playing { drawn, open_on, open_practice, pin, pin_by_finger, touch_window }

with test_tabs

fn middle_of(tab: BrowserTab, target: Str) -> (F64, F64) {
  tab.focus(target)
  box = tab.bounding_box(target)
  (box.x + box.width / 2.0, box.y + box.height / 2.0)
}

fn double_tap(tab: BrowserTab, target: Str) {
  (x, y) = middle_of(tab, target)
  tab.tap(target)
  wait(150ms)
  touch_window(tab, x, y)
  tab.finger_up()
}

test "a double press on the way back to Wednesday leaves its sketch alone" {
  tab = open_on(1, :wednesday)
  is_phone = each(false, true)
  if is_phone { tab.resize(390, 800) }
  pin(tab, 4.0, 2.0)
  sketch = drawn(tab)
  if is_phone {
    tab.tap("Practise Monday's line")
    double_tap(tab, "Back to the week")
  } else {
    tab.click("New week")
    tab.double_click("Cancel")
  }

  expect drawn(tab) == sketch
  tab.reload()
  expect drawn(tab) == sketch
}

test "a tap in the same place, a second later, pins as usual" {
  tab = open_practice(:monday)
  tab.resize(390, 800)
  (x, y) = middle_of(tab, "Back to the week")
  double_tap(tab, "Back to the week")
  wait(1s)
  expect tab.count(css(".pin")) == 0
  touch_window(tab, x, y)
  tab.finger_up()
  expect tab.count(css(".pin")) == 1
}

test "a double click takes off one garment, but quick presses on what stays all count" {
  tab = open_practice(:tuesday)
  tab.double_click("Take off the socks")
  expect tab.texts(css(".editor li h3")) == ["Trousers", "Sheet"]
  tab.double_click("Make the sheet heavier")
  expect tab.value("Weight of the sheet") == "7"
  for across in [3.0, 6.0] {
    pin_by_finger(tab, across, 2.0)
    wait(150ms)
  }

  expect tab.count(css(".pin")) == 2
}
