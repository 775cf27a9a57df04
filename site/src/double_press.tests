// Pressing twice, where the first press takes away what was pressed.
import test_tabs { BrowserTab, css, wait }
import ./playing { drawn, open_on, open_practice, pin, pin_by_finger, saved, scene, touch_window }

with test_tabs

fn middle_of(tab: BrowserTab, target: Str) -> (F64, F64) {
  tab.focus(target)
  box = tab.bounding_box(target)
  (box.x + box.width / 2.0, box.y + box.height / 2.0)
}

fn double_tap(tab: BrowserTab, target: Str) {
  (x, y) = middle_of(tab, target)
  tab.tap(target)
  wait(150ms)
  touch_window(tab, x, y)
  tab.finger_up()
}

test "a double press on the way back to Wednesday leaves its sketch alone" {
  tab = open_on(1, :wednesday)
  is_phone = each(false, true)
  if is_phone { tab.resize(390, 800) }
  pin(tab, 4.0, 2.0)
  sketch = drawn(tab)
  if is_phone {
    tab.tap("Practise Monday's line")
    double_tap(tab, "Back to the week")
  } else {
    tab.click("New week")
    tab.double_click("Cancel")
  }

  expect drawn(tab) == sketch
  tab.reload()
  expect drawn(tab) == sketch
}

test "a tap in the same place, a second later, pins as usual" {
  tab = open_practice(:monday)
  tab.resize(390, 800)
  (x, y) = middle_of(tab, "Back to the week")
  double_tap(tab, "Back to the week")
  wait(1s)
  expect tab.count(css(".pin")) == 0
  touch_window(tab, x, y)
  tab.finger_up()
  expect tab.count(css(".pin")) == 1
}

test "a double click takes off one garment, but quick presses on what stays all count" {
  tab = open_practice(:tuesday)
  tab.double_click("Take off the socks")
  expect tab.texts(css(".editor li h3")) == ["Trousers", "Sheet"]
  tab.double_click("Make the sheet heavier")
  expect tab.value("Weight of the sheet") == "7"
  for across in [3.0, 6.0] {
    pin_by_finger(tab, across, 2.0)
    wait(150ms)
  }

  expect tab.count(css(".pin")) == 2
}

type Hand = mouse | finger | enter | space

// The focus is here since a field that takes it brings up a phone's keyboard.
fn state_of(tab: BrowserTab) -> (Text, List<(F64, F64)>, List<Text?>, Int) {
  sketch = if tab.count(scene()) == 0 { [] } else { drawn(tab) }
  (tab.screen(), sketch, saved(tab), tab.count(css("input:focus, select:focus")))
}

// A finger doesn't come down in quite the same place twice.
fn expect_one_press_of_two(tab: BrowserTab, hand: Hand, target: Str) {
  (x, y) = middle_of(tab, target)
  match hand {
    :mouse => tab.click(target)
    :finger => tab.tap(target)
    :enter | :space => tab.press(hand.name)
  }

  wait(150ms)
  after_one = state_of(tab)
  match hand {
    :mouse => {
      tab.pointer_down()
      tab.pointer_up()
    }
    :finger => {
      touch_window(tab, x - 9.0, y - 9.0)
      tab.finger_up()
    }
    :enter | :space => tab.press(hand.name)
  }

  expect (target, state_of(tab)) == (target, after_one)
  wait(4s)
}

test "on each button that goes when it's pressed, a second press does nothing" {
  set_time_limit(120s)
  (hand, width, height) = each(
    (Hand.mouse, 1280, 800),
    (Hand.finger, 390, 800),
    (Hand.finger, 640, 360),
    (Hand.enter, 1280, 800),
    (Hand.space, 1280, 800),
  )
  tab = open_on(1, :saturday)
  tab.resize(width, height)
  tab.visit("/?week=1&rope=11")
  tab.set_frame_rate(4)
  expect_one_press_of_two(tab, hand, "Dismiss")

  // The help hands the focus back to the picture, where the pencil is ready to pin.
  for key in ["shift+down", "space", "shift+left", "?"] { tab.press_in(scene(), key) }
  expect_one_press_of_two(tab, hand, "Back to the washing")
  tab.click("New week")
  wait(1s)
  for target in [
    "Cancel",
    "Let go of the rope",
    "Practise this line",
    "Let go of the rope",
    "Try again",
    css(".editor li:first-child .take-off"),
    css(".editor li:last-child .take-off"),
    "Back to the week",
    "On to Sunday",
  ] {
    expect_one_press_of_two(tab, hand, target)
  }

  for key in ["shift+down", "space", "enter"] { tab.press_in(scene(), key) }
  wait(4s)
  for target in [
    "Bring the washing in",
    css("figure.sky-friday button"),
    "Back to the week",
    "Start a new week",
  ] {
    expect_one_press_of_two(tab, hand, target)
  }

  tab.visit("/?week=2")
  for key in ["shift+down", "space", "enter"] { tab.press_in(scene(), key) }
  wait(4s)
  tab.click("New week")
  wait(1s)
  expect_one_press_of_two(tab, hand, "Start")
}
