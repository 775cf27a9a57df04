// Pressing twice, where the first press takes away what was pressed.
import clock { FakeRandom }
import test_tabs { BrowserTab, css, role, wait }
import ./playing {
  drawn, let_go, open_on, open_practice, pin, pin_by_finger, press_keys, saved, scene, touch_window,
}

with test_tabs

fn middle_of(tab: BrowserTab, target: Str) -> (F64, F64) {
  tab.focus(target)
  box = tab.bounding_box(target)
  (box.x + box.width / 2.0, box.y + box.height / 2.0)
}

// The second tap is `slip` pixels above the first, and as far to its left.
fn double_tap(tab: BrowserTab, target: Str, slip: F64 = 0.0) {
  (x, y) = middle_of(tab, target)
  tab.tap(target)
  wait(150ms)
  touch_window(tab, x - slip, y - slip)
  tab.finger_up()
}

test "a double press on the way back to Wednesday leaves its sketch alone" {
  tab = open_on(1, :wednesday)
  is_phone = each(false, true)
  if is_phone { tab.resize(390, 800) }
  pin(tab, 4.0, 2.0)
  sketch = drawn(tab)
  if is_phone {
    tab.tap("Practise Monday's line")
    double_tap(tab, "Back to the week")
  } else {
    tab.click("New week")
    tab.double_click("Cancel")
  }

  expect drawn(tab) == sketch
  tab.reload()
  expect drawn(tab) == sketch
}

test "a tap in the same place, a second later, pins as usual" {
  tab = open_practice(:monday)
  tab.resize(390, 800)
  (x, y) = middle_of(tab, "Back to the week")
  double_tap(tab, "Back to the week")
  wait(1s)
  expect tab.count(css(".pin")) == 0
  touch_window(tab, x, y)
  tab.finger_up()
  expect tab.count(css(".pin")) == 1
}

test "a double click takes off one garment, but quick presses on what stays all count" {
  tab = open_practice(:tuesday)
  tab.double_click("Take off the socks")
  expect tab.texts(css(".editor li h3")) == ["Trousers", "Sheet"]
  tab.double_click("Make the sheet heavier")
  expect tab.value("Weight of the sheet") == "7"
  for across in [3.0, 6.0] {
    pin_by_finger(tab, across, 2.0)
    wait(150ms)
  }

  expect tab.count(css(".pin")) == 2
}

test "a double click doesn't take the focus away from the picture" {
  tab = open_practice(:monday)
  let_go(tab)
  tab.double_click("Try again")
  expect tab.is_focused(scene())
}

type Hand = mouse | finger | enter | space

// All that there is to see after a press, but a tooltip, which any press hides. A field that has
// the focus brings up a phone's keyboard.
data State { shown: List<Text>, sketch: List<(F64, F64)>, saved: List<Text?>, focused_fields: Int }

fn press(tab: BrowserTab, target: Str, hand: Hand, is_double: Bool) -> State {
  tab.focus(target)
  match (hand, is_double) {
    (:mouse, false) => tab.click(target)
    (:mouse, true) => tab.double_click(target)
    (:finger, false) => tab.tap(target)
    (:finger, true) => double_tap(tab, target, slip: 9.0)
    (:enter | :space, _) => for _ in 0..if is_double { 2 } else { 1 } { tab.press(hand.name) }
  }

  wait(5s)
  State {
    shown: tab.texts(css("header, main, dialog, .toast")),
    sketch: if tab.count(scene()) == 0 { [] } else { drawn(tab) },
    saved: saved(tab),
    focused_fields: tab.count(css("input:focus, select:focus")),
  }
}

// Presses each button that goes when it's pressed, from Saturday to a new week.
fn play_through(hand: Hand, width: Int, height: Int, is_double: Bool) -> List<(Text, State)> {
  tab = open_on(1, :saturday)
  tab.resize(width, height)
  tab.visit("/?week=1&rope=11")
  tab.set_frame_rate(10)

  new_week = role(:button, "New week")

  // The keys come first. The help hands the focus back to the picture, with the pencil ready to
  // pin.
  steps: List<(Str, Text)> = [
    ("", "Dismiss"),
    ("shift+down space shift+left ?", "Back to the washing"),
    ("", new_week),
    ("", "Cancel"),
    ("", "Let go of the rope"),
    ("", "Practise this line"),
    ("", "Let go of the rope"),
    ("", "Try again"),
    ("", css(".editor li:first-child .take-off")),
    ("", css(".editor li:last-child .take-off")),
    ("", "Back to the week"),
    ("", "On to Sunday"),
    ("shift+down space", "Let go of the rope"),
    ("", "Bring the washing in"),
    ("", css("figure.sky-friday button")),
    ("", "Back to the week"),
    ("", "Start a new week"),
    ("shift+down space", "Let go of the rope"),
    ("", new_week),
    ("", "Start"),
  ]

  var states = List<(Text, State)>()
  for (keys, target) in steps {
    if not keys.is_empty() { press_keys(tab, keys) }

    // This one stays, and only opens the question.
    states.push((target, press(tab, target, hand, is_double and target != new_week)))
  }

  tab.close()
  states
}

test "on each button that goes when it's pressed, two presses do just what one does" {
  set_time_limit(300s)
  (hand, width, height) = each(
    (Hand.mouse, 1280, 800),
    (Hand.finger, 390, 800),
    (Hand.finger, 640, 360),
    (Hand.enter, 1280, 800),
    (Hand.space, 1280, 800),
  )
  once = with Random = FakeRandom() { play_through(hand, width, height, false) }
  twice = with Random = FakeRandom() { play_through(hand, width, height, true) }
  for i, state in twice { expect state == once[i] }
}
