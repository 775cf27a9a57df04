// What's on the screen, and what it covers, in windows of each shape.
import test_tabs { BrowserTab, css, wait }
import ./playing {
  draw, drawn, enter, let_go, open_first_week, open_on, open_played, open_practice, open_saved,
  open_verdict, pin_by_finger, scene, swipe,
}

with test_tabs

// Whether all that each target matches is wholly on the screen. Each has to match something.
fn are_in_sight(tab: BrowserTab, targets: [Text], width: Int, height: Int) -> Bool {
  targets.all(target => {
    boxes = tab.bounding_boxes(target)
    not boxes.is_empty() and boxes.all(box => {
      0.0 <= box.x <= F64(width) - box.width and 0.0 <= box.y <= F64(height) - box.height
    })
  })
}

// Whether each is below the one before.
fn are_stacked(tab: BrowserTab, targets: [Text]) -> Bool {
  boxes = targets.map(target => tab.bounding_box(target))
  for i in 1..boxes.size {
    if boxes[i].y < boxes[i - 1].y + boxes[i - 1].height { return false }
  }

  true
}

// Scrolls a control to just above the foot of the screen, as a thumb would.
fn scroll_down_to(tab: BrowserTab, control: Str, height: Int) {
  tab.scroll_by(scene(), 0.0, tab.bounding_box(control).y - F64(height - 80))
  wait(1s)
}

// Swipes up by 100 px, from this place in the window.
fn swipe_up(tab: BrowserTab, x: F64, y: F64) {
  swipe(tab, (x, y), (x, y - 100.0))
  wait(1s)
}

// In any window.

test "the picture and the main button are on the screen together, with nothing off the side" {
  tab = open_first_week()
  (width, height) =
    each((320, 640), (390, 720), (768, 1024), (1024, 640), (1280, 720), (1920, 1080))
  tab.resize(width, height)
  draw(tab, [(725.0, 550.0)])
  let_go(tab)
  expect not tab.overflows_horizontally(css("html"))
  expect are_in_sight(tab, [scene(), "On to Tuesday"], width, height)
}

test "Friday's long verdict leaves room for both of its buttons" {
  tab = open_verdict(1, :friday, [(3.0, 1.62)])
  (width, height) = each((390, 720), (1024, 640), (1280, 720))
  tab.resize(width, height)
  expect are_in_sight(tab, ["Practise this line", "On to Saturday"], width, height)
}

test "practice fits the screen, with the picture in sight of every control" {
  set_time_limit(120s)
  tab = open_practice(:friday)
  (width, height) =
    each((320, 640), (390, 720), (768, 1024), (1024, 640), (1280, 720), (1920, 1080))
  tab.resize(width, height)
  expect not tab.overflows_horizontally(css("html"))
  for control in ["Let go of the rope", "Make the shirt heavier", "Lengthen the rope"] {
    tab.focus(control)
    (picture, button) = (tab.bounding_box(scene()), tab.bounding_box(control))
    expect are_in_sight(tab, [scene(), control], width, height)
    is_beside = button.x >= picture.x + picture.width or button.x + button.width <= picture.x
    expect is_beside or button.y >= picture.y + picture.height
  }
}

test "a control stays under the finger when its change takes away the verdict" {
  set_time_limit(120s)
  tab = open_practice(:friday)
  (width, height) = each((320, 640), (390, 720), (568, 320), (844, 390), (1024, 640), (1280, 720))
  tab.resize(width, height)
  tab.click("Lengthen the rope")
  if each(true, false) { draw(tab, [(625.0, 650.0)]) }
  let_go(tab)
  tab.focus("Make the socks heavier")
  before = tab.bounding_box("Make the socks heavier")
  tab.click("Make the socks heavier")
  expect tab.count(css(".comparison")) == 0
  expect tab.bounding_box("Make the socks heavier").y.is_near(before.y, 4.0)
}

test "a warning about what was saved waits to be read, and doesn't cover the main button" {
  tab = open_saved(diary: "not a diary")
  (width, height) = each((320, 640), (1280, 720), (1280, 800))
  tab.resize(width, height)
  wait(1m)
  (toast, button) = (tab.bounding_box(css(".toast")), tab.bounding_box("Let go of the rope"))
  expect toast.x + toast.width <= button.x or toast.y >= button.y + button.height
  expect are_in_sight(tab, [css(".toast")], width, height)
}

// On an upright phone.

test "on an upright phone, one try follows another with no scrolling" {
  set_time_limit(120s)
  tab = open_played(1, List.filled(7, []), 7)
  tab.click(css("figure.sky-friday button"))
  (width, height) = each((390, 800), (320, 640), (375, 553), (768, 1024))
  tab.resize(width, height)
  tab.set_frame_rate(10)
  heavier = "Make the shirt heavier"
  scroll_down_to(tab, heavier, height)
  place = tab.bounding_box(heavier).y

  column: List<Text> = [scene(), css(".buttons .primary"), heavier]
  for step in [heavier, "Let go of the rope", heavier, "Let go of the rope", "Try again"] {
    expect are_in_sight(tab, column, width, height) and are_stacked(tab, column)
    tab.click(step)
    expect are_in_sight(tab, column, width, height) and are_stacked(tab, column)
    wait(4s)
    expect tab.bounding_box(heavier).y.is_near(place, 4.0)
    expect tab.count(css(".comparison")) == if step == "Let go of the rope" { 1 } else { 0 }
  }

  expect tab.value("Weight of the shirt") == "4"
}

test "on an upright phone, a warning about the ground is in sight and moves no control" {
  set_time_limit(120s)
  tab = open_practice(:monday)
  (width, height) = each((390, 800), (320, 640), (375, 553))
  tab.resize(width, height)
  enter(tab, "Peg of the wet overcoat", "2.5")
  longer = "Lengthen the rope"
  scroll_down_to(tab, longer, height - 120)
  place = tab.bounding_box(longer).y
  for _ in 0..2 { tab.click(longer) }
  expect tab.texts(css(".alert")) == ["The wet overcoat would hang too near the ground."]
  column: List<Text> = [css(".alert"), "Let go of the rope", longer]
  expect are_in_sight(tab, column, width, height) and are_stacked(tab, column)
  expect tab.bounding_box(longer).y == place
}

// On a phone that's held sideways.

test "on a small phone that's held sideways, the picture doesn't cover the controls" {
  tab = open_practice(:monday)
  tab.resize(640, 360)
  tab.focus("Lengthen the rope")
  (picture, button) = (tab.bounding_box(scene()), tab.bounding_box("Lengthen the rope"))
  expect picture.x + picture.width <= button.x
  expect are_in_sight(tab, ["Lengthen the rope"], 640, 360)
}

test "going on to Tuesday leaves its weights and the button in sight, and room to swipe" {
  set_time_limit(120s)
  tab = open_first_week()
  (width, height) = each((640, 360), (568, 320))
  tab.resize(width, height)
  tab.set_frame_rate(10)
  pin_by_finger(tab, 3.6, 2.7)
  tab.tap("Let go of the rope")
  wait(4s)
  tab.tap("On to Tuesday")
  wait(1s)
  expect tab.texts(css(".tag")) == ["1 kg", "3 kg", "5 kg"]
  expect are_in_sight(
    tab,
    [scene(), css(".ruler"), css(".tag"), "Let go of the rope"],
    width,
    height,
  )

  pin_by_finger(tab, 4.7, 2.8)
  picture = tab.bounding_box(scene())
  swipe_up(tab, picture.x + picture.width + 60.0, 200.0)
  expect tab.count(css(".pin")) == 1 and are_in_sight(tab, ["Let go of the rope"], width, height)
  tab.tap("Let go of the rope")
  wait(4s)
  expect tab.is_enabled("On to Wednesday")
}

test "making the sheet heavier in practice leaves the picture and the button in sight" {
  tab = open_practice(:tuesday)
  tab.resize(844, 390)
  tab.tap("Make the sheet heavier")
  expect tab.value("Weight of the sheet") == "6"
  expect are_in_sight(tab, [scene(), "Let go of the rope"], 844, 390)
}

test "at any size and however far it's scrolled, the picture and its buttons are in sight" {
  set_time_limit(120s)
  tab = if each("week", "practice") == "week" {
    open_on(1, :friday)
  } else {
    open_practice(:friday)
  }

  (width, height) =
    each((568, 320), (640, 280), (659, 480), (667, 375), (844, 390), (956, 440), (960, 540))
  tab.resize(width, height)
  tab.set_frame_rate(10)
  pin_by_finger(tab, 3.0, 1.6)
  for _ in 0..2 {
    expect not tab.overflows_horizontally(css("html, main"))
    for distance in [-2000.0, 150.0, 2000.0] {
      tab.scroll_by(scene(), 0.0, distance)
      wait(1s)
      for target in [scene(), css(".buttons")] {
        expect are_in_sight(tab, [target], width, height)
        box = tab.bounding_box(target)
        others = tab.bounding_boxes(css("header, hgroup, .ways-out, .outcome, .editor, .notes"))
        expect not others.any(other => other.overlaps(box))
      }
    }

    tab.tap(css(".buttons .primary"))
    wait(4s)
  }
}

test "a swipe in the column scrolls it, and draws nothing" {
  set_time_limit(120s)
  tab = open_practice(:friday)
  (width, height) = each((568, 320), (640, 360), (844, 390))
  tab.resize(width, height)
  pin_by_finger(tab, 3.0, 1.6)
  sketch = drawn(tab)
  picture = tab.bounding_box(scene())
  for gap in [40.0, 200.0] {
    tab.scroll_by(scene(), 0.0, -2000.0)
    wait(1s)
    swipe_up(tab, picture.x + picture.width + gap, 200.0)
    expect drawn(tab) == sketch and tab.bounding_box(css("body")).y < -50.0
  }
}

test "a warning is in sight, and leaves the buttons clear" {
  tab = open_practice(:monday)
  (width, height) = each((568, 320), (844, 390))
  tab.resize(width, height)
  enter(tab, "Peg of the wet overcoat", "2.5")
  enter(tab, "Length of the rope", "12")
  tab.focus("Peg it on")
  expect tab.texts(css(".alert")).size == 1 and are_in_sight(tab, [css(".alert")], width, height)

  tab.visit("/?week=1&practise=sunday&rope=11&washing=socks-1-4.5")
  expect are_in_sight(tab, [css(".toast")], width, height)
  for target in [scene(), css(".buttons")] {
    expect not tab.bounding_box(css(".toast")).overlaps(tab.bounding_box(target))
  }
}

test "turning the phone sideways keeps the sketch and its Undo steps" {
  tab = open_on(1, :tuesday)
  tab.resize(390, 800)
  pin_by_finger(tab, 4.7, 2.8)
  first_pin = drawn(tab)
  pin_by_finger(tab, 7.2, 1.9)
  tab.resize(800, 390)
  expect tab.count(css(".pin")) == 2
  expect are_in_sight(tab, [scene(), "Let go of the rope"], 800, 390)

  tab.tap("Undo")
  expect drawn(tab) == first_pin
  let_go(tab)
  expect tab.texts(css(".score")) == ["85 / 100"]
}
