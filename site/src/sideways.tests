// Playing on a phone that's held sideways.
import test_tabs { BrowserTab, css, wait }
import ./playing { drawn, enter, open_first_week, open_on, open_practice, pin_by_finger, scene }

with test_tabs

fn is_in_sight(tab: BrowserTab, target: Str, width: Int, height: Int) -> Bool {
  tab.bounding_boxes(target).all(box => {
    0.0 <= box.x <= F64(width) - box.width and 0.0 <= box.y <= F64(height) - box.height
  })
}

// Swipes up by 100 px, from this place in the window.
fn swipe_up(tab: BrowserTab, x: F64, y: F64) {
  page = tab.bounding_box(css("body"))
  tab.finger_down(css("body"), x - page.x, y - page.y)
  tab.finger_move(css("body"), x - page.x, y - page.y - 100.0)
  tab.finger_up()
  wait(1s)
}

test "going on to Tuesday leaves its weights and the button in sight, and room to swipe" {
  set_time_limit(120s)
  tab = open_first_week()
  (width, height) = each((640, 360), (568, 320))
  tab.resize(width, height)
  tab.set_frame_rate(10)
  pin_by_finger(tab, 3.6, 2.7)
  tab.tap("Let go of the rope")
  wait(4s)
  tab.tap("On to Tuesday")
  wait(1s)
  expect tab.texts(css(".tag")) == ["1 kg", "3 kg", "5 kg"]
  for target in [scene(), css(".ruler"), css(".tag"), "Let go of the rope"] {
    expect is_in_sight(tab, target, width, height)
  }

  pin_by_finger(tab, 4.7, 2.8)
  picture = tab.bounding_box(scene())
  swipe_up(tab, picture.x + picture.width + 60.0, 200.0)
  expect tab.count(css(".pin")) == 1 and is_in_sight(tab, "Let go of the rope", width, height)
  tab.tap("Let go of the rope")
  wait(4s)
  expect tab.is_enabled("On to Wednesday")
}

test "making the sheet heavier in practice leaves the picture and the button in sight" {
  tab = open_practice(:tuesday)
  tab.resize(844, 390)
  tab.tap("Make the sheet heavier")
  expect tab.value("Weight of the sheet") == "6"
  for target in [scene(), "Let go of the rope"] { expect is_in_sight(tab, target, 844, 390) }
}

test "at any size and however far it's scrolled, the picture and its buttons are in sight" {
  set_time_limit(120s)
  tab = if each("week", "practice") == "week" {
    open_on(1, :friday)
  } else {
    open_practice(:friday)
  }

  (width, height) =
    each((568, 320), (640, 280), (659, 480), (667, 375), (844, 390), (956, 440), (960, 540))
  tab.resize(width, height)
  tab.set_frame_rate(10)
  pin_by_finger(tab, 3.0, 1.6)
  for _ in 0..2 {
    expect not tab.overflows_horizontally(css("html, main"))
    for distance in [-2000.0, 150.0, 2000.0] {
      tab.scroll_by(scene(), 0.0, distance)
      wait(1s)
      for target in [scene(), css("div.buttons")] {
        expect is_in_sight(tab, target, width, height)
        box = tab.bounding_box(target)
        others = tab.bounding_boxes(css("header, hgroup, .ways-out, .outcome, .editor, .notes"))
        expect not others.any(other => other.overlaps(box))
      }
    }

    tab.tap(css(".buttons .primary"))
    wait(4s)
  }
}

test "a swipe in the column scrolls it, and draws nothing" {
  set_time_limit(120s)
  tab = open_practice(:friday)
  (width, height) = each((568, 320), (640, 360), (844, 390))
  tab.resize(width, height)
  pin_by_finger(tab, 3.0, 1.6)
  sketch = drawn(tab)
  picture = tab.bounding_box(scene())
  for gap in [40.0, 200.0] {
    tab.scroll_by(scene(), 0.0, -2000.0)
    wait(1s)
    swipe_up(tab, picture.x + picture.width + gap, 200.0)
    expect drawn(tab) == sketch and tab.bounding_box(css("body")).y < -50.0
  }
}

test "a warning is in sight, and leaves the buttons clear" {
  tab = open_practice(:monday)
  (width, height) = each((568, 320), (844, 390))
  tab.resize(width, height)
  enter(tab, "Peg of the wet overcoat", "2.5")
  enter(tab, "Length of the rope", "12")
  tab.focus("Peg it on")
  expect tab.texts(css(".alert")).size == 1 and is_in_sight(tab, css(".alert"), width, height)

  tab.visit("/?week=1&practise=sunday&rope=11&washing=socks-1-4.5")
  expect is_in_sight(tab, css(".toast"), width, height)
  for target in [scene(), css("div.buttons")] {
    expect not tab.bounding_box(css(".toast")).overlaps(tab.bounding_box(target))
  }
}
