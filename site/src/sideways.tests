// Playing on a phone that's held sideways.
import test_tabs { BrowserTab, css, wait }
import ./playing { open_first_week, open_practice, pin_by_finger, scene }

with test_tabs

fn is_in_sight(tab: BrowserTab, target: Str, width: Int, height: Int) -> Bool {
  tab.bounding_boxes(target).all(box => {
    0.0 <= box.x <= F64(width) - box.width and 0.0 <= box.y <= F64(height) - box.height
  })
}

// Swipes up by 100 px, from this place in the window.
fn swipe_up(tab: BrowserTab, x: F64, y: F64) {
  page = tab.bounding_box(css("body"))
  tab.finger_down(css("body"), x - page.x, y - page.y)
  tab.finger_move(css("body"), x - page.x, y - page.y - 100.0)
  tab.finger_up()
  wait(1s)
}

test "going on to Tuesday leaves its weights and the button in sight, and room to swipe" {
  set_time_limit(120s)
  tab = open_first_week()
  (width, height) = each((640, 360), (568, 320))
  tab.resize(width, height)
  tab.set_frame_rate(10)
  pin_by_finger(tab, 3.6, 2.7)
  tab.tap("Let go of the rope")
  wait(4s)
  tab.tap("On to Tuesday")
  wait(1s)
  expect tab.texts(css(".tag")) == ["1 kg", "3 kg", "5 kg"]
  for target in [scene(), css(".ruler"), css(".tag"), "Let go of the rope"] {
    expect is_in_sight(tab, target, width, height)
  }

  pin_by_finger(tab, 4.7, 2.8)
  picture = tab.bounding_box(scene())
  swipe_up(tab, picture.x + picture.width + 60.0, 200.0)
  expect tab.count(css(".pin")) == 1 and is_in_sight(tab, "Let go of the rope", width, height)
  tab.tap("Let go of the rope")
  wait(4s)
  expect tab.is_enabled("On to Wednesday")
}

test "making the sheet heavier in practice leaves the picture and the button in sight" {
  tab = open_practice(:tuesday)
  tab.resize(844, 390)
  tab.tap("Make the sheet heavier")
  expect tab.value("Weight of the sheet") == "6"
  for target in [scene(), "Let go of the rope"] { expect is_in_sight(tab, target, 844, 390) }
}
