import test_tabs { BrowserTab, css, role, wait }
import ./playing {
  draw, enter, let_go, open_first_week, open_played, open_practice, open_verdict, place_of,
  points_of, press_keys, scene,
}

with test_tabs

test "a round can be played with the keyboard alone" {
  tab = open_first_week()
  press_keys(tab, "enter")
  expect tab.is_disabled("Let go of the rope") and tab.is_focused(scene())

  press_keys(tab, "shift+left left left shift+down shift+down shift+down up up up space")
  expect points_of(tab, ".sketch") == [(225.0, 350.0), (585.0, 620.0), (1175.0, 350.0)]
  expect tab.texts(css("main [role=status]"))
    == ["3.6 m across, and 2.7 m below the left post. 1 corner pinned."]
  expect tab.is_focused(scene())

  press_keys(tab, "shift+right space ctrl+z enter space ctrl+z enter")
  wait(4s)
  expect tab.texts(css(".score")) == ["100 / 100"]
  tab.press("enter")
  expect tab.texts(css("[aria-current]")) == ["Tue"] and tab.is_focused(scene())
  expect tab.count(css(".cursor")) == 0
}

test "the pencil can't leave the gap between the posts" {
  tab = open_first_week()
  for _ in 0..12 { press_keys(tab, "shift+left shift+down") }
  expect place_of(tab, ".cursor") == (265.0, 1050.0)
}

test "letting go in the middle of a stroke hands in what has been drawn so far" {
  tab = open_first_week()
  tab.point_at(scene(), 300.0, 420.0)
  tab.pointer_down()
  tab.point_at(scene(), 585.0, 621.0)
  sketch = points_of(tab, ".sketch")
  tab.press("enter")
  tab.point_at(scene(), 900.0, 900.0)
  tab.pointer_up()
  wait(4s)
  expect points_of(tab, ".sketch") == sketch and tab.is_enabled("On to Tuesday")
}

test "the help opens and closes without disturbing the sketch" {
  tab = open_first_week()
  draw(tab, [(725.0, 550.0)])
  tab.press("?")
  expect tab.has_text(role(:dialog), "Within 10 cm is spot on.")
  expect tab.has_text(role(:dialog), "dips 10 cm or less below the lower post has no low point")
  expect tab.has_text(role(:dialog), "A smooth curve earns nothing for kinks.")
  expect tab.has_text(role(:dialog), "with no clear low point is marked out of 70")
  expect tab.has_text(role(:dialog), "“Copy link” gives you a link to the line")
  tab.press("ctrl+z")
  tab.click("Back to the washing")
  expect tab.count(role(:dialog)) == 0 and tab.count(css(".pin")) == 1
}

test "leaving a week that's under way asks first, and Back returns to it" {
  tab = open_first_week()
  draw(tab, [(725.0, 550.0)])
  let_go(tab)
  tab.click("New week")
  tab.click("Cancel")
  expect tab.address() == "/?week=1"

  tab.click("Drop it again")
  tab.click("New week")
  tab.click("Start")
  expect tab.address() != "/?week=1" and tab.is_visible("Draw how the line will hang")
  expect place_of(tab, ".garment").1 == 95.0
  tab.back()
  expect tab.texts(css(".score")) == ["61 / 100"]
}

test "clicking about at random breaks nothing" {
  set_time_limit(120s)
  open_first_week().run_random_steps(60)
}

test "the picture and the main button are on the screen together, with nothing off the side" {
  tab = open_first_week()
  (width, height) =
    each((320, 640), (390, 720), (768, 1024), (1024, 640), (1280, 720), (1920, 1080))
  tab.resize(width, height)
  draw(tab, [(725.0, 550.0)])
  let_go(tab)
  expect not tab.overflows_horizontally(css("html"))
  for target in [scene(), "On to Tuesday"] {
    box = tab.bounding_box(target)
    expect box.y >= 0.0 and box.y + box.height <= F64(height)
  }
}

test "Friday's long verdict leaves room for both of its buttons" {
  tab = open_verdict(1, :friday, [(3.0, 1.62)])
  (width, height) = each((390, 720), (1024, 640), (1280, 720))
  tab.resize(width, height)
  for target in ["Practise this line", "On to Saturday"] {
    box = tab.bounding_box(target)
    expect box.y >= 0.0 and box.y + box.height <= F64(height)
  }
}

test "practice fits the screen, with the picture in sight of every control" {
  set_time_limit(120s)
  tab = open_practice(:friday)
  (width, height) =
    each((320, 640), (390, 720), (768, 1024), (1024, 640), (1280, 720), (1920, 1080))
  tab.resize(width, height)
  expect not tab.overflows_horizontally(css("html"))
  for control in ["Let go of the rope", "Make the shirt heavier", "Lengthen the rope"] {
    tab.focus(control)
    (picture, button) = (tab.bounding_box(scene()), tab.bounding_box(control))
    for box in [picture, button] {
      expect box.y >= 0.0 and box.y + box.height <= F64(height) + 1.0
    }

    is_beside = button.x >= picture.x + picture.width or button.x + button.width <= picture.x
    expect is_beside or button.y >= picture.y + picture.height
  }
}

test "on a small phone that's held sideways, the picture doesn't cover the controls" {
  tab = open_practice(:monday)
  tab.resize(640, 360)
  tab.focus("Lengthen the rope")
  (picture, button) = (tab.bounding_box(scene()), tab.bounding_box("Lengthen the rope"))
  expect picture.x + picture.width <= button.x and 0.0 <= button.y <= 360.0 - button.height
}

test "a control stays under the finger when its change takes away the verdict" {
  set_time_limit(120s)
  tab = open_practice(:friday)
  (width, height) = each((320, 640), (390, 720), (568, 320), (844, 390), (1024, 640), (1280, 720))
  tab.resize(width, height)
  tab.click("Lengthen the rope")
  if each(true, false) { draw(tab, [(625.0, 650.0)]) }
  let_go(tab)
  tab.focus("Make the socks heavier")
  before = tab.bounding_box("Make the socks heavier")
  tab.click("Make the socks heavier")
  expect tab.count(css(".comparison")) == 0
  expect tab.bounding_box("Make the socks heavier").y.is_near(before.y, 4.0)
}

test "clicking about at random in practice breaks nothing" {
  set_time_limit(120s)
  open_practice(:saturday).run_random_steps(60)
}

// Whether each is wholly on the screen, and below the one before.
fn are_in_sight(tab: BrowserTab, targets: [Text], height: Int) -> Bool {
  var top = 0.0
  for target in targets {
    box = tab.bounding_box(target)
    if box.y < top { return false }
    top = box.y + box.height
  }

  top <= F64(height)
}

// Scrolls a control to just above the foot of the screen, as a thumb would.
fn scroll_down_to(tab: BrowserTab, control: Str, height: Int) {
  tab.scroll_by(scene(), 0.0, tab.bounding_box(control).y - F64(height - 80))
  wait(1s)
}

test "on an upright phone, one try follows another with no scrolling" {
  set_time_limit(120s)
  tab = open_played(1, List.filled(7, []), 7)
  tab.click(css("figure.sky-friday button"))
  (width, height) = each((390, 800), (320, 640), (375, 553), (768, 1024))
  tab.resize(width, height)
  tab.set_frame_rate(10)
  heavier = "Make the shirt heavier"
  scroll_down_to(tab, heavier, height)
  place = tab.bounding_box(heavier).y

  for step in [heavier, "Let go of the rope", heavier, "Let go of the rope", "Try again"] {
    main_button = css(".buttons .primary")
    expect are_in_sight(tab, [scene(), main_button, heavier], height)
    tab.click(step)
    expect are_in_sight(tab, [scene(), main_button, heavier], height)
    wait(4s)
    expect tab.bounding_box(heavier).y.is_near(place, 4.0)
    expect tab.count(css(".comparison")) == if step == "Let go of the rope" { 1 } else { 0 }
  }

  expect tab.value("Weight of the shirt") == "4"
}

test "on an upright phone, a warning about the ground is in sight and moves no control" {
  set_time_limit(120s)
  tab = open_practice(:monday)
  (width, height) = each((390, 800), (320, 640), (375, 553))
  tab.resize(width, height)
  enter(tab, "Peg of the wet overcoat", "2.5")
  longer = "Lengthen the rope"
  scroll_down_to(tab, longer, height - 120)
  place = tab.bounding_box(longer).y
  for _ in 0..2 { tab.click(longer) }
  expect tab.texts(css(".alert")) == ["The wet overcoat would hang too near the ground."]
  expect are_in_sight(tab, [css(".alert"), "Let go of the rope", longer], height)
  expect tab.bounding_box(longer).y == place
}
