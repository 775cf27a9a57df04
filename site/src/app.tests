import test_tabs { css, role, wait }
import ./playing {
  draw, let_go, open_first_week, open_practice, pin, pin_by_keys, place_of, points_of, press_keys,
  scene,
}

with test_tabs

test "the README's first round goes as it says" {
  tab = open_first_week()
  if each("mouse", "keys") == "mouse" {
    pin(tab, 5.0, 2.0)
  } else {
    pin_by_keys(tab, "shift+down shift+down right right")
  }

  let_go(tab)
  expect tab.texts(css(".score")) == ["61 / 100"]
  expect tab.texts(css(".headline"))
    == ["0.71 m too shallow", "1.41 m too far right", "1 of 1 drawn"]
  expect tab.is_enabled("Practise this line") and tab.is_enabled("On to Tuesday")
}

test "a round can be played with the keyboard alone" {
  tab = open_first_week()
  press_keys(tab, "enter")
  expect tab.is_disabled("Let go of the rope") and tab.is_focused(scene())

  press_keys(tab, "shift+left left left shift+down shift+down shift+down up up up space")
  expect points_of(tab, ".sketch") == [(225.0, 350.0), (585.0, 620.0), (1175.0, 350.0)]
  expect tab.texts(css("main [role=status]"))
    == ["3.6 m across, and 2.7 m below the left post. 1 corner pinned."]
  expect tab.is_focused(scene())

  press_keys(tab, "shift+right space ctrl+z enter space ctrl+z enter")
  wait(4s)
  expect tab.texts(css(".score")) == ["100 / 100"]
  tab.press("enter")
  expect tab.texts(css("[aria-current]")) == ["Tue"] and tab.is_focused(scene())
  expect tab.count(css(".cursor")) == 0
}

test "the pencil can't leave the gap between the posts" {
  tab = open_first_week()
  for _ in 0..12 { press_keys(tab, "shift+left shift+down") }
  expect place_of(tab, ".cursor") == (265.0, 1050.0)
}

test "letting go in the middle of a stroke hands in what has been drawn so far" {
  tab = open_first_week()
  tab.point_at(scene(), 300.0, 420.0)
  tab.pointer_down()
  tab.point_at(scene(), 585.0, 621.0)
  sketch = points_of(tab, ".sketch")
  tab.press("enter")
  tab.point_at(scene(), 900.0, 900.0)
  tab.pointer_up()
  wait(4s)
  expect points_of(tab, ".sketch") == sketch and tab.is_enabled("On to Tuesday")
}

test "the help opens and closes without disturbing the sketch" {
  tab = open_first_week()
  draw(tab, [(725.0, 550.0)])
  tab.press("?")
  expect tab.has_text(role(:dialog), "Within 10 cm is spot on.")
  expect tab.has_text(role(:dialog), "dips 10 cm or less below the lower post has no low point")
  expect tab.has_text(role(:dialog), "A smooth curve earns nothing for kinks.")
  expect tab.has_text(role(:dialog), "with no clear low point is marked out of 70")
  expect tab.has_text(role(:dialog), "“Copy link” gives you a link to the line")
  tab.press("ctrl+z")
  tab.click("Back to the washing")
  expect tab.count(role(:dialog)) == 0 and tab.count(css(".pin")) == 1
}

test "clicking about at random breaks nothing" {
  set_time_limit(120s)
  open_first_week().run_random_steps(60)
}

test "clicking about at random in practice breaks nothing" {
  set_time_limit(120s)
  open_practice(:saturday).run_random_steps(60)
}
