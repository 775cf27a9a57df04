import test_tabs { BrowserTab, css, open_tab, wait }
import ./playing {
  draw, is_at, let_go, open_first_week, open_on, open_played, open_practice, open_verdict, pin,
  place_of, points_of, scene,
}

with test_tabs

fn saved(tab: BrowserTab) -> List<Text?> { ["diary", "drafts"].map(key => tab.stored(:local, key)) }
fn is_practising(tab: BrowserTab) -> Bool { tab.count(css(".practice")) == 1 }

test "Monday can be practised in the middle of Tuesday, which is then just as it was" {
  set_time_limit(120s)
  tab = open_on(1, :tuesday)
  pin(tab, 5.0, 2.0)
  (tuesday, before) = (points_of(tab, ".sketch"), saved(tab))
  expect tab.count(css(".calendar button")) == 1

  tab.click("Practise Monday's line")
  expect tab.texts(css("h2")) == ["Practising Monday's line"]
  expect tab.texts(css(".caption")) == ["9.5 m across", "11 m"]
  expect tab.texts(css(".tag")) == ["9 kg"] and place_of(tab, ".garment") == (580.0, 95.0)
  expect tab.count(css(".sketch")) == 0

  pin(tab, 3.6, 2.7)
  let_go(tab)
  expect tab.texts(css(".score")) == ["100 / 100"]

  if each("button", "reload") == "button" { tab.click("Back to the week") } else { tab.reload() }
  expect tab.texts(css("h2")) == ["A light wash"] and points_of(tab, ".sketch") == tuesday
  expect tab.texts(css(".scored")) == ["Mon 0"] and saved(tab) == before
}

test "practice is offered beside a verdict and not before, and leads back to that verdict" {
  tab = open_first_week()
  pin(tab, 5.0, 2.0)
  expect not tab.is_visible("Practise this line") and tab.count(css(".calendar button")) == 0
  let_go(tab)
  tab.click("Practise this line")
  expect tab.is_focused(css("h2")) and tab.count(css(".sketch, .score")) == 0
  tab.click("Back to the week")
  expect tab.texts(css(".score")) == ["61 / 100"] and tab.is_focused("On to Tuesday")
}

test "a postcard opens practice, and the week's end is as it was" {
  tab = open_played(1, List.filled(6, []) + [[(3.9, 2.16)]], 7, best_total: 150)
  before = saved(tab)
  tab.click(css("figure.sky-friday button"))
  expect tab.texts(css(".tag")) == ["8 kg", "8 kg", "1 kg", "2 kg", "2 kg"]
  pin(tab, 3.0, 1.62)
  let_go(tab)
  expect tab.texts(css(".score")) == ["85 / 100"]
  tab.click("Back to the week")
  expect tab.texts(css(".total, .best")) == ["100 / 700", "Your best is 150."]
  expect saved(tab) == before
}

test "the ground is a gorge" {
  ground = points_of(open_practice(:thursday), ".turf")
  expect [0, 9, 10, 46, 47, 56].map(spot => ground[spot]) == [
    (0.0, 610.0),
    (225.0, 610.0),
    (250.0, 1000.0),
    (1150.0, 1000.0),
    (1175.0, 460.0),
    (1400.0, 460.0),
  ]
}

test "Undo and Clear in practice leave the week's sketch and its Undo steps alone" {
  tab = open_on(1, :tuesday)
  pin(tab, 5.0, 2.0)
  tab.click("Practise Monday's line")
  pin(tab, 3.0, 2.0)
  tab.click("Clear")
  tab.press("ctrl+z")
  expect tab.count(css(".pin")) == 1
  for _ in 0..2 { tab.press("ctrl+z") }
  expect tab.count(css(".pin")) == 0
  tab.click("Back to the week")
  expect tab.count(css(".pin")) == 1 and tab.is_enabled("Undo") and tab.is_focused(scene())
}

test "a stroke that's cut off by opening practice doesn't carry on afterward" {
  tab = open_on(1, :tuesday)
  tab.point_at(scene(), 300.0, 420.0)
  tab.pointer_down()
  tab.point_at(scene(), 585.0, 621.0)
  tab.press_in("Practise Monday's line", "enter")
  tab.pointer_up()
  tab.click("Back to the week")
  tab.point_at(scene(), 900.0, 600.0)
  expect tab.is_visible("Draw how the line will hang")
}

test "a blank sketch gets the line's depth and low point, and no marks" {
  tab = open_practice(:monday)
  let_go(tab)
  expect tab.texts(css(".outcome p")) == [
    "The rope sank 2.71 m below the posts.",
    "Its low point is 3.59 m across from the left post, at the wet overcoat.",
  ]
  expect tab.count(css(".score, .finding, .correction, .sketch")) == 0
  expect is_at(place_of(tab, ".garment"), 584.0, 621.0)
}

test "trying again coils the rope and blanks the sketch, all by the keyboard" {
  tab = open_practice(:monday)
  tab.set_frame_rate(10)
  tab.focus(scene())
  for key in ["shift+down", "space", "enter"] { tab.press(key) }
  wait(4s)
  expect tab.count(css(".score")) == 1 and tab.is_focused("Try again")
  tab.press("enter")
  expect tab.count(css(".score, .sketch")) == 0 and place_of(tab, ".garment").1 == 95.0
  expect tab.is_focused(scene())
}

test "another day's tag starts afresh, even while the rope is falling" {
  tab = open_practice(:tuesday)
  tab.click("Let go of the rope")
  wait(2s)
  tab.click("Practise Monday's line")
  wait(200ms)
  expect tab.texts(css(".tag")) == ["9 kg"] and place_of(tab, ".garment").1 == 95.0
}

test "practice ends when the week changes, and Back doesn't open it again" {
  tab = open_practice(:monday)
  expect is_practising(tab)
  tab.click("New week")
  tab.click("Start")
  expect not is_practising(tab) and tab.count(css(".calendar button")) == 0
  tab.back()
  expect not is_practising(tab) and tab.texts(css("[aria-current]")) == ["Tue"]
}

test "another tab can play on, and neither disturbs the other" {
  tab = open_practice(:monday)
  tab.focus(scene())
  for key in ["shift+down", "space"] { tab.press(key) }
  other = open_tab("/?week=1")
  other.focus(scene())
  for key in ["down", "space"] { other.press(key) }
  let_go(other)
  other.click("On to Wednesday")
  before = saved(other)

  expect tab.count(css(".pin")) == 1
  let_go(tab)
  tab.click("Back to the week")
  expect tab.texts(css("[aria-current]")) == ["Wed"] and saved(tab) == before
}
