import test_tabs { BrowserTab, css, wait }
import ./playing {
  enter, is_at, let_go, open_first_week, open_on, open_practice, open_weeks_end, peg_on, pin,
  pin_by_keys, place_of, points_of, saved, scene,
}

with test_tabs

fn is_practising(tab: BrowserTab) -> Bool { tab.count(css(".practice")) == 1 }

test "Monday can be practised in the middle of Tuesday, which is then just as it was" {
  set_time_limit(120s)
  tab = open_on(1, :tuesday)
  pin(tab, 5.0, 2.0)
  (tuesday, before) = (points_of(tab, ".sketch"), saved(tab))
  expect tab.count(css(".calendar button")) == 1

  tab.click("Practise Monday's line")
  expect tab.texts(css("h2")) == ["Practising Monday's line"]
  expect tab.texts(css(".caption")) == ["9.5 m across", "11 m"]
  expect tab.texts(css(".tag")) == ["9 kg"] and place_of(tab, ".garment") == (580.0, 95.0)
  expect tab.count(css(".sketch")) == 0

  pin(tab, 3.6, 2.7)
  let_go(tab)
  expect tab.texts(css(".score")) == ["100 / 100"]
  expect tab.count(css(".faint-rope, .comparison")) == 0

  if each("button", "reload") == "button" { tab.click("Back to the week") } else { tab.reload() }
  expect tab.texts(css("h2")) == ["A light wash"] and points_of(tab, ".sketch") == tuesday
  expect tab.texts(css(".scored")) == ["Mon 0"] and saved(tab) == before
}

test "practice is offered beside a verdict and not before, and leads back to that verdict" {
  tab = open_first_week()
  pin(tab, 5.0, 2.0)
  expect not tab.is_visible("Practise this line") and tab.count(css(".calendar button")) == 0
  let_go(tab)
  tab.click("Practise this line")
  expect tab.is_focused(css("h2")) and tab.count(css(".sketch, .score")) == 0
  tab.click("Back to the week")
  expect tab.texts(css(".score")) == ["61 / 100"] and tab.is_focused("On to Tuesday")
}

test "a postcard opens practice, and the week's end is as it was" {
  tab = open_weeks_end(best_total: 150)
  before = saved(tab)
  tab.click(css("figure.sky-friday button"))
  expect tab.texts(css(".tag")) == ["8 kg", "8 kg", "1 kg", "2 kg", "2 kg"]
  pin(tab, 3.0, 1.62)
  let_go(tab)
  expect tab.texts(css(".score")) == ["85 / 100"]
  tab.click("Back to the week")
  expect tab.texts(css(".total, .best")) == ["100 / 700", "Your best is 150."]
  expect saved(tab) == before
}

test "the ground is a gorge" {
  ground = points_of(open_practice(:thursday), ".turf")
  expect [0, 9, 10, 46, 47, 56].map(spot => ground[spot]) == [
    (0.0, 610.0),
    (225.0, 610.0),
    (250.0, 1000.0),
    (1150.0, 1000.0),
    (1175.0, 460.0),
    (1400.0, 460.0),
  ]
}

test "Undo and Clear in practice leave the week's sketch and its Undo steps alone" {
  tab = open_on(1, :tuesday)
  pin(tab, 5.0, 2.0)
  tab.click("Practise Monday's line")
  pin(tab, 3.0, 2.0)
  tab.click("Clear")
  tab.press("ctrl+z")
  expect tab.count(css(".pin")) == 1
  for _ in 0..2 { tab.press("ctrl+z") }
  expect tab.count(css(".pin")) == 0
  tab.click("Back to the week")
  expect tab.count(css(".pin")) == 1 and tab.is_enabled("Undo")
}

test "a second Enter on the way back doesn't hand in the week's unfinished sketch" {
  tab = open_on(1, :tuesday)
  pin(tab, 5.0, 2.0)
  before = saved(tab)
  tab.click("Practise Monday's line")
  tab.press_in("Back to the week", "enter")
  tab.press("enter")
  expect saved(tab) == before and tab.is_focused(css("h2"))
}

test "a stroke that's cut off by opening practice doesn't carry on afterward" {
  tab = open_on(1, :tuesday)
  tab.point_at(scene(), 300.0, 420.0)
  tab.pointer_down()
  tab.point_at(scene(), 585.0, 621.0)
  tab.press_in("Practise Monday's line", "enter")
  tab.pointer_up()
  tab.click("Back to the week")
  tab.point_at(scene(), 900.0, 600.0)
  expect tab.is_visible("Draw how the line will hang")
}

test "a blank sketch gets the line's depth and low point, and no marks" {
  tab = open_practice(:monday)
  let_go(tab)
  expect tab.texts(css(".outcome p")) == [
    "The rope sank 2.71 m below the posts.",
    "Its low point is 3.59 m across from the left post, at the wet overcoat.",
  ]
  expect tab.count(css(".score, .finding, .correction, .sketch")) == 0
  expect is_at(place_of(tab, ".garment"), 584.0, 621.0)
}

test "dropping it again keeps the sketch and its marks" {
  tab = open_practice(:monday)
  pin(tab, 5.0, 2.0)
  let_go(tab)
  tab.click("Drop it again")
  wait(500ms)
  expect place_of(tab, ".garment").1 == 95.0 and tab.is_disabled("Try again")
  wait(4s)
  expect tab.texts(css(".score")) == ["61 / 100"]
}

test "trying again coils the rope and blanks the sketch, all by the keyboard" {
  tab = open_practice(:monday)
  tab.set_frame_rate(10)
  pin_by_keys(tab, "shift+down")
  tab.press("enter")
  wait(4s)
  expect tab.count(css(".score")) == 1 and tab.is_focused("Try again")
  tab.press("enter")
  expect tab.count(css(".score, .sketch")) == 0 and place_of(tab, ".garment").1 == 95.0
  expect tab.is_focused(scene())
}

test "practice ends when the week changes, and Back doesn't open it again" {
  tab = open_practice(:monday)
  expect is_practising(tab)
  tab.click("New week")
  tab.click("Start")
  expect not is_practising(tab) and tab.count(css(".calendar button")) == 0
  tab.back()
  expect not is_practising(tab) and tab.texts(css("[aria-current]")) == ["Tue"]
}

test "a heavier coat changes nothing, and more rope is compared with Monday's" {
  set_time_limit(120s)
  tab = open_practice(:monday)
  pin(tab, 3.6, 2.7)
  enter(tab, "Weight of the wet overcoat", "18")
  expect tab.count(css(".faint-rope")) == 0
  let_go(tab)
  expect tab.texts(css(".score")) == ["100 / 100"]
  expect tab.texts(css(".comparison"))
    == ["As deep as Monday's, with the low point in the same place."]

  tab.click("Start over")
  tab.click("Lengthen the rope")
  pin(tab, 3.6, 2.7)
  let_go(tab)
  expect tab.texts(css(".earned")) == ["30 / 40", "26 / 30", "30 / 30"]
  expect tab.texts(css(".outcome p")) == [
    "86 / 100",
    "That would dry nicely.",
    "0.41 m deeper than Monday's, with the low point 0.35 m further left.",
    "Monday's, shown faintly, sank 2.71 m, with its low point 3.59 m across.",
  ]
  expect tab.has_text(css(".notes"), "sank 3.12 m") and tab.has_text(css(".notes"), "3.24 m across")
  expect is_at(points_of(tab, ".faint-rope")[18], 584.0, 621.0)
  expect is_at(points_of(tab, ".rope")[18], 549.0, 662.0)
}

test "a blank sketch's line is compared too" {
  tab = open_practice(:tuesday)
  peg_on(tab, "Quilt", "3.5")
  let_go(tab)
  expect tab.texts(css(".outcome p")) == [
    "The rope sank 2.76 m below the posts.",
    "Its low point is 2.15 m across from the left post, at the quilt.",
    "0.07 m shallower than Tuesday's, with the low point 2.53 m further left.",
    "Tuesday's, shown faintly, sank 2.83 m, with its low point 4.68 m across.",
  ]
  expect tab.count(css(".score, .finding")) == 0 and tab.count(css(".faint-rope")) == 1
}

test "a line with no clear low point is given none, and is marked out of 70" {
  set_time_limit(120s)
  tab = open_practice(:monday)
  peg_on(tab, "Wet overcoat", "6.5")
  enter(tab, "Weight of the wet overcoat at 6.5 m", "9")
  let_go(tab)
  expect tab.texts(css(".outcome p")) == [
    "The rope sank 2.49 m below the posts.",
    "This line has no clear low point.",
    "0.22 m shallower than Monday's.",
    "Monday's, shown faintly, sank 2.71 m.",
  ]

  tab.click("Try again")
  for across in [3.75, 5.75] { pin(tab, across, 2.49) }
  let_go(tab)
  expect tab.texts(css(".result p")) == ["70 / 70", "Not a thread out of place."]
  expect tab.is_visible("This line has no clear low point.") and tab.count(css(".low-point")) == 0

  // Both of the depth's guides start at the far post, and so point to no place.
  for guide in 1..=2 {
    expect points_of(tab, ".depth .guide:nth-child({guide})")[0].0 == 1175.0
  }

  tab.click("Try again")
  pin(tab, 3.75, 2.49)
  let_go(tab)
  expect tab.texts(css(".score")) == ["55 / 70"]
  expect tab.has_text(css(".kinks .detail"), "Missing: the wet overcoat at 6.5 m (")
}

test "a line that never dips sinks 0.00 m, and its 70 of 70 leaves the week's totals alone" {
  tab = open_weeks_end(best_total: 150)
  before = saved(tab)
  tab.click(css("figure.sky-friday button"))
  for name in ["shirt", "trousers", "socks", "wet overcoat at 3.5 m"] {
    tab.click("Take off the {name}")
  }

  enter(tab, "Peg of the wet overcoat", "8")
  enter(tab, "Length of the rope", "10")
  pin(tab, 7.96, -0.72)
  let_go(tab)
  expect tab.texts(css(".score")) == ["70 / 70"]
  expect tab.is_visible("This line has no clear low point.")
  expect tab.texts(css(".depth .detail"))
    == ["The rope sank 0.00 m below the lower post. You drew 0.00 m."]

  tab.click("Back to the week")
  expect tab.texts(css(".total, .best")) == ["100 / 700", "Your best is 150."]
  expect saved(tab) == before
}
