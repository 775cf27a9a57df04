import test_tabs { css, wait }
import ./playing { enter, open_on, open_practice, peg_on, pin, place_of, scene }
import ./rules/days { Day }

with test_tabs

test "the ruler, the coil and the labels follow each change" {
  tab = open_practice(:monday)
  coil = tab.attribute(css(".rope"), "points")
  for label in [
    "Lengthen the rope",
    "Move the wet overcoat left",
    "Make the wet overcoat heavier",
  ] {
    tab.click(label)
  }

  expect tab.texts(css(".rope-length")) == ["11.5 m"] and tab.texts(css(".facts dd"))[0] == "11.5 m"
  expect tab.attribute(css(".extent"), "width") == "1150"
  expect tab.attribute(css(".rope"), "points") != coil
  expect place_of(tab, ".garment") == (530.0, 95.0) and tab.texts(css(".tag")) == ["10 kg"]

  for label in [
    "Shorten the rope",
    "Move the wet overcoat right",
    "Make the wet overcoat lighter",
  ] {
    tab.click(label)
  }

  expect tab.attribute(css(".rope"), "points") == coil
  expect place_of(tab, ".garment") == (580.0, 95.0) and tab.texts(css(".tag")) == ["9 kg"]
}

test "a typed number stops at its limit, and the field shows where" {
  (day, field, typed, shown) = each(
    (Day.tuesday, "Peg of the trousers", "0", "3"),
    (Day.tuesday, "Peg of the trousers", "9.5", "7"),
    (Day.tuesday, "Peg of the trousers", "4.4", "4.5"),
    (Day.tuesday, "Length of the rope", "8", "10"),
    (Day.tuesday, "Length of the rope", "12.5", "12"),
    (Day.monday, "Length of the rope", "9.5", "10"),
    (Day.monday, "Weight of the wet overcoat", "0", "1"),
    (Day.monday, "Weight of the wet overcoat", "41", "40"),
    (Day.monday, "Weight of the wet overcoat", "99999999999999999999999", "40"),
    (Day.monday, "Weight of the wet overcoat", "9.2", "9"),
  )
  tab = open_practice(day)
  enter(tab, field, typed)
  expect tab.value(field) == shown
}

test "a button stops at its limit, and keeps the focus" {
  tab = open_practice(:tuesday)
  tab.focus("Move the trousers right")
  for _ in 0..5 { tab.press("enter") }
  expect tab.is_disabled("Move the trousers right") and tab.is_focused("Move the trousers right")
  expect ["socks", "trousers", "sheet"].map(it => tab.value("Peg of the {it}"))
    == ["1.5", "7", "8.5"]
}

test "Monday's overcoat can't be taken off, and Friday takes no sixth garment" {
  tab = open_practice(:friday)
  expect tab.is_visible("The line takes 5 garments at most.") and not tab.is_visible("Peg it on")
  tab.click("Take off the wet overcoat at 3.5 m")
  expect tab.texts(css(".editor li h3")) == ["Wet overcoat", "Socks", "Trousers", "Shirt"]
  expect tab.texts(css("[aria-label='Where to peg it'] option")) == ["at 3 m", "at 3.5 m"]
  tab.click("Practise Monday's line")
  expect tab.is_disabled("Take off the wet overcoat")
}

test "a line with no free place says so" {
  tab = open_practice(:tuesday)
  peg_on(tab, "Shirt", "3.5")
  enter(tab, "Peg of the trousers", "6")
  expect tab.is_visible("There's no free place. Move a peg, or lengthen the rope.")
}

test "a quilt is pegged at its lightest, and listed in its place" {
  tab = open_practice(:tuesday)
  peg_on(tab, "Quilt", "3.5")
  expect tab.texts(css(".editor li h3")) == ["Socks", "Quilt", "Trousers", "Sheet"]
  expect tab.texts(css(".tag")) == ["1 kg", "24 kg", "3 kg", "5 kg"]
}

test "a line that's too low names the garment, and can't be let go until it's mended" {
  tab = open_practice(:monday)
  enter(tab, "Peg of the wet overcoat", "2.5")
  pin(tab, 1.3, 2.13)
  enter(tab, "Length of the rope", "12")
  expect tab.texts(css(".alert")) == ["The wet overcoat would hang too near the ground."]
  expect tab.is_disabled("Let go of the rope")
  tab.press_in(scene(), "enter")
  expect tab.is_visible("Let go of the rope")

  enter(tab, "Length of the rope", "11")
  expect tab.count(css(".alert")) == 0
  tab.set_frame_rate(10)
  if each(true, false) { tab.press_in(scene(), "enter") } else { tab.click("Let go of the rope") }
  wait(4s)
  expect tab.texts(css(".score")) == ["100 / 100"]
}

test "of two overcoats, the one that's too low is named by its peg" {
  tab = open_practice(:monday)
  peg_on(tab, "Wet overcoat", "9.5")
  enter(tab, "Weight of the wet overcoat at 9.5 m", "40")
  expect tab.texts(css(".alert")) == ["The wet overcoat at 9.5 m would hang too near the ground."]
}

test "the rope is named when the washing is clear" {
  tab = open_on(2, :tuesday)
  tab.click("Practise Monday's line")
  enter(tab, "Length of the rope", "12")
  enter(tab, "Peg of the wet overcoat", "10")
  peg_on(tab, "Trousers", "3")
  tab.click("Take off the wet overcoat")
  enter(tab, "Weight of the trousers", "5")
  expect tab.texts(css(".alert")) == ["The rope would hang too near the ground."]
}

test "a change coils the rope and blanks the sketch, whether it's falling or has settled" {
  tab = open_practice(:monday)
  pin(tab, 3.6, 2.7)
  tab.set_frame_rate(10)
  tab.click("Let go of the rope")
  wait(each(2s, 4s))
  tab.click("Make the wet overcoat heavier")
  wait(300ms)
  expect tab.count(css(".score, .sketch")) == 0 and place_of(tab, ".garment") == (580.0, 95.0)
  expect tab.is_enabled("Let go of the rope")
}

test "starting over brings back the day's line, and blanks the sketch" {
  tab = open_practice(:monday)
  pin(tab, 3.6, 2.7)
  peg_on(tab, "Socks", "8")
  tab.click("Lengthen the rope")
  expect tab.count(css(".pin")) == 1
  tab.click("Start over")
  expect tab.count(css(".pin")) == 0 and tab.texts(css(".rope-length, .tag")) == ["11 m", "9 kg"]
}
