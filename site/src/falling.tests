// The rope's fall, which the week and practice each have of their own.
import test_tabs { css, wait }
import ./playing { draw, is_at, open_first_week, open_on, open_practice, pin, place_of }

with test_tabs

test "the verdict waits until the rope has settled" {
  tab = open_first_week()
  draw(tab, [(585.0, 621.0)])
  tab.click("Let go of the rope")
  wait(2s)
  expect tab.count(css(".score, .correction")) == 0
  wait(2s)
  expect tab.texts(css(".score")) == ["100 / 100"]
}

test "with reduced motion, the rope is in place without falling" {
  tab = open_first_week()
  tab.set_reduced_motion(true)
  draw(tab, [(725.0, 550.0)])
  tab.click("Let go of the rope")
  wait(600ms)
  expect is_at(place_of(tab, ".garment"), 584.0, 621.0)
}

test "with reduced motion, practice gives its answer within a second" {
  tab = open_practice(:monday)
  tab.set_reduced_motion(true)
  tab.click("Lengthen the rope")
  tab.click("Let go of the rope")
  wait(1s)
  expect tab.is_visible("The rope sank 3.12 m below the posts.") and tab.is_enabled("Try again")
  expect tab.texts(css(".comparison"))
    == ["0.41 m deeper than Monday's, with the low point 0.35 m further left."]
}

test "the week's rope goes on falling behind practice, and its score waits for it" {
  set_time_limit(120s)
  tab = open_on(1, :tuesday)
  tab.set_frame_rate(10)
  pin(tab, 4.7, 2.8)
  tab.click("Let go of the rope")
  tab.click("Practise Monday's line")
  expect tab.texts(css(".scored")) == ["Mon 0"]
  wait(4s)
  expect tab.texts(css(".scored")) == ["Mon 0", "Tue 85"]
  expect tab.texts(css("h2")) == ["Practising Monday's line"] and tab.count(css(".score")) == 0

  tab.click("Back to the week")
  expect tab.texts(css(".score")) == ["85 / 100"] and tab.is_enabled("On to Wednesday")
  tab.click("Drop it again")
  wait(2s)
  expect tab.count(css(".score")) == 0 and tab.texts(css(".scored")) == ["Mon 0"]
  wait(2s)
  expect tab.texts(css(".score")) == ["85 / 100"]
  expect tab.texts(css(".scored")) == ["Mon 0", "Tue 85"]
}

test "leaving practice while its rope is falling leaves nothing of it behind" {
  tab = open_on(1, :tuesday)
  tab.set_frame_rate(10)
  pin(tab, 4.7, 2.8)
  tab.click("Practise Monday's line")
  coil = tab.attribute(css(".rope"), "points")
  tab.click("Lengthen the rope")
  tab.click("Let go of the rope")
  wait(1s)
  tab.click("Back to the week")
  expect tab.texts(css("h2")) == ["A light wash"] and tab.count(css(".pin")) == 1

  tab.click("Practise Monday's line")
  for _ in 0..2 {
    expect tab.texts(css(".rope-length")) == ["11 m"] and tab.count(css(".comparison")) == 0
    expect tab.attribute(css(".rope"), "points") == coil
    wait(4s)
  }
}

test "another day's tag starts afresh, even while the rope is falling" {
  tab = open_practice(:tuesday)
  tab.click("Let go of the rope")
  wait(2s)
  tab.click("Practise Monday's line")
  wait(200ms)
  expect tab.texts(css(".tag")) == ["9 kg"] and place_of(tab, ".garment").1 == 95.0
}
