// Touching the picture with more than one finger.
import random
import test_tabs { css }
import ./playing {
  drawn, frame, let_go, open_on, open_practice, pin_by_finger, pixels, place_at, place_of, saved,
  scene,
}

with test_tabs

test "a pinch leaves the sketch as it was, and one finger then draws as usual" {
  tab = open_on(1, :wednesday)
  tab.resize(390, 800)
  pin_by_finger(tab, 4.0, 2.0)
  (sketch, before) = (drawn(tab), saved(tab))
  (x, y) = place_at(tab, each(5.0, 4.0), 2.0)
  pixel = 1.0 / pixels(tab, 1.0)
  tab.finger_down(scene(), x, y)
  tab.finger_down(scene(), x + 30.0 * pixel, y, finger: 2)
  tab.finger_move(scene(), x - 60.0 * pixel, y)
  tab.finger_move(scene(), x + 90.0 * pixel, y, finger: 2)
  for finger in [1, 2] { tab.finger_up(finger: finger) }
  expect drawn(tab) == sketch and saved(tab) == before

  pin_by_finger(tab, 7.0, 1.0)
  expect tab.count(css(".pin")) == 2
  tab.click("Undo")
  tab.reload()
  expect drawn(tab) == sketch
}

test "from a second finger until the last one lifts, nothing is drawn, saved or left to undo" {
  set_time_limit(120s)
  var rng = random.new(each(1..=3))
  tab = if each("week", "practice") == "week" {
    open_on(1, :tuesday)
  } else {
    open_practice(:monday)
  }

  tab.resize(390, 800)
  pin_by_finger(tab, 4.0, 2.0)
  (sketch, before) = (drawn(tab), saved(tab))

  // These are the pin, the sky, the ground and the ruler, where practice has a peg to drag.
  places = [place_at(tab, 4.0, 2.0), (900.0, 450.0), (400.0, 900.0), (580.0, 60.0)]
  pegs = tab.bounding_boxes(css("#scene .tag")).map(box => box.x.round())
  for _ in 0..3 {
    // The first finger may be well into a stroke by the time that the second comes.
    var steps: List<Int> = if rng.below(2) == 0 { [0, 1] } else { [0, 0, 1] }
    for _ in 0..5 { steps.push(rng.below(3)) }
    var is_down = [false; 3], is_pinch = false
    for finger in steps {
      (x, y) = places[rng.below(places.size)]
      (left, top) = (pixels(tab, x) + 5.0 * F64(finger), pixels(tab, y))
      fingers = is_down.count(it => it)
      if not is_down[finger] {
        tab.finger_down(frame(), left, top, finger: finger + 1)
        is_down[finger] = true
        is_pinch = is_pinch or fingers > 0
      } else if fingers > 1 and rng.below(2) == 0 {
        tab.finger_up(finger: finger + 1)
        is_down[finger] = false
      } else {
        tab.finger_move(frame(), left + 40.0, top, finger: finger + 1)
      }

      if is_pinch { expect drawn(tab) == sketch }
    }

    for finger in 0..3 {
      if is_down[finger] { tab.finger_up(finger: finger + 1) }
    }

    expect drawn(tab) == sketch and saved(tab) == before
    expect tab.bounding_boxes(css("#scene .tag")).map(box => box.x.round()) == pegs
  }

  tab.click("Undo")
  expect drawn(tab).is_empty()
}

test "a pinch that has just one finger on the picture draws nothing" {
  tab = open_on(1, :wednesday)
  tab.resize(390, 800)
  on_picture = each(1, 2)
  for finger in [1, 2] {
    if finger == on_picture {
      tab.finger_down(scene(), 700.0, 500.0, finger: finger)
    } else {
      tab.finger_down(css("h2"), 100.0, 5.0, finger: finger)
    }
  }

  tab.finger_move(scene(), 500.0, 800.0, finger: on_picture)
  for finger in [1, 2] { tab.finger_up(finger: finger) }
  expect drawn(tab).is_empty() and tab.is_disabled("Undo")
}

test "a pinch puts back a peg that its first finger has dragged" {
  tab = open_practice(:monday)
  tab.finger_down(frame(), pixels(tab, 580.0), pixels(tab, 60.0))
  tab.finger_move(frame(), pixels(tab, 380.0), pixels(tab, 60.0))
  expect tab.value("Peg of the wet overcoat") == "2.5"
  tab.finger_down(scene(), 900.0, 500.0, finger: 2)
  expect tab.value("Peg of the wet overcoat") == "4.5"
}

test "a rope that the first finger's drag has coiled stays coiled, though its peg goes back" {
  tab = open_practice(:monday)
  tab.resize(390, 800)
  pin_by_finger(tab, 3.6, 2.7)
  let_go(tab)
  expect tab.texts(css(".score")) == ["100 / 100"]

  tab.finger_down(frame(), pixels(tab, 580.0), pixels(tab, 60.0))
  tab.finger_move(frame(), pixels(tab, 480.0), pixels(tab, 60.0))
  expect tab.value("Peg of the wet overcoat") == "3.5"
  tab.finger_down(scene(), 900.0, 500.0, finger: 2)
  for finger in [1, 2] { tab.finger_up(finger: finger) }
  expect tab.value("Peg of the wet overcoat") == "4.5"
  expect place_of(tab, ".garment") == (580.0, 95.0) and tab.count(css(".sketch, .score")) == 0
}
