// Playing in two tabs at once. test/back_button.mjs has the browser's Back and Forward, which also
// return to a page whose sketch has been changed elsewhere.
import random
import test_tabs { BrowserTab, css, open_tab, wait }
import ./playing {
  draw, drawn, is_at, let_go, open_first_week, open_on, open_practice, pin, pin_by_keys, place_of,
  points_of, saved, scene,
}

with test_tabs

test "a second tab shows the pins that were added in the first, and the other way round" {
  first = open_first_week()
  pin(first, 3.6, 2.7)
  second = open_first_week()
  pin(first, 2.0, 1.6)
  pin(first, 7.0, 1.2)
  expect second.count(css(".pin")) == 3
  pin(second, 5.0, 2.0)
  expect first.count(css(".pin")) == 4
}

// Each tab here is in a browser of its own, and is passed what the last one saved. That way it can
// miss the news, as a tab does that's frozen in the background.
fn switch_tabs(from: BrowserTab, to: BrowserTab, is_heard: Bool) {
  from.hide()
  for key in ["diary", "drafts"] {
    to.store(:local, key, from.stored(:local, key), is_heard: is_heard)
  }

  to.show()
}

type Move = pin_left | pin_right | undo | clear | hand_in

test "whichever tab is come back to, it shows and hands in the sketch that was drawn last" {
  set_time_limit(120s)
  var rng = random.new(each(1..=4))
  weeks = [1, 1, 2]
  tabs = List.filled_by(3, i => open_tab("/?week={weeks[i]}", browser: "browser {i}"))
  for tab in tabs {
    tab.set_frame_rate(2)
    tab.hide()
  }

  var at = 0, last_drawn = [drawn(tabs[0]), drawn(tabs[2])], days_done = [0, 0]
  for _ in 0..16 {
    from = tabs[at]
    at = (at + 1 + rng.below(2)) % 3
    (tab, week) = (tabs[at], weeks[at] - 1)
    switch_tabs(from, tab, rng.below(2) == 0)
    expect drawn(tab) == last_drawn[week] and tab.count(css(".scored")) == days_done[week]

    move = if last_drawn[week].is_empty() { Move.pin_left } else { Move.all[rng.below(5)] }
    match move {
      :pin_left => pin_by_keys(tab, "shift+left down")
      :pin_right => pin_by_keys(tab, "shift+right down")
      :undo => tab.press_in(scene(), "ctrl+z")
      :clear => tab.click("Clear")
      :hand_in => {
        tab.click("Let go of the rope")
        wait(30s)
        expect drawn(tab) == last_drawn[week]
        tab.click(css(".buttons .primary"))
        days_done[week] += 1
      }
    }

    last_drawn[week] = drawn(tab)
  }
}

test "Undo can't take back another tab's drawing, even after practice" {
  first = open_on(1, :tuesday)
  second = open_first_week()
  pin_by_keys(first, "shift+left down")
  is_practising = each(true, false)
  if is_practising { first.click("Practise Monday's line") }
  pin_by_keys(second, "shift+right down")
  if is_practising { first.click("Back to the week") }
  first.press_in(scene(), "ctrl+z")
  expect first.count(css(".pin")) == 2 and second.count(css(".pin")) == 2
}

test "coming back keeps the sketch and its Undo steps if only another week has changed" {
  (tab, other) = (open_first_week(), open_tab("/?week=2"))
  for it in [tab, other] { pin_by_keys(it, "shift+left down") }
  tab.set_storage_full(each(true, false))
  pin_by_keys(tab, "shift+left down")
  tab.hide()
  other.click("Clear")
  tab.show()
  expect tab.count(css(".pin")) == 2
  tab.click("Undo")
  expect tab.count(css(".pin")) == 1
}

test "a half-drawn sketch in one tab gives way to the one that another hands in" {
  (first, second) = (open_first_week(), open_first_week())
  draw(second, [(585.0, 621.0)])
  draw(first, [(585.0, 621.0), (725.0, 550.0)])
  let_go(first)
  expect second.texts(css(".score")) == ["61 / 100"]

  second.click("Drop it again")
  first.click("On to Tuesday")
  wait(200ms)
  expect second.is_disabled("Let go of the rope") and second.count(css(".sketch")) == 0
  expect place_of(second, ".garment.dye-0") == (280.0, 95.0)
}

test "two tabs on different weeks each keep their own" {
  (first, second) = (open_first_week(), open_tab("/?week=2"))
  draw(first, [(725.0, 550.0)])
  draw(second, [(525.0, 450.0)])
  first.click("Let go of the rope")
  let_go(second)
  first.click("On to Tuesday")

  for tab in [first, second] { tab.reload() }
  expect first.texts(css(".scored")) == ["Mon 61"] and first.texts(css("[aria-current]")) == ["Tue"]
  expect is_at(points_of(second, ".sketch")[1], 525.0, 450.0) and second.is_enabled("On to Tuesday")
}

test "a stroke is saved when it's lifted, and a tab that's only clicked doesn't erase it" {
  (first, second) = (open_first_week(), open_first_week())
  draw(first, [(300.0, 400.0), (585.0, 621.0), (900.0, 500.0)])
  sketch = points_of(first, ".sketch")
  draw(second, [(50.0, 500.0)])
  first.reload()
  expect drawn(first) == sketch

  let_go(first)
  first.click("On to Tuesday")
  expect drawn(first).is_empty() and first.stored(:local, "drafts") == `{"all":[]}`
}

test "another tab can play on during practice, and neither disturbs the other" {
  tab = open_practice(:monday)
  pin_by_keys(tab, "shift+down")
  other = open_tab("/?week=1")
  pin_by_keys(other)
  let_go(other)
  other.click("On to Wednesday")
  before = saved(other)

  expect tab.count(css(".pin")) == 1
  let_go(tab)
  tab.click("Back to the week")
  expect tab.texts(css("[aria-current]")) == ["Wed"] and saved(tab) == before
}
