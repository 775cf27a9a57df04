// Coming back to a page whose sketch has been changed elsewhere. test/back_button.mjs has the
// browser's Back and Forward.
import random
import test_tabs { BrowserTab, css, open_tab, wait }
import ./playing { drawn, open_first_week, open_on, pin, pin_by_keys, scene }

with test_tabs

test "a second tab shows the pins that were added in the first, and the other way round" {
  first = open_first_week()
  pin(first, 3.6, 2.7)
  second = open_first_week()
  pin(first, 2.0, 1.6)
  pin(first, 7.0, 1.2)
  expect second.count(css(".pin")) == 3
  pin(second, 5.0, 2.0)
  expect first.count(css(".pin")) == 4
}

// Each tab here is in a browser of its own, and is passed what the last one saved. That way it can
// miss the news, as a tab does that's frozen in the background.
fn switch_tabs(from: BrowserTab, to: BrowserTab, is_heard: Bool) {
  from.hide()
  for key in ["diary", "drafts"] {
    to.store(:local, key, from.stored(:local, key), is_heard: is_heard)
  }

  to.show()
}

type Move = pin_left | pin_right | undo | clear | hand_in

test "whichever tab is come back to, it shows and hands in the sketch that was drawn last" {
  set_time_limit(120s)
  var rng = random.new(each(1..=4))
  weeks = [1, 1, 2]
  tabs = List.filled_by(3, i => open_tab("/?week={weeks[i]}", browser: "browser {i}"))
  for tab in tabs {
    tab.set_frame_rate(2)
    tab.hide()
  }

  var at = 0, last_drawn = [drawn(tabs[0]), drawn(tabs[2])], days_done = [0, 0]
  for _ in 0..16 {
    from = tabs[at]
    at = (at + 1 + rng.below(2)) % 3
    (tab, week) = (tabs[at], weeks[at] - 1)
    switch_tabs(from, tab, rng.below(2) == 0)
    expect drawn(tab) == last_drawn[week] and tab.count(css(".scored")) == days_done[week]

    move = if last_drawn[week].is_empty() { Move.pin_left } else { Move.all[rng.below(5)] }
    match move {
      :pin_left => pin_by_keys(tab, "shift+left down")
      :pin_right => pin_by_keys(tab, "shift+right down")
      :undo => tab.press_in(scene(), "ctrl+z")
      :clear => tab.click("Clear")
      :hand_in => {
        tab.click("Let go of the rope")
        wait(30s)
        expect drawn(tab) == last_drawn[week]
        tab.click(css(".buttons .primary"))
        days_done[week] += 1
      }
    }

    last_drawn[week] = drawn(tab)
  }
}

test "Undo can't take back another tab's drawing, even after practice" {
  first = open_on(1, :tuesday)
  second = open_first_week()
  pin_by_keys(first, "shift+left down")
  is_practising = each(true, false)
  if is_practising { first.click("Practise Monday's line") }
  pin_by_keys(second, "shift+right down")
  if is_practising { first.click("Back to the week") }
  first.press_in(scene(), "ctrl+z")
  expect first.count(css(".pin")) == 2 and second.count(css(".pin")) == 2
}

test "coming back keeps the sketch and its Undo steps if only another week has changed" {
  (tab, other) = (open_first_week(), open_tab("/?week=2"))
  for it in [tab, other] { pin_by_keys(it, "shift+left down") }
  tab.set_storage_full(each(true, false))
  pin_by_keys(tab, "shift+left down")
  tab.hide()
  other.click("Clear")
  tab.show()
  expect tab.count(css(".pin")) == 2
  tab.click("Undo")
  expect tab.count(css(".pin")) == 1
}
