import test_tabs { BrowserTab, css }
import ./playing { draw, let_go, open_first_week }
import ./rules/days { Day }
import ./rules/deal { deal }

with test_tabs

// Monday's sketch is too shallow and too far right, which earns 61. The rest pin every peg.
fn play_first_week() -> BrowserTab {
  tab = open_first_week()
  draw(tab, [(725.0, 550.0)])
  let_go(tab)
  for day in Day.all[1..] {
    tab.click("On to {day.label}")
    round = deal(1, day)
    for garment in round.line.garments {
      peg = round.peg_of(garment)
      draw(tab, [(100.0 * peg.x, 1050.0 - 100.0 * peg.y)])
    }

    let_go(tab)
  }

  tab.click("Bring the washing in")
  tab
}

test "a whole week is added up, shared, and followed by another" {
  set_time_limit(120s)
  tab = play_first_week()
  expect tab.texts(css(".total")) == ["661 / 700"]
  expect tab.texts(css(".best")) == ["That's your best week so far."]
  expect tab.texts(css(".earned")) == ["262 / 280", "189 / 210", "210 / 210"]
  expect tab.texts(css(".detail")) == [
    "Too shallow on 1 day, and never too deep.",
    "Too far right on 1 day, and never too far left.",
    "No stray corners.",
  ]
  expect tab.texts(css("figcaption"))
    == Day.all.map(it => "{it.label} {if it == :monday { 61 } else { 100 }}")

  tab.click("Copy result and link")
  [heading, scores, link] = (tab.copied() else "").lines() else panic("Nothing was copied.")
  expect heading == "How the Washing Hangs, week 1: 661 / 700"
  expect scores == "61 · 100 · 100 · 100 · 100 · 100 · 100"
  expect link.starts_with("http") and link.ends_with("/?week=1")

  tab.click("Start a new week")
  expect tab.texts(css("[aria-current]")) == ["Mon"] and tab.count(css(".scored")) == 0
  expect tab.is_disabled("Let go of the rope")
  tab.back()
  expect tab.texts(css(".total")) == ["661 / 700"]
}

expect describe(Habit { average_miss: 5, under: 0, over: 0 }, "shallow", "deep")
  == "Spot on every day."

expect describe(Habit { average_miss: 50, under: 4, over: 2 }, "shallow", "deep")
  == "Too shallow on 4 days, and too deep on 2."
