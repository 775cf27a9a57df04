import test_tabs { BrowserTab, css, role }
import ./copier { Refusing }
import ./playing {
  draw, is_at, let_go, messages, open_first_week, open_on, open_played, open_weeks_end, points_of,
}
import ./rules/days { Day }
import ./rules/deal { deal }

with test_tabs

// Monday's sketch is too shallow and too far right, which earns 61. The rest pin every peg.
fn play_first_week() -> BrowserTab {
  tab = open_first_week()
  draw(tab, [(725.0, 550.0)])
  let_go(tab)
  for day in Day.all[1..] {
    tab.click("On to {day.label}")
    round = deal(1, day)
    for garment in round.line.garments {
      peg = round.peg_of(garment)
      draw(tab, [(100.0 * peg.x, 1050.0 - 100.0 * peg.y)])
    }

    let_go(tab)
  }

  tab.click("Bring the washing in")
  tab
}

test "a whole week is added up, shared, and followed by another" {
  set_time_limit(120s)
  tab = play_first_week()
  expect tab.texts(css(".total")) == ["661 / 700"]
  expect tab.texts(css(".best")) == ["That's your best week so far."]
  expect tab.texts(css(".earned")) == ["262 / 280", "189 / 210", "210 / 210"]
  expect tab.texts(css(".detail")) == [
    "Too shallow on 1 day, and never too deep.",
    "Too far right on 1 day, and never too far left.",
    "No stray corners.",
  ]
  expect tab.texts(css("figcaption"))
    == Day.all.map(it => "{it.label} {if it == :monday { 61 } else { 100 }}")

  tab.click("Copy result and link")
  [heading, scores, link] = (tab.copied() else "").lines() else panic("Nothing was copied.")
  expect heading == "How the Washing Hangs, week 1: 661 / 700"
  expect scores == "61 · 100 · 100 · 100 · 100 · 100 · 100"
  expect link.starts_with("http") and link.ends_with("/?week=1")
  expect messages(tab) == ["Copied. The link gives a friend the same seven lines."]

  tab.click("Start a new week")
  expect tab.texts(css("[aria-current]")) == ["Mon"] and tab.count(css(".scored")) == 0
  expect tab.is_disabled("Let go of the rope")
  tab.back()
  expect tab.texts(css(".total")) == ["661 / 700"]
}

test "if the browser won't copy the result, the page says so" with Copier = Refusing {} {
  tab = open_weeks_end()
  tab.click("Copy result and link")
  expect messages(tab)
    == ["This browser wouldn't copy it, but this page's address gives the same week."]
  expect tab.count(role(:dialog)) == 0 and tab.copied() is none
}

test "a better week replaces the best total, and a worse one doesn't" {
  best = each(600, 5)
  tab = open_on(1, :sunday, best_total: best)
  draw(tab, [(625.0, 726.0)])
  let_go(tab)
  tab.click("Bring the washing in")
  total = tab.texts(css("figcaption strong")).sum(it => it.to_int() else panic("It isn't a score."))
  expect tab.texts(css(".total")) == ["{total} / 700"]
  expect (tab.stored(:local, "diary") else "").contains(`"best_total":` + "{max(best, total)}")
  expect tab.is_visible("Your best is 600.") == (best == 600)

  // Six straight lines missed by 2.71, 2.83, 2.91, 2.34, 1.62 and 2.32 m, and Sunday's was right.
  expect tab.texts(css(".depth .headline")) == ["2.10 m out on average"]
  expect tab.texts(css(".kinks .headline")) == ["1 of 12 drawn"]

  // They have no low points, and Sunday's missed by 0.07 m.
  expect tab.texts(css(".low-point .headline")) == ["0.07 m out on average"]
  expect points_of(tab, ".sky-monday .sketch") == [(225.0, 350.0), (1175.0, 350.0)]
  expect is_at(points_of(tab, ".sky-monday .rope")[18], 584.0, 621.0)
}

test "days with no low point are counted, and left out of the average" {
  tab = open_weeks_end()
  expect tab.texts(css(".total")) == ["100 / 700"]
  expect tab.texts(css(".low-point p"))
    == ["30 / 210", "0.03 m out on average", "No low point on 6 days."]
}

test "days with no low point are neither too far left nor too far right" {
  // Monday's misses by 1.41 m and Tuesday's by 0.98 m. A hump's ends are far from Wednesday's.
  tab = open_played(1, [[(5.0, 2.0)], [(3.7, 2.0)], [(4.0, -1.0)], [], [], [], [(3.9, 2.16)]], 7)
  expect tab.texts(css(".low-point p")) == [
    "55 / 210",
    "0.81 m out on average",
    "Too far left on 1 day, and too far right on 1. No low point on 4 days.",
  ]
}

test "a week with no low point at all has no average" {
  tab = open_played(1, List.filled(7, []), 7)
  expect tab.texts(css(".low-point p"))
    == ["0 / 210", "No low point drawn", "No low point on 7 days."]
}

expect describe(Habit { average_miss: 5, under: 0, over: 0 }, "shallow", "deep")
  == "Spot on every day."

expect describe(Habit { average_miss: 50, under: 4, over: 2 }, "shallow", "deep")
  == "Too shallow on 4 days, and too deep on 2."
