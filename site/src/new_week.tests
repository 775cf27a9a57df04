// Starting a new week, even when chance falls on one that isn't new.
import clock { FakeRandom }
import json
import test_tabs { BrowserTab, css }
import ./playing { draw, let_go, open_first_week, open_on, open_saved, place_of, play_days }
import ./rules/days { Day }
import ./rules/deal { deal }
import ./rules/drafts { Drafts }
import ./rules/examples { with_pins }
import ./rules/point { Point }
import ./rules/week { Diary, SavedSketch, WeekNumber }

with test_tabs

type Start = header_button | summary_button | first_visit

fn one_pin(number: WeekNumber) -> SavedSketch {
  with_pins(deal(number, :monday), [Point { x: 6.0, y: 4.0 }])
}

// Starts a new week from the current one. Every browser draws the same numbers.
fn start_in(
  browser: Str,
  start: Start,
  current: WeekNumber = 1,
  take diary: Diary = Diary {},
  drafts: Drafts = Drafts(),
) -> BrowserTab {
  if start == :summary_button { play_days(edit diary, current, List.filled(7, []), 7) }
  address: Text = if start == :first_visit { "/" } else { "/?week={current}" }
  with Random = FakeRandom() {
    tab = open_saved(json.encode(diary), json.encode(drafts), address, browser)
    match start {
      :header_button => tab.click("New week")
      :summary_button => tab.click("Start a new week")
      :first_visit => {}
    }

    tab
  }
}

fn week_of(tab: BrowserTab) -> WeekNumber {
  number = tab.address().strip_prefix("/?week=")?.to_int() else panic("No week is open.")
  WeekNumber.of(number) else panic("There's no week {number}.")
}

// The week that chance gives when nothing is in its way.
fn drawn_by(start: Start, diary: Diary = Diary {}) -> WeekNumber {
  drawn = week_of(start_in("trial", start, diary: diary))
  expect week_of(start_in("second trial", start, diary: diary)) == drawn
  drawn
}

fn is_blank_monday(tab: BrowserTab) -> Bool {
  tab.texts(css("[aria-current]")) == ["Mon"] and tab.count(css(".scored, .sketch")) == 0
}

test "a new week isn't one that has a sketch, but a link still opens that" {
  start = each(Start.header_button, Start.summary_button)
  var diary = Diary {}
  diary.hand_in(2, :monday, one_pin(2))
  drawn = drawn_by(start, diary: diary)
  diary.hand_in(drawn, :monday, one_pin(drawn))
  tab = start_in("player", start, diary: diary)
  expect week_of(tab) != drawn and is_blank_monday(tab)

  tab.visit("/?week={drawn}")
  expect tab.count(css(".scored")) == 1 and tab.count(css(".sketch")) == 1
}

test "a new week isn't one that has an unfinished sketch" {
  start = each(Start.all)
  drawn = drawn_by(start)
  var drafts = Drafts()
  drafts.keep(drawn, :monday, one_pin(drawn))
  tab = start_in("player", start, drafts: drafts)
  expect week_of(tab) != drawn and is_blank_monday(tab)
}

test "a new week isn't the one that's open" {
  start = each(Start.header_button, Start.summary_button)
  drawn = drawn_by(start)
  tab = start_in("player", start, current: drawn)
  expect week_of(tab) != drawn and is_blank_monday(tab)
}

test "leaving a week that's under way asks first, and Back returns to it" {
  tab = open_first_week()
  draw(tab, [(725.0, 550.0)])
  let_go(tab)
  tab.click("New week")
  tab.click("Cancel")
  expect tab.address() == "/?week=1"

  tab.click("Drop it again")
  tab.click("New week")
  tab.click("Start")
  expect tab.address() != "/?week=1" and tab.is_visible("Draw how the line will hang")
  expect place_of(tab, ".garment").1 == 95.0
  tab.back()
  expect tab.texts(css(".score")) == ["61 / 100"]
}

test "looking through twenty new weeks doesn't lose the one that's under way" {
  set_time_limit(120s)
  tab = open_on(1, :sunday)
  tab.click("New week")
  tab.click("Start")
  for _ in 0..19 { tab.click("New week") }
  tab.visit("/?week=1")
  expect tab.texts(css("[aria-current]")) == ["Sun"] and tab.count(css(".scored")) == 6
}
