// What a player does, and what they see, for the page tests. Places are in the picture's
// centimetres, measured from its top left corner.
import json
import test_tabs { BrowserTab, css, open_blank_tab, open_tab, wait }
import ./rules/days { Day }
import ./rules/deal { deal }
import ./rules/examples { pinned_at }
import ./rules/week { Diary, WeekNumber }

// Monday has 11 m of rope between posts at (225, 350) and (1175, 350), with a 9 kg overcoat 4.5 m
// along it. If the rope weighed nothing, its legs of 4.5 m and 6.5 m would meet 3.59 m from the
// left post and 2.71 m down, at (584, 621).
pub fn open_first_week() -> BrowserTab { open_tab("/?week=1") }

// Opens a week in which a straight line was handed in on each of the days before this one.
pub fn open_on(number: WeekNumber, today: Day, best_total: Int = 0) -> BrowserTab {
  open_played(number, List.filled(Int(today), []), Int(today), best_total: best_total)
}

// Opens the page in a browser that has these texts saved, and no others.
pub fn open_saved(
  diary: Str? = none,
  drafts: Str? = none,
  address: Str = "/?week=1",
  browser: Str = "tab",
  is_full: Bool = false,
) -> BrowserTab {
  tab = open_blank_tab(browser: browser)
  tab.store(:local, "diary", diary)
  tab.store(:local, "drafts", drafts)
  if is_full { tab.set_storage_full(true) }
  tab.visit(address)
  tab
}

// Hands in a sketch for each list of pins, from Monday on. They're in metres across from the left
// post and down from the lower one, and needn't fall on whole pixels.
pub fn play_days(edit diary: Diary, number: WeekNumber, days: [List<(F64, F64)>], days_done: Int) {
  for i, pins in days {
    day = Day.all[i]
    diary.hand_in(number, day, pinned_at(deal(number, day), pins))
    if i < days_done { diary.go_on_from(number, day, 0) }
  }
}

// Opens a week that has been played as `play_days` says.
pub fn open_played(
  number: WeekNumber,
  days: [List<(F64, F64)>],
  days_done: Int,
  best_total: Int = 0,
) -> BrowserTab {
  var diary = Diary { best_total }
  play_days(edit diary, number, days, days_done)
  open_saved(diary: json.encode(diary), address: "/?week={number}")
}

// Opens the end of week 1, in which Sunday earned 100 and six straight lines earned nothing.
pub fn open_weeks_end(best_total: Int = 0) -> BrowserTab {
  open_played(1, List.filled(6, []) + [[(3.9, 2.16)]], 7, best_total: best_total)
}

// Opens the verdict on a sketch that has these pins.
pub fn open_verdict(number: WeekNumber, day: Day, pins: List<(F64, F64)>) -> BrowserTab {
  open_played(number, List.filled(Int(day), []) + [pins], Int(day))
}

pub fn scene() -> Text { css("#scene") }

// The grips are in the picture's frame, which is pointed at in pixels and not in centimetres.
pub fn frame() -> Text { css(".frame") }

pub fn pixels(tab: BrowserTab, centimetres: F64) -> F64 {
  centimetres * tab.bounding_box(frame()).width / 1400.0
}

// With one place, this is a click.
pub fn draw(tab: BrowserTab, places: [(F64, F64)]) {
  tab.point_at(scene(), places[0].0, places[0].1)
  tab.pointer_down()
  for (x, y) in places[1..] { tab.point_at(scene(), x, y) }
  tab.pointer_up()
}

pub fn let_go(tab: BrowserTab) {
  tab.set_frame_rate(10)
  tab.click("Let go of the rope")
  wait(4s)
}

// Reads back the points of the polyline that has this selector.
pub fn points_of(tab: BrowserTab, selector: Str) -> List<(F64, F64)> {
  text = tab.attribute(css(selector), "points") else panic("{selector} has no points.")
  text.split(' ').list().map(pair => pair_of(pair, ','))
}

// The points of the sketch, of which a blank one has none.
pub fn drawn(tab: BrowserTab) -> List<(F64, F64)> {
  if tab.count(css(".sketch")) == 0 { [] } else { points_of(tab, ".sketch") }
}

// Reads back where an element has been moved to.
pub fn place_of(tab: BrowserTab, selector: Str) -> (F64, F64) {
  text = tab.attribute(css(selector), "transform") else panic("{selector} has no transform.")
  pair_of(text.replace("translate(", "").replace(")", ""), ' ')
}

fn pair_of(text: Str, separator: u8) -> (F64, F64) {
  [x, y] =
    text.split(separator).list().filter_map(it => it.to_float()) else panic("Not a pair: {text}")
  (x, y)
}

// A pointer lands on a whole pixel, which is up to 2 cm from where it was aimed.
pub fn is_at(place: (F64, F64), x: F64, y: F64) -> Bool {
  place.0.is_near(x, 2.0) and place.1.is_near(y, 2.0)
}

// Opens practice on a day of week 1, which has been played up to the day after.
pub fn open_practice(day: Day) -> BrowserTab {
  tab = open_on(1, Day.all[Int(day) + 1])
  tab.click("Practise {day.label}'s line")
  tab
}

// The place that's this many metres across from the left post, and down from the lower one.
pub fn place_at(tab: BrowserTab, across: F64, down: F64) -> (F64, F64) {
  (left, right) = (place_of(tab, "#scene .west"), tab.attribute(css("#scene .east"), "transform"))
  right_y = pair_of((right else "").replace("translate(", "").cut(')').0, ' ').1
  (left.0 + 100.0 * across, max(left.1, right_y) + 100.0 * down)
}

pub fn pin(tab: BrowserTab, across: F64, down: F64) { draw(tab, [place_at(tab, across, down)]) }

pub fn pin_by_finger(tab: BrowserTab, across: F64, down: F64) {
  (x, y) = place_at(tab, across, down)
  tab.finger_down(scene(), x, y)
  tab.finger_up()
}

// Gives the picture the focus, and then presses each of these keys.
pub fn press_keys(tab: BrowserTab, keys: Str) {
  tab.focus(scene())
  for key in keys.words() { tab.press(key) }
}

// Moves the pencil by these arrow keys, and pins a corner there.
pub fn pin_by_keys(tab: BrowserTab, arrows: Str = "down") { press_keys(tab, "{arrows} space") }

// Puts a finger on a place in the window, whatever is there.
pub fn touch_window(tab: BrowserTab, x: F64, y: F64, finger: Int = 1) {
  page = tab.bounding_box(css("html"))
  tab.finger_down(css("html"), x - page.x, y - page.y, finger: finger)
}

// Swipes from one place in the window to another.
pub fn swipe(tab: BrowserTab, from: (F64, F64), to: (F64, F64)) {
  page = tab.bounding_box(css("html"))
  touch_window(tab, from.0, from.1)
  tab.finger_move(css("html"), to.0 - page.x, to.1 - page.y)
  tab.finger_up()
}

pub fn enter(tab: BrowserTab, field: Str, text: Str) {
  tab.type(field, text)
  tab.press_in(field, "enter")
}

pub fn peg_on(tab: BrowserTab, kind: Str, metres: Str) {
  tab.type("Kind of garment", kind)
  tab.type("Where to peg it", "at {metres} m")
  tab.click("Peg it on")
}

pub fn saved(tab: BrowserTab) -> List<Text?> {
  ["diary", "drafts"].map(key => tab.stored(:local, key))
}

// Copies the link, and gives it without the site's name.
pub fn copied_link(tab: BrowserTab) -> Text {
  tab.click("Copy link")
  link = tab.copied() else panic("Nothing was copied.")
  "/?{link.cut('?').1 else panic("{link} has no query.")}"
}

// The × is the button that dismisses one.
pub fn messages(tab: BrowserTab) -> List<Text> {
  tab.texts(css(".toast")).map(it => it.replace(" ×", ""))
}
