import json
import random
import test_tabs { css, open_tab, wait }
import ./playing { draw, drawn, is_at, let_go, open_first_week, open_on, open_saved, pin_by_keys, place_of, points_of, scene }
import ./rules/curve { Curve }
import ./rules/days { Day }
import ./rules/point { Point }
import ./rules/week { Diary }

with test_tabs

test "the next day starts with a clean pad and its own washing" {
  tab = open_first_week()
  draw(tab, [(725.0, 550.0)])
  tab.click("Let go of the rope")
  expect tab.is_disabled("On to Tuesday") and tab.count(css(".scored")) == 0
  wait(4s)
  expect tab.texts(css(".scored")) == ["Mon 61"] and tab.is_focused("On to Tuesday")

  tab.double_click("On to Tuesday")
  expect tab.texts(css("[aria-current]")) == ["Tue"]
  expect tab.is_disabled("Undo") and tab.count(css(".sketch")) == 0
  expect tab.texts(css(".basket li"))
    == ["Socks at 1.5 m 1 kg", "Trousers at 5.5 m 3 kg", "Sheet at 8.5 m 5 kg"]
  expect tab.texts(css(".tag")) == ["1 kg", "3 kg", "5 kg"]
}

test "reloading while the rope falls doesn't give a second try" {
  tab = open_first_week()
  draw(tab, [(725.0, 550.0)])
  tab.click("Let go of the rope")
  wait(2s)
  tab.reload()
  expect tab.texts(css(".score")) == ["61 / 100"]
  expect is_at(points_of(tab, ".sketch")[1], 725.0, 550.0)
}

test "with no week in the address, or a bad one, the page carries on with the latest" {
  tab = open_tab("/?week=42")
  tab.visit(each("/", "/?week=0", "/?week=socks", "/?week=100000"))
  expect tab.address() == "/?week=42"
}

test "a first visit picks a week, and stays with it" {
  tab = open_tab("/")
  address = tab.address()
  expect address.starts_with("/?week=")
  tab.visit("/")
  expect tab.address() == address
}

test "a half-drawn sketch in one tab gives way to the one that another hands in" {
  (first, second) = (open_first_week(), open_first_week())
  draw(second, [(585.0, 621.0)])
  draw(first, [(585.0, 621.0), (725.0, 550.0)])
  let_go(first)
  expect second.texts(css(".score")) == ["61 / 100"]

  second.click("Drop it again")
  first.click("On to Tuesday")
  wait(200ms)
  expect second.is_disabled("Let go of the rope") and second.count(css(".sketch")) == 0
  expect place_of(second, ".garment.dye-0") == (280.0, 95.0)
}

test "two tabs on different weeks each keep their own" {
  (first, second) = (open_first_week(), open_tab("/?week=2"))
  draw(first, [(725.0, 550.0)])
  draw(second, [(525.0, 450.0)])
  first.click("Let go of the rope")
  let_go(second)
  first.click("On to Tuesday")

  for tab in [first, second] { tab.reload() }
  expect first.texts(css(".scored")) == ["Mon 61"] and first.texts(css("[aria-current]")) == ["Tue"]
  expect is_at(points_of(second, ".sketch")[1], 525.0, 450.0) and second.is_enabled("On to Tuesday")
}

test "looking through twenty new weeks doesn't lose the one that's under way" {
  set_time_limit(120s)
  tab = open_on(1, :sunday)
  tab.click("New week")
  tab.click("Start")
  for _ in 0..19 { tab.click("New week") }
  tab.visit("/?week=1")
  expect tab.texts(css("[aria-current]")) == ["Sun"] and tab.count(css(".scored")) == 6
}

test "an unfinished sketch is still there after a reload, or a look at another week" {
  tab = open_first_week()
  pin_by_keys(tab, "shift+down")
  sketch = points_of(tab, ".sketch")
  if each("reload", "new week") == "reload" {
    tab.reload()
  } else {
    tab.click("New week")
    expect tab.count(css(".sketch")) == 0
    tab.back()
  }

  expect tab.count(css(".pin")) == 1 and points_of(tab, ".sketch") == sketch
}

test "an unfinished sketch is kept on any day" {
  tab = open_on(1, each(Day.all))
  pin_by_keys(tab, "shift+down")
  sketch = points_of(tab, ".sketch")
  tab.reload()
  expect tab.count(css(".pin")) == 1 and points_of(tab, ".sketch") == sketch
}

test "handing in leaves another week's unfinished sketch alone" {
  tab = open_tab("/?week=2")
  pin_by_keys(tab, "shift+down")
  sketch = points_of(tab, ".sketch")

  tab.visit("/?week=1")
  pin_by_keys(tab)
  let_go(tab)
  expect tab.count(css(".scored")) == 1

  tab.visit("/?week=2")
  expect tab.count(css(".pin")) == 1 and points_of(tab, ".sketch") == sketch
}

type Move = pin_left | pin_right | undo | clear | reload | reopen | other_week

test "whatever is drawn in two weeks, each shows its own sketch on coming back" {
  set_time_limit(120s)
  var rng = random.new(each(1..=8))
  var tab = open_first_week(), week = 1, left_as = [drawn(tab), drawn(tab)]
  for _ in 0..15 {
    move = Move.all[rng.below(Move.all.size)]
    match move {
      :pin_left => pin_by_keys(tab, "shift+left down")
      :pin_right => pin_by_keys(tab, "shift+right down")
      :undo => tab.press_in(scene(), "ctrl+z")
      :clear => if tab.is_enabled("Clear") { tab.click("Clear") }
      :reload => tab.reload()
      :reopen => {
        tab.close()
        tab = open_tab("/")
      }
      :other_week => {
        week = 3 - week
        tab.visit("/?week={week}")
      }
    }

    if move is :reload | :reopen | :other_week { expect drawn(tab) == left_as[week - 1] }
    left_as[week - 1] = drawn(tab)
  }
}

test "a stroke is saved when it's lifted, and a tab that's only clicked doesn't erase it" {
  (first, second) = (open_first_week(), open_first_week())
  draw(first, [(300.0, 400.0), (585.0, 621.0), (900.0, 500.0)])
  sketch = points_of(first, ".sketch")
  draw(second, [(50.0, 500.0)])
  first.reload()
  expect drawn(first) == sketch

  let_go(first)
  first.click("On to Tuesday")
  expect drawn(first).is_empty() and first.stored(:local, "drafts") == `{"all":[]}`
}

test "the game can be played when nothing can be saved" {
  tab = open_saved(is_full: true)
  draw(tab, [(725.0, 550.0)])
  let_go(tab)
  tab.click("On to Tuesday")
  expect tab.texts(css(".scored")) == ["Mon 61"] and tab.texts(css("[aria-current]")) == ["Tue"]
}

test "a saved sketch is marked afresh, and the best total stands" {
  // This is a smooth bowl for week 4's Monday, whose posts are 7 m up.
  bowl = List.filled_by(96, i => {
    across = 0.1 * F64(i)
    width = if across < 1.3 { 1.3 } else { 8.2 }
    Point { x: 2.25 + across, y: 4.87 + 2.13 * ((across - 1.3) / width).powi(2) }
  })

  var saved = Diary { best_total: 700 }
  saved.hand_in(4, :monday, Curve { points: bowl })
  tab = open_saved(diary: json.encode(saved), address: "/?week=4")
  expect tab.texts(css(".kinks .headline")) == ["0 of 1 drawn"]
  expect tab.texts(css(".kinks .earned")) == ["0 / 30"]
  expect (tab.stored(:local, "diary") else "").contains(`"best_total":700`)
}

test "a diary that can't be read is started afresh" {
  tab = open_saved(diary: `{"weeks":[{"number":1,"days_done":5}]}`)
  expect tab.texts(css("[aria-current]")) == ["Mon"]
}
