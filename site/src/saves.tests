// What's still there on coming back to the page. damage.tests has what can't be read.
import json
import random
import test_tabs { css, open_tab, wait }
import ./playing {
  draw, drawn, is_at, let_go, open_first_week, open_on, open_saved, pin_by_keys, points_of, scene,
}
import ./rules/curve { Curve }
import ./rules/days { Day }
import ./rules/point { Point }
import ./rules/week { Diary }

with test_tabs

test "reloading while the rope falls doesn't give a second try" {
  tab = open_first_week()
  draw(tab, [(725.0, 550.0)])
  tab.click("Let go of the rope")
  wait(2s)
  tab.reload()
  expect tab.texts(css(".score")) == ["61 / 100"]
  expect is_at(points_of(tab, ".sketch")[1], 725.0, 550.0)
}

test "a saved sketch is marked afresh, and the best total stands" {
  // This is a smooth bowl for week 4's Monday, whose posts are 7 m up.
  bowl = List.filled_by(96, i => {
    across = 0.1 * F64(i)
    width = if across < 1.3 { 1.3 } else { 8.2 }
    Point { x: 2.25 + across, y: 4.87 + 2.13 * ((across - 1.3) / width).powi(2) }
  })

  var saved = Diary { best_total: 700 }
  saved.hand_in(4, :monday, Curve { points: bowl })
  tab = open_saved(diary: json.encode(saved), address: "/?week=4")
  expect tab.texts(css(".kinks .headline")) == ["0 of 1 drawn"]
  expect tab.texts(css(".kinks .earned")) == ["0 / 30"]
  expect (tab.stored(:local, "diary") else "").contains(`"best_total":700`)
}

test "the game can be played when nothing can be saved" {
  tab = open_saved(is_full: true)
  draw(tab, [(725.0, 550.0)])
  let_go(tab)
  tab.click("On to Tuesday")
  expect tab.texts(css(".scored")) == ["Mon 61"] and tab.texts(css("[aria-current]")) == ["Tue"]
}

test "an unfinished sketch is still there after a reload, or a look at another week" {
  tab = open_first_week()
  pin_by_keys(tab, "shift+down")
  sketch = points_of(tab, ".sketch")
  if each("reload", "new week") == "reload" {
    tab.reload()
  } else {
    tab.click("New week")
    expect tab.count(css(".sketch")) == 0
    tab.back()
  }

  expect tab.count(css(".pin")) == 1 and points_of(tab, ".sketch") == sketch
}

test "an unfinished sketch is kept on any day" {
  tab = open_on(1, each(Day.all))
  pin_by_keys(tab, "shift+down")
  sketch = points_of(tab, ".sketch")
  tab.reload()
  expect tab.count(css(".pin")) == 1 and points_of(tab, ".sketch") == sketch
}

test "handing in leaves another week's unfinished sketch alone" {
  tab = open_tab("/?week=2")
  pin_by_keys(tab, "shift+down")
  sketch = points_of(tab, ".sketch")

  tab.visit("/?week=1")
  pin_by_keys(tab)
  let_go(tab)
  expect tab.count(css(".scored")) == 1

  tab.visit("/?week=2")
  expect tab.count(css(".pin")) == 1 and points_of(tab, ".sketch") == sketch
}

type Move = pin_left | pin_right | undo | clear | reload | reopen | other_week

test "whatever is drawn in two weeks, each shows its own sketch on coming back" {
  set_time_limit(120s)
  var rng = random.new(each(1..=8))
  var tab = open_first_week(), week = 1, left_as = [drawn(tab), drawn(tab)]
  for _ in 0..15 {
    move = Move.all[rng.below(Move.all.size)]
    match move {
      :pin_left => pin_by_keys(tab, "shift+left down")
      :pin_right => pin_by_keys(tab, "shift+right down")
      :undo => tab.press_in(scene(), "ctrl+z")
      :clear => if tab.is_enabled("Clear") { tab.click("Clear") }
      :reload => tab.reload()
      :reopen => {
        tab.close()
        tab = open_tab("/")
      }
      :other_week => {
        week = 3 - week
        tab.visit("/?week={week}")
      }
    }

    if move is :reload | :reopen | :other_week { expect drawn(tab) == left_as[week - 1] }
    left_as[week - 1] = drawn(tab)
  }
}
