import test_tabs { BrowserTab, css }
import ./playing { frame, let_go, open_practice, pin, pixels, place_of }

with test_tabs

fn point_at(tab: BrowserTab, x: F64, y: F64) {
  tab.point_at(frame(), pixels(tab, x), pixels(tab, y))
}

// The ruler's zero is 130 cm from the picture's edge, and Tuesday's trousers are 5.5 m along it.
test "a dragged peg moves by half metres, and stops short of its neighbours" {
  tab = open_practice(:tuesday)
  pin(tab, 4.0, 2.0)
  point_at(tab, 680.0, 160.0)
  tab.pointer_down()
  for (x, peg) in [(700.0, "5.5"), (740.0, "6"), (1250.0, "7"), (20.0, "3"), (590.0, "4.5")] {
    point_at(tab, x, 400.0)
    expect tab.value("Peg of the trousers") == peg
  }

  tab.pointer_up()
  point_at(tab, 620.0, 160.0)
  expect ["socks", "trousers", "sheet"].map(it => tab.value("Peg of the {it}"))
    == ["1.5", "4.5", "8.5"]
  expect tab.count(css(".pin")) == 1
}

test "a finger drags a peg on a phone, and draws nothing" {
  tab = open_practice(:monday)
  tab.resize(390, 720)
  tab.finger_down(frame(), pixels(tab, 590.0), pixels(tab, 130.0))
  for x in [560.0, 480.0, 390.0] { tab.finger_move(frame(), pixels(tab, x), pixels(tab, 170.0)) }
  tab.finger_up()
  expect place_of(tab, ".garment") == (380.0, 95.0) and tab.count(css(".sketch")) == 0
}

test "after a drop, the rope is coiled when a peg moves, and not when it's only pressed" {
  tab = open_practice(:monday)
  pin(tab, 3.6, 2.7)
  let_go(tab)
  point_at(tab, 580.0, 80.0)
  tab.pointer_down()
  point_at(tab, 590.0, 80.0)
  expect tab.count(css(".score")) == 1
  for x in [630.0, 680.0] { point_at(tab, x, 80.0) }
  expect place_of(tab, ".garment") == (680.0, 95.0) and tab.count(css(".score, .sketch")) == 0
}
