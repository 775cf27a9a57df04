import test_tabs { css, role }
import ./copier { Refusing }
import ./playing { copied_link, enter, let_go, open_on, open_practice, peg_on, pin, saved }

with test_tabs

test "the link is the page's address, with the week, the day and the changed line" {
  tab = open_practice(:tuesday)
  peg_on(tab, "Quilt", "3.5")
  tab.click("Copy link")
  (site, query) = (tab.copied() else "").cut('?')
  expect site.starts_with("http") and site.ends_with("/")
  expect query
    == "week=1&practise=tuesday&rope=11&washing=socks-1-1.5_quilt-24-3.5_trousers-3-5.5_sheet-5-8.5"
}

test "the link leaves out whatever else is in the address" {
  tab = open_on(2, :tuesday)
  tab.visit("/?from=chat&week=2#top")
  tab.click("Practise Monday's line")
  link = copied_link(tab)
  expect link.starts_with("/?week=2&practise=monday&rope=") and not link.has('#')
  expect link.split('&').list().size == 4
}

test "a number that's still being typed is in the link" {
  tab = open_practice(:monday)
  tab.type("Weight of the wet overcoat", "18")
  expect copied_link(tab).ends_with("overcoat-18-4.5")
}

test "copying changes nothing but to say so, before or after a drop" {
  set_time_limit(120s)
  tab = open_on(1, :wednesday)
  pin(tab, 5.0, 2.0)
  tab.click("Practise Monday's line")
  enter(tab, "Length of the rope", "11.5")
  pin(tab, 3.6, 2.7)
  is_dropped = each(false, true)
  if is_dropped { let_go(tab) }
  (shown, rope, before) =
    (tab.texts(css("main")), tab.attribute(css(".rope"), "points"), saved(tab))

  expect copied_link(tab) == "/?week=1&practise=monday&rope=11.5&washing=overcoat-9-4.5"
  expect tab.count(css(".toast")) == 1 and tab.has_text(css(".toast"), "The link was copied.")
  expect tab.texts(css("main")) == shown and tab.attribute(css(".rope"), "points") == rope
  expect tab.texts(css(".score")) == if is_dropped { ["86 / 100"] } else { [] }
  expect tab.count(css(".sketch")) == 1 and tab.count(role(:dialog)) == 0
  expect saved(tab) == before and tab.address() == "/?week=1"
}

test "if the browser won't copy, the link is shown to copy by hand" with Copier = Refusing {} {
  tab = open_practice(:monday)
  tab.click("Copy link")
  expect tab.value(css("textarea"))
    .ends_with("/?week=1&practise=monday&rope=11&washing=overcoat-9-4.5")

  expect tab.is_focused(css("textarea")) and tab.count(css(".toast")) == 0
  tab.click("Done")
  expect tab.count(role(:dialog)) == 0 and tab.is_focused("Copy link")
}
