// Opening the page when some of what was saved can't be read.
import test_tabs { BrowserTab, css, open_blank_tab }
import ./playing { open_first_week, scene }

with test_tabs

const warning = "Some of what was saved couldn't be read, and was left out."

// It earns 100 on Monday of week 1.
const curve = `{"points":[{"x":2.25,"y":7},{"x":5.85,"y":4.29},{"x":11.75,"y":7}]}`

const one_bad_week = `{"weeks":[{"number":2,"days_done":5},{"number":1,"sketches":[`
  + curve
  + `],"days_done":1}],"best_total":612}`

fn open_saved(diary: Str? = none, drafts: Str? = none, address: Str = "/?week=1") -> BrowserTab {
  tab = open_blank_tab()
  tab.store(:local, "diary", diary)
  tab.store(:local, "drafts", drafts)
  tab.visit(address)
  tab
}

fn warnings(tab: BrowserTab) -> Int { tab.texts(css(".toast")).count(it => it.contains(warning)) }

test "one bad week costs only itself, and the page says so once" {
  tab = open_saved(diary: one_bad_week, address: each("/?week=1", "/"))
  expect tab.texts(css("[aria-current]")) == ["Tue"] and tab.texts(css(".scored")) == ["Mon 100"]
  expect warnings(tab) == 1

  tab.reload()
  expect tab.texts(css(".scored")) == ["Mon 100"] and warnings(tab) == 0
  tab.visit("/?week=2")
  expect tab.texts(css("[aria-current]")) == ["Mon"] and tab.count(css(".scored")) == 0
  expect (tab.stored(:local, "diary") else "").contains(`"best_total":612`)
}

test "what isn't a diary at all is started afresh, and the page says so once" {
  tab = open_saved(diary: "not a diary")
  expect tab.texts(css("[aria-current]")) == ["Mon"] and warnings(tab) == 1
  tab.reload()
  expect warnings(tab) == 0
}

test "one bad unfinished sketch costs only itself" {
  drafts = `{"all":[{"number":1,"day":0,"curve":` + curve + `},{"number":2,"day":0,"curve":7}]}`
  tab = open_saved(drafts: drafts)
  expect tab.count(css(".pin")) == 1 and warnings(tab) == 1
  tab.reload()
  expect tab.count(css(".pin")) == 1 and warnings(tab) == 0
}

test "a first visit gets no warning, and nor does a return to what the page saved" {
  tab = open_first_week()
  expect warnings(tab) == 0
  for key in ["down", "space"] { tab.press_in(scene(), key) }
  tab.reload()
  expect tab.count(css(".pin")) == 1 and warnings(tab) == 0
}
