// Opening the page when some of what was saved can't be read.
import json
import test_tabs { BrowserTab, css }
import ./playing { messages, open_first_week, open_saved, pin_by_keys }

with test_tabs

const warning = "Some of what was saved couldn't be read, and was left out."

// It earns 100 on Monday of week 1.
const curve = `{"points":[{"x":2.25,"y":7},{"x":5.85,"y":4.29},{"x":11.75,"y":7}]}`

const one_bad_week = `{"weeks":[{"number":2,"days_done":5},{"number":1,"sketches":[`
  + curve
  + `],"days_done":1}],"best_total":612}`

fn warnings(tab: BrowserTab) -> Int { messages(tab).count(it => it == warning) }

test "one bad week costs only itself, and the page says so once" {
  tab = open_saved(diary: one_bad_week, address: each("/?week=1", "/"))
  expect tab.texts(css("[aria-current]")) == ["Tue"] and tab.texts(css(".scored")) == ["Mon 100"]
  expect warnings(tab) == 1

  tab.reload()
  expect tab.texts(css(".scored")) == ["Mon 100"] and warnings(tab) == 0
  tab.visit("/?week=2")
  expect tab.texts(css("[aria-current]")) == ["Mon"] and tab.count(css(".scored")) == 0
  expect (tab.stored(:local, "diary") else "").contains(`"best_total":612`)
  expect tab.stored(:local, "diary.unread") == one_bad_week
}

test "a diary with nothing that can be read is started afresh, and the page says so once" {
  tab = open_saved(diary: each("not a diary", `{"weeks":[{"number":1,"days_done":5}]}`))
  expect tab.texts(css("[aria-current]")) == ["Mon"] and warnings(tab) == 1
  tab.reload()
  expect warnings(tab) == 0
}

test "one bad unfinished sketch costs only itself" {
  drafts = `{"all":[{"number":1,"day":0,"curve":` + curve + `},{"number":2,"day":0,"curve":7}]}`
  tab = open_saved(drafts: drafts)
  expect tab.count(css(".pin")) == 1 and warnings(tab) == 1
  tab.reload()
  expect tab.count(css(".pin")) == 1 and warnings(tab) == 0
}

test "a first visit gets no warning, and nor does a return to what the page saved" {
  tab = open_first_week()
  expect warnings(tab) == 0
  pin_by_keys(tab)
  tab.reload()
  expect tab.count(css(".pin")) == 1 and warnings(tab) == 0
}

type Flaw = bad_number | bad_day | off_the_picture | one_point | huge | repeated_name | null | deep

// There's one for each week or unfinished sketch, which is sound if this is none.
type Flaws = List<Flaw?> where it.size <= 5

// In the template, N stands for the week's number, D for a day and C for a curve.
fn entry(template: Str, number: Int, flaw: Flaw?) -> Text {
  damaged: Text = match flaw {
    none => template
    some(:bad_number) => template.replace("N", "0")
    some(:bad_day) => template.replace("D", `"Tuesday"`)
    some(:off_the_picture) => template.replace("C", curve.replace("4.29", "-1"))
    some(:one_point) => template.replace("C", `{"points":[{"x":2,"y":7}]}`)
    some(:huge) => template.replace("C", curve.replace("4.29", "1e999"))
    some(:repeated_name) => template.replace("N", `N,"number":77`)
    some(:null) => "null"
    some(:deep) => "[".repeat(200) + "]".repeat(200)
  }

  damaged.replace("N", "{number}").replace("D", "1").replace("C", curve)
}

// The weeks' numbers count down, so that sorting them would show.
fn entries(template: Str, flaws: [Flaw?]) -> List<Text> {
  List.filled_by(flaws.size, i => entry(template, 20 - i, flaws[i]))
}

fn sound(entries: [Text], flaws: [Flaw?]) -> List<Text> {
  List.filled_by(flaws.size, i => i).filter(i => flaws[i] is none).map(i => entries[i])
}

fn diary_of(weeks: [Text], best_total: Str) -> Text {
  `{"weeks":[` + weeks.join(",") + `],"best_total":` + best_total + "}"
}

fn drafts_of(drafts: [Text]) -> Text { `{"all":[` + drafts.join(",") + "]}" }

fn has_stored(tab: BrowserTab, key: Str, expected: Str) -> Bool {
  json.equals(tab.stored(:local, key) else "", expected)
}

test "whatever is damaged, just that is left out, and there's one warning if anything was" (
  week_flaws: Flaws,
  draft_flaws: Flaws,
  is_total_bad: Bool,
) {
  set_time_limit(120s)
  weeks = entries(`{"number":N,"sketches":[C],"days_done":D}`, week_flaws)
  drafts = entries(`{"number":N,"day":D,"curve":C}`, draft_flaws)
  diary = diary_of(weeks, if is_total_bad { `"lots"` } else { "612" })
  tab = open_saved(diary: diary, drafts: drafts_of(drafts))
  is_damaged = is_total_bad or (week_flaws + draft_flaws).any(it => it is not none)
  expect warnings(tab) == if is_damaged { 1 } else { 0 }

  tab.reload()
  expect warnings(tab) == 0
  kept = sound(weeks, week_flaws) + [`{"number":1,"sketches":[],"days_done":0}`]
  expect has_stored(tab, "diary", diary_of(kept, if is_total_bad { "0" } else { "612" }))
  expect has_stored(tab, "drafts", drafts_of(sound(drafts, draft_flaws)))
}

test "a list that isn't one costs nothing else that was saved" {
  bad = each(`7`, `"weeks"`, `{}`)
  tab = open_saved(diary: `{"weeks":` + bad + `,"best_total":612}`, drafts: `{"all":` + bad + "}")
  expect warnings(tab) == 1
  tab.reload()
  expect warnings(tab) == 0 and (tab.stored(:local, "diary") else "").contains(`"best_total":612`)
}

test "unfinished sketches that aren't JSON cost nothing in the diary" {
  week = `{"number":1,"sketches":[` + curve + `],"days_done":1}`
  tab = open_saved(diary: diary_of([week], "612"), drafts: each("", "not drafts", `{"all":[`))
  expect warnings(tab) == 1
  tab.reload()
  expect warnings(tab) == 0 and has_stored(tab, "diary", diary_of([week], "612"))
}

test "damage that's done while the page is open isn't written over without a word" {
  tab = open_first_week()
  (key, is_heard) = (each("diary", "drafts"), each(true, false))
  tab.store(:local, key, if key == "diary" { one_bad_week } else { "?" }, is_heard: is_heard)
  pin_by_keys(tab)
  tab.press("enter")
  expect warnings(tab) == 1
  expect (tab.stored(:local, "diary") else "").contains(`"best_total":612`) == (key == "diary")
}

test "when nothing can be saved, the good week is still played, with one warning" {
  tab = open_saved(diary: one_bad_week, is_full: true)
  pin_by_keys(tab)
  tab.press("enter")
  expect tab.texts(css(".scored")) == ["Mon 100"] and tab.is_visible("On to Wednesday")
  expect warnings(tab) == 1
}

test "damage and a link whose week can't be read each get their message, once" {
  tab = open_saved(diary: one_bad_week, address: "/?week=1.")
  expect tab.texts(css("[aria-current]")) == ["Tue"] and tab.address() == "/?week=1"
  expect messages(tab) == ["That link can't be opened because its week can't be read.", warning]
  tab.reload()
  expect messages(tab) == []
}

test "damage to another week doesn't stop a link from opening practice" {
  link = "/?week=1&practise=monday&rope=11.5&washing=overcoat-9-4.5"
  tab = open_saved(diary: one_bad_week, address: link)
  expect tab.texts(css("h2")) == ["Practising Monday's line"] and messages(tab) == [warning]
}
