// Opening the page at each kind of address: a link to a line, a link to a week, or neither.
import test_tabs { BrowserTab, css, open_tab, wait }
import ./playing {
  copied_link, let_go, messages, open_on, open_weeks_end, peg_on, pin, pin_by_keys, place_of, saved,
}

with test_tabs

const monday = "/?week=1&practise=monday"
const more_rope = monday + "&rope=11.5&washing=overcoat-9-4.5"

fn on_wednesday() -> BrowserTab {
  tab = open_on(1, :wednesday)
  pin_by_keys(tab, "shift+down")
  tab
}

fn shows_wednesday(tab: BrowserTab) -> Bool {
  tab.texts(css("h2")) == ["Both households at once"] and tab.count(css(".pin")) == 1
}

fn shows_week(tab: BrowserTab, number: Int) -> Bool {
  tab.attribute(css(".calendar"), "aria-label") == "Week {number}"
}

test "a copied link opens that line in a new tab, and it's compared with the day's" {
  first = on_wednesday()
  before = saved(first)
  first.click("Practise Tuesday's line")
  peg_on(first, "Quilt", "3.5")

  tab = open_tab(copied_link(first))
  expect tab.texts(css("h2")) == ["Practising Tuesday's line"] and messages(tab) == []
  expect tab.texts(css(".editor li h3")) == ["Socks", "Quilt", "Trousers", "Sheet"]
  expect tab.texts(css(".tag")) == ["1 kg", "24 kg", "3 kg", "5 kg"]
  let_go(tab)
  expect tab.is_visible("The rope sank 2.76 m below the posts.")
  expect tab.texts(css(".comparison"))
    == ["0.07 m shallower than Tuesday's, with the low point 2.53 m further left."]

  expect saved(tab) == before
}

test "a friend at the week's end gets the line with no sketch, and keeps their own totals" {
  set_time_limit(120s)
  tab = open_weeks_end(best_total: 150)
  before = saved(tab)
  tab.visit(more_rope)
  expect place_of(tab, ".garment") == (580.0, 95.0) and tab.count(css(".sketch, .score")) == 0
  pin(tab, 3.6, 2.7)
  let_go(tab)
  expect tab.texts(css(".score")) == ["86 / 100"]
  tab.click("Back to the week")
  expect tab.texts(css(".total, .best")) == ["100 / 700", "Your best is 150."]
  expect saved(tab) == before
}

test "from a link it's practice as usual, and a reload returns to the week" {
  tab = on_wednesday()
  before = saved(tab)
  tab.visit(more_rope)
  expect tab.address() == "/?week=1"
  let_go(tab)
  tab.click("Try again")
  expect tab.texts(css(".rope-length")) == ["11.5 m"]
  tab.click("Start over")
  expect tab.texts(css(".rope-length")) == ["11 m"]
  if each(true, false) { tab.reload() } else { tab.click("Back to the week") }
  expect shows_wednesday(tab) and saved(tab) == before and tab.address() == "/?week=1"
}

test "a link to the day's own line has nothing to compare" {
  tab = on_wednesday()
  tab.visit("{monday}&rope=11&washing=overcoat-9-4.5")
  let_go(tab)
  expect tab.is_visible("The rope sank 2.71 m below the posts.")
  expect tab.count(css(".faint-rope, .comparison")) == 0
}

test "a link's line can be changed, and copied again" {
  tab = on_wednesday()
  tab.visit("{monday}&rope=11&washing=overcoat-9-4.5_overcoat-9-6.5")
  let_go(tab)
  expect tab.is_visible("This line has no clear low point.")
  expect tab.texts(css(".comparison")) == ["0.22 m shallower than Monday's."]
  tab.click("Move the wet overcoat at 6.5 m right")
  expect copied_link(tab) == "{monday}&rope=11&washing=overcoat-9-4.5_overcoat-9-7"
}

test "a line that's too low opens with its warning, and can be copied" {
  tab = on_wednesday()
  too_low = "{monday}&rope=12&washing=overcoat-9-2.5"
  tab.visit(too_low)
  expect tab.texts(css(".alert")) == ["The wet overcoat would hang too near the ground."]
  expect tab.is_disabled("Let go of the rope") and copied_link(tab) == too_low
}

test "a link that can't be opened shows the week, and says why once" {
  sound = "rope=11&washing=socks-1-4.5"
  (address, reason) = each(
    ("{monday}&rope=11&washing=hat-1-4.5", "because its washing can't be read"),
    ("/?week=1&practise=someday&{sound}", "because its day can't be read"),
    ("{monday}&rope=11", "because its washing is missing"),
    ("/?week=1&{sound}", "because its day is missing"),
    ("/?practise=monday&{sound}", "because its week can't be read"),
    ("/?week=0&practise=monday&{sound}", "because its week can't be read"),
    ("{monday}&rope=12&{sound}", "because it gives its rope more than once"),
    ("{monday}&rope=13&washing=socks-1-4.5", "because its line is outside practice's limits"),
    (
      "/?week=1&practise=wednesday&{sound}",
      "until you've handed in this week's sketch for Wednesday",
    ),
  )
  tab = on_wednesday()
  before = saved(tab)
  tab.visit(address)
  wait(1m)
  expect shows_wednesday(tab) and messages(tab) == ["That link can't be opened {reason}."]
  expect tab.address() == "/?week=1" and saved(tab) == before
  tab.reload()
  expect shows_wednesday(tab) and messages(tab) == []
}

test "a link gives nothing away to someone who hasn't played its day, and opens once they have" {
  tab = open_tab(more_rope)
  expect tab.texts(css("h2")) == ["One wet overcoat"] and messages(tab).size == 1
  pin_by_keys(tab)
  tab.press("enter")
  tab.visit(more_rope)
  expect tab.texts(css("h2")) == ["Practising Monday's line"] and messages(tab) == []
}

test "a link goes by its own week, and leaves the one that's under way alone" {
  tab = on_wednesday()
  tab.visit("/?week=2&practise=monday&rope=11&washing=socks-1-4.5")
  expect tab.address() == "/?week=2" and tab.count(css(".practice")) == 0
  pin_by_keys(tab)

  tab.visit(more_rope)
  expect tab.texts(css(".rope-length")) == ["11.5 m"]
  tab.click("Back to the week")
  expect shows_wednesday(tab)
  tab.visit("/?week=2")
  expect tab.count(css(".pin")) == 1
}

test "a link that's refused for its day still makes its week the latest" {
  tab = open_tab("/?week=2")
  tab.visit(more_rope)
  expect tab.count(css(".practice")) == 0
  tab.visit("/")
  expect shows_week(tab, 1)
}

test "a link is only followed once, and not on coming back to its week" {
  tab = on_wednesday()
  tab.visit(each(more_rope + "&from=chat#top", monday + "&rope=11"))
  expect tab.count(css(".practice, .toast")) == 1
  told = messages(tab)
  tab.click("New week")
  tab.click("Start")
  expect tab.count(css(".practice")) == 0
  tab.back()
  expect shows_wednesday(tab) and messages(tab) == told and tab.address() == "/?week=1"
}

test "a link to a week opens no practice, and says nothing" {
  tab = on_wednesday()
  tab.visit("/?week=1&from=chat")
  expect shows_wednesday(tab) and messages(tab) == [] and tab.address() == "/?week=1&from=chat"
}

test "the fullest line opens, even from a link that has been escaped on its way" {
  washing = ["1.5", "3", "6", "9", "10.5"].map(peg => "trousers-40-{peg}").join("_")
  fullest = "{monday}&rope=12&washing={washing}"
  tab = on_wednesday()
  tab.visit(fullest.replace("_", "%5F").replace("week", "wee%6B"))
  expect tab.texts(css(".tag")) == List.filled(5, "40 kg") and copied_link(tab) == fullest
}

test "a mangled or enormous link is refused like any other" {
  washing = each("%", "%zz%FF%00", "<b>socks</b>-1-4.5", "socks-1-3_".repeat(5000) + "socks-1-6")
  tab = on_wednesday()
  tab.visit("{monday}&rope=11&washing={washing}")
  expect shows_wednesday(tab) and messages(tab).size == 1 and tab.address() == "/?week=1"
  expect messages(tab)[0].starts_with("That link can't be opened because its ")
}

const bad_week = "That link can't be opened because its week can't be read."

test "a link whose week can't be read shows the latest, and says so once" {
  tab = open_tab("/?week=2")
  tab.visit(
    each(
      "/?week=48213.",
      "/?week=0",
      "/?week=100000",
      "/?week=01",
      "/?week=socks",
      "/?week=1&week=3",
      "/?week=01&practise=monday&rope=11.5&washing=overcoat-9-4.5",
    )
  )
  wait(1m)
  expect shows_week(tab, 2) and tab.address() == "/?week=2" and messages(tab) == [bad_week]
  tab.reload()
  expect shows_week(tab, 2) and messages(tab) == []
}

test "an address with a sound week, or with none, gets no message" {
  tab = open_tab("/?week=2")
  (address, number, becomes) = each(
    ("/", 2, "/?week=2"),
    ("/?week=99999", 99999, "/?week=99999"),
    ("/?week=1&from=chat", 1, "/?week=1&from=chat"),
  )
  tab.visit(address)
  expect shows_week(tab, number) and messages(tab) == [] and tab.address() == becomes
}

test "a first visit picks a week, and stays with it" {
  tab = open_tab("/")
  address = tab.address()
  expect address.starts_with("/?week=")
  tab.visit("/")
  expect tab.address() == address
}

test "a new player whose link is mangled gets a new week, and is told" {
  tab = open_tab("/?week=48213.")
  expect messages(tab) == [bad_week] and tab.texts(css("[aria-current]")) == ["Mon"]
  address = tab.address()
  tab.reload()
  expect tab.address() == address and messages(tab) == []
}

type Shown = Int where 0 <= it <= 100_001
type Spelling = plain | zero_first | plus_first | space_first | stop_last | point_nought | empty
type Mentions = List<(Shown, Spelling)> where it.size <= 2

table spell(number: Int, spelling: Spelling) -> Text {
  _ | :plain        => "{number}"
  _ | :zero_first   => "0{number}"
  _ | :plus_first   => "%2B{number}"
  _ | :space_first  => "%20{number}"
  _ | :stop_last    => "{number}."
  _ | :point_nought => "{number}.0"
  _ | :empty        => ""
}

test "a link of either kind opens the one week that it names, or else the page says that it can't" (
  mentions: Mentions,
  has_line: Bool,
) {
  set_time_limit(120s)
  var parts = mentions.map(((number, spelling)) => "week={spell(number, spelling)}")
  if has_line { parts.push("practise=monday&rope=11&washing=socks-1-4.5") }
  tab = open_tab("/?week=2")
  tab.visit("/?{parts.join("&")}")
  if mentions is [(number, :plain)] and 1 <= number <= 99_999 {
    expect shows_week(tab, number) and not messages(tab).has(bad_week)
  } else {
    expect shows_week(tab, 2) and tab.address() == "/?week=2"
    expect messages(tab) == if parts.is_empty() { [] } else { [bad_week] }
  }
}

test "only the query's own parts are read, and nothing after a #" {
  (address, told) = each(
    ("/?from=chat", false),
    ("/?week=1#week=2", false),
    ("/?week=1#&practise=monday&rope=11.5&washing=overcoat-9-4.5", false),
    ("/?rope=11", true),
  )
  open_on(1, :tuesday).close()
  tab = open_tab(address)
  expect shows_week(tab, 1) and tab.texts(css("h2")) == ["A light wash"]
  expect messages(tab) == if told { [bad_week] } else { [] }
  expect tab.address() == if address.has('#') { address } else { "/?week=1" }
}
