// The sketches that haven't been handed in yet. They change with every stroke, so they're saved
// apart from the diary.
import json { Json }
import ./days { Day }
import ./salvage
import ./week { SavedSketch, WeekNumber }

const drafts_kept = 20

// `day` counts from 0 on Monday.
data Draft { number: WeekNumber, day: Int, curve: SavedSketch }
Draft is Json

// A week has one at most, and the one that changed last comes last.
pub type Drafts { all: List<Draft> = [] }
pub Drafts is Json

pub fn Drafts.new() -> Drafts { Drafts {} }

// Leaves out just the drafts that can't be read.
pub fn Drafts.read(text: Str) -> Drafts? {
  if json.try_decode<Drafts>(text) is some(whole) { return whole }
  saved = try salvage.parse(text)
  Drafts { all: salvage.items<Draft>(saved.at("all")) }
}

pub fn Drafts.find(self, number: WeekNumber, day: Day) -> SavedSketch? {
  @all.first_where(it => it.number == number and it.day == Int(day))?.curve
}

pub fn Drafts.has(self, number: WeekNumber) -> Bool { @all.any(it => it.number == number) }

pub fn Drafts.forget(edit self, number: WeekNumber) { @all.retain(it => it.number != number) }

pub fn Drafts.keep(edit self, number: WeekNumber, day: Day, curve: SavedSketch) {
  @forget(number)
  if @all.size >= drafts_kept { @all.remove(0) }
  @all.push(Draft { number, day: Int(day), curve })
}
