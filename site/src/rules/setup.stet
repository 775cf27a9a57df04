// A line that the player may change, within limits. Lengths and places are in notches, which are
// half metres.
import ./ground { Ground }
import ./line { Garment, Kind, Line, link_length }
import ./notches { links_per_notch, most_notches, notch_of, notches_apart }
import ./round { Round, garment_at_fault }
import ./statics

pub const most_garments = 5
pub const weight_limits = Limits { least: 1, most: 40 }

pub data Limits { least: Int, most: Int }

pub type Setup { pub readonly line: Line }
  claim is_within_limits(@line)

// A link is 25 cm, so two make a half metre and six make 1.5 m.
spec fn is_within_limits(line: Line) -> Bool {
  line.links % 2 == 0
    and line.left.distance_to(line.right) < line.length() <= 12.0
    and 1 <= line.garments.size <= 5
    and every garment in line.garments {
      1 <= garment.kilograms <= 40 and garment.peg % 2 == 0 and 6 <= garment.peg <= line.links - 6
    }
    and every later in 0..line.garments.size {
      every earlier in 0..later { line.garments[earlier].peg + 6 <= line.garments[later].peg }
    }
}

pub fn Setup.of(line: Line) -> Setup? {
  claim (result is not none) == is_within_limits(line)
  claim if result is some(setup) { identical(setup.line, line) }

  (notches, garments) = (line.links / links_per_notch, line.garments)
  if line.links % links_per_notch != 0 or notches > most_notches { return none }
  if not (is_slack(line, notches) and 1 <= garments.size <= most_garments) { return none }
  for i, garment in garments {
    if garment.kilograms > weight_limits.most or garment.peg % links_per_notch != 0 { return none }
    if not has_room(garments[..i], notches, notch_of(garment)) { return none }
    if i > 0 and garments[i - 1].peg > garment.peg { return none }
  }

  Setup { line }
}

pub fn Setup.notches(self) -> Int { @line.links / links_per_notch }

fn is_slack(line: Line, notches: Int) -> Bool {
  F64(notches * links_per_notch) * link_length > line.left.distance_to(line.right)
}

// Whether a peg at this notch would be far enough from the rope's ends and from the garments.
fn has_room(garments: [Garment], rope_notches: Int, notch: Int) -> Bool {
  notches_apart <= notch <= rope_notches - notches_apart
    and garments.all(other => (notch_of(other) - notch).abs() >= notches_apart)
}

pub fn Setup.rope_limits(self) -> Limits {
  last_peg = notch_of(@line.garments[@line.garments.size - 1])
  var least = @notches()
  while least > last_peg + notches_apart and is_slack(@line, least - 1) { least -= 1 }

  Limits { least, most: most_notches }
}

pub fn Setup.peg_limits(self, index: Size) -> Limits {
  require index < @line.garments.size

  before = if index == 0 { 0 } else { notch_of(@line.garments[index - 1]) }
  after = @line.garments.get(index + 1).map(notch_of) else @notches()
  Limits { least: before + notches_apart, most: after - notches_apart }
}

pub fn Setup.can_take_off(self) -> Bool { @line.garments.size > 1 }

pub fn Setup.can_add_at(self, notch: Int) -> Bool {
  @line.garments.size < most_garments and has_room(@line.garments, @notches(), notch)
}

// `index` counts the garments from the left.
pub type Change =
  | rope(notches: Int)
  | weight(index: Size, kilograms: Int)
  | peg(index: Size, notch: Int)
  | take_off(index: Size)
  | add(kind: Kind, notch: Int)

// Goes as far as the limits allow, and moves nothing else to make room.
pub fn Setup.apply(edit self, change: Change) {
  claim identical(@line.left, old @line.left) and identical(@line.right, old @line.right)
  claim changes_nothing_else(old @line, @line, change)

  count = @line.garments.size
  match change {
    :rope(notches) => @set_rope(notches)
    :weight(index, kilograms) => if index < count { @set_weight(index, kilograms) }
    :peg(index, notch) => if index < count { @move_peg(index, notch) }
    :take_off(index) => if index < count { @take_off(index) }
    :add(kind, notch) => @add(kind, notch)
  }
}

spec fn changes_nothing_else(was: Line, now: Line, change: Change) -> Bool {
  (before, after) = (was.garments, now.garments)
  if change is :rope(_) { return after == before }
  now.links == was.links and match change {
    :weight(index, _) => after.size == before.size and every i, old_one in before {
      after[i]
        == if i == index { Garment { ..old_one, kilograms: after[i].kilograms } } else { old_one }
    }
    :peg(index, _) => after.size == before.size and every i, old_one in before {
      after[i] == if i == index { Garment { ..old_one, peg: after[i].peg } } else { old_one }
    }
    :take_off(index) => after == before or after == before[..index] + before[index + 1..]
    else => after == before or any i in 0..after.size { after[..i] + after[i + 1..] == before }
  }
}

fn Limits.nearest_to(self, wanted: Int) -> Int { wanted.clamp(@least, @most) }

fn Setup.set_rope(edit self, notches: Int) {
  @line.links = @rope_limits().nearest_to(notches) * links_per_notch
}

fn Setup.set_weight(edit self, index: Size, kilograms: Int) {
  require index < @line.garments.size

  @line.garments[index].kilograms = weight_limits.nearest_to(kilograms)
}

fn Setup.move_peg(edit self, index: Size, notch: Int) {
  require index < @line.garments.size

  @line.garments[index].peg = @peg_limits(index).nearest_to(notch) * links_per_notch
}

fn Setup.take_off(edit self, index: Size) {
  require index < @line.garments.size

  if @can_take_off() { @line.garments.remove(index) }
}

fn Setup.add(edit self, kind: Kind, notch: Int) {
  if not @can_add_at(notch) { return }
  index = @line.garments.find_where(other => notch_of(other) > notch) else @line.garments.size
  garment = Garment { kind, kilograms: kind.lightest, peg: notch * links_per_notch }
  @line.garments.insert(index, garment)
}

pub fn Setup.ground(self) -> Ground { Ground.gorge(@line.left, @line.right) }

// What would come of letting go. If no garment is too low, it's the rope that is.
pub type Prospect = clear(round: Round) | too_low(garment: Garment?)

pub fn Setup.prospect(self) -> Prospect {
  claim if result is :clear(round) {
    identical(round.line, @line) and identical(round.ground, @ground())
  }

  (ground, joints) = (@ground(), statics.settle(@line))
  match Round.of(@line, ground, joints) {
    some(round) => :clear(round)
    none => :too_low(garment_at_fault(@line, ground, joints))
  }
}
