// The show after the rope is let go. The coil unrolls along the ruler, the two ends are carried to
// the posts, and the rest falls under its own weight. As the swinging dies away, the rope is eased
// onto the round's exact shape. Nothing here affects the marks.
import ./line { Garment, link_length }
import ./point { Point }
import ./round { Round }
import ./ruler

// Times are in seconds. All but the first are counted from when the rope leaves the ruler.
const unrolling_time = 0.9
const tied_at = 0.7
const easing_from = 1.6
const still_at = 2.4

// A quilt on a light rope needs very short steps, or the rope stretches like elastic.
const step_time = 1.0 / 3200.0

// Real gravity looks dreamy on a small screen. Its strength makes no difference to the final shape.
const gravity = 18.0

// The air slows everything, and it slows a light bead more.
const drag = 1.7
const drag_on_light_things = 0.08

// `lightness` is one over the mass. It's zero at the ends, which the rope can't pull about.
data Bead { at: Point, velocity: Point = Point {}, lightness: F64 }

pub type Fall { round: Round, beads: List<Bead>, elapsed: F64 = 0.0, simulated: F64 = 0.0 }

pub fn Fall.new(round: Round) -> Fall {
  line = round.line
  beads = List.filled_by(line.links + 1, joint => {
    is_end = joint == 0 or joint == line.links
    lightness = if is_end { 0.0 } else { 1.0 / line.load_at(joint) }
    Bead { at: ruler.place_at(F64(joint) * link_length), lightness }
  })

  Fall { round, beads }
}

pub fn Fall.is_over(self) -> Bool { @elapsed >= unrolling_time + still_at }

pub fn Fall.advance(edit self, seconds: F64) {
  @elapsed += seconds
  while @simulated < @elapsed - unrolling_time { @step() }
}

pub fn Fall.rope(self) -> List<Point> {
  if @elapsed >= unrolling_time { return List.filled_by(@beads.size, joint => @joint(joint)) }
  length = @round.line.length()
  ruler.coil(length, length * ease(@elapsed / unrolling_time))
}

pub fn Fall.peg_of(self, garment: Garment) -> Point { @joint(garment.peg) }

// A garment trails behind its peg. This gives its tilt in degrees, clockwise.
pub fn Fall.swing_of(self, garment: Garment) -> F64 {
  (@beads[garment.peg].velocity.x * 7.0).clamp(-25.0, 25.0) * (1.0 - @stillness())
}

fn Fall.joint(self, index: Int) -> Point {
  @beads[index].at.toward(@round.joints[index], @stillness())
}

fn Fall.stillness(self) -> F64 { ease((@simulated - easing_from) / (still_at - easing_from)) }

// Lets every bead fall freely, and then pulls together any two that are more than a link apart.
fn Fall.step(edit self) {
  before = @beads.map(bead => bead.at)
  for edit bead in @beads {
    slowing = bead.velocity * (drag + drag_on_light_things * bead.lightness)
    bead.velocity -= (Point { y: gravity } + slowing) * step_time
    bead.at += bead.velocity * step_time
  }

  @simulated += step_time
  @carry_ends()
  for link in 0..@round.line.links { @tighten(link) }
  for i, start in before { @beads[i].velocity = (@beads[i].at - start) / step_time }
}

fn Fall.carry_ends(edit self) {
  line = @round.line
  progress = ease(@simulated / tied_at)
  @beads[0].at = ruler.zero.toward(line.left, progress)
  @beads[line.links].at = ruler.place_at(line.length()).toward(line.right, progress)
}

// The lighter bead gives way more.
fn Fall.tighten(edit self, link: Int) {
  (first, second) = (@beads[link], @beads[link + 1])
  length = first.at.distance_to(second.at)
  if length <= link_length { return }
  pull =
    (second.at - first.at) * ((1.0 - link_length / length) / (first.lightness + second.lightness))
  @beads[link].at += pull * first.lightness
  @beads[link + 1].at -= pull * second.lightness
}

// Goes from 0 to 1, starting and stopping gently.
fn ease(progress: F64) -> F64 {
  share = progress.clamp(0.0, 1.0)
  share * share * (3.0 - 2.0 * share)
}
