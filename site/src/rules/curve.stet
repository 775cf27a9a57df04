// The measurements that are taken of a shape. A sketch and the real rope are measured alike.
import json { Json }
import ./point { Point }

// A bend is measured between the points this many metres to each side. That's far enough to
// ignore an unsteady hand, and near enough to tell a corner from a smooth sweep.
pub const bend_reach = 0.5

// The points run from the left post to the right one, and are joined by straight lines.
pub data Curve { points: List<Point> } where points.size >= 2
pub Curve is Json

pub fn Curve.start(self) -> Point { @points[0] }
pub fn Curve.end(self) -> Point { @points[@points.size - 1] }

pub fn Curve.length(self) -> F64 {
  var length = 0.0
  for i in 1..@points.size { length += @points[i - 1].distance_to(@points[i]) }

  length
}

pub fn Curve.height_at(self, x: F64) -> F64 {
  next = @points.partition_point(point => point.x < x)
  if next == 0 { return @start().y }
  if next == @points.size { return @end().y }
  (from, to) = (@points[next - 1], @points[next])
  from.toward(to, (x - from.x) / (to.x - from.x)).y
}

// The lowest point. If the bottom is flat to within a centimetre, this is the middle of it.
pub fn Curve.low_point(self) -> Point {
  claim any point in @points { identical(point.y, result.y) }
  claim every point in @points { not (point.y < result.y) }

  lowest = @lowest_index()
  (from, to) = @stretch_around(lowest, 0.01)
  Point { x: (from + to) / 2.0, y: @points[lowest].y }
}

// Whether all the points within `height` of the very bottom are within `width` of each other.
pub fn Curve.has_one_bottom(self, height: F64, width: F64) -> Bool {
  spec top = @low_point().y + height
  claim result == every one in @points {
    every other in @points {
      if one.y <= top and other.y <= top { other.x - one.x <= width }
    }
  }

  ceiling = @low_point().y + height
  bottom = @points.filter(point => point.y <= ceiling)
  bottom.all(one => bottom.all(other => other.x - one.x <= width))
}

// The height of the lower post, from which depth is measured.
pub fn Curve.brim(self) -> F64 { min(@start().y, @end().y) }
pub fn Curve.depth(self) -> F64 { @brim() - @low_point().y }

// How far a point is below the straight line from post to post.
pub fn Curve.sag_of(self, point: Point) -> F64 {
  @start().toward(@end(), (point.x - @start().x) / (@end().x - @start().x)).y - point.y
}

// By how many degrees the curve turns upward at `x`. It's negative on a hump.
pub fn Curve.bend_at(self, x: F64) -> F64 {
  (back, on) = (min(bend_reach, x - @start().x), min(bend_reach, @end().x - x))
  here = @height_at(x)
  arriving = (here - @height_at(x - back)).atan2(back)
  leaving = (@height_at(x + on) - here).atan2(on)
  (leaving - arriving).to_degrees()
}

fn Curve.lowest_index(self) -> Int {
  var lowest = 0
  for i, point in @points {
    if point.y < @points[lowest].y { lowest = i }
  }

  lowest
}

// Returns the x of the first and last points, next to this one, that are at most `height` above it.
fn Curve.stretch_around(self, index: Int, height: F64) -> (F64, F64) {
  ceiling = @points[index].y + height
  var first = index, last = index
  while first > 0 and @points[first - 1].y <= ceiling { first -= 1 }
  while last + 1 < @points.size and @points[last + 1].y <= ceiling { last += 1 }

  (@points[first].x, @points[last].x)
}
