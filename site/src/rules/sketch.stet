// The player's drawing. It has at most one dot for each column between the posts, so it can't
// loop or double back, and drawing over a part replaces it. Gaps are bridged by straight lines.
import ./curve { Curve }
import ./ground { picture_height }
import ./line { Line }
import ./point { Point }

pub const column_width = 0.1

// A pin clears this many columns to each side, which leaves it standing alone as a corner.
pub const pin_room = 3

// The first and last heights are the posts', and never change.
pub type Sketch { left_x: F64, heights: List<F64?> }

pub fn Sketch.new(line: Line) -> Sketch {
  last = (line.span() / column_width).round().to_int_clamped()
  var heights: List<F64?> = List.filled(last + 1, none)
  heights[0] = line.left.y
  heights[last] = line.right.y
  Sketch { left_x: line.left.x, heights }
}

pub fn Sketch.curve(self) -> Curve {
  var points = List<Point>()
  for column in 0..@heights.size {
    if @dot_at(column) is some(point) { points.push(point) }
  }

  Curve { points }
}

pub fn Sketch.is_blank(self) -> Bool { @curve().points.size == 2 }

pub fn Sketch.spans(self, x: F64) -> Bool { 0 < @column_of(x) < @last_column() }

// The dots that stand alone, which the player can pick up and move.
pub fn Sketch.pins(self) -> List<Point> {
  var pins = List<Point>()
  for column in 1..@last_column() {
    is_alone = @heights[column - 1] is none and @heights[column + 1] is none
    if is_alone and @dot_at(column) is some(point) { pins.push(point) }
  }

  pins
}

// Draws one straight piece of a stroke, in either direction. It only dots the columns that it
// crosses, so a stroke comes out the same however it's cut into pieces.
pub fn Sketch.draw(edit self, from: Point, to: Point) {
  (left, right) = (min(from.x, to.x), max(from.x, to.x))
  for column in max(@column_of(left), 1)..min(@column_of(right) + 1, @last_column()) {
    x = @x_of(column)
    if not (left <= x <= right) { continue }
    share = if from.x == to.x { 1.0 } else { (x - from.x) / (to.x - from.x) }
    @set_height(column, from.toward(to, share).y)
  }
}

// Dots the nearest column, unless that's a post's.
pub fn Sketch.add_dot(edit self, point: Point) {
  if @spans(point.x) { @set_height(@column_of(point.x), point.y) }
}

// A pin goes on a column that's clear of the posts, and inside the picture.
pub fn Sketch.nearest_pin_place(self, point: Point) -> Point {
  column = @column_of(point.x).clamp(pin_room + 1, @last_column() - pin_room - 1)
  Point { x: @x_of(column), y: point.y.clamp(0.0, picture_height) }
}

pub fn Sketch.add_pin(edit self, point: Point) {
  column = @column_of(@nearest_pin_place(point).x)
  for near in column - pin_room..=column + pin_room { @heights[near] = none }
  @set_height(column, point.y)
}

pub fn Sketch.remove_pin(edit self, pin: Point) {
  if @spans(pin.x) { @heights[@column_of(pin.x)] = none }
}

fn Sketch.set_height(edit self, column: Int, y: F64) {
  @heights[column] = y.clamp(0.0, picture_height).round_to(3)
}

fn Sketch.dot_at(self, column: Int) -> Point? {
  Point { x: @x_of(column), y: try @heights[column] }
}

fn Sketch.last_column(self) -> Int { @heights.size - 1 }
fn Sketch.x_of(self, column: Int) -> F64 { (@left_x + F64(column) * column_width).round_to(3) }

fn Sketch.column_of(self, x: F64) -> Int {
  ((x - @left_x) / column_width).round().to_int_clamped(-1, @heights.size)
}
