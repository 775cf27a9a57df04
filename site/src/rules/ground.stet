// The picture's size, and the land that runs across it.
import ./point { Point }

pub const picture_width = 14.0
pub const picture_height = 10.5
pub const post_height = 1.5

// The ground is a height every quarter of a metre, joined by straight lines.
pub const ground_step = 0.25
pub const ground_spots = 57

pub data Ground { heights: List<F64> } where heights.size == ground_spots

pub fn Ground.spot(self, index: Int) -> Point {
  require 0 <= index < ground_spots
  claim never panics
  claim identical(result, Point { x: F64(index) * 0.25, y: @heights[index] })

  Point { x: F64(index) * ground_step, y: @heights[index] }
}

// This is what's drawn. It runs from one side of the picture to the other.
pub fn Ground.outline(self) -> List<Point> {
  claim result.size == ground_spots and every i, point in result { identical(point, @spot(i)) }
  claim result[0].x == 0.0 and result[ground_spots - 1].x == picture_width

  List.filled_by(ground_spots, index => @spot(index))
}

// The floor of a valley, with one knoll on it. `top` is the knoll's highest point.
pub data Valley { floor: F64, top: Point }

// Raises a peak under each post, with a shelf behind it for the house.
pub fn Ground.between(left_post: Point, right_post: Point, valley: Valley) -> Ground {
  heights = List.filled_by(ground_spots, index => {
    x = F64(index) * ground_step
    left_peak = peak_height(left_post, x - left_post.x, valley.floor)
    right_peak = peak_height(right_post, right_post.x - x, valley.floor)
    max(max(left_peak, right_peak), knoll_height(valley, x))
  })

  Ground { heights }
}

const gorge_floor = 0.5

// Each post stands at the very edge of its shelf, which leaves the most room for a line.
pub fn Ground.gorge(left_post: Point, right_post: Point) -> Ground {
  heights = List.filled_by(ground_spots, index => {
    x = F64(index) * ground_step
    if x <= left_post.x { return left_post.y - post_height }
    if x >= right_post.x { right_post.y - post_height } else { gorge_floor }
  })

  Ground { heights }
}

// `out` is the distance from the post toward the valley.
fn peak_height(post: Point, out: F64, floor: F64) -> F64 {
  shelf = post.y - post_height
  if out <= 0.0 { return shelf }

  // The cliff is steepest at the top, and has crags that are smaller toward its foot.
  remaining = max(0.0, 1.0 - out / 3.2)
  crags = 0.2 * remaining * (out * 8.0 + post.y * 5.0).sin()
  floor + (shelf - floor) * remaining.pow(2.6) + crags
}

fn knoll_height(valley: Valley, x: F64) -> F64 {
  away = (x - valley.top.x) / 1.3
  valley.floor + (valley.top.y - valley.floor) * (-away * away).exp()
}

test "each post stands on its shelf, and the valley lies between" {
  valley = Valley { floor: 0.5, top: Point { x: 7.0, y: 1.2 } }
  ground = Ground.between(Point { x: 2.5, y: 7.0 }, Point { x: 11.5, y: 5.5 }, valley)
  expect ground.spot(10) == Point { x: 2.5, y: 5.5 }
  expect ground.spot(46) == Point { x: 11.5, y: 4.0 }
  expect ground.spot(28).y.is_near(1.2, 1e-9)
  expect ground.spot(ground_spots - 1).x == picture_width
}

test "a gorge drops from each post's foot to its floor in one step" {
  ground = Ground.gorge(Point { x: 2.5, y: 7.0 }, Point { x: 11.5, y: 5.5 })
  expect ground.heights == List.filled(11, 5.5) + List.filled(35, 0.5) + List.filled(11, 4.0)
}
