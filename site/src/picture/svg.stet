// The rules work in metres with y upward. The drawings are in centimetres with y downward.
import ../rules/ground { picture_height, picture_width }
import ../rules/point { Point }

pub const width: F64 = picture_width * 100.0
pub const height: F64 = picture_height * 100.0

pub fn x(metres: F64) -> F64 { (metres * 100.0).round_to(1) }
pub fn y(metres: F64) -> F64 { (height - metres * 100.0).round_to(1) }

pub fn move_to(point: Point) -> Text { "translate({x(point.x)} {y(point.y)})" }

// The `points` of a polyline or a polygon.
pub fn points(places: [Point]) -> Text { places.map(it => "{x(it.x)},{y(it.y)}").join(" ") }

expect points([Point { x: 0.5, y: 10.5 }, Point { x: 1.2345, y: 0.25 }]) == "50,0 123.5,1025"
