import ./examples { flat_ground, level_line, offer, triangle_line }
import ./line { Garment, Line }
import ./point { Point }

test "a line has no clear low point if it hardly dips, or if it runs level between two garments" {
  (first, second) = (
    Garment { kind: :sheet, kilograms: 6, peg: 19 },
    Garment { kind: :sheet, kilograms: 6, peg: 25 },
  )
  taut = Line { ..level_line(40, [first]), right: Point { x: 11.9, y: 8.0 } }
  rounds = [triangle_line(), taut, level_line(44, [first, second])].filter_map(
    it => offer(it, flat_ground(0.0))
  )
  expect rounds.map(is_low_point_clear) == [true, false, false]
}
