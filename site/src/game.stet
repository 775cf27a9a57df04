// The state of the game, and all that the player can do to it.
import ./rules/days { Day }
import ./rules/deal { deal }
import ./rules/pad { Pad }
import ./rules/point { Point }

pub live day = Day.monday
pub live round = deal(1, @day)

pub var pad = Pad(@round.line)
pub live sketch = @pad.sketch.curve()

pub fn press(pointer: Int, at: Point, reach: F64) { @pad.press(pointer, at, reach) }
pub fn move(pointer: Int, to: Point) { @pad.move(pointer, to) }
pub fn release(pointer: Int) { @pad.release(pointer) }
pub fn cancel(pointer: Int) { @pad.cancel(pointer) }
pub fn undo() { @pad.undo() }
pub fn clear() { @pad.clear() }
