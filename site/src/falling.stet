// Plays a rope's fall, a frame at a time.
import ./rules/fall { Fall }
import ./rules/round { Round }

// `show` is given the fall as it stands, and then none once the rope has settled.
pub fn play(round: Round, show: fn(Fall?)) {
  var fall = Fall(round)
  show(fall)
  if Window.matches_media("(prefers-reduced-motion: reduce)") {
    // The pause keeps a double click from going straight on to the next day.
    await sleep(500ms)
  } else {
    var last_frame = await Window.next_frame()
    while not fall.is_over() {
      now = await Window.next_frame()

      // A hidden tab gets no frames, so a long gap counts as a short one.
      fall.advance(min(now - last_frame, 100.0) / 1000.0)
      show(copy fall)
      last_frame = now
    }
  }

  show(none)
}
