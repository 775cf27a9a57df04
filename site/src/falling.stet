// A rope from its coil to its verdict. The week has one, and practice has another.
import ./rules/fall { Fall }
import ./rules/verdict { Drop, Verdict, judge }

pub type Phase = sketching | falling | settled

// `drop` is what has been let go, if anything. It hangs settled except while its fall is played.
pub helper rope(drop: Drop?) {
  pub var fall: Fall? = none

  pub live phase: Phase = if drop is none {
    :sketching
  } else if @fall is none {
    :settled
  } else {
    :falling
  }

  // The answer waits until the rope has settled. A blank sketch gets no verdict.
  pub live settled = if @phase == :settled { drop } else { none }

  pub live verdict: Verdict? = if @settled is some(hung) and hung.sketch is some(sketch) {
    judge(hung.round, sketch)
  } else {
    none
  }

  pub action play_fall() {
    skip if running

    claim never uses Storage.set

    var moving = Fall(drop?.round else return)
    @fall = moving
    if Window.matches_media("(prefers-reduced-motion: reduce)") {
      // The pause keeps a double click from going straight on to the next day.
      await sleep(500ms)
    } else {
      var last_frame = await Window.next_frame()
      while not moving.is_over() {
        now = await Window.next_frame()

        // A hidden tab gets no frames, so a long gap counts as a short one.
        moving.advance(min(now - last_frame, 100.0) / 1000.0)
        @fall = moving
        last_frame = now
      }
    }

    @fall = none
  }

  pub fn stop_fall() {
    play_fall.stop()
    @fall = none
  }
}
