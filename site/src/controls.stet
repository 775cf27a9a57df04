// What goes with the picture, in the week and in practice: its buttons, and its words for a screen
// reader.
import icons { Icon }
import ./falling { Phase }
import ./picture/figures
import ./rules/pad { Input, Pad }
import ./rules/verdict { Verdict }

// `onward` is the label of the button that follows a drop.
pub view Buttons(
  phase: Phase,
  pad: Pad,
  can_let_go: Bool,
  onward: Str,
  on.input: Input,
  on.let_go,
  on.drop_again,
  on.go_on,
) {
  live is_falling = phase == :falling

  <div class="buttons">
    if phase == :sketching {
      <button
        class="icon"
        aria-label="Undo"
        data-tip="Undo"
        disabled={not pad.can_undo()}
        on.click={on.input(:undo)}
      >
        <Icon name={icons.undo_2}/>
      </button>
      <button
        class="icon"
        aria-label="Clear"
        data-tip="Clear"
        disabled={pad.sketch.is_blank()}
        on.click={on.input(:clear)}
      >
        <Icon name={icons.eraser}/>
      </button>
      <button class="primary" disabled={not can_let_go} on.click={on.let_go()}>
        "Let go of the rope"
      </button>
    } else {
      <button
        class="icon"
        aria-label="Drop it again"
        data-tip="Drop it again"
        disabled={@is_falling}
        on.click={on.drop_again()}
      >
        <Icon name={icons.rotate_ccw}/>
      </button>
      <button
        class="primary"
        disabled={@is_falling}
        autofocus={not @is_falling}
        on.click={on.go_on()}
      >
        {onward}
      </button>
    }
  </div>
}

// What a screen reader is told, since it can't see the picture change.
pub fn announcement(phase: Phase, pad: Pad, verdict: Verdict?) -> Text {
  if verdict is some(marked) {
    return "The rope has settled. You scored {marked.score()} out of {marked.out_of()}."
  }

  if phase == :settled { return "The rope has settled." }
  if phase == :falling { return "The rope is falling." }
  offset = (pad.pencil else return "") - pad.sketch.curve().start()
  side = if offset.y > 0.0 { "above" } else { "below" }
  pins = pad.sketch.pins().size.with_noun("corner", "corners")
  "{figures.metres(offset.x)} across, and {figures.metres(offset.y.abs())} {side} the left post."
    + " {pins} pinned."
}
