// One day's round: the picture, the notes beside it and the buttons.
import icons { Icon }
import ./briefing { Briefing }
import ./findings { Findings, Score }
import ./game
import ./picture/figures
import ./rules/days { Day }
import ./scene { Scene }

pub view Board() {
  <main class="board sky-{game.day.name}">
    <hgroup><p>{game.day.label}</p><h2>{game.day.title}</h2></hgroup>
    <div class="frame">
      <Scene
        line={game.round.line}
        ground={game.round.ground}
        pad={game.pad}
        drop={game.drop}
        fall={game.fall}
        verdict={game.verdict}
        on.input={game.use_pad(value)}
        on.let_go={game.let_go()}
      />
    </div>
    <div class="buttons">
      if game.phase == :sketching { <SketchButtons/> } else { <ReviewButtons/> }
    </div>
    <div class="notes">
      if game.verdict is some(verdict) {
        <Score verdict={verdict}/>
        <Findings verdict={verdict} round={game.round}/>
      } else {
        <Briefing line={game.round.line} day={game.day}/>
      }
    </div>
    <p class="sr-only" role="status">{announcement()}</p>
  </main>
}

// What a screen reader is told, since it can't see the picture change.
fn announcement() -> Text {
  if game.verdict is some(verdict) {
    return "The rope has settled. You scored {verdict.score()} out of 100."
  }

  if game.phase == :falling { return "The rope is falling." }
  offset = (game.pad.pencil else return "") - game.round.line.left
  side = if offset.y > 0.0 { "above" } else { "below" }
  pins = game.pad.sketch.pins().size.with_noun("corner", "corners")
  "{figures.metres(offset.x)} across, and {figures.metres(offset.y.abs())} {side} the left post."
    + " {pins} pinned."
}

view SketchButtons() {
  <button
    class="icon"
    aria-label="Undo"
    data-tip="Undo"
    disabled={not game.pad.can_undo()}
    on.click={game.use_pad(:undo)}
  >
    <Icon name={icons.undo_2}/>
  </button>
  <button
    class="icon"
    aria-label="Clear"
    data-tip="Clear"
    disabled={game.pad.sketch.is_blank()}
    on.click={game.use_pad(:clear)}
  >
    <Icon name={icons.eraser}/>
  </button>
  <button class="primary" disabled={not game.can_let_go} on.click={game.let_go()}>
    "Let go of the rope"
  </button>
}

view ReviewButtons() {
  live is_falling = game.phase == :falling

  <button
    class="icon"
    aria-label="Drop it again"
    data-tip="Drop it again"
    disabled={@is_falling}
    on.click={game.drop_rope()}
  >
    <Icon name={icons.rotate_ccw}/>
  </button>
  <button
    class="primary"
    disabled={@is_falling}
    autofocus={not @is_falling}
    on.click={game.go_on()}
  >
    if Day.all.get(Int(game.day) + 1) is some(next) {
      "On to {next.label}"
    } else {
      "Bring the washing in"
    }
  </button>
}
