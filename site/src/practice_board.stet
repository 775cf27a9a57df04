// The practice screen.
import icons { Icon }
import ./briefing { Facts, RopeNote }
import ./controls { Buttons, announcement }
import ./copy_link { CopyLink }
import ./editor { Editor }
import ./findings { Findings, Score, how_deep, low_point_place }
import ./frame { Frame }
import ./game
import ./grips { Grips }
import ./picture/figures
import ./practice
import ./rules/days { Day }
import ./rules/line { Line }
import ./rules/round { Round }
import ./rules/session { Session }
import ./rules/setup { Prospect }
import ./rules/verdict { Verdict, measure }
import ./scene { Scene }

// A verdict and the week's end take the focus by themselves. An unfinished sketch mustn't, or one
// Enter too many would hand it in.
fn go_back() {
  practice.close()
  if game.rope.phase == :sketching { Window.focus("day-title") }
}

fn try_again() {
  practice.try_again()
  Window.focus("scene")
}

pub view PracticeBoard(session: Session) {
  live setup = session.setup
  live prospect = @setup.prospect()
  live is_compared = practice.rope.settled is not none and session.is_changed()

  <main class="practice sky-practice">
    <Banner day={session.day}/>
    <Stage session={session} prospect={@prospect} is_compared={@is_compared}/>
    <Report session={session} prospect={@prospect} is_compared={@is_compared}/>
    <Editor
      setup={@setup}
      on.change={practice.change_line(value)}
      on.start_over={practice.start_over()}
    />
    <div class="notes">
      if practice.rope.settled is some(drop) and practice.rope.verdict is some(verdict) {
        <Findings verdict={verdict} round={drop.round}/>
      }
    </div>
    <p class="sr-only" role="status">
      {announcement(practice.rope.phase, session.pad, practice.rope.verdict)}
    </p>
  </main>
}

view Banner(day: Day) {
  <div class="banner">
    <hgroup>
      <h2 tabindex="-1" autofocus>"Practising {day.label}'s line"</h2>
      <p>"Nothing here is saved or counted."</p>
    </hgroup>
    <div class="ways-out">
      <CopyLink/>
      <button on.click={go_back()}><Icon name={icons.arrow_left}/>"Back to the week"</button>
    </div>
  </div>
}

// The picture, what lies over it, and its buttons.
view Stage(session: Session, prospect: Prospect, is_compared: Bool) {
  live setup = session.setup
  live faint_rope = if is_compared { some(session.dealt.joints) } else { none }

  <div class="stage">
    <Frame>
      <Scene
        line={@setup.line}
        ground={@setup.ground()}
        pad={session.pad}
        drop={session.drop}
        fall={practice.rope.fall}
        verdict={practice.rope.verdict}
        faint_rope={@faint_rope}
        on.input={practice.use_pad(value)}
        on.let_go={practice.let_go()}
      />
      <Grips
        line={@setup.line}
        is_coiled={practice.rope.phase == :sketching}
        on.change={practice.change_line(value)}
      />
      <div class="on-picture" aria-live="polite">
        <GroundWarning line={@setup.line} prospect={prospect}/>
      </div>
    </Frame>
    <Buttons
      phase={practice.rope.phase}
      pad={session.pad}
      can_let_go={prospect is :clear(_)}
      onward="Try again"
      on.input={practice.use_pad(value)}
      on.let_go={practice.let_go()}
      on.drop_again={practice.rope.play_fall()}
      on.go_on={try_again()}
    />
  </div>
}

// The line in words: what it's made of until the rope has settled, and then how it hangs.
view Report(session: Session, prospect: Prospect, is_compared: Bool) {
  live line = session.setup.line
  live is_sketching = practice.rope.phase == :sketching

  <div class="outcome">
    if practice.rope.settled is none { <Facts line={@line}/> }
    <div aria-live="polite">
      if practice.rope.settled is some(drop) {
        <Outcome round={drop.round} verdict={practice.rope.verdict}/>
        if is_compared {
          <Comparison round={drop.round} dealt={session.dealt} day={session.day}/>
        }
      } else if prospect is :too_low(_) {
        <GroundWarning line={@line} prospect={prospect}/>
      } else if @is_sketching {
        <p class="muted">
          "Drag a peg along the ruler, or change the rope and the washing."
          " Then sketch the line, or just let go and watch."
        </p>
      }
    </div>
    if @is_sketching { <RopeNote/> }
  </div>
}

// It's drawn both on the picture and beside it, and site/layout.css shows just one.
view GroundWarning(line: Line, prospect: Prospect) {
  if prospect is :too_low(garment) {
    name = garment.map(it => figures.name_of(it, line)) else "the rope"
    <p class="alert warning">"{figures.capitalised(name)} would hang too near the ground."</p>
  }
}

// With a verdict, the cards give the line's depth and low point.
view Outcome(round: Round, verdict: Verdict?) {
  live hang = measure(round)

  if verdict is some(marked) {
    <Score verdict={marked}/>
  } else {
    <p>{how_deep(@hang.depth, round.line)}</p>
    if @hang.low_point is some(across) {
      <p>"Its low point is {low_point_place(across, round)}."</p>
    }
  }
  if @hang.low_point is none { <p>"This line has no clear low point."</p> }
}

view Comparison(round: Round, dealt: Round, day: Day) {
  live (now, was) = (measure(round), measure(dealt))

  <p class="comparison">{figures.comparison(@now, @was, day)}</p>
  <p class="muted">
    "{day.label}'s, shown faintly, sank {figures.measured(@was.depth)}"
    if @now.low_point is not none and @was.low_point is some(across) {
      ", with its low point {figures.measured(across)} across"
    }
    "."
  </p>
}
