// The practice screen.
import icons { Icon }
import ./briefing { Facts, RopeNote }
import ./controls { Buttons, Phase, announcement }
import ./copy_link { CopyLink }
import ./editor { Editor }
import ./findings { Findings, Score, how_deep, low_point_place }
import ./game
import ./grips { Grips }
import ./picture/figures
import ./practice
import ./rules/days { Day }
import ./rules/line { Line }
import ./rules/round { Round }
import ./rules/session { Session }
import ./rules/setup { Prospect }
import ./rules/verdict { Verdict, judge, measure }
import ./scene { Scene }

// A verdict and the week's end take the focus by themselves. An unfinished sketch mustn't, or one
// Enter too many would hand it in.
fn go_back() {
  practice.close()
  if game.phase == :sketching { Window.focus("day-title") }
}

fn try_again() {
  practice.try_again()
  Window.focus("scene")
}

pub view PracticeBoard(session: Session) {
  live setup = session.setup
  live prospect = @setup.prospect()
  live phase: Phase = if session.drop is none {
    :sketching
  } else if practice.fall is none {
    :settled
  } else {
    :falling
  }

  live settled = if @phase == :settled { session.drop } else { none }
  live verdict: Verdict? = if @settled is some(drop) and drop.sketch is some(sketch) {
    judge(drop.round, sketch)
  } else {
    none
  }

  live is_compared = @settled is not none and session.is_changed()
  live faint_rope = if @is_compared { some(session.dealt.joints) } else { none }

  <main class="practice sky-practice">
    <div class="banner">
      <hgroup>
        <h2 tabindex="-1" autofocus>"Practising {session.day.label}'s line"</h2>
        <p>"Nothing here is saved or counted."</p>
      </hgroup>
      <div class="ways-out">
        <CopyLink/>
        <button on.click={go_back()}><Icon name={icons.arrow_left}/>"Back to the week"</button>
      </div>
    </div>
    <div class="stage">
      <div class="frame">
        <Scene
          line={@setup.line}
          ground={@setup.ground()}
          pad={session.pad}
          drop={session.drop}
          fall={practice.fall}
          verdict={@verdict}
          faint_rope={@faint_rope}
          on.input={practice.use_pad(value)}
          on.let_go={practice.let_go()}
        />
        <Grips
          line={@setup.line}
          is_coiled={@phase == :sketching}
          on.change={practice.change_line(value)}
        />
        <div class="on-picture" aria-live="polite">
          <GroundWarning line={@setup.line} prospect={@prospect}/>
        </div>
      </div>
      <Buttons
        phase={@phase}
        pad={session.pad}
        can_let_go={@prospect is :clear(_)}
        onward="Try again"
        on.input={practice.use_pad(value)}
        on.let_go={practice.let_go()}
        on.drop_again={practice.drop_rope()}
        on.go_on={try_again()}
      />
    </div>
    <div class="outcome">
      if @settled is none { <Facts line={@setup.line}/> }
      <div aria-live="polite">
        if @settled is some(drop) {
          <Outcome round={drop.round} verdict={@verdict}/>
          if @is_compared {
            <Comparison round={drop.round} dealt={session.dealt} day={session.day}/>
          }
        } else if @prospect is :too_low(_) {
          <GroundWarning line={@setup.line} prospect={@prospect}/>
        } else if @phase == :sketching {
          <p class="muted">
            "Drag a peg along the ruler, or change the rope and the washing."
            " Then sketch the line, or just let go and watch."
          </p>
        }
      </div>
      if @phase == :sketching { <RopeNote/> }
    </div>
    <Editor
      setup={@setup}
      on.change={practice.change_line(value)}
      on.start_over={practice.start_over()}
    />
    <div class="notes">
      if @settled is some(drop) and @verdict is some(verdict) {
        <Findings verdict={verdict} round={drop.round}/>
      }
    </div>
    <p class="sr-only" role="status">{announcement(@phase, session.pad, @verdict)}</p>
  </main>
}

// It's drawn both on the picture and beside it, and the styles show just one.
view GroundWarning(line: Line, prospect: Prospect) {
  if prospect is :too_low(garment) {
    name = garment.map(it => figures.name_of(it, line)) else "the rope"
    <p class="alert warning">"{figures.capitalised(name)} would hang too near the ground."</p>
  }
}

// With a verdict, the cards give the line's depth and low point.
view Outcome(round: Round, verdict: Verdict?) {
  live hang = measure(round)

  if verdict is some(marked) {
    <Score verdict={marked}/>
  } else {
    <p>{how_deep(@hang.depth, round.line)}</p>
    if @hang.low_point is some(across) {
      <p>"Its low point is {low_point_place(across, round)}."</p>
    }
  }
  if @hang.low_point is none { <p>"This line has no clear low point."</p> }
}

view Comparison(round: Round, dealt: Round, day: Day) {
  live (now, was) = (measure(round), measure(dealt))

  <p class="comparison">{figures.comparison(@now, @was, day)}</p>
  <p class="muted">
    "{day.label}'s, shown faintly, sank {figures.measured(@was.depth)}"
    if @now.low_point is not none and @was.low_point is some(across) {
      ", with its low point {figures.measured(across)} across"
    }
    "."
  </p>
}
