// One day's round: the picture, the notes beside it and the buttons.
import icons { Icon }
import ./briefing { Briefing }
import ./controls { Buttons, announcement }
import ./findings { Findings, Score }
import ./frame { Frame }
import ./game
import ./rules/days { Day }
import ./scene { Scene }

pub view Board() {
  <main class="board sky-{game.day.name}">
    <hgroup><p>{game.day.label}</p><h2 id="day-title" tabindex="-1">{game.day.title}</h2></hgroup>
    <Frame>
      <Scene
        line={game.round.line}
        ground={game.round.ground}
        pad={game.pad}
        drop={game.drop}
        fall={game.rope.fall}
        verdict={game.rope.verdict}
        on.input={game.use_pad(value)}
        on.let_go={game.let_go()}
      />
    </Frame>
    <Buttons
      phase={game.rope.phase}
      pad={game.pad}
      can_let_go={game.can_let_go}
      onward={onward()}
      on.input={game.use_pad(value)}
      on.let_go={game.let_go()}
      on.drop_again={game.rope.play_fall()}
      on.go_on={game.go_on()}
    />
    <div class="notes">
      if game.rope.verdict is some(verdict) {
        <Score verdict={verdict}>
          <button class="small" on.click={game.practise(game.day)}>
            <Icon name={icons.pencil_ruler}/>"Practise this line"
          </button>
        </Score>
        <Findings verdict={verdict} round={game.round}/>
      } else {
        <Briefing line={game.round.line} day={game.day}/>
      }
    </div>
    <p class="sr-only" role="status">
      {announcement(game.rope.phase, game.pad, game.rope.verdict)}
    </p>
  </main>
}

fn onward() -> Text {
  next = Day.all.get(Int(game.day) + 1) else return "Bring the washing in"
  "On to {next.label}"
}
