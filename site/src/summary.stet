// The end of the week: the total, the player's habits and all seven lines.
import browser
import icons { Icon }
import widgets/toasts
import ./address
import ./calendar { PracticeCover }
import ./copier { Copier }
import ./findings { Card }
import ./picture/figures
import ./picture/pencil
import ./picture/scenery
import ./picture/svg
import ./picture/washing
import ./progress { PlayedDay }
import ./rules/marks
import ./rules/tally { Habit }
import ./rules/verdict { Verdict }

action copy_result() {
  skip if running

  scores = progress.played_days.map(played => "{played.verdict.score()}").join(" · ")
  heading = "How the Washing Hangs, week {address.week_number}: {progress.total} / 700"
  if await Copier.write("{heading}\n{scores}\n{window.location.href}") is :copied {
    toasts.show("Copied. The link gives a friend the same seven lines.", kind: :success)
  } else {
    toasts.show("This browser wouldn't copy it, but this page's address gives the same week.")
  }
}

pub view Summary() {
  <main class="summary">
    <div class="overall">
      <h2 tabindex="-1" autofocus>"The washing is in"</h2>
      <p class="total"><strong>"{progress.total}"</strong>" / 700"</p>
      <p class="best muted">
        if progress.total >= progress.best_total {
          "That's your best week so far."
        } else {
          "Your best is {progress.best_total}."
        }
      </p>
    </div>
    <Habits verdicts={progress.played_days.map(played => played.verdict)}/>
    for played in progress.played_days { <Postcard played={played}/> }
    <div class="onward">
      <p class="muted">"Pick a postcard to practise its line."</p>
      <button class="primary" on.click={address.start_new_week()}>"Start a new week"</button>
      <button on.click={copy_result()}><Icon name={icons.share_2}/>"Copy result and link"</button>
    </div>
  </main>
}

view Habits(verdicts: List<Verdict>) {
  live depth = tally.habit(verdicts.map(it => it.depth.error()), marks.exact_depth)
  live low_point = describe_low_points(verdicts)
  live strays = verdicts.sum(it => it.strays.size)

  <Card
    class="depth"
    title="Depth"
    earned={verdicts.sum(it => it.depth_marks())}
    most={verdicts.size * marks.for_depth}
    headline={average(@depth)}
    detail={describe(@depth, "shallow", "deep")}
  />
  <Card
    class="low-point"
    title="Low point"
    earned={verdicts.sum(it => it.low_point_marks())}
    most={verdicts.size * marks.for_low_point}
    headline={@low_point.headline}
    detail={@low_point.detail}
  />
  <Card
    class="kinks"
    title="Kinks"
    earned={verdicts.sum(it => it.kink_marks())}
    most={verdicts.size * marks.for_kinks}
    headline="{verdicts.sum(it => it.kinks_drawn())} of {verdicts.sum(it => it.kinks.size)} drawn"
    detail={
      if @strays == 0 {
        "No stray corners."
      } else {
        "And {@strays.with_noun("stray corner", "stray corners")}."
      }
    }
  />
}

data Wording { headline: Text, detail: Text }

fn describe_low_points(verdicts: [Verdict]) -> Wording {
  errors = verdicts.filter_map(it => it.low_point.error())
  days_without = verdicts.size - errors.size
  without = "No low point on {days_without.with_noun("day", "days")}."
  if errors.is_empty() {
    return Wording { headline: figures.no_low_point, detail: without }
  }

  habit = tally.habit(errors, marks.exact_low_point)
  (headline, sides) = (average(habit), describe(habit, "far left", "far right"))
  if days_without == 0 { return Wording { headline, detail: sides } }

  // The other days may all be spot on, but that isn't every day.
  is_spot_on = habit.under == 0 and habit.over == 0
  Wording { headline, detail: if is_spot_on { without } else { "{sides} {without}" } }
}

fn average(habit: Habit) -> Text { "{figures.measured(habit.average_miss)} out on average" }

fn describe(habit: Habit, under: Str, over: Str) -> Text {
  match (habit.under, habit.over) {
    (0, 0) => "Spot on every day."
    (days, 0) => "Too {under} on {days.with_noun("day", "days")}, and never too {over}."
    (0, days) => "Too {over} on {days.with_noun("day", "days")}, and never too {under}."
    (days, others) => "Too {under} on {days.with_noun("day", "days")}, and too {over} on {others}."
  }
}

view Postcard(played: PlayedDay) {
  live round = played.round

  <figure class="sky-{played.day.name}">
    <svg
      class="picture"
      viewBox="0 0 {svg.width} {svg.height}"
      role="img"
      aria-label="{played.day.label}'s line and your sketch"
    >
      <scenery.Land ground={@round.ground}/>
      <scenery.Households line={@round.line}/>
      <washing.Rope points={@round.joints}/>
      for garment in @round.line.garments key garment.peg {
        <washing.Hanging garment={garment} at={@round.peg_of(garment)}/>
      }
      <pencil.Stroke curve={played.sketch}/>
    </svg>
    <figcaption>"{played.day.label} "<strong>"{played.verdict.score()}"</strong></figcaption>
    <PracticeCover day={played.day}/>
  </figure>
}
