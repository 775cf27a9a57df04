// The verdict in words, with a card for each of the three ways to be wrong.
import ./picture/figures
import ./rules/kinks { Kink }
import ./rules/line { Line }
import ./rules/marks
import ./rules/round { Round }
import ./rules/verdict { Verdict }

table remark(percent: Int) -> Str {
  100     => "Not a thread out of place."
  90..=99 => "Both households come out to admire it."
  75..=89 => "That would dry nicely."
  50..=74 => "The rope had a few ideas of its own."
  else    => "The neighbours say nothing, politely."
}

pub view Score(verdict: Verdict, children: view()) {
  <div class="result">
    <p class="score"><strong>"{verdict.score()}"</strong>" / {verdict.out_of()}"</p>
    <div class="beside">
      <p class="remark">{remark(100 * verdict.score() / verdict.out_of())}</p>
      children()
    </div>
  </div>
}

pub view Findings(verdict: Verdict, round: Round) {
  <Card
    class="depth"
    title="Depth"
    earned={verdict.depth_marks()}
    most={marks.for_depth}
    headline={figures.depth_error(verdict.depth.error())}
    detail={depth_detail(verdict, round)}
  />
  if verdict.low_point.real is some(real) {
    <Card
      class="low-point"
      title="Low point"
      earned={verdict.low_point_marks()}
      most={marks.for_low_point}
      headline={verdict.low_point.error().map(figures.low_point_error) else figures.no_low_point}
      detail={low_point_detail(verdict, low_point_place(real, round))}
    />
  }
  <Card
    class="kinks"
    title="Kinks"
    earned={verdict.kink_marks()}
    most={marks.for_kinks}
    headline="{verdict.kinks_drawn()} of {verdict.kinks.size} drawn"
    detail={kink_detail(verdict, round)}
  />
}

pub view Card(title: Str, earned: Int, most: Int, headline: Str, detail: Str, ...section) {
  <section class="finding" ...>
    <h3>{title}</h3>
    <p class="earned">"{earned} / {most}"</p>
    <div class="meter"><div style.width="{100 * earned / most}%"></div></div>
    <p class="headline">{headline}</p>
    <p class="detail">{detail}</p>
  </section>
}

fn depth_detail(verdict: Verdict, round: Round) -> Text {
  "{how_deep(verdict.depth.real, round.line)} You drew {figures.measured(verdict.depth.drawn)}."
}

pub fn how_deep(depth: Int, line: Line) -> Text {
  posts = if line.left.y == line.right.y { "posts" } else { "lower post" }
  "The rope sank {figures.measured(depth)} below the {posts}."
}

pub fn low_point_place(across: Int, round: Round) -> Text {
  bottom = round.curve().low_point()
  lowest = round.line.garments.first_where(garment => round.peg_of(garment).y == bottom.y)
  landmark = lowest.map(garment => ", at {figures.name_of(garment, round.line)}") else ""
  "{figures.measured(across)} across from the left post{landmark}"
}

fn low_point_detail(verdict: Verdict, place: Str) -> Text {
  drawn = verdict.low_point.drawn else return "The rope's is {place}."
  "It's {place}. You put it at {figures.measured(drawn)}."
}

fn kink_detail(verdict: Verdict, round: Round) -> Text {
  missing = verdict.kinks.filter(kink => not kink.is_drawn)
  var sentences = List<Text>()
  if not missing.is_empty() { sentences.push("Missing: {describe(missing, round.line)}.") }

  if not verdict.strays.is_empty() {
    strays = verdict.strays.size.with_noun("corner", "corners")
    sentences.push("You drew {strays} that no garment makes (×).")
  }

  if sentences.is_empty() {
    sentences.push("You caught {describe(verdict.kinks, round.line)}.")
  }

  if verdict.kinks.size < round.line.garments.size {
    sentences.push("The rest of the washing bends the rope too little to count.")
  }

  sentences.join(" ")
}

fn describe(kinks: [Kink], line: Line) -> Text {
  kinks.map(it => "{figures.name_of(it.garment, line)} ({it.degrees.to_fixed(0)}°)").join(", ")
}
