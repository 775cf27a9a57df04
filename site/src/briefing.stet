// In words, all that the player needs to know before drawing.
import ./picture/figures
import ./rules/days { Day }
import ./rules/line { Line, rope_kilograms_per_metre }

pub view Facts(line: Line) {
  live rise = line.right.y - line.left.y

  <dl class="facts">
    <div><dt>"Rope"</dt><dd>{figures.metres(line.length())}</dd></div>
    <div><dt>"Across"</dt><dd>{figures.metres(line.span())}</dd></div>
    <div>
      <dt>
        if @rise == 0.0 { "Posts" } else if @rise > 0.0 { "Right post" } else { "Left post" }
      </dt>
      <dd>
        if @rise == 0.0 { "level" } else { "{figures.metres(@rise.abs())} up" }
      </dd>
    </div>
  </dl>
}

pub view RopeNote() {
  <small class="muted">
    "Pegs are measured along the rope, which itself weighs {rope_kilograms_per_metre} kg a metre."
  </small>
}

pub view Briefing(line: Line, day: Day) {
  if day == :monday {
    <p>
      "Two households share one line across the valley."
      " What shape will it take once the washing is on it?"
    </p>
  }
  <Facts line={line}/>
  <ol class="basket" aria-label="The washing, from left to right">
    for garment in line.garments key garment.peg {
      <li>
        <span>"{figures.capitalised(garment.kind.label)} "</span>
        <span class="muted">"at {figures.metres(garment.metres())} "</span>
        <strong>"{garment.kilograms} kg"</strong>
      </li>
    }
  </ol>
  <RopeNote/>
  <p class="hint">{days.hint(day)}</p>
  <p class="muted">"Drag to draw freehand, or tap to pin a corner and then drag it into place."</p>
}
