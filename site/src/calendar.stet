// The week at a glance: seven cloths on a line, each of which shows its score once it's earned.
import ./game
import ./progress
import ./rules/days { Day }

fn score_for(day: Day) -> Int? {
  if day == game.day and game.phase == :falling { return none }
  progress.outcomes.get(Int(day))?.verdict.score()
}

pub view Calendar() {
  <ol class="calendar" aria-label="Week {progress.number}">
    for day in Day.all {
      score = score_for(day)
      <li
        class="sky-{day.name}"
        class.scored={score is not none}
        aria-current={if progress.this_week.today() == day { some("step") } else { none }}
      >
        <span>"{day.label.first_bytes(3)} "</span>
        if score is some(marks) { <strong>"{marks}"</strong> }
      </li>
    }
  </ol>
}
