// The week at a glance: seven cloths on a line, each of which shows its score once it's earned.
import ./address
import ./game
import ./practice
import ./progress
import ./rules/days { Day }

fn score_for(day: Day) -> Int? {
  if day == game.day and game.rope.phase == :falling { return none }
  progress.played_days.get(Int(day))?.verdict.score()
}

// Makes a button of the whole of a day's tag, or its postcard.
pub view PracticeCover(day: Day) {
  live label = "Practise {day.label}'s line"

  <button
    class="plain cover"
    class.practised={practice.current?.day == day}
    aria-label={@label}
    data-tip={@label}
    on.click={game.practise(day)}
  ></button>
}

pub view Calendar() {
  <ol class="calendar" aria-label="Week {address.week_number}">
    for day in Day.all {
      score = score_for(day)
      <li
        class="sky-{day.name}"
        class.scored={score is not none}
        aria-current={if progress.this_week.today() == day { some("step") } else { none }}
      >
        <span>"{day.label.first_bytes(3)} "</span>
        if score is some(marks) { <strong>"{marks}"</strong> }
        if Int(day) < progress.played_days.size { <PracticeCover day={day}/> }
      </li>
    }
  </ol>
}
