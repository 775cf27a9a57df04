// Adds up a week's verdicts, to show what the player tends to get wrong.
import ./verdict { Verdict }

// One kind of error over the week. `under` counts the days that were too shallow or too far left,
// and `over` those that were too deep or too far right.
pub data Habit { average_miss: Int, under: Size, over: Size }

// `errors` are in centimetres, and those up to `exact` count as neither under nor over.
pub fn habit(errors: [Int], exact: Int) -> Habit {
  require not errors.is_empty()

  Habit {
    average_miss: (errors.sum(error => error.abs()) + errors.size / 2) / errors.size,
    under: errors.count(error => error < -exact),
    over: errors.count(error => error > exact),
  }
}

pub fn total(verdicts: [Verdict]) -> Int { verdicts.sum(verdict => verdict.score()) }

expect habit([-50, 50, 10, -10, -11, 0], 10) == Habit { average_miss: 22, under: 2, over: 1 }
