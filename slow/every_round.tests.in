// every_round.sh runs these, beside a copy of the rules.
import ./days { Day }
import ./deal { deal }
import ./kinks { is_traced_at_any_speed }
import ./records { fingerprint }
import ./round { Round }
import ./setup { Setup }
import ./verdict { judge, pinned, spoiled_by_a_shake, traced }
import ./week { last_week }

fn rounds_where(is_wanted: fn(Round) -> Bool) -> List<(Int, Day)> {
  var found = List<(Int, Day)>()
  for number in 1..=last_week {
    for day in Day.all {
      if is_wanted(deal(number, day)) { found.push((number, day)) }
    }
  }

  found
}

test "every week is dealt as it always has been" {
  set_time_limit(120m)
  (first, digest) = each(
    (1, "2facdc865238cc52"),
    (11_112, "62b07ef111a48b7a"),
    (22_223, "37977aaf1ab35118"),
    (33_334, "3fe2dbfc08ca4b9d"),
    (44_445, "309391c973e9538c"),
    (55_556, "95f55ac10963af4f"),
    (66_667, "3a4492977ec2ebf8"),
    (77_778, "20e86682637177da"),
    (88_889, "218cdebbd6ee3247"),
  )
  expect fingerprint(List.filled_by(11_111, i => first + i)) == digest
}

test "tracing the rope, or pinning its pegs, earns 100 in every round" {
  set_time_limit(120m)
  faulted = rounds_where(round => {
    [traced(round, 1.0, 0.0), pinned(round)].any(it => judge(round, it).score() < 100)
  })

  expect faulted == []
}

test "an exact trace earns 100 in every round, at any speed up to a column a step" {
  set_time_limit(120m)
  expect rounds_where(round => not is_traced_at_any_speed(round)) == []
}

test "an unsteady hand can only hide a faint kink, in all but seven rounds" {
  set_time_limit(120m)
  spoiled = rounds_where(round => {
    [(0.01, 15.0), (0.025, 26.0)].any(((shake, faint)) => {
      marked = judge(round, traced(round, 1.0, shake))
      not marked.strays.is_empty()
        or marked.kinks.any(it => not it.is_drawn and it.degrees >= faint)
    })
  })

  expect spoiled == spoiled_by_a_shake
}

test "misjudging the sag costs no kink, and a mark for the low point in 421 rounds" {
  set_time_limit(120m)
  var low_point_marks = List<Int>()
  lost_a_kink = rounds_where(round => {
    verdicts = [0.5, 1.3].map(scale => judge(round, traced(round, scale, 0.0)))
    if round.line.left.y == round.line.right.y {
      low_point_marks += verdicts.map(it => it.low_point_marks()).filter(it => it < 30)
    }

    verdicts.any(it => it.kink_marks() < 30)
  })

  expect lost_a_kink == [] and low_point_marks == List.filled(421, 29)
}

test "every round is within the limits of practice, and hangs the same over the gorge" {
  set_time_limit(120m)
  refused = rounds_where(round => {
    not (Setup.of(round.line)?.prospect() is some(:clear(hung)) and hung.joints == round.joints)
  })

  expect refused == []
}
