import ./credit { one_credit }
import ./grade { Grade, Level }

const sixth = one_credit / 6

type Sixths = Int where 0 <= it <= 5

// An attempt at course 1, from one sixth of a credit to another. A larger id is also later.
fn attempt(id: Int, grade: Grade, from: Int = 0, to: Int = 6) -> Attempt {
  Attempt {
    id,
    course: 1,
    from: from * sixth,
    credit: (to - from) * sixth,
    time: id,
    grade,
    level: :regular,
    is_transfer: false,
  }
}

// Returns the sixths that each attempt earns, and the average.
fn settle(repeats: policy.RepeatRule, attempts: List<Attempt>) -> (List<Int>, Text) {
  ledger = Ledger { policy: Policy { repeats }, attempts }
  (attempts.map(one => ledger.earned(one) / sixth), gpa_text(ledger.average().unweighted()))
}

test "each rule for repeats gives one credit, and its own average" {
  attempts: List<Attempt> = [attempt(1, :b), attempt(2, :c)]
  expect settle(:highest, attempts) == ([6, 0], "3.000")
  expect settle(:latest, attempts) == ([0, 6], "2.000")
  expect settle(:all_grades, attempts) == ([6, 0], "2.500")
}

test "repeating a failed spring leaves the fall alone" {
  attempts: List<Attempt> = [
    attempt(1, :c, to: 3),
    attempt(2, :f, from: 3),
    attempt(3, :a, from: 3),
  ]
  expect settle(each(policy.RepeatRule.highest, :latest), attempts) == ([3, 0, 3], "3.000")
}

test "repeating half of a full year replaces half of its grade" {
  expect settle(:highest, [attempt(1, :d), attempt(2, :a, from: 3)]) == ([3, 3], "2.500")
}

test "failing a repeat takes no credit away" {
  expect settle(:latest, [attempt(1, :d), attempt(2, :f)]) == ([6, 0], "0.000")
}

test "a pass earns the credit, but doesn't erase an F" (repeats: policy.RepeatRule) {
  expect settle(repeats, [attempt(1, :f), attempt(2, :pass)]) == ([0, 6], "0.000")
}

test "of two attempts that tie in every way, one counts" {
  twin = Attempt { ..attempt(2, :b), time: 1 }
  expect settle(:latest, [twin, attempt(1, :b)]) == ([6, 0], "3.000")
}

test "with no letter grades there's no average" {
  expect settle(:highest, []) == ([], "—")
  expect settle(:highest, [attempt(1, :pass), attempt(2, :in_progress)]) == ([6, 0], "—")
}

test "the policy decides about transfers, signs and bonuses" {
  attempts: List<Attempt> = [
    Attempt { ..attempt(1, :b_plus), level: :honors, is_transfer: true },
    Attempt { ..attempt(2, :a_minus), course: 2, level: :advanced },
    Attempt { ..attempt(3, :f), course: 3, level: :advanced },
  ]
  policies = [
    Policy {},
    Policy { signs: :ignored, transfers: :credit_only },
    Policy { weighting: :home_only },
    Policy { weighting: :everywhere },
  ]
  expect policies.map(chosen => gpa_text(Ledger { policy: chosen, attempts }.average().weighted()))
    == ["2.333", "2.000", "2.667", "2.833"]
}

test "each letter has its usual points, with plus and minus or without" {
  letters = Grade.all.filter(given => given.points is not none)
  expect letters.size == 13
  for given in letters {
    whole = 10 * ("FDCBA".find(given.label[0]) else panic("it's a letter"))
    sign = if given.label.ends_with("+") { 3 } else if given.label.ends_with("−") { -3 } else { 0 }
    expect Policy {}.points(given) == min(whole + sign, 40)
    expect Policy { signs: :ignored }.points(given) == whole
  }

  expect Grade.all.filter(given => not given.is_passing) == [:f, :no_pass, :in_progress, :withdrawn]
}

test "agrees with settling each sixth by itself" (
  repeats: policy.RepeatRule,
  drawn: List<(Grade, Sixths, Sixths)>,
) {
  attempts = List.filled_by(drawn.size, id => {
    (given, a, b) = drawn[id]
    attempt(id, given, from: min(a, b), to: max(a, b) + 1)
  })

  var passed = 0, averaged = List<Int>()
  for at in 0..6 {
    grades = drawn.filter(((_, a, b)) => min(a, b) <= at <= max(a, b)).map(one => one.0)
    if grades.any(given => given.is_passing) { passed += 1 }
    points = grades.filter_map(given => given.points).map(tenths => Int(tenths))
    match repeats {
      :highest => averaged.push(points.max() else continue)
      :latest => averaged.push(points.last() else continue)
      :all_grades => averaged.extend(points)
    }
  }

  ledger = Ledger { policy: Policy { repeats }, attempts }
  expect ledger.total_earned() == passed * sixth
  expect ledger.average()
    == Average { weight: averaged.size * sixth, points: averaged.sum() * sixth, bonus: 0 }
}
