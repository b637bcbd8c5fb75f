// The brief's two rules about the figures, proved for every ledger. Nothing here ever runs.
import ./ledger { Ledger, Prize, competes }
import ./policy { Attempt, Policy }

// Where a stretch of a course's ruler ends.
pub type End = Int where 0 <= it

pub spec fn has_distinct_ids(attempts: [Attempt]) -> Bool {
  every later in 0..attempts.size {
    every earlier in 0..later { attempts[earlier].id != attempts[later].id }
  }
}

pub spec fn passes(attempt: Attempt, course: Int, grain: Int) -> Bool {
  attempt.grade.is_passing and attempt.covers(course, grain)
}

// How much of a course, up to `end`, has been passed at least once.
spec fn amount_passed(attempts: [Attempt], course: Int, end: Int) -> Int {
  range_list(0, end).count(grain => attempts.any(attempt => passes(attempt, course, grain)))
}

// A repeated course earns credit once. However its attempts overlap, together they earn exactly as
// much of the course as was passed, so nothing is counted twice and nothing is lost.
pub proof fn credit_is_earned_once(ledger: Ledger, course: Int, end: End) {
  require has_distinct_ids(ledger.attempts)
  require every attempt in ledger.attempts { attempt.course != course or attempt.to() <= end }
  claim ledger.attempts.sum(one => if one.course == course { ledger.earned(one) } else { 0 })
    == amount_passed(ledger.attempts, course, end)

  earned_once_up_to(ledger, course, end)
  prove every one in ledger.attempts {
    earned_up_to(ledger, one, course, end)
      == if one.course == course { ledger.earned(one) } else { 0 }
  } by {
    earned_within_its_stretch(ledger, one, course, end)
  }
}

spec fn earns(ledger: Ledger, attempt: Attempt, course: Int, grain: Int) -> Bool {
  attempt.course == course and ledger.wins(attempt, :credit, grain)
}

spec fn earned_up_to(ledger: Ledger, attempt: Attempt, course: Int, end: Int) -> Int {
  range_list(0, end).count(grain => earns(ledger, attempt, course, grain))
}

proof fn earned_within_its_stretch(ledger: Ledger, attempt: Attempt, course: Int, end: End) {
  require attempt.course != course or attempt.to() <= end
  claim earned_up_to(ledger, attempt, course, end)
    == if attempt.course == course { ledger.earned(attempt) } else { 0 }

  if attempt.course == course {
    range_list_join(0, attempt.from, attempt.to())
    range_list_join(0, attempt.to(), end)
  }
}

proof fn earned_once_up_to(ledger: Ledger, course: Int, end: End) {
  require has_distinct_ids(ledger.attempts)
  claim ledger.attempts.sum(one => earned_up_to(ledger, one, course, end))
    == amount_passed(ledger.attempts, course, end)

  if end > 0 {
    earned_once_up_to(ledger, course, end - 1)
    one_attempt_earns_each_grain(ledger, course, end - 1)
    add_one_grain(ledger, ledger.attempts, course, end - 1)
  }
}

proof fn add_one_grain(ledger: Ledger, attempts: [Attempt], course: Int, grain: End) {
  require grain < Int.max_value()
  claim attempts.sum(one => earned_up_to(ledger, one, course, grain + 1))
    == attempts.sum(one => earned_up_to(ledger, one, course, grain))
      + attempts.count(one => earns(ledger, one, course, grain))

  if attempts.size > 0 { add_one_grain(ledger, attempts[1..], course, grain) }
}

proof fn one_attempt_earns_each_grain(ledger: Ledger, course: Int, grain: Int) {
  require has_distinct_ids(ledger.attempts)
  claim ledger.attempts.count(one => earns(ledger, one, course, grain))
    == Int(ledger.attempts.any(one => passes(one, course, grain)))

  if best_pass(ledger.policy, ledger.attempts, course, grain) is some(best) {
    count_differs_at(ledger.attempts, best, one => earns(ledger, one, course, grain), _ => false)
  }
}

// The position of the attempt that the policy prefers, of those that passed this grain.
spec fn best_pass(policy: Policy, attempts: [Attempt], course: Int, grain: Int) -> Int? {
  claim if result is some(best) {
    0 <= best < attempts.size and passes(attempts[best], course, grain) and every one in attempts {
      not (passes(one, course, grain) and policy.prefers(one, attempts[best]))
    }
  } else {
    every one in attempts { not passes(one, course, grain) }
  }

  if attempts.is_empty() { return none }
  last = attempts.size - 1
  so_far = best_pass(policy, attempts[..last], course, grain)
  if not passes(attempts[last], course, grain) { return so_far }
  if so_far is some(best) and not policy.prefers(attempts[last], attempts[best]) {
    best
  } else {
    last
  }
}

// An attempt that's the only one at its course has no rival.
pub proof fn wins_all_alone(ledger: Ledger, attempt: Attempt, prize: Prize) {
  require every other in ledger.attempts { other.course != attempt.course or other == attempt }
  claim ledger.share(attempt, prize)
    == if competes(ledger.policy, attempt, prize) { attempt.credit } else { 0 }
}

// Pass-or-fail courses and withdrawals never move the average. Strike them all out, even those that
// repeat a course with a letter grade, and it's exactly what it was.
pub proof fn pass_fail_and_withdrawals_move_no_average(whole: Ledger, trimmed: Ledger) {
  require trimmed.policy == whole.policy
  require trimmed.attempts == whole.attempts.filter(one => one.grade.is_letter_or_in_progress())
  claim whole.average() == trimmed.average()

  prove every one in whole.attempts { whole.weight(one) == trimmed.weight(one) } by {
    weighs_the_same(whole, trimmed, one)
  }

  sums_are_the_same(whole, trimmed, whole.attempts)
}

pub proof fn weighs_the_same(whole: Ledger, trimmed: Ledger, attempt: Attempt) {
  require trimmed.policy == whole.policy
  require trimmed.attempts == whole.attempts.filter(one => one.grade.is_letter_or_in_progress())
  claim whole.weight(attempt) == trimmed.weight(attempt)
}

proof fn sums_are_the_same(whole: Ledger, trimmed: Ledger, attempts: [Attempt]) {
  require trimmed.policy == whole.policy
  require every one in attempts { whole.weight(one) == trimmed.weight(one) }

  spec kept = attempts.filter(one => one.grade.is_letter_or_in_progress())
  claim attempts.sum(one => whole.weight(one)) == kept.sum(one => trimmed.weight(one))
  claim attempts.sum(one => whole.grade_points(one)) == kept.sum(one => trimmed.grade_points(one))
  claim attempts.sum(one => whole.bonus_points(one)) == kept.sum(one => trimmed.bonus_points(one))

  if attempts.size > 0 {
    sums_are_the_same(whole, trimmed, attempts[..attempts.size - 1])
  }
}

// Whatever is repeated, and under any policy, the unweighted average is from 0 to 4, and weighting
// adds at most 1.
pub proof fn the_average_stays_on_the_scale(ledger: Ledger) {
  claim 0 <= ledger.average().points <= ledger.average().weight * 40
  claim 0 <= ledger.average().bonus <= ledger.average().weight * 10

  // Without this, the second claim takes a long search.
  prove every one in ledger.attempts { 0 <= ledger.bonus_points(one) <= ledger.weight(one) * 10 }
}
