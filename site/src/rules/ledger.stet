// Works out what each attempt earns, and what it weighs in the average.
import ./policy { Attempt, Policy }

// Credit and the average are settled apart. So a pass can earn a course's credit without pushing
// any grade out of the average, and a later F can be averaged without taking credit away.
pub type Prize = credit | average

pub data Ledger { policy: Policy, attempts: List<Attempt> }

pub fn competes(policy: Policy, attempt: Attempt, prize: Prize) -> Bool {
  // So of the lines that give way, only a Pass has anything to lose by it.
  claim if attempt.grade.priority() == :nothing_earned { not result }

  match prize {
    :credit => attempt.grade.is_passing
    :average => policy.averages(attempt)
  }
}

// Each grain of a course goes to the attempt that the policy prefers, of those that cover it.
pub fn Ledger.wins(self, attempt: Attempt, prize: Prize, grain: Int) -> Bool {
  competes(@policy, attempt, prize)
    and attempt.covers(attempt.course, grain)
    and not @attempts.any(
      rival => rival.covers(attempt.course, grain)
        and competes(@policy, rival, prize)
        and @policy.prefers(rival, attempt)
    )
}

// Counts the grains that an attempt wins. There are billions, so it takes a stretch at a time.
pub fn Ledger.share(self, attempt: Attempt, prize: Prize) -> Int {
  claim result == range_list(attempt.from, attempt.to()).count(g => @wins(attempt, prize, g))
  claim 0 <= result <= attempt.credit
  claim if not competes(@policy, attempt, prize) { result == 0 }

  var won = 0, at: Int = attempt.from
  while at < attempt.to() {
    end = @next_edge(at, attempt.to())
    if @wins(attempt, prize, at) { won += end - at }
    at = end
  }

  won
}

// Returns the first place after `at` where some attempt begins or ends, or else `limit`.
fn Ledger.next_edge(self, at: Int, limit: Int) -> Int {
  require at < limit
  claim at < result <= limit
  claim every other in @attempts {
    not at < other.from < result and not at < other.to() < result
  }

  var edge = limit
  for other in @attempts {
    if at < other.from < edge { edge = other.from }
    if at < other.to() < edge { edge = other.to() }
  }

  edge
}

pub fn Ledger.earned(self, attempt: Attempt) -> Int { @share(attempt, :credit) }

pub fn Ledger.weight(self, attempt: Attempt) -> Int {
  if not @policy.averages(attempt) { return 0 }
  if @policy.repeats == :all_grades { attempt.credit } else { @share(attempt, :average) }
}

pub fn Ledger.total_earned(self) -> Int { @attempts.sum(attempt => @earned(attempt)) }

// An exact average. `weight` is in grains, and the others are in grains times tenths of a point.
pub data Average { weight: Int, points: Int, bonus: Int }

pub fn Ledger.average(self) -> Average {
  Average {
    weight: @attempts.sum(attempt => @weight(attempt)),
    points: @attempts.sum(attempt => @grade_points(attempt)),
    bonus: @attempts.sum(attempt => @bonus_points(attempt)),
  }
}

pub fn Ledger.grade_points(self, attempt: Attempt) -> Int {
  @weight(attempt) * (@policy.points(attempt.grade) else 0)
}

pub fn Ledger.bonus_points(self, attempt: Attempt) -> Int {
  @weight(attempt) * @policy.bonus(attempt)
}

// This is the only figure that's ever rounded.
pub type Gpa = Decimal(3)

// These are none while there's no grade to average.
pub fn Average.unweighted(self) -> Gpa? {
  claim is_rounded(result, @points, @weight)

  Gpa.from_ratio(@points, @weight * 10, :half_up)
}

pub fn Average.weighted(self) -> Gpa? {
  claim is_rounded(result, @points + @bonus, @weight)

  Gpa.from_ratio(@points + @bonus, @weight * 10, :half_up)
}

// The figure is the nearest thousandth to the exact average, and the higher of two that are as
// near. No grade has more than 5 points, even with its bonus.
spec fn is_rounded(gpa: Gpa?, tenths: Int, weight: Int) -> Bool {
  if weight == 0 { return gpa is none }
  if not 0 <= tenths <= weight * 50 { return true }
  gpa is some(figure)
    and (2 * figure.units - 1) * weight <= 200 * tenths < (2 * figure.units + 1) * weight
}

pub fn gpa_text(gpa: Gpa?) -> Text {
  if gpa is some(figure) { "{figure}" } else { "—" }
}
