// What a task can wait for, and whether its predecessors' outcomes have settled that yet.

// A skipped predecessor has ended, and hasn't succeeded.
pub type Condition = all_succeeded | any_succeeded | at_least(Size) | all_ended

pub type Verdict = met | undecided | impossible

// Counts a task's predecessors. Those that failed or were skipped are unsuccessful.
pub data Tally { succeeded: Size = 0, unsuccessful: Size = 0, pending: Size = 0 }

pub fn verdict(condition: Condition, tally: Tally) -> Verdict {
  claim (result is :met) == is_met(condition, tally.succeeded, tally.unsuccessful, tally.pending)

  // A condition is given up exactly when success in all the pending tasks wouldn't meet it.
  claim (result is :impossible)
    == not is_met(condition, tally.succeeded + tally.pending, tally.unsuccessful, 0)

  // No task is left waiting when there's nothing left to wait for.
  claim if tally.pending == 0 { result is not :undecided }

  match condition {
    :all_succeeded => if tally.unsuccessful > 0 { :impossible } else { once_all_ended(tally) }
    :any_succeeded => once_succeeded(1, tally)
    :at_least(count) => once_succeeded(count, tally)
    :all_ended => once_all_ended(tally)
  }
}

fn once_all_ended(tally: Tally) -> Verdict {
  if tally.pending == 0 { :met } else { :undecided }
}

fn once_succeeded(count: Size, tally: Tally) -> Verdict {
  if tally.succeeded >= count { return :met }
  if tally.succeeded + tally.pending >= count { :undecided } else { :impossible }
}

// What each condition means, for the claims.
pub spec fn is_met(condition: Condition, succeeded: Int, unsuccessful: Int, pending: Int) -> Bool {
  match condition {
    :all_succeeded => unsuccessful == 0 and pending == 0
    :any_succeeded => succeeded > 0
    :at_least(count) => succeeded >= count
    :all_ended => pending == 0
  }
}

// However the pending predecessors end, nobody regrets having released or skipped a task.
pub proof fn a_decision_is_final(condition: Condition, now: Tally, later: Tally) {
  require later.succeeded >= now.succeeded and later.unsuccessful >= now.unsuccessful
  require later.succeeded + later.unsuccessful + later.pending
    == now.succeeded + now.unsuccessful + now.pending

  claim verdict(condition, now) is :undecided
    or verdict(condition, later) == verdict(condition, now)
}
