// The terms that the tracker's claims are written in.

part of readytasks

spec fn State.is_running(self, attempt: Attempt) -> Bool {
  @ids.get(attempt.name) is some(id)
    and @board.stages[id] is :running
    and @board.attempts[id] == attempt.number
}

// Each of these tasks is skipped, and each task that's blamed has itself failed.
spec fn State.are_true(self, skips: [Skip]) -> Bool {
  every skip in skips {
    @is_at(skip.name, :skipped) and every cause in skip.causes { @is_at(cause, :failed) }
  }
}

spec fn State.is_at(self, name: Text, stage: board.Stage) -> Bool {
  @ids.get(name) is some(id) and @board.stages[id] == stage
}
