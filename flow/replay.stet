// Runs a workflow on a new Flow, and takes the history back out of it.

part of flow

// Runs a workflow as far as it can go, and returns the history with any new decisions. A
// terminated run's workflow isn't run, since it may be what was stuck.
internal fn replay<Step: Owned + Copy + Equal + Json, Result: Owned + Copy + Equal + Json, Signal: Owned + Copy, E>(
  take history: History<Step, Result, Signal>,
  clock: Moment,
  workflow: pure fn(
    edit Flow<Step, Result, Signal>,
    Step,
  ) -> Result fails Suspended | Canceled | Failed | E uses nothing,
) -> History<Step, Result, Signal> fails Mismatch<Step, Result> | BadDecision<Step, Result> | E {
  // A run is never left with nothing to wait for.
  claim if succeeds { result.ended is not none or result.open_wait is not none }

  // No code can change a terminated run, or make its turn fail.
  claim if (old history).is_terminated() { succeeds and identical(result, old history) }

  // Each new decision can be read back, wherever it is in the turn.
  claim if succeeds {
    every position, event in result.events {
      if position >= history.events.size and event.fact is :decided(decision) {
        decision.reads_back()
      }
    }
  }

  if history.is_terminated() { return history }
  step = copy history.step
  first_new = history.events.size
  var flow = Flow { now: history.events[0].at, history, clock }
  {
    result = workflow(edit flow, step)
    flow.finish(:done(result))
  } catch problem {
    match problem {
      Suspended(_) => if not flow.is_suspended { never }  // A workflow can't make one of its own.
      Canceled(_) => flow.finish(:canceled)
      Failed(failure) => flow.finish(:failed(failure.reason))

      // A workflow that turns Suspended into a failure of its own is still just suspended.
      else => if not flow.is_suspended { fail problem }
    }
  }

  run = flow.close()
  check_readable(run.events[first_new..])
  run
}

fn check_readable<Step: Owned + Copy + Equal + Json, Result: Owned + Copy + Equal + Json, Signal>(
  events: [Event<Step, Result, Signal>],
) fails BadDecision<Step, Result> {
  claim if succeeds {
    every event in events {
      if event.fact is :decided(decision) { decision.reads_back() }
    }
  }

  for event in events {
    if event.fact is :decided(decision) and not decision.reads_back() {
      fail BadDecision { decision }
    }
  }
}

fn Flow.finish(edit self, take outcome: Outcome<Result>) {
  claim @follows(old self)
  claim @is_suspended or (@history.ended is some(position) and position < @cursor)

  @decide(:finish(outcome)) catch Suspended(_) {}  // There's nothing left to stop.
}

// This is the only way that a history leaves a Flow.
fn Flow.close(take self) -> History<Step, Result, Signal> fails Mismatch<Step, Result> {
  proved require @is_suspended or (@history.ended is some(position) and position < @cursor)

  // Either the mismatch is reported, or the code has made every recorded decision again.
  claim match @mismatch {
    some(mismatch) => fails report and identical(report, mismatch)
    none => succeeds
      and identical(result, @history)
      and has_no_decision(result.events, @cursor, result.events.size)
  }

  if @mismatch is some(mismatch) { fail mismatch }
  take @history
}
