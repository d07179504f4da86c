// The terms that a Flow's claims are written in. None of this is built.

part of flow

// What can become of a Flow, whatever its workflow does.
internal spec fn Flow.follows(self, before: Flow<Step, Result, Signal>) -> Bool {
  stored = before.history.events.size
  has_grown = @history.events.size > stored

  // Decisions are only added, and only once all of the recorded ones have been made again.
  adds_decisions(before.history.events, @history.events)
    and @cursor >= before.cursor
    and @clock == before.clock
    and (not has_grown or @cursor >= stored)
    // After a wait or a mismatch has stopped it, nothing is added and the first report stands.
    and if before.is_suspended {
      @is_suspended and not has_grown and identical(@mismatch, before.mismatch)
    }
}

// The workflow is running, and this is the next recorded decision that it has to make again.
spec fn Flow.is_next(self, position: Int) -> Bool {
  not @is_suspended
    and position >= @cursor
    and @history.events.get(position)?.fact is some(:decided(_))
    and has_no_decision(@history.events, @cursor, position)
}

// The workflow is running, and has made all of the recorded decisions again.
spec fn Flow.is_caught_up(self) -> Bool {
  not @is_suspended and has_no_decision(@history.events, @cursor, @history.events.size)
}

// The latest decision that the workflow has passed is this wake.
spec fn Flow.was_woken_by(self, waker: Waker) -> Bool {
  @history.events.get(@cursor - 1) is some(event)
    and event.fact is :decided(:wake(recorded))
    and recorded == waker
    and @now == event.at
}

// This is the latest decision that the workflow has passed, though inputs may have come after it.
spec fn Flow.last_decided(self, decision: Decision<Step, Result>) -> Bool {
  any position, event in @history.events {
    position < @cursor
      and identical(event.fact, :decided(decision))
      and has_no_decision(@history.events, position + 1, @cursor)
  }
}

// Since then the workflow has neither started a task, nor passed the recorded start of a step.
spec fn Flow.has_started_nothing(self, before: Flow<Step, Result, Signal>) -> Bool {
  @task_count == before.task_count and every position, event in @history.events {
    if before.cursor <= position < @cursor { event.fact is not :decided(:start_step(_, _)) }
  }
}

// The run has newly woken outside any uncancelable part, although its history has a cancel.
spec fn Flow.has_slept_through_cancel(self, before: Flow<Step, Result, Signal>) -> Bool {
  before.is_cancelable
    and @history.events.size > before.history.events.size
    and any event in before.history.events { event.fact is :received(:cancel) }
}

// The task that the workflow started last ended in this way.
spec fn Flow.latest_ended_with(self, outcome: Outcome<Result>) -> Bool {
  @task_count > 0 and ended_with(@history.events, @task_count - 1, outcome)
}

// Before this position the task had failed, and the run had woken to that at least a pause earlier.
spec fn has_paused<Step, Result, Signal>(
  events: [Event<Step, Result, Signal>],
  task: Int,
  pause: Duration,
  position: Int,
) -> Bool {
  0 <= position < events.size
    and (any earlier in 0..position {
      events[earlier].fact is :received(:ended(key, :failed(_))) and key.task == task
    })
    and any earlier in 0..position {
      events[earlier].fact is :decided(:wake(:task(waker)))
        and waker == task
        and events[earlier].at + pause <= events[position].at
    }
}

spec fn marked_version<Step, Result, Signal>(
  event: Event<Step, Result, Signal>,
  change: Str,
) -> Int? {
  if event.fact is :decided(:version(marked, number)) and marked == change { number } else { none }
}

internal spec fn adds_decisions<Step, Result, Signal>(
  before: [Event<Step, Result, Signal>],
  after: [Event<Step, Result, Signal>],
) -> Bool {
  before.size <= after.size and every position, event in after {
    if position < before.size {
      identical(event, before[position])
    } else {
      event.fact is :decided(_)
    }
  }
}

// The report has the decision that's really at its position.
internal spec fn quotes<Step, Result, Signal>(
  mismatch: Mismatch<Step, Result>,
  events: [Event<Step, Result, Signal>],
) -> Bool {
  events.get(mismatch.position)?.fact is some(:decided(recorded))
    and identical(recorded, mismatch.recorded)
}
