// Says how a run and its tasks ended, by plain searches of its events. Only claims use this.

import ./events { Event, Outcome }

internal spec fn has_ended<Step, Result, Signal>(
  events: [Event<Step, Result, Signal>],
  task: Int,
) -> Bool {
  any event in events { event.fact is :received(:ended(key, _)) and key.task == task }
}

internal spec fn ended_with<Step, Result, Signal>(
  events: [Event<Step, Result, Signal>],
  task: Int,
  outcome: Outcome<Result>,
) -> Bool {
  any event in events {
    event.fact is :received(:ended(key, real)) and key.task == task and identical(real, outcome)
  }
}

internal spec fn has_failed<Step, Result, Signal>(
  events: [Event<Step, Result, Signal>],
  task: Int,
) -> Bool {
  any event in events {
    event.fact is :received(:ended(key, :failed(_))) and key.task == task
  }
}

internal spec fn have_all_ended<Step, Result, Signal>(
  events: [Event<Step, Result, Signal>],
) -> Bool {
  every event in events {
    if event.fact is :decided(:start_step(task, _) | :start_child(task, _)) {
      has_ended(events, task)
    }
  }
}

// What the run ended with, or none if it hasn't.
internal spec fn is_outcome<Step, Result, Signal>(
  outcome: Outcome<Result>?,
  events: [Event<Step, Result, Signal>],
) -> Bool {
  match outcome {
    some(told) => any event in events { ends_run_with(event, told) }
    none => every event in events { not ends_run(event) }
  }
}

internal spec fn ends_run<Step, Result, Signal>(event: Event<Step, Result, Signal>) -> Bool {
  event.fact is :decided(:finish(_) | :terminate(_))
}

// A run that's terminated has failed, with the host's reason.
internal spec fn ends_run_with<Step, Result, Signal>(
  event: Event<Step, Result, Signal>,
  outcome: Outcome<Result>,
) -> Bool {
  match event.fact {
    :decided(:finish(real)) => identical(outcome, real)
    :decided(:terminate(reason)) => outcome is :failed(told) and told == reason
    else => false
  }
}
