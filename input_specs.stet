// Says what a call's inputs ask for, and what they add to a history. Only claims use this.

import json { Json }
import ./events { Event, Input, is_stored_form }
import ./outcome_specs { has_ended }

// The inputs have a child's start, which is how a parent asks again for an outcome that it missed.
internal spec fn parent_asks_again<Step, Result, Signal>(
  inputs: [Input<Step, Result, Signal>],
) -> Bool {
  inputs.any(input => input is :start_child(_, _))
}

// Each task that the inputs end has ended in the history.
internal spec fn has_endings<Step, Result, Signal>(
  events: [Event<Step, Result, Signal>],
  inputs: [Input<Step, Result, Signal>],
) -> Bool {
  every input in inputs {
    if input is :ended(key, _) { has_ended(events, key.task) }
  }
}

// Each event after the stored ones is one of the inputs, at the time that it came.
internal spec fn adds_only_inputs<Step: Json, Result: Json, Signal: Json>(
  stored: [Event<Step, Result, Signal>],
  events: [Event<Step, Result, Signal>],
  inputs: [Input<Step, Result, Signal>],
  now: Moment,
) -> Bool {
  every position, event in events {
    if position >= stored.size {
      event.at == arrival_time(stored, now)
        and event.fact is :received(kept)
        and any input in inputs { is_stored_form(kept, input) }
    }
  }
}

// When an input that's given now arrives. A run's time stands still if the host's clock goes back.
internal spec fn arrival_time<Step, Result, Signal>(
  stored: [Event<Step, Result, Signal>],
  now: Moment,
) -> Moment {
  if stored.last() is some(latest) and latest.at > now { latest.at } else { now }
}
