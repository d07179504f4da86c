// Workflows that resume after a crash, by replaying an ordinary function against its stored
// history. README.md shows how to write a workflow, and the host that stores events and carries out
// commands.

pub module

import json { Json }
import ./command_specs { are_all_needed, has_no_repeat, leave_nothing_out, only_repeat_outcome }
import ./commands { commands_since }
import ./events
import ./flow { replay }
import ./history { History }
import ./input_specs { adds_only_inputs, has_endings, parent_asks_again }
import ./outcome_specs { have_all_ended, is_outcome }

// What a workflow uses.
pub type Flow<Step: Json, Result: Json, Signal> = flow.Flow<Step, Result, Signal>
pub type Task = flow.Task
pub type Winner<Result, Signal> = flow.Winner<Result, Signal>
pub type Suspended = flow.Suspended
pub type Canceled = flow.Canceled
pub type Failed = flow.Failed

// What a host passes in, and carries out.
pub type Input<Step, Result, Signal> = events.Input<Step, Result, Signal>
pub type Command<Step, Result, Signal> = commands.Command<Step, Result, Signal>
pub type Key = events.Key
pub type Outcome<Result> = events.Outcome<Result>

// What a host stores.
pub type Event<Step, Result, Signal> = events.Event<Step, Result, Signal>
pub type Fact<Step, Result, Signal> = events.Fact<Step, Result, Signal>
pub type Decision<Step, Result> = events.Decision<Step, Result>
pub type Wait = events.Wait
pub type Waker = events.Waker

// Why a call is refused.
pub type Mismatch<Step, Result> = flow.Mismatch<Step, Result>
pub type Departure<Step, Result> = flow.Departure<Step, Result>
pub type BadDecision<Step, Result> = flow.BadDecision<Step, Result>
pub type DamagedHistory = history.DamagedHistory
pub type Flaw = history.Flaw

// The history is empty, and the first input isn't a start.
pub data NotStarted {}

NotStarted is Shown {
  fn text(self) -> Text { "the run hasn't been started" }
}

// The run can't accept the input at this index.
pub data BadInput { index: Size, flaw: Flaw }

BadInput is Shown {
  fn text(self) -> Text { "input {@index} is refused: {@flaw.reason}" }
}

// What one call has decided. Store the events first, and only then carry out the commands.
pub data Turn<Step, Result, Signal> {
  // Append these only if the history is still as long as it was, which is their first position.
  // If only some of them go in, a later `resume` has to give the commands that those call for.
  events: List<Event<Step, Result, Signal>>,
  commands: List<Command<Step, Result, Signal>>,
  outcome: Outcome<Result>?,  // It's none until the run has finished or been terminated.

  // Whether the run has an outcome and all of its tasks have ended, so that it never needs `resume`
  // again.
  is_settled: Bool,

  // Once the run has an outcome, the signals that it never took, each after its id. They may
  // need an answer, as a payment does that comes after its order has expired.
  unread_signals: List<(Text, Signal)>,
}

// The turn has the history's events from `stored` on. It says truly whether the run has ended,
// and whether it's settled.
internal spec fn Turn.describes(self, history: [Event<Step, Result, Signal>], stored: Int) -> Bool {
  0 <= stored <= history.size
    and identical(@events[..], history[stored..])
    and is_outcome(@outcome, history)
    and @is_settled == (@outcome is not none and have_all_ended(history))
}

// It also has exactly the commands that the events from `since` on call for.
internal spec fn Turn.reports(
  self,
  history: [Event<Step, Result, Signal>],
  stored: Int,
  since: Int,
  is_asked_again: Bool,
) -> Bool {
  @describes(history, stored)
    and are_all_needed(@commands, history, since, is_asked_again)
    and leave_nothing_out(@commands, history, since, is_asked_again)
    and has_no_repeat(@commands)
}

// Gives a run its inputs, and runs its workflow until that needs something that hasn't happened. A
// new run has an empty history, and its first input is a start. If this fails there's nothing to
// store or do, and the run hasn't received the inputs.
pub fn advance<Step: Owned + Copy + Equal + Json, Result: Owned + Copy + Equal + Json, Signal: Owned + Copy + Json, E>(
  stored: [Event<Step, Result, Signal>],
  inputs: [Input<Step, Result, Signal>],
  now: Moment,
  workflow: pure fn(
    edit Flow<Step, Result, Signal>,
    Step,
  ) -> Result fails Suspended | Canceled | Failed | E uses nothing,
) -> Turn<Step, Result, Signal>
    fails Mismatch<Step, Result> | BadDecision<Step, Result> | DamagedHistory | NotStarted | BadInput | E {
  // There's only a turn if the replay found no mismatch, and it reports just what that left.
  // proved.stet goes on from here, to the stored events and the turn alone.
  claim if with_inputs(stored, inputs, now) returns before {
    if replay(before, now, workflow) returns after {
      succeeds and result.reports(after.events, stored.size, stored.size, parent_asks_again(inputs))
    }
  }

  claim if with_inputs(stored, inputs, now) fails { fails }
  claim if with_inputs(stored, inputs, now) returns before {
    if replay(before, now, workflow) fails { fails }
  }

  run = replay(with_inputs(stored, inputs, now), now, workflow)
  Turn.of(run, stored.size, commands_since(run, stored.size, asks_for_outcome(inputs)))
}

// Gives a run its inputs as `advance` does, but doesn't run its workflow, so it decides nothing.
// The only command is the outcome of a child that has ended, for a parent that starts it again.
// Unless the run is settled, follow this with `advance` or `resume`, since nothing else will move
// it on.
pub fn keep<Step: Owned + Copy + Equal + Json, Result: Owned + Copy + Json, Signal: Owned + Copy + Json>(
  stored: [Event<Step, Result, Signal>],
  inputs: [Input<Step, Result, Signal>],
  now: Moment,
) -> Turn<Step, Result, Signal> fails DamagedHistory | NotStarted | BadInput {
  // It refuses and records just what `advance` does before its replay.
  claim if with_inputs(stored, inputs, now) fails { fails }
  claim if with_inputs(stored, inputs, now) returns after {
    succeeds and result.describes(after.events, stored.size)
  }

  claim if with_inputs(stored, inputs, now) returns after {
    succeeds and only_repeat_outcome(result.commands, after.events, parent_asks_again(inputs))
  }

  run = with_inputs(stored, inputs, now)

  // A run that's waiting isn't given its timer again. The next turn does that.
  if run.ended is none { return Turn.of(run, stored.size, []) }
  Turn.of(run, stored.size, commands_since(run, stored.size, asks_for_outcome(inputs)))
}

// Picks a run up after a crash, or whenever its commands may have been lost. It's like `advance`
// with no inputs, but it returns every command that's still needed, and not just the new ones.
pub fn resume<Step: Owned + Copy + Equal + Json, Result: Owned + Copy + Equal + Json, Signal: Owned + Copy, E>(
  stored: [Event<Step, Result, Signal>],
  now: Moment,
  workflow: pure fn(
    edit Flow<Step, Result, Signal>,
    Step,
  ) -> Result fails Suspended | Canceled | Failed | E uses nothing,
) -> Turn<Step, Result, Signal>
    fails Mismatch<Step, Result> | BadDecision<Step, Result> | DamagedHistory | NotStarted | E {
  // As for `advance`, but with the commands that the whole history calls for.
  claim if History.load(stored) returns before {
    if replay(before, now, workflow) returns after {
      succeeds and result.reports(after.events, stored.size, 0, false)
    }
  }

  claim if History.load(stored) fails { fails }
  claim if History.load(stored) returns before {
    if replay(before, now, workflow) fails { fails }
  }

  if stored.is_empty() { fail NotStarted {} }
  run = replay(History.load(stored), now, workflow)
  Turn.of(run, stored.size, commands_since(run, 0))
}

// Ends a run at once as failed, without running its workflow, so nothing is undone. Like `resume`,
// it returns every command that's still needed. A run that has already ended keeps its outcome.
pub fn terminate<Step: Owned + Copy + Json, Result: Owned + Copy + Json, Signal: Owned + Copy>(
  stored: [Event<Step, Result, Signal>],
  reason: Str,
  now: Moment,
) -> Turn<Step, Result, Signal> fails DamagedHistory | NotStarted {
  // It only refuses a history that doesn't load. proved.stet says what's in the turn.
  claim if History.load(stored) fails { fails }
  claim if History.load(stored) succeeds { succeeds }

  if stored.is_empty() { fail NotStarted {} }
  var run = History.load(stored)
  if run.ended is none {
    run.record(:decided(:terminate(reason)), now) catch _ { never }
  }

  Turn.of(run, stored.size, commands_since(run, 0))
}

fn Turn.of<Step: Owned + Copy, Result: Owned + Copy, Signal: Owned + Copy>(
  run: History<Step, Result, Signal>,
  stored_count: Size,
  take needed: List<Command<Step, Result, Signal>>,
) -> Turn<Step, Result, Signal> {
  claim result.describes(run.events, stored_count) and identical(result.commands, old needed)

  Turn {
    events: copy run.events[stored_count..],
    commands: needed,
    outcome: run.outcome(),
    is_settled: run.ended is not none and run.tasks.all(task => task.ended is not none),
    unread_signals: if run.ended is none { [] } else { run.unread_signals() },
  }
}

// A parent that starts its child again may have missed the outcome.
fn asks_for_outcome<Step, Result, Signal>(inputs: [Input<Step, Result, Signal>]) -> Bool {
  inputs.any(input => input is :start_child(_, _))
}

// The history, with the inputs that are new to it.
fn with_inputs<Step: Owned + Copy + Equal + Json, Result: Owned + Copy + Json, Signal: Owned + Copy + Json>(
  stored: [Event<Step, Result, Signal>],
  inputs: [Input<Step, Result, Signal>],
  now: Moment,
) -> History<Step, Result, Signal> {
  claim if succeeds {
    stored.size <= result.events.size and identical(result.events[..stored.size], stored)
  }

  claim if succeeds { has_endings(result.events, inputs) }
  claim if succeeds { adds_only_inputs(stored, result.events, inputs, now) }

  var run = open(stored, inputs, now)
  for index, input in inputs {
    invariant has_endings(run.events, inputs[..index])

    if run.has_received(input) { continue }
    kept = input.as_stored() else fail BadInput { index, flaw: :unreadable }
    run.record(:received(kept), now) catch flaw { fail BadInput { index, flaw } }
  }

  run
}

fn open<Step: Owned + Copy + Json, Result: Owned + Copy + Json, Signal: Owned + Copy + Json>(
  stored: [Event<Step, Result, Signal>],
  inputs: [Input<Step, Result, Signal>],
  now: Moment,
) -> History<Step, Result, Signal> {
  if not stored.is_empty() { return History.load(stored) }
  first = inputs.first() else fail NotStarted {}
  kept = first.as_stored() else fail BadInput { index: 0, flaw: :unreadable }
  History.begin(kept, now) catch flaw {
    if flaw is :not_a_start { fail NotStarted {} }
    fail BadInput { index: 0, flaw }
  }
}
