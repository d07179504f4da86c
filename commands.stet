// Works out what the host has to do. Commands come from the history alone, and never straight from
// a workflow's code.

import json { Json }
import ./events { Key }
import ./history { History }

pub type Command<Step, Result, Signal> =
  // Carry out the step, and give `key.run` the input `:ended(key, outcome)`. It may have run
  // already, just before a crash, and then it had the same key.
  | run_step(key: Key, step: Step)

  // Stop the step if you can, and answer as for `run_step`. The outcome is `:canceled` only if the
  // step has had no effect and never will. If you can't tell, or can't stop it, run it.
  | cancel_step(key: Key, step: Step)

  // Call `advance` again at this time, with no inputs. It replaces the run's earlier `wake_at`, and
  // a call that's early or isn't needed is harmless.
  | wake_at(Moment)

pub Command<Step: Json, Result: Json, Sent: Json> is Json

// The commands that the events from position `since` on call for, and that are still needed.
internal fn commands_since<Step: Owned + Copy, Result: Owned + Copy, Signal: Owned + Copy>(
  history: History<Step, Result, Signal>,
  since: Size,
) -> List<Command<Step, Result, Signal>> {
  var commands = List<Command<Step, Result, Signal>>()
  for number, task in history.tasks {
    // A run that finishes cancels the tasks that it leaves behind.
    canceled = task.canceled else history.finished
    if task.ended is not none or (canceled else task.started) < since { continue }

    key = history.key(number)
    :decided(:start_step(_, step)) = history.events[task.started].fact else never
    commands.push(if canceled is none { :run_step(key, step) } else { :cancel_step(key, step) })
  }

  // This is repeated in every turn, so that a timer that goes off too early is set again.
  if history.open_wait is some(wait) and wait.deadline is some(due) { commands.push(:wake_at(due)) }
  commands
}
