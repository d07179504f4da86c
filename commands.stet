// Works out what the host has to do. Commands come from the history alone, and never straight from
// a workflow's code.

import json { Json }
import ./events { Decision, Input, Key }
import ./history { History }
import ./command_specs {
  are_all_needed, leave_nothing_out, has_no_repeat, is_task_command, needs_command, topic,
}

pub type Command<Step, Result, Signal> =
  // Carry out the step, and give `key.run` the input `:ended(key, outcome)`. It may have run
  // already, just before a crash, and then it had the same key.
  | run_step(key: Key, step: Step)

  // Stop the step if you can, and answer as for `run_step`. The outcome is `:canceled` only if the
  // step has had no effect and never will. If you can't tell, or can't stop it, run it or report
  // that it failed.
  | cancel_step(key: Key, step: Step)

  // Give these inputs to the run that has this id. This is how a child is started or canceled, and
  // how its parent learns its outcome.
  | deliver(run: Text, inputs: List<Input<Step, Result, Signal>>)

  // Call `advance` again at this time, with no inputs. A call that's early or isn't needed is
  // harmless. So to keep one timer for each run, keep the soonest, and not the last to be set,
  // which may be from an older turn.
  | wake_at(Moment)

pub Command<Step: Json, Result: Json, Sent: Json> is Json

// The commands that the events from position `since` on call for, and that are still needed. A
// child that has ended tells its parent again if `is_asked_again`.
internal fn commands_since<Step: Owned + Copy, Result: Owned + Copy, Signal: Owned + Copy>(
  history: History<Step, Result, Signal>,
  since: Size,
  is_asked_again: Bool = false,
) -> List<Command<Step, Result, Signal>> {
  require since <= history.events.size

  // They are exactly the ones that the history calls for, and none is given twice.
  claim are_all_needed(result, history.events, since, is_asked_again)
  claim leave_nothing_out(result, history.events, since, is_asked_again)
  claim has_no_repeat(result)

  var commands = List<Command<Step, Result, Signal>>()
  for number, task in history.tasks {
    invariant every command in commands { topic(command) is :task(earlier) and earlier < number }
    invariant every earlier in 0..number {
      start = history.events[history.tasks[earlier].started]
      if needs_command(history.events, start, since) {
        any command in commands { is_task_command(command, history.events, start) }
      }
    }

    // A run that ends cancels the tasks that it leaves behind.
    canceled = task.canceled else history.ended
    if task.ended is not none or (canceled else task.started) < since { continue }
    commands.push(task_command(history.id, history.decision_at(task.started), canceled is not none))
  }

  if history.parent is some(key)
      and history.ended is some(position)
      and (position >= since or is_asked_again) {
    commands.push(:deliver(key.run, [:ended(key, history.outcome() else never)]))
  }

  // This is repeated in every turn, so that a timer that goes off too early is set again.
  if history.open_wait is some(wait) and wait.deadline is some(due) { commands.push(:wake_at(due)) }
  commands
}

fn task_command<Step: Owned + Copy, Result: Owned + Copy, Signal: Owned + Copy>(
  run: Str,
  start: Decision<Step, Result>,
  is_canceled: Bool,
) -> Command<Step, Result, Signal> {
  match start {
    :start_step(task, step) if is_canceled => :cancel_step(Key { run, task }, step)
    :start_step(task, step) => :run_step(Key { run, task }, step)
    :start_child(task, step) => {
      key = Key { run, task }

      // The start goes with a cancel, since the command that started the child may have been lost.
      var inputs: List<Input<Step, Result, Signal>> = [:start_child(key, step)]
      if is_canceled { inputs.push(:cancel) }
      :deliver(key.id(), inputs)
    }
    else => never
  }
}
