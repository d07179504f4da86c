// Says which commands a history calls for, by plain searches of its events. Only claims use this.
//
// In each function, the events before `since` are those that the host has already had commands for.

import ./commands { Command }
import ./events { Event, Key, id_of }
import ./history { wait_at_end }
import ./outcome_specs { ends_run, ends_run_with, has_ended }

// Each command is one that the history calls for.
internal spec fn are_all_needed<Step, Result, Signal>(
  given: [Command<Step, Result, Signal>],
  events: [Event<Step, Result, Signal>],
  since: Int,
  is_asked_again: Bool,
) -> Bool {
  every command in given {
    match topic(command) {
      :task(_) => any start in events {
        needs_command(events, start, since) and is_task_command(command, events, start)
      }
      :parent => any finish in events {
        needs_report(events, finish, since, is_asked_again) and is_report(command, events, finish)
      }
      :timer => command is :wake_at(due) and wait_at_end(events)?.deadline == due
    }
  }
}

// Each command that the history calls for is there.
internal spec fn leave_nothing_out<Step, Result, Signal>(
  given: [Command<Step, Result, Signal>],
  events: [Event<Step, Result, Signal>],
  since: Int,
  is_asked_again: Bool,
) -> Bool {
  (every start in events {
    if needs_command(events, start, since) {
      any command in given { is_task_command(command, events, start) }
    }
  })
    and (every finish in events {
      if needs_report(events, finish, since, is_asked_again) {
        any command in given { is_report(command, events, finish) }
      }
    })
    and (wait_at_end(events)?.deadline is not some(due)
      or any command in given { command is :wake_at(set) and set == due })
}

// There's at most one command for each task, one for the parent and one for the timer.
internal spec fn has_no_repeat<Step, Result, Signal>(
  given: [Command<Step, Result, Signal>],
) -> Bool {
  every later, command in given {
    every earlier in 0..later { topic(given[earlier]) != topic(command) }
  }
}

// The only command is the outcome of a child that has ended, which is given once if its parent has
// asked again.
internal spec fn only_repeat_outcome<Step, Result, Signal>(
  given: [Command<Step, Result, Signal>],
  events: [Event<Step, Result, Signal>],
  is_asked_again: Bool,
) -> Bool {
  (every command in given { topic(command) is :parent })
    and has_no_repeat(given)
    and are_all_needed(given, events, events.size, is_asked_again)
    and every finish in events {
      if needs_report(events, finish, events.size, is_asked_again) {
        any command in given { is_report(command, events, finish) }
      }
    }
}

internal spec type Topic = task(Int) | parent | timer

internal spec fn topic<Step, Result, Signal>(command: Command<Step, Result, Signal>) -> Topic {
  match command {
    :run_step(key, _) | :cancel_step(key, _) => :task(key.task)
    :deliver(_, inputs) => if inputs.first() is some(:start_child(key, _)) {
      :task(key.task)
    } else {
      :parent
    }
    :wake_at(_) => :timer
  }
}

// The event starts a task that hasn't ended, and the host hasn't been told what's now wanted of it.
internal spec fn needs_command<Step, Result, Signal>(
  events: [Event<Step, Result, Signal>],
  start: Event<Step, Result, Signal>,
  since: Int,
) -> Bool {
  start.fact is :decided(:start_step(task, _) | :start_child(task, _))
    and not has_ended(events, task)
    and if is_called_off(events, task, events.size) {
      not is_called_off(events, task, since)
    } else {
      start.position >= since
    }
}

// The command runs or stops the step or the child that the event started, under its key.
internal spec fn is_task_command<Step, Result, Signal>(
  command: Command<Step, Result, Signal>,
  events: [Event<Step, Result, Signal>],
  start: Event<Step, Result, Signal>,
) -> Bool {
  :decided(:start_step(task, step) | :start_child(task, step)) = start.fact else return false
  is_child = start.fact is :decided(:start_child(_, _))
  is_stopping = is_called_off(events, task, events.size)
  match command {
    :run_step(key, issued) =>
      not is_child and not is_stopping and is_key(key, events, task) and identical(issued, step)
    :cancel_step(key, issued) =>
      not is_child and is_stopping and is_key(key, events, task) and identical(issued, step)
    :deliver(run, inputs) => is_child
      and inputs.first() is some(:start_child(key, issued))
      and is_key(key, events, task)
      and identical(issued, step)
      and run == id_of(key)
      and if is_stopping { inputs.size == 2 and inputs[1] is :cancel } else { inputs.size == 1 }
    :wake_at(_) => false
  }
}

// The event ends a child, whose parent hasn't been told or has asked again.
internal spec fn needs_report<Step, Result, Signal>(
  events: [Event<Step, Result, Signal>],
  finish: Event<Step, Result, Signal>,
  since: Int,
  is_asked_again: Bool,
) -> Bool {
  ends_run(finish)
    and events.first()?.fact is some(:received(:start_child(_, _)))
    and (finish.position >= since or is_asked_again)
}

// The command gives the parent the outcome that its child ended with, under the child's key.
internal spec fn is_report<Step, Result, Signal>(
  command: Command<Step, Result, Signal>,
  events: [Event<Step, Result, Signal>],
  finish: Event<Step, Result, Signal>,
) -> Bool {
  events.first()?.fact is some(:received(:start_child(own, _)))
    and command is :deliver(run, inputs)
    and run == own.run
    and inputs.size == 1
    and inputs[0] is :ended(key, told)
    and key == own
    and ends_run_with(finish, told)
}

spec fn is_key<Step, Result, Signal>(
  key: Key,
  events: [Event<Step, Result, Signal>],
  task: Int,
) -> Bool {
  key.task == task and match events.first()?.fact {
    some(:received(:start(id, _))) => key.run == id
    some(:received(:start_child(own, _))) => key.run == id_of(own)
    else => false
  }
}

// The task was canceled, or its run ended, before the position `end`.
internal spec fn is_called_off<Step, Result, Signal>(
  events: [Event<Step, Result, Signal>],
  task: Int,
  end: Int,
) -> Bool {
  any position, event in events {
    position < end and match event.fact {
      :decided(:cancel_task(canceled)) => canceled == task
      :decided(:finish(_) | :terminate(_)) => true
      else => false
    }
  }
}
