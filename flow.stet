// What a workflow calls. This file has the Flow, and its calls for tasks, timers and signals.
// `retry` and the calls for versions have parts of their own, and the other parts are what the
// calls are built on.

part flow/retry, flow/versions
part flow/failures, flow/replay, flow/waiting, flow/cursor, flow/specs

import json { Json }
import ./events { Decision, Event, Key, Outcome, Wait, Waker }
import ./history { History, fits_wait, has_no_decision, is_rightful }
import ./outcome_specs { ended_with, has_ended, has_failed }
import ./race { Listener, WaitKind }

// A step or a child that a workflow has started. It's only for use in the run that started it.
pub type Task { number: Size }
Task is Equal

// What happened first.
pub type Winner<Result, Signal> = task(Task, Outcome<Result>) | signal(Signal) | deadline

// It's unique so that a workflow can't copy it, and go back to an earlier state.
pub unique type Flow<Step: Owned + Copy + Equal + Json, Result: Owned + Copy + Equal + Json, Signal: Owned + Copy> {
  // When the run started or last woke. It's the same in every replay.
  pub readonly now: Moment,

  // Whether the workflow has learned that the run is canceled. From then on, it can only start a
  // task or wait inside `uncancelable`, though it can always `cancel` and `settle`.
  pub readonly is_canceled: Bool = false,

  history: History<Step, Result, Signal>,
  clock: Moment,     // The host's time, for new events.
  cursor: Size = 0,  // Every decision before this position has been made again.
  task_count: Size = 0,
  versions: Map<Text, Chosen> = Map(),
  retired: List<(Text, Size)> = [],  // What `retire_version` found no marker for, at the very end.
  is_cancelable: Bool = true,
  is_suspended: Bool = false,
  mismatch: Mismatch<Step, Result>? = none,
}
  claim @cursor <= @history.events.size
  claim every _, chosen in @versions { chosen.position <= @cursor }

  // A mismatch stops the workflow, and quotes a decision that the replay has reached.
  claim if @mismatch is some(mismatch) {
    @is_suspended and mismatch.position <= @cursor and quotes(mismatch, @history.events)
  }

  // Otherwise it's only stopped at the end of its history, by a wait.
  claim if @is_suspended and @mismatch is none {
    @cursor == @history.events.size and @history.open_wait is not none
  }

  // And not by one whose deadline has come.
  claim if @is_suspended and @mismatch is none and @history.open_wait?.deadline is some(due) {
    @clock < due
  }

  // These are all that a workflow can call. `uncancelable` only sets a flag around more such calls.
  claim every pub method except [uncancelable] { @follows(old self) }
  claim every pub method except [uncancelable, version] { identical(@versions, old @versions) }

// The run's id.
pub fn Flow.id(self) -> Str { @history.id }

pub fn Flow.key(self, task: Task) -> Key { @history.key(task.number) }

// Runs a step, and returns its result.
pub fn Flow.step(edit self, take step: Step) -> Result fails Suspended | Canceled | Failed {
  // It starts one task at most.
  claim old @task_count <= @task_count <= old @task_count + 1
  claim every position, event in @history.events {
    if old @cursor <= position < @cursor and event.fact is :decided(:start_step(task, _)) {
      task == old @task_count and @task_count == task + 1
    }
  }

  // It ends as that task did, and a failure is raised when the run wakes to it.
  claim if succeeds {
    @task_count > old @task_count and @latest_ended_with(:done(result))
  }

  claim if fails Failed(failure) {
    @task_count > old @task_count
      and failure.task?.number == @task_count - 1
      and @latest_ended_with(:failed(failure.reason))
      and @was_woken_by(:task(@task_count - 1))
  }

  claim if fails Canceled(_) {
    if @task_count > old @task_count {
      @latest_ended_with(:canceled)
    } else {
      old @is_canceled and @is_cancelable
    }
  }

  @wait(@start_step(step))
}

// Starts a step, and carries on without waiting for it.
pub fn Flow.start_step(edit self, take step: Step) -> Task fails Suspended | Canceled {
  @start_task(:start_step(@task_count, step))
}

// Has a workflow carry out the step, in a run with its own history, and returns its result.
pub fn Flow.child(edit self, take step: Step) -> Result fails Suspended | Canceled | Failed {
  @wait(@start_child(step))
}

// Starts a child, and carries on without waiting for it.
pub fn Flow.start_child(edit self, take step: Step) -> Task fails Suspended | Canceled {
  @start_task(:start_child(@task_count, step))
}

fn Flow.start_task(edit self, take decision: Decision<Step, Result>) -> Task
    fails Suspended | Canceled {
  @stop_if_canceled()
  @decide(decision)
  @task_count += 1
  Task { number: @task_count - 1 }
}

// Waits for a task's result.
pub fn Flow.wait(edit self, task: Task) -> Result fails Suspended | Canceled | Failed {
  @all([task])[0]
}

// Waits for all of the tasks, and returns their results in the same order. If any has no result,
// this fails with the list's first failure, or else with Canceled, and `settle` says what became of
// the others.
pub fn Flow.all(edit self, tasks: [Task]) -> List<Result> fails Suspended | Canceled | Failed {
  // Each result is the one that its task really gave.
  claim if succeeds {
    result.size == tasks.size and every index, task in tasks {
      ended_with(@history.events, task.number, :done(result[index]))
    }
  }

  // A failure is the first in the list, and is only raised once every task has ended.
  claim if fails Failed(failure) {
    (every task in tasks { has_ended(@history.events, task.number) }) and any index, task in tasks {
      failure.task == task
        and ended_with(@history.events, task.number, :failed(failure.reason))
        and every earlier in 0..index { not has_failed(@history.events, tasks[earlier].number) }
    }
  }

  // A failure is never passed off as a cancel.
  claim if fails Canceled(_) {
    every task in tasks {
      has_ended(@history.events, task.number) and not has_failed(@history.events, task.number)
    }
  }

  // It only raises Canceled for a task that really was.
  claim if fails Canceled(_) {
    any task in tasks { ended_with(@history.events, task.number, :canceled) }
  }

  // It only waits, and raises a failure when the run wakes to the last task in the list.
  claim @has_started_nothing(old self)
  claim if fails Failed(_) and tasks.last() is some(last) { @was_woken_by(:task(last.number)) }

  outcomes = @settle(tasks)
  for index, task in tasks {
    if outcomes[index] is :failed(reason) { fail Failed { reason, task } }
  }

  outcomes.map(outcome => {
    :done(result) = outcome else fail Canceled {}
    result
  })
}

// Waits for all of the tasks to end, and says how each did. If the run is canceled, this cancels
// the tasks and still waits for them, so that the workflow learns which of them may need undoing.
pub fn Flow.settle(edit self, tasks: [Task]) -> List<Outcome<Result>> fails Suspended {
  // Canceled or not, it only returns with the outcome that each task really had.
  claim if succeeds {
    result.size == tasks.size
      and every index, task in tasks { ended_with(@history.events, task.number, result[index]) }
  }

  // It only waits, and returns when the run wakes to the last task in the list.
  claim @has_started_nothing(old self)
  claim if succeeds and tasks.last() is some(last) { @was_woken_by(:task(last.number)) }

  var is_stopping = false
  for index, task in tasks {
    invariant @follows(old self) and @has_started_nothing(old self)
    invariant index == 0 or @was_woken_by(:task(tasks[index - 1].number))

    if not is_stopping {
      _ = @wait_for(:tasks, Wait { tasks: [task.number] }) catch Canceled(_) {
        is_stopping = true
        for rest in tasks[index..] {
          invariant @follows(old self) and @has_started_nothing(old self)

          @cancel(rest)
        }
      }
    }

    if is_stopping { _ = @wait_for_ending([task.number]) }
  }

  tasks.map(task => @history.task_outcome(task.number) else never)
}

// Asks for a task to be stopped. It may be too late, and `settle` tells.
pub fn Flow.cancel(edit self, task: Task) fails Suspended {
  // Whether the task has ended can't be asked here, since a later replay might know more.
  if @history.tasks[task.number].canceled is some(position) and position < @cursor { return }
  @decide(:cancel_task(task.number))
}

pub fn Flow.sleep(edit self, duration: Duration) fails Suspended | Canceled {
  // It only waits, and only a cancel cuts it short.
  claim @has_started_nothing(old self)
  claim if succeeds {
    @was_woken_by(:deadline)
      and @cursor > old @cursor
      and @now >= old @now + duration
      and not (@is_canceled and @is_cancelable)
  }

  claim if succeeds { not @has_slept_through_cancel(old self) }
  claim if fails Canceled(_) {
    (old @is_canceled and @is_cancelable) or @was_woken_by(:cancel)
  }

  @sleep_until(@now + duration)
}

// Afterward, `now` is when the run really woke, which is later if the host was down. Until the run
// has woken, a cancel ends the sleep even if it came after the deadline.
pub fn Flow.sleep_until(edit self, deadline: Moment) fails Suspended | Canceled {
  claim if succeeds { @now >= deadline }
  claim if succeeds { not @has_slept_through_cancel(old self) }

  _ = @wait_for(:sleep, Wait { deadline })
}

// Waits for a signal that passes the test, and takes it. A signal is kept until a wait takes it, so
// it may have come earlier. If several pass, this takes the oldest.
pub fn Flow.receive(edit self, accepts: pure fn(Signal) -> Bool uses nothing) -> Signal
    fails Suspended | Canceled {
  :signal(position) = @wait_for(:select, Wait {}, accepts) else never
  @history.signal_at(position).1
}

// Is like `receive`, but returns none if no such signal has come by the deadline.
pub fn Flow.receive_until(
  edit self,
  deadline: Moment,
  accepts: pure fn(Signal) -> Bool uses nothing,
) -> Signal? fails Suspended | Canceled {
  :signal(position) = @wait_for(:select, Wait { deadline }, accepts) else return none
  @history.signal_at(position).1
}

// Waits for whichever happens first: a task ends, a signal passes the test, or the deadline comes.
// The other tasks keep running. A task that has ended wins again, so a loop has to leave it out.
pub fn Flow.select(
  edit self,
  tasks: [Task],
  deadline: Moment? = none,
  accepts: pure fn(Signal) -> Bool uses nothing = no_signal,
) -> Winner<Result, Signal> fails Suspended | Canceled {
  // The winner is the one in the history.
  claim if succeeds {
    match result {
      :task(task, outcome) =>
        @was_woken_by(:task(task.number)) and ended_with(@history.events, task.number, outcome)
      :signal(signal) => any event in @history.events {
        @was_woken_by(:signal(event.position))
          and event.fact is :received(:signal(_, sent))
          and identical(sent, signal)
      }
      :deadline => @was_woken_by(:deadline)
    }
  }

  wait = Wait { tasks: tasks.map(task => task.number), deadline }
  @winner(@wait_for(:select, wait, accepts))
}

fn Flow.winner(self, waker: Waker) -> Winner<Result, Signal> {
  match waker {
    :task(number) => :task(Task { number }, @history.task_outcome(number) else never)
    :signal(position) => :signal(@history.signal_at(position).1)
    :deadline => :deadline
    :cancel => never
  }
}

// The default test, which is public because a caller has to be able to name a default.
pub fn no_signal<Signal>(_signal: Signal) -> Bool { false }

// Is like `select`, but cancels the tasks that lose. If the run is canceled, this cancels and
// settles all of them, and then the winner is the first that gave a result anyway, or else the
// first that failed.
pub fn Flow.race(
  edit self,
  tasks: [Task],
  deadline: Moment? = none,
  accepts: pure fn(Signal) -> Bool uses nothing = no_signal,
) -> Winner<Result, Signal> fails Suspended | Canceled {
  // Canceled or not, the winner is shown as it really ended.
  claim if succeeds and result is :task(task, outcome) {
    ended_with(@history.events, task.number, outcome)
  }

  // A result or a failure is never passed off as a cancel.
  claim if fails Canceled(_) {
    every task in tasks { ended_with(@history.events, task.number, :canceled) }
  }

  winner = @select(tasks, deadline, accepts) catch Canceled(canceled) {
    outcomes = @settle(tasks)
    var done = List<Size>(), failed = List<Size>()
    for index, task in tasks {
      match outcomes[index] {
        :done(_) => done.push(task.number)
        :failed(_) => failed.push(task.number)
        :canceled => {}
      }
    }

    contenders = if done.is_empty() { failed } else { done }
    if contenders.is_empty() { fail canceled }
    return @winner(@wait_for_ending(contenders))
  }

  for task in tasks {
    if winner is not :task(first, _) or task != first { @cancel(task) }
  }

  winner
}

// Runs a part of the workflow that canceling the run doesn't stop, such as undoing earlier steps.
pub fn Flow.uncancelable<Step: Owned + Copy + Equal + Json, Result: Owned + Copy + Equal + Json, Signal: Owned + Copy, T: Owned, E>(
  edit self,
  body: fn(edit Flow<Step, Result, Signal>) -> T fails E,
) -> T fails E {
  was_cancelable = replace(edit @is_cancelable, false)
  result = body(edit self) catch problem {
    @is_cancelable = was_cancelable
    fail problem
  }

  @is_cancelable = was_cancelable
  result
}
