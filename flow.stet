// What a workflow calls. Each call is checked against the next decision in the history, or recorded
// as a new one if there are none left.

import json { Json }
import ./duties { has_ended }
import ./events { Decision, Event, Key, Outcome, Wait, Waker }
import ./history { History, fits_wait, has_no_decision, is_rightful }

// How a call leaves a workflow that can't go on yet. Let it pass. Catching it gains nothing, since
// nothing more is recorded, and what the workflow returns is ignored.
pub type Suspended {}

// The run was canceled, or a task was whose result it needed. If this leaves the workflow, the run
// ends as canceled. The run's tasks may still have had an effect, and `settle` says how each ended.
pub data Canceled {}

// A task failed whose result was needed. To give up on purpose, fail with one that has no task. If
// this leaves the workflow, the run ends as failed with the reason.
pub data Failed { reason: Text, task: Task? = none }

// What the code did, where the history has something else.
pub type Departure<Step, Result> =
  | decided(Decision<Step, Result>)
  | refused_signal                               // A wait doesn't accept the signal that woke it.
  | refused_cancel                               // A wait that was canceled is now uncancelable.
  | refused_version(change: Text, number: Size)  // The code has no path for the run's version.

// The first place where a workflow's code departs from a run's history.
pub data Mismatch<Step, Result> {
  position: Size,
  recorded: Decision<Step, Result>,
  instead: Departure<Step, Result>,
}

Mismatch<Step: Json, Result: Json> is Shown {
  fn text(self) -> Text {
    instead = match @instead {
      :decided(decision) => decision.describe()
      :refused_signal => "doesn't accept that signal"
      :refused_cancel => "can't be canceled there"
      :refused_version(change, number) => "has no version {number} of {json.quote(change)}"
    }

    "at event {@position} the run {@recorded.describe()}, but the code {instead}"
  }
}

// The workflow made a step or a result that storage wouldn't give back, which would lose the run.
pub data BadDecision<Step, Result> { decision: Decision<Step, Result> }

BadDecision<Step: Json, Result: Json> is Shown {
  fn text(self) -> Text {
    "the code {@decision.describe()}, which can't be read back from its JSON"
  }
}

// A step or a child that a workflow has started. It's only for use in the run that started it.
pub type Task { number: Size }
Task is Equal

// What happened first.
pub type Winner<Result, Signal> = task(Task, Outcome<Result>) | signal(Signal) | deadline

// A run's version of one change, and the position of the decision that it was read from.
data Chosen { number: Size, position: Size }

// It's unique so that a workflow can't copy it, and go back to an earlier state.
pub unique type Flow<Step: Owned + Copy + Equal + Json, Result: Owned + Copy + Equal + Json, Signal: Owned + Copy> {
  // When the run started or last woke. It's the same in every replay.
  pub readonly now: Moment,

  // Whether the workflow has learned that the run is canceled. From then on, it can only start a
  // task or wait inside `uncancelable`, though it can always `cancel` and `settle`.
  pub readonly is_canceled: Bool = false,

  history: History<Step, Result, Signal>,
  clock: Moment,     // The host's time, for new events.
  cursor: Size = 0,  // Every decision before this position has been made again.
  task_count: Size = 0,
  versions: Map<Text, Chosen> = Map(),
  retired: List<(Text, Size)> = [],  // What `retire_version` found no marker for, at the very end.
  is_cancelable: Bool = true,
  is_suspended: Bool = false,
  mismatch: Mismatch<Step, Result>? = none,
}
  claim @cursor <= @history.events.size
  claim every _, chosen in @versions { chosen.position <= @cursor }

  // A mismatch stops the workflow, and quotes a decision that the replay has reached.
  claim if @mismatch is some(mismatch) {
    @is_suspended and mismatch.position <= @cursor and quotes(mismatch, @history.events)
  }

  // Otherwise it's only stopped at the end of its history, by a wait.
  claim if @is_suspended and @mismatch is none {
    @cursor == @history.events.size and @history.open_wait is not none
  }

  // And not by one whose deadline has come.
  claim if @is_suspended and @mismatch is none and @history.open_wait?.deadline is some(due) {
    @clock < due
  }

  // These are all that a workflow can call. `uncancelable` only sets a flag around more such calls.
  claim every pub method except [uncancelable] { @follows(old self) }
  claim every pub method except [uncancelable, version] { identical(@versions, old @versions) }

// What can become of a Flow, whatever its workflow does.
internal spec fn Flow.follows(self, before: Flow<Step, Result, Signal>) -> Bool {
  stored = before.history.events.size
  has_grown = @history.events.size > stored

  // Decisions are only added, and only once all of the recorded ones have been made again.
  adds_decisions(before.history.events, @history.events)
    and @cursor >= before.cursor
    and @clock == before.clock
    and (not has_grown or @cursor >= stored)
    // After a wait or a mismatch has stopped it, nothing is added and the first report stands.
    and if before.is_suspended {
      @is_suspended and not has_grown and identical(@mismatch, before.mismatch)
    }
}

// The workflow is running, and this is the next recorded decision that it has to make again.
spec fn Flow.is_next(self, position: Int) -> Bool {
  not @is_suspended
    and position >= @cursor
    and @history.events.get(position)?.fact is some(:decided(_))
    and has_no_decision(@history.events, @cursor, position)
}

// The workflow is running, and has made all of the recorded decisions again.
spec fn Flow.is_caught_up(self) -> Bool {
  not @is_suspended and has_no_decision(@history.events, @cursor, @history.events.size)
}

// The latest decision that the workflow has passed is this wake.
spec fn Flow.was_woken_by(self, waker: Waker) -> Bool {
  @history.events.get(@cursor - 1) is some(event)
    and event.fact is :decided(:wake(recorded))
    and recorded == waker
    and @now == event.at
}

// This is the latest decision that the workflow has passed, though inputs may have come after it.
spec fn Flow.last_decided(self, decision: Decision<Step, Result>) -> Bool {
  any position, event in @history.events {
    position < @cursor
      and identical(event.fact, :decided(decision))
      and has_no_decision(@history.events, position + 1, @cursor)
  }
}

spec fn ended_with<Step, Result, Signal>(
  events: [Event<Step, Result, Signal>],
  task: Task,
  outcome: Outcome<Result>,
) -> Bool {
  any event in events {
    event.fact is :received(:ended(key, real))
      and key.task == task.number
      and identical(real, outcome)
  }
}

spec fn has_failed<Step, Result, Signal>(
  events: [Event<Step, Result, Signal>],
  task: Task,
) -> Bool {
  any event in events {
    event.fact is :received(:ended(key, :failed(_))) and key.task == task.number
  }
}

// Since then the workflow has neither started a task, nor passed the recorded start of a step.
spec fn Flow.has_started_nothing(self, before: Flow<Step, Result, Signal>) -> Bool {
  @task_count == before.task_count and every position, event in @history.events {
    if before.cursor <= position < @cursor { event.fact is not :decided(:start_step(_, _)) }
  }
}

// The run has newly woken outside any uncancelable part, although its history has a cancel.
spec fn Flow.has_slept_through_cancel(self, before: Flow<Step, Result, Signal>) -> Bool {
  before.is_cancelable
    and @history.events.size > before.history.events.size
    and any event in before.history.events { event.fact is :received(:cancel) }
}

// The task that the workflow started last ended in this way.
spec fn Flow.latest_ended_with(self, outcome: Outcome<Result>) -> Bool {
  @task_count > 0 and ended_with(@history.events, Task { number: @task_count - 1 }, outcome)
}

// Before this position the task had failed, and the run had woken to that at least a pause earlier.
spec fn has_paused<Step, Result, Signal>(
  events: [Event<Step, Result, Signal>],
  task: Int,
  pause: Duration,
  position: Int,
) -> Bool {
  0 <= position < events.size
    and (any earlier in 0..position {
      events[earlier].fact is :received(:ended(key, :failed(_))) and key.task == task
    })
    and any earlier in 0..position {
      events[earlier].fact is :decided(:wake(:task(waker)))
        and waker == task
        and events[earlier].at + pause <= events[position].at
    }
}

spec fn marked_version<Step, Result, Signal>(
  event: Event<Step, Result, Signal>,
  change: Str,
) -> Int? {
  if event.fact is :decided(:version(marked, number)) and marked == change { number } else { none }
}

internal spec fn adds_decisions<Step, Result, Signal>(
  before: [Event<Step, Result, Signal>],
  after: [Event<Step, Result, Signal>],
) -> Bool {
  before.size <= after.size and every position, event in after {
    if position < before.size {
      identical(event, before[position])
    } else {
      event.fact is :decided(_)
    }
  }
}

// The report has the decision that's really at its position.
internal spec fn quotes<Step, Result, Signal>(
  mismatch: Mismatch<Step, Result>,
  events: [Event<Step, Result, Signal>],
) -> Bool {
  events.get(mismatch.position)?.fact is some(:decided(recorded))
    and identical(recorded, mismatch.recorded)
}

// Runs a workflow as far as it can go, and returns the history with any new decisions. A
// terminated run's workflow isn't run, since it may be what was stuck.
internal fn replay<Step: Owned + Copy + Equal + Json, Result: Owned + Copy + Equal + Json, Signal: Owned + Copy, E>(
  take history: History<Step, Result, Signal>,
  clock: Moment,
  workflow: pure fn(
    edit Flow<Step, Result, Signal>,
    Step,
  ) -> Result fails Suspended | Canceled | Failed | E uses nothing,
) -> History<Step, Result, Signal> fails Mismatch<Step, Result> | BadDecision<Step, Result> | E {
  // A run is never left with nothing to wait for.
  claim if succeeds { result.finished is not none or result.open_wait is not none }

  // No code can change a terminated run, or make its turn fail.
  claim if (old history).is_terminated() { succeeds and identical(result, old history) }

  // Each new decision can be read back, wherever it is in the turn.
  claim if succeeds {
    every position, event in result.events {
      if position >= history.events.size and event.fact is :decided(decision) {
        decision.reads_back()
      }
    }
  }

  if history.is_terminated() { return history }
  step = copy history.step
  first_new = history.events.size
  var flow = Flow { now: history.events[0].at, history, clock }
  {
    result = workflow(edit flow, step)
    flow.finish(:done(result))
  } catch problem {
    match problem {
      Suspended(_) => if not flow.is_suspended { never }  // A workflow can't make one of its own.
      Canceled(_) => flow.finish(:canceled)
      Failed(failure) => flow.finish(:failed(failure.reason))

      // A workflow that turns Suspended into a failure of its own is still just suspended.
      else => if not flow.is_suspended { fail problem }
    }
  }

  run = flow.close()
  check_readable(run.events[first_new..])
  run
}

fn check_readable<Step: Owned + Copy + Equal + Json, Result: Owned + Copy + Equal + Json, Signal>(
  events: [Event<Step, Result, Signal>],
) fails BadDecision<Step, Result> {
  claim if succeeds {
    every event in events {
      if event.fact is :decided(decision) { decision.reads_back() }
    }
  }

  for event in events {
    if event.fact is :decided(decision) and not decision.reads_back() {
      fail BadDecision { decision }
    }
  }
}

// This is the only way that a history leaves a Flow.
fn Flow.close(take self) -> History<Step, Result, Signal> fails Mismatch<Step, Result> {
  proved require @is_suspended or (@history.finished is some(position) and position < @cursor)

  // Either the mismatch is reported, or the code has made every recorded decision again.
  claim match @mismatch {
    some(mismatch) => fails report and identical(report, mismatch)
    none => succeeds
      and identical(result, @history)
      and has_no_decision(result.events, @cursor, result.events.size)
  }

  if @mismatch is some(mismatch) { fail mismatch }
  take @history
}

// The run's id.
pub fn Flow.id(self) -> Str { @history.id }

pub fn Flow.key(self, task: Task) -> Key { @history.key(task.number) }

// Runs a step, and returns its result.
pub fn Flow.step(edit self, take step: Step) -> Result fails Suspended | Canceled | Failed {
  // It starts one task at most.
  claim old @task_count <= @task_count <= old @task_count + 1
  claim every position, event in @history.events {
    if old @cursor <= position < @cursor and event.fact is :decided(:start_step(task, _)) {
      task == old @task_count and @task_count == task + 1
    }
  }

  // It ends as that task did, and a failure is raised when the run wakes to it.
  claim if succeeds {
    @task_count > old @task_count and @latest_ended_with(:done(result))
  }

  claim if fails Failed(failure) {
    @task_count > old @task_count
      and failure.task?.number == @task_count - 1
      and @latest_ended_with(:failed(failure.reason))
      and @was_woken_by(:task(@task_count - 1))
  }

  claim if fails Canceled(_) {
    if @task_count > old @task_count {
      @latest_ended_with(:canceled)
    } else {
      old @is_canceled and @is_cancelable
    }
  }

  @wait(@start_step(step))
}

// Runs a step up to `tries` times, sleeping for the pause after each failure but the last, and
// returns the first result. Each try has its own key, and one that failed may have had an effect,
// so this is only for steps that are safe to repeat. Once a try has failed, a cancel raises the
// latest failure, and not Canceled.
pub fn Flow.retry(edit self, take step: Step, tries: Int, pause: Duration) -> Result
    fails Suspended | Canceled | Failed {
  require tries >= 1

  spec first = old @task_count

  // It makes no more tries than it's given. Each but the first starts after the one before has
  // failed, so only one is ever open, and after the pause.
  claim @task_count <= first + tries
  claim every position, event in @history.events {
    if old @cursor <= position < @cursor and event.fact is :decided(:start_step(task, _)) {
      first <= task < @task_count
        and (task == first or has_paused(@history.events, task - 1, pause, position))
    }
  }

  // A result is the latest try's. So is a failure, or else the one before if the latest was
  // stopped.
  claim if succeeds { @task_count > first and @latest_ended_with(:done(result)) }
  claim if fails Failed(failure) {
    failure.task is some(task)
      and task.number >= first
      and task.number == @task_count - (if @latest_ended_with(:canceled) { 2 } else { 1 })
      and ended_with(@history.events, task, :failed(failure.reason))
  }

  // It only gives up early if the run or the latest try was canceled.
  claim if fails Failed(_) and @task_count < first + tries {
    (@is_canceled and @is_cancelable) or @latest_ended_with(:canceled)
  }

  // It only raises Canceled for a try that was, or for a cancel that woke the run from a pause.
  claim if fails Canceled(_) and @task_count > first {
    @latest_ended_with(:canceled) or @last_decided(:wake(:cancel))
  }

  // Canceled never hides a try that failed, unless the history has already gone on from there.
  claim if fails Canceled(_) and @is_caught_up() {
    every number in first..@task_count { not has_failed(@history.events, Task { number }) }
  }

  var latest = { return @step(step) } catch Failed(failure) { failure }
  for made in 1..tries {
    invariant @task_count == first + made
    invariant @follows(old self)
    invariant latest.task?.number == @task_count - 1 and @latest_ended_with(:failed(latest.reason))
    invariant @was_woken_by(:task(@task_count - 1))
    invariant every position, event in @history.events {
      if old @cursor <= position < @cursor and event.fact is :decided(:start_step(task, _)) {
        first <= task < @task_count
          and (task == first or has_paused(@history.events, task - 1, pause, position))
      }
    }

    if @is_canceled and @is_cancelable { break }
    {
      @sleep(pause)
      return @step(step)
    } catch problem {
      match problem {
        Failed(failure) => latest = failure
        Canceled(_) => if @passes_marker(raises_failure) { break } else { fail problem }
        Suspended(_) => fail problem
      }
    }
  }

  fail latest
}

// Marks where `retry` raised a failure in place of Canceled. Earlier releases raised Canceled, and
// a history that has gone on from there without this marker has to keep that path.
const raises_failure = "durable: retry raises its latest failure"

// Whether the run has this marker here, or is here for the first time and is given it. Unlike
// `version`, it doesn't answer for the rest of the run.
fn Flow.passes_marker(edit self, change: Str) -> Bool fails Suspended {
  // It passes no decision but the marker.
  claim @follows(old self) and @has_started_nothing(old self)
  claim identical(self, Flow { ..old self, history: @history, cursor: @cursor, retired: @retired })
  claim if succeeds and not result {
    has_no_decision(@history.events, old @cursor, @cursor) and not @is_caught_up()
  }

  // A run that's here for the first time has the marker, and any other if its history has it next.
  claim if (old self).is_caught_up() { succeeds and result }
  claim every position, event in old @history.events {
    if (old self).is_next(position) {
      succeeds
        and result == (marked_version(event, change) is not none)
        and @history.events.size == old @history.events.size
    }
  }

  if @is_suspended { fail Suspended {} }
  if @next_decision() is none { @record(:version(change, 1)) }
  @take_marker(change) is not none
}

// Starts a step, and carries on without waiting for it.
pub fn Flow.start_step(edit self, take step: Step) -> Task fails Suspended | Canceled {
  @start_task(:start_step(@task_count, step))
}

// Has a workflow carry out the step, in a run with its own history, and returns its result.
pub fn Flow.child(edit self, take step: Step) -> Result fails Suspended | Canceled | Failed {
  @wait(@start_child(step))
}

// Starts a child, and carries on without waiting for it.
pub fn Flow.start_child(edit self, take step: Step) -> Task fails Suspended | Canceled {
  @start_task(:start_child(@task_count, step))
}

fn Flow.start_task(edit self, take decision: Decision<Step, Result>) -> Task
    fails Suspended | Canceled {
  @stop_if_canceled()
  @decide(decision)
  @task_count += 1
  Task { number: @task_count - 1 }
}

// Waits for a task's result.
pub fn Flow.wait(edit self, task: Task) -> Result fails Suspended | Canceled | Failed {
  @all([task])[0]
}

// Waits for all of the tasks, and returns their results in the same order. If any has no result,
// this fails with the list's first failure, or else with Canceled, and `settle` says what became of
// the others.
pub fn Flow.all(edit self, tasks: [Task]) -> List<Result> fails Suspended | Canceled | Failed {
  // Each result is the one that its task really gave.
  claim if succeeds {
    result.size == tasks.size
      and every index, task in tasks { ended_with(@history.events, task, :done(result[index])) }
  }

  // A failure is the first in the list, and is only raised once every task has ended.
  claim if fails Failed(failure) {
    (every task in tasks { has_ended(@history.events, task.number) }) and any index, task in tasks {
      failure.task == task
        and ended_with(@history.events, task, :failed(failure.reason))
        and every earlier in 0..index { not has_failed(@history.events, tasks[earlier]) }
    }
  }

  // A failure is never passed off as a cancel.
  claim if fails Canceled(_) {
    every task in tasks {
      has_ended(@history.events, task.number) and not has_failed(@history.events, task)
    }
  }

  // It only raises Canceled for a task that really was.
  claim if fails Canceled(_) {
    any task in tasks { ended_with(@history.events, task, :canceled) }
  }

  // It only waits, and raises a failure when the run wakes to the last task in the list.
  claim @has_started_nothing(old self)
  claim if fails Failed(_) and tasks.last() is some(last) { @was_woken_by(:task(last.number)) }

  outcomes = @settle(tasks)
  for index, task in tasks {
    if outcomes[index] is :failed(reason) { fail Failed { reason, task } }
  }

  outcomes.map(outcome => {
    :done(result) = outcome else fail Canceled {}
    result
  })
}

// Waits for all of the tasks to end, and says how each did. If the run is canceled, this cancels
// the tasks and still waits for them, so that the workflow learns which of them may need undoing.
pub fn Flow.settle(edit self, tasks: [Task]) -> List<Outcome<Result>> fails Suspended {
  // Canceled or not, it only returns with the outcome that each task really had.
  claim if succeeds {
    result.size == tasks.size
      and every index, task in tasks { ended_with(@history.events, task, result[index]) }
  }

  // It only waits, and returns when the run wakes to the last task in the list.
  claim @has_started_nothing(old self)
  claim if succeeds and tasks.last() is some(last) { @was_woken_by(:task(last.number)) }

  var is_stopping = false
  for index, task in tasks {
    invariant @follows(old self) and @has_started_nothing(old self)
    invariant index == 0 or @was_woken_by(:task(tasks[index - 1].number))

    wait = Wait { tasks: [task.number] }
    if not is_stopping {
      _ = @wait_for(wait) catch Canceled(_) {
        is_stopping = true
        for rest in tasks[index..] {
          invariant @follows(old self) and @has_started_nothing(old self)

          @cancel(rest)
        }
      }
    }

    if is_stopping { _ = @next_waker(wait, hears_cancel: false) }
  }

  tasks.map(task => @history.task_outcome(task.number) else never)
}

// Asks for a task to be stopped. It may be too late, and `settle` tells.
pub fn Flow.cancel(edit self, task: Task) fails Suspended {
  // Whether the task has ended can't be asked here, since a later replay might know more.
  if @history.tasks[task.number].canceled is some(position) and position < @cursor { return }
  @decide(:cancel_task(task.number))
}

pub fn Flow.sleep(edit self, duration: Duration) fails Suspended | Canceled {
  // It only waits, and only a cancel cuts it short.
  claim @has_started_nothing(old self)
  claim if succeeds {
    @was_woken_by(:deadline)
      and @cursor > old @cursor
      and @now >= old @now + duration
      and not (@is_canceled and @is_cancelable)
  }

  claim if succeeds { not @has_slept_through_cancel(old self) }
  claim if fails Canceled(_) {
    (old @is_canceled and @is_cancelable) or @was_woken_by(:cancel)
  }

  @sleep_until(@now + duration)
}

// Afterward, `now` is when the run really woke, which is later if the host was down. Until the run
// has woken, a cancel ends the sleep even if it came after the deadline.
pub fn Flow.sleep_until(edit self, deadline: Moment) fails Suspended | Canceled {
  claim if succeeds { @now >= deadline }
  claim if succeeds { not @has_slept_through_cancel(old self) }

  _ = @wait_for(Wait { deadline })
}

// Waits for a signal that passes the test, and takes it. A signal is kept until a wait takes it, so
// it may have come earlier. If several pass, this takes the oldest.
pub fn Flow.receive(edit self, accepts: pure fn(Signal) -> Bool uses nothing) -> Signal
    fails Suspended | Canceled {
  :signal(position) = @wait_for(Wait {}, hears_signals: true, accepts) else never
  @history.signal_at(position).1
}

// Is like `receive`, but returns none if no such signal has come by the deadline.
pub fn Flow.receive_until(
  edit self,
  deadline: Moment,
  accepts: pure fn(Signal) -> Bool uses nothing,
) -> Signal? fails Suspended | Canceled {
  :signal(position) = @wait_for(Wait { deadline }, hears_signals: true, accepts) else return none
  @history.signal_at(position).1
}

// Waits for whichever happens first: a task ends, a signal passes the test, or the deadline comes.
// The other tasks keep running. A task that has ended wins again, so a loop has to leave it out.
pub fn Flow.select(
  edit self,
  tasks: [Task],
  deadline: Moment? = none,
  accepts: pure fn(Signal) -> Bool uses nothing = no_signal,
) -> Winner<Result, Signal> fails Suspended | Canceled {
  // The winner is the one in the history.
  claim if succeeds {
    match result {
      :task(task, outcome) =>
        @was_woken_by(:task(task.number)) and ended_with(@history.events, task, outcome)
      :signal(signal) => any event in @history.events {
        @was_woken_by(:signal(event.position))
          and event.fact is :received(:signal(_, sent))
          and identical(sent, signal)
      }
      :deadline => @was_woken_by(:deadline)
    }
  }

  wait = Wait { tasks: tasks.map(task => task.number), deadline }
  @winner(@wait_for(wait, hears_signals: true, accepts))
}

fn Flow.winner(self, waker: Waker) -> Winner<Result, Signal> {
  match waker {
    :task(number) => :task(Task { number }, @history.task_outcome(number) else never)
    :signal(position) => :signal(@history.signal_at(position).1)
    :deadline => :deadline
    :cancel => never
  }
}

// Is like `select`, but cancels the tasks that lose. If the run is canceled, this cancels and
// settles all of them, and then the winner is the first that gave a result anyway, or else the
// first that failed.
pub fn Flow.race(
  edit self,
  tasks: [Task],
  deadline: Moment? = none,
  accepts: pure fn(Signal) -> Bool uses nothing = no_signal,
) -> Winner<Result, Signal> fails Suspended | Canceled {
  // Canceled or not, the winner is shown as it really ended.
  claim if succeeds and result is :task(task, outcome) {
    ended_with(@history.events, task, outcome)
  }

  // A result or a failure is never passed off as a cancel.
  claim if fails Canceled(_) {
    every task in tasks { ended_with(@history.events, task, :canceled) }
  }

  winner = @select(tasks, deadline, accepts) catch Canceled(canceled) {
    outcomes = @settle(tasks)
    var done = List<Size>(), failed = List<Size>()
    for index, task in tasks {
      match outcomes[index] {
        :done(_) => done.push(task.number)
        :failed(_) => failed.push(task.number)
        :canceled => {}
      }
    }

    contenders = if done.is_empty() { failed } else { done }
    if contenders.is_empty() { fail canceled }
    return @winner(@next_waker(Wait { tasks: contenders }, hears_cancel: false))
  }

  for task in tasks {
    if winner is not :task(first, _) or task != first { @cancel(task) }
  }

  winner
}

// Runs a part of the workflow that canceling the run doesn't stop, such as undoing earlier steps.
pub fn Flow.uncancelable<Step: Owned + Copy + Equal + Json, Result: Owned + Copy + Equal + Json, Signal: Owned + Copy, T: Owned, E>(
  edit self,
  body: fn(edit Flow<Step, Result, Signal>) -> T fails E,
) -> T fails E {
  was_cancelable = replace(edit @is_cancelable, false)
  result = body(edit self) catch problem {
    @is_cancelable = was_cancelable
    fail problem
  }

  @is_cancelable = was_cancelable
  result
}

// Says which version of a change this run follows. It's 0 for a run that got past this point before
// the code asked, and otherwise whichever was the newest when the run first got here. A run gets
// the same answer each time that it asks. One whose version is outside the range is a mismatch.
pub fn Flow.version(edit self, change: Str, newest: Size = 1, oldest: Size = 0) -> Size
    fails Suspended {
  require oldest <= newest

  // A run that's past this point gets the version of its marker, or 0 if it has none. Its history
  // stays as it is, and it's only refused if the code has no path for that version.
  claim every position, event in old @history.events {
    if not (old @versions).has(change) and (old self).is_next(position) {
      followed = marked_version(event, change) else 0
      @history.events.size == old @history.events.size
        and if oldest <= followed <= newest {
          succeeds and result == followed
        } else {
          @mismatch is not none
        }
    }
  }

  // A run that's here for the first time gets the newest, and a marker that says so.
  claim if not (old @versions).has(change) and (old self).is_caught_up() {
    succeeds
      and result == newest
      and marked_version(@history.events[@history.events.size - 1], change) == newest
  }

  // Asking again gives the same answer.
  claim if succeeds { @versions.get(change)?.number == result }
  claim every other, chosen in old @versions { @versions.get(other) == chosen }

  if @is_suspended { fail Suspended {} }
  if not @versions.has(change) {
    if @next_decision() is none { @record_marker(change, newest) }
    position = @cursor
    @versions[change] = Chosen { number: @take_marker(change) else 0, position }
  }

  Chosen { number, position } = @versions.get(change) else never
  if not (oldest <= number <= newest) { @depart(position, :refused_version(change, number)) }
  number
}

// Takes the place of `version` once only one path is left. It accepts that version's marker, and
// records none, so it can be deleted when the runs that have one, and their parents, are settled.
pub fn Flow.retire_version(edit self, change: Str, number: Size = 1) fails Suspended {
  if @is_suspended { fail Suspended {} }
  position = @next_decision() else {
    @retired.push((change, number))
    return
  }

  if @take_marker(change) is some(marked) and marked != number {
    @depart(position, :refused_version(change, marked))
  }
}

// In a replay, a `retire_version` of the same change just before this would take the new marker for
// its own. So it's given one first.
fn Flow.record_marker(edit self, change: Str, newest: Size) fails Suspended {
  proved require not @is_suspended and @cursor == @history.events.size
  claim succeeds
    and @follows(old self)
    and not @is_suspended
    and identical(@versions, old @versions)
  claim @history.events.size == @cursor + 1
  claim @history.events[@cursor].fact is :decided(:version(name, number))
    and name == change
    and number == newest

  for (name, number) in copy @retired {
    if name == change { @decide(:version(change, number)) }
  }

  @record(:version(change, newest))
}

// If the decision at the cursor is this change's marker, passes it and returns its version.
fn Flow.take_marker(edit self, change: Str) -> Size? {
  :version(marked, number) = @history.decision_at(@cursor) else return none
  if marked != change { return none }
  @cursor += 1
  number
}

fn Flow.stop_if_canceled(self) fails Canceled {
  if @is_canceled and @is_cancelable { fail Canceled {} }
}

// A wait that fails if the run is canceled, so it never returns `:cancel`.
fn Flow.wait_for(
  edit self,
  wait: Wait,
  hears_signals: Bool = false,
  accepts: fn(Signal) -> Bool = no_signal,
) -> Waker fails Suspended | Canceled {
  @stop_if_canceled()
  waker = @next_waker(wait, hears_cancel: @is_cancelable, hears_signals, accepts)
  if waker is :cancel { @is_canceled = true }
  @stop_if_canceled()
  waker
}

// Every wait comes here. What woke it is recorded, so a replay doesn't choose again.
// `hears_signals` spares a wait that accepts none from looking through them. It also tells a
// `receive_until`, or a `select` with no tasks, from a sleep.
fn Flow.next_waker(
  edit self,
  wait: Wait,
  hears_cancel: Bool,
  hears_signals: Bool = false,
  accepts: fn(Signal) -> Bool = no_signal,
) -> Waker fails Suspended {
  claim @follows(old self) and fails == @is_suspended
  claim identical(@versions, old @versions)

  // The wait ends as its history says, and at the time that it says.
  claim if succeeds { @was_woken_by(result) }

  // A wake that's recorded is never chosen again, whatever has arrived since or the clock says.
  claim every position, event in old @history.events {
    if succeeds and (old self).is_next(position) {
      event.fact is :decided(:wait(recorded))
        and recorded == wait
        and position + 1 < @cursor
        and has_no_decision(@history.events, position + 1, @cursor - 1)
    }
  }

  // A wake that's new is the one that the events before it and the host's time call for. If there's
  // none, the run is left waiting.
  claim if succeeds and @cursor > old @history.events.size {
    is_rightful(
      result,
      @history.events[..@cursor - 1],
      wait,
      hears_cancel,
      hears_signals,
      accepts,
      old @clock,
    )
  }

  claim if fails and not old @is_suspended and @mismatch is none {
    is_rightful(none, @history.events, wait, hears_cancel, hears_signals, accepts, old @clock)
  }

  // The code only gets past a wake that it could have had.
  claim if succeeds { fits_wait(result, wait, @now) }
  claim if succeeds and result is :cancel { hears_cancel }
  claim if succeeds and result is :signal(position) {
    position < @history.events.size
      and @history.events[position].fact is :received(:signal(_, signal))
      and accepts(signal)
  }

  @decide(:wait(wait))
  if @next_decision() is none {
    first = @history.waker_for(wait, hears_cancel, hears_signals, accepts, @clock) else @suspend()
    @record(:wake(first))
  }

  event = @history.events[@cursor]
  :decided(:wake(waker)) = event.fact else never  // A history has nothing else after a wait.
  if waker is :signal(position) and not accepts(@history.signal_at(position).1) {
    @depart(@cursor, :refused_signal)
  }

  if waker is :cancel and not hears_cancel { @depart(@cursor, :refused_cancel) }
  @now = event.at
  @cursor += 1
  waker
}

// The default test, which is public because a caller has to be able to name a default.
pub fn no_signal<Signal>(_signal: Signal) -> Bool { false }

fn Flow.finish(edit self, take outcome: Outcome<Result>) {
  claim @follows(old self)
  claim @is_suspended or (@history.finished is some(position) and position < @cursor)

  @decide(:finish(outcome)) catch Suspended(_) {}  // There's nothing left to stop.
}

fn Flow.decide(edit self, take decision: Decision<Step, Result>) fails Suspended {
  claim @follows(old self) and fails == @is_suspended
  claim identical(@versions, old @versions)

  // The code only gets past a recorded decision by making it again. Anything else is reported.
  claim every position, event in old @history.events {
    if (old self).is_next(position) and event.fact is :decided(recorded) {
      @history.events.size == old @history.events.size
        and if recorded.matches(decision) {
          succeeds and @cursor == position + 1
        } else {
          identical(@mismatch, some(Mismatch { position, recorded, instead: :decided(decision) }))
        }
    }
  }

  // If none is left, the decision is recorded.
  claim if (old self).is_caught_up() {
    succeeds
      and @cursor == @history.events.size == old @history.events.size + 1
      and @history.events[@cursor - 1].fact is :decided(kept)
      and kept.matches(decision)
  }

  if @is_suspended { fail Suspended {} }
  match @next_decision() {
    some(position) => if not @history.decision_at(position).matches(decision) {
      @depart(position, :decided(decision))
    }
    none => @record(decision)
  }

  @cursor += 1
}

// Moves the cursor to the next recorded decision, if any is left.
fn Flow.next_decision(edit self) -> Size? {
  claim identical(self, Flow { ..old self, cursor: @cursor })
  claim @cursor >= old @cursor and has_no_decision(@history.events, old @cursor, @cursor)
  claim match result {
    some(position) =>
      position == @cursor and @history.events.get(position)?.fact is some(:decided(_))
    none => @cursor == @history.events.size
  }

  while (try @history.events.get(@cursor)).fact is :received(_) { @cursor += 1 }
  @cursor
}

fn Flow.record(edit self, take decision: Decision<Step, Result>) {
  proved require not @is_suspended and @cursor == @history.events.size
  claim identical(self, Flow { ..old self, history: @history, retired: @retired })
  claim adds_decisions(old @history.events, @history.events) and @history.events.size == @cursor + 1
  claim @history.events[@cursor].fact is :decided(kept) and kept.matches(decision)

  @retired.clear()
  @history.record(:decided(decision.as_stored()), @clock) catch flaw {
    panic("a workflow's decision can't be recorded: {flaw.reason}")
  }
}

fn Flow.depart(edit self, position: Size, take instead: Departure<Step, Result>) -> never
    fails Suspended {
  proved require position <= @cursor

  @mismatch = Mismatch { position, recorded: @history.decision_at(position), instead }
  @is_suspended = true
  fail Suspended {}
}

fn Flow.suspend(edit self) -> never fails Suspended {
  proved require @cursor == @history.events.size and @history.open_wait is not none
  proved require @history.open_wait?.deadline is not some(due) or @clock < due

  @is_suspended = true
  fail Suspended {}
}
