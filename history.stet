// A run's events, checked and indexed. Stored events and new ones come in by the same door, so
// whatever is written can be loaded again.

import json { Json }
import sorted { SortedMap }
import ./events {
  Decision, Event, Fact, Input, Key, Outcome, Wait, Waker, id_of, is_same, key_separator,
}
import ./race { Arrival, Listener, first_waker }

// Why an event can't come next in a history.
pub table Flaw    | reason: Str {
  out_of_order    | "its position or its time is out of order"
  not_a_start     | "a history has to begin with a start"
  reserved_id     | "a run's id can't contain ~"
  already_started | "the run has already been started in another way"
  unknown_task    | "it names a task that this run hasn't started"
  was_canceled    | "it has a result or a failure for a task that was said to be canceled"
  repeated        | "it repeats an earlier event"
  impossible      | "no workflow could have decided that there"
  unreadable      | "it has a value that can't be read back from its JSON"
}

// The stored events aren't ones that this package wrote, whole and in order.
pub data DamagedHistory { position: Size, flaw: Flaw }

DamagedHistory is Shown {
  fn text(self) -> Text {
    "the history is damaged at event {@position}: {@flaw.reason}"
  }
}

// The positions of the events that are about one task.
internal data TaskEvents { started: Size, canceled: Size? = none, ended: Size? = none }

internal type History<Step: Owned + Copy, Result: Owned + Copy, Signal: Owned + Copy> {
  internal readonly events: List<Event<Step, Result, Signal>>,
  internal readonly id: Text,
  internal readonly step: Step,  // What the run was started to do.
  internal readonly parent: Key?,
  internal readonly tasks: List<TaskEvents> = [],
  signal_ids: Set<Text> = Set(),

  // The positions of signals that no wait has taken. A SortedSet has no claims to prove things by.
  unread: SortedMap<Size, ()> = SortedMap(),
  cancel_request: Size? = none,
  internal readonly open_wait: Wait? = none,
  internal readonly ended: Size? = none,  // Where the run finished by itself, or was terminated.
}
  claim @events.size >= 1
  claim every position, event in @events { event.position == position }
  claim every later, event in @events {
    every earlier in 0..later { @events[earlier].at <= event.at }
  }

  // The first event says which run this is, and results are only for its own tasks.
  claim match @events[0].fact {
    :received(:start(id, step)) =>
      @id == id and not id.has('~') and @parent is none and identical(@step, step)
    :received(:start_child(key, step)) =>
      @id == id_of(key) and @parent == key and identical(@step, step)
    else => false
  }

  claim every event in @events {
    if event.fact is :received(:ended(key, _)) { key.run == @id }
  }

  // A run decides nothing once it has ended, and it's waiting if its last decision was to wait.
  claim if @ended is some(position) { has_no_decision(@events, position + 1, @events.size) }
  claim @ended is none or @open_wait is none
  claim @open_wait == wait_at_end(@events)
  claim every position, event in @events {
    if event.fact is :decided(:wait(wait))
        and has_no_decision(@events, position + 1, @events.size) {
      @open_wait == wait
    }
  }

  // Even a stored wake isn't by a task outside its wait, or by a deadline that hadn't come.
  claim every later, wake in @events {
    every earlier in 0..later {
      if wake.fact is :decided(:wake(waker))
          and @events[earlier].fact is :decided(:wait(wait))
          and has_no_decision(@events, earlier + 1, later) {
        fits_wait(waker, wait, wake.at)
      }
    }
  }

  // A task only wakes a run once it has ended.
  claim every position, event in @events {
    if event.fact is :decided(:wake(:task(task))) {
      task < @tasks.size and @tasks[task].ended is some(ending) and ending < position
    }
  }

  // The indexes have every event that they should.
  claim every position, event in @events {
    match event.fact {
      :decided(:start_step(task, _) | :start_child(task, _)) =>
        task < @tasks.size and @tasks[task].started == position
      :decided(:cancel_task(task)) => task < @tasks.size and @tasks[task].canceled == position
      :received(:ended(key, _)) => key.task < @tasks.size and @tasks[key.task].ended == position
      :received(:cancel) => @cancel_request == position
      :decided(:finish(_) | :terminate(_)) => @ended == position
      else => true
    }
  }

  // And they have nothing else.
  claim every number, task in @tasks {
    task.started < @events.size
      and @events[task.started].fact is :decided(:start_step(named, _) | :start_child(named, _))
      and named == number
  }

  claim every number, task in @tasks {
    if task.canceled is some(position) {
      position < @events.size
        and @events[position].fact is :decided(:cancel_task(named))
        and named == number
    }
  }

  claim every number, task in @tasks {
    if task.ended is some(position) {
      position < @events.size
        and @events[position].fact is :received(:ended(key, _))
        and key.task == number
    }
  }

  claim if @ended is some(position) {
    position < @events.size and @events[position].fact is :decided(:finish(_) | :terminate(_))
  }

  claim if @cancel_request is some(position) {
    position < @events.size and @events[position].fact is :received(:cancel)
  }

  claim @unread.is_valid()
  claim every position in 0..@events.size { @unread.has(position) == is_unread(@events, position) }

  claim every entry in @unread.entries() { entry.key < @events.size }
  claim every position, event in @events {
    if event.fact is :decided(:wake(:signal(taken))) { taken < position }
  }

internal spec fn has_no_decision<Step, Result, Signal>(
  events: [Event<Step, Result, Signal>],
  from: Int,
  to: Int,
) -> Bool {
  every position, event in events {
    if from <= position < to { event.fact is :received(_) }
  }
}

internal spec fn fits_wait(waker: Waker, wait: Wait, at: Moment) -> Bool {
  match waker {
    :task(task) => wait.tasks.has(task)
    :deadline => wait.deadline is some(due) and due <= at
    :signal(_) | :cancel => true
  }
}

// The last decision, if that's a wait.
internal spec fn wait_at_end<Step, Result, Signal>(events: [Event<Step, Result, Signal>]) -> Wait? {
  match (try events.last()).fact {
    :received(_) => wait_at_end(events[..events.size - 1])
    :decided(:wait(wait)) => wait
    :decided(_) => none
  }
}

// The event at this position is a signal, and no wait has taken it.
spec fn is_unread<Step, Result, Signal>(
  events: [Event<Step, Result, Signal>],
  position: Int,
) -> Bool {
  0 <= position < events.size
    and events[position].fact is :received(:signal(_, _))
    and every event in events {
      event.fact is not :decided(:wake(:signal(taken))) or taken != position
    }
}

internal fn History.begin(
  start: Input<Step, Result, Signal>,
  at: Moment,
) -> History<Step, Result, Signal> fails Flaw {
  first = Event { position: 0, at, fact: :received(start) }
  match start {
    :start(id, step) => {
      if id.contains(key_separator) { fail :reserved_id }
      History { events: [first], id, step, parent: none }
    }
    :start_child(key, step) => History { events: [first], id: key.id(), step, parent: key }
    else => fail :not_a_start
  }
}

internal fn History.load(stored: [Event<Step, Result, Signal>]) -> History<Step, Result, Signal>
    fails DamagedHistory {
  claim if succeeds { identical(result.events[..], stored) }

  [Event { position: 0, at, fact: :received(start) }, ..] = stored
    else fail DamagedHistory { position: 0, flaw: :not_a_start }

  var history = History.begin(start, at) catch flaw { fail DamagedHistory { position: 0, flaw } }
  history.events.reserve(stored.size)
  for position in 1..stored.size {
    history.append(stored[position]) catch flaw { fail DamagedHistory { position, flaw } }
  }

  history
}

// Adds a new event. If the clock has gone back, the event gets the time of the one before it.
internal fn History.record(edit self, take fact: Fact<Step, Result, Signal>, now: Moment)
    fails Flaw {
  // Nothing stands in the way of terminating a run that hasn't ended.
  claim if old @ended is none and (old fact) is :decided(:terminate(_)) { succeeds }

  @append(Event { position: @events.size, at: max(now, @latest_time()), fact })
}

fn History.append(edit self, take event: Event<Step, Result, Signal>) fails Flaw {
  claim identical(@events, if succeeds { old @events + [old event] } else { old @events })

  position = @events.size
  if event.position != position or event.at < @latest_time() { fail :out_of_order }
  match event.fact {
    :received(input) => @check_input(input)
    :decided(decision) => @check_decision(decision, event.at)
  }

  match event.fact {
    :received(:start(_, _) | :start_child(_, _)) => never  // Only the first event is a start.
    :received(:ended(key, _)) => @tasks[key.task].ended = position
    :received(:signal(id, _)) => {
      @signal_ids.add(id)
      _ = @unread.put(position, ())
    }
    :received(:cancel) => @cancel_request = position
    :decided(:start_step(_, _) | :start_child(_, _)) =>
      @tasks.push(TaskEvents { started: position })
    :decided(:cancel_task(task)) => @tasks[task].canceled = position
    :decided(:wait(wait)) => @open_wait = wait
    :decided(:wake(waker)) => {
      @open_wait = none
      if waker is :signal(taken) { _ = @unread.remove(taken) }
    }
    :decided(:version(_, _)) => {}
    :decided(:finish(_) | :terminate(_)) => {
      @open_wait = none
      @ended = position
    }
  }

  @events.push(event)
}

fn History.check_input(self, input: Input<Step, Result, Signal>) fails Flaw {
  match input {
    :start(_, _) | :start_child(_, _) => fail :already_started
    :ended(key, outcome) => {
      if not @has_task(key) { fail :unknown_task }
      if @contradicts_cancel(key.task, outcome) { fail :was_canceled }
      if @tasks[key.task].ended is not none { fail :repeated }
    }
    :signal(id, _) => if @signal_ids.has(id) { fail :repeated }
    :cancel => if @cancel_request is not none { fail :repeated }
  }
}

fn History.check_decision(self, decision: Decision<Step, Result>, at: Moment) fails Flaw {
  // A run that has ended can do nothing, and one that's waiting can only wake or be terminated.
  if @ended is not none { fail :impossible }
  if @open_wait is not none and decision is not :wake(_) | :terminate(_) { fail :impossible }

  match decision {
    :start_step(task, _) | :start_child(task, _) => if task != @tasks.size { fail :out_of_order }
    :cancel_task(task) => {
      if task >= @tasks.size { fail :unknown_task }
      if @tasks[task].canceled is not none { fail :repeated }
    }
    :wait(wait) => if wait.tasks.any(task => task >= @tasks.size) { fail :unknown_task }
    :wake(waker) => if not @can_wake(waker, at) { fail :impossible }
    :version(_, _) | :finish(_) | :terminate(_) => {}
  }
}

fn History.can_wake(self, waker: Waker, at: Moment) -> Bool {
  wait = @open_wait else return false
  match waker {
    :task(task) => wait.tasks.has(task) and @tasks[task].ended is not none
    :signal(position) => @unread.has(position)
    :deadline => wait.deadline is some(due) and due <= at
    :cancel => @cancel_request is not none
  }
}

// Whether an input is a second delivery. A step that ran twice may end in two ways, and the first
// one stands.
internal fn History.has_received<Step: Owned + Copy + Equal + Json, Result: Owned + Copy, Signal: Owned + Copy>(
  self,
  input: Input<Step, Result, Signal>,
) -> Bool {
  match input {
    :start(id, step) => @parent is none and id == @id and is_same(step, @step)
    :start_child(key, step) => @parent == key and is_same(step, @step)
    :ended(key, outcome) => @has_task(key)
      and @tasks[key.task].ended is not none
      and not @contradicts_cancel(key.task, outcome)
    :signal(id, _) => @signal_ids.has(id)
    :cancel => @cancel_request is not none
  }
}

// The workflow believes that a canceled step had no effect, so ignoring a result or a failure for
// one would hide work that nobody is going to undo.
fn History.contradicts_cancel(self, task: Size, outcome: Outcome<Result>) -> Bool {
  outcome is not :canceled and @task_outcome(task) is some(:canceled)
}

fn History.has_task(self, key: Key) -> Bool { key.run == @id and key.task < @tasks.size }

internal fn History.decision_at(self, position: Size) -> Decision<Step, Result> {
  :decided(decision) = @events[position].fact else panic("that event isn't a decision")
  decision
}

// What ends a wait, if anything does yet. This gathers what has arrived, for race.stet to choose
// from.
internal fn History.waker_for(
  self,
  listener: Listener,
  accepts: fn(Signal) -> Bool,
  now: Moment,
) -> Waker? {
  require every task in listener.wait.tasks { task < @tasks.size }

  claim is_rightful(result, @events, listener, accepts, now)

  var arrivals = List<Arrival>()
  for index, task in listener.wait.tasks {
    invariant every arrival in arrivals {
      arrival.waker is :task(ended)
        and listener.wait.tasks.has(ended)
        and @tasks[ended].ended == arrival.position
        and arrival.at == @events[arrival.position].at
    }

    invariant every earlier in listener.wait.tasks[..index] {
      if @tasks[earlier].ended is some(position) {
        any arrival in arrivals { arrival.position == position }
      }
    }

    if @tasks[task].ended is some(position) { arrivals.push(@arrival(position, :task(task))) }
  }

  if listener.kind is :select and @find_unread(accepts) is some(position) {
    arrivals.push(@arrival(position, :signal(position)))
  }

  if listener.hears_cancel and @cancel_request is some(position) {
    arrivals.push(@arrival(position, :cancel))
  }

  first_waker(listener, arrivals, max(now, @latest_time()))
}

// This is what ends the wait after these events, or none if it goes on.
internal spec fn is_rightful<Step, Result, Signal>(
  winner: Waker?,
  events: [Event<Step, Result, Signal>],
  listener: Listener,
  accepts: fn(Signal) -> Bool,
  now: Moment,
) -> Bool {
  deadline = listener.wait.deadline

  // Whatever comes after this is too late. Nothing is for a sleep, which only a cancel could end.
  cutoff = if listener.kind is :sleep { none } else { deadline }
  match winner {
    // The wait only goes on if nothing that it would take has come, and nor has the deadline.
    none => (deadline is not some(due) or now < due)
      and every position in 0..events.size { not could_end(events, position, listener, accepts) }

    // The deadline only wins once it has come, and if none of those came in time.
    some(:deadline) => deadline is some(due)
      and due <= max(now, events.last()?.at else now)
      and every position, event in events {
        if could_end(events, position, listener, accepts) {
          cutoff is some(limit) and event.at > limit
        }
      }

    // A task, a signal or a cancel only wins if it came in time, and before all of the others.
    some(waker) => any position, event in events {
      is_waker(event, waker)
        and could_end(events, position, listener, accepts)
        and (cutoff is not some(limit) or event.at <= limit)
        and every earlier in 0..position { not could_end(events, earlier, listener, accepts) }
    }
  }
}

// The event at this position ends one of the wait's tasks, or is a cancel or a signal that it
// takes.
spec fn could_end<Step, Result, Signal>(
  events: [Event<Step, Result, Signal>],
  position: Int,
  listener: Listener,
  accepts: fn(Signal) -> Bool,
) -> Bool {
  require 0 <= position < events.size

  match events[position].fact {
    :received(:ended(key, _)) => listener.wait.tasks.has(key.task)
    :received(:signal(_, signal)) =>
      listener.kind is :select and is_unread(events, position) and accepts(signal)
    :received(:cancel) => listener.hears_cancel
    else => false
  }
}

spec fn is_waker<Step, Result, Signal>(event: Event<Step, Result, Signal>, waker: Waker) -> Bool {
  match event.fact {
    :received(:ended(key, _)) => waker == :task(key.task)
    :received(:signal(_, _)) => waker == :signal(event.position)
    :received(:cancel) => waker is :cancel
    else => false
  }
}

fn History.arrival(self, position: Size, waker: Waker) -> Arrival {
  Arrival { position, at: @events[position].at, waker }
}

// The oldest signal that passes the test, and that no wait has taken.
fn History.find_unread(self, accepts: fn(Signal) -> Bool) -> Size? {
  claim if result is some(found) {
    is_unread(@events, found)
      and @events[found].fact is :received(:signal(_, signal))
      and accepts(signal)
  }

  claim every position, event in @events {
    if is_unread(@events, position)
        and event.fact is :received(:signal(_, signal))
        and accepts(signal) {
      result is some(found) and found <= position
    }
  }

  for entry in @unread.iter() {
    invariant every position, event in @events {
      if @unread.has(position) and event.fact is :received(:signal(_, signal)) and accepts(signal) {
        any left in _rest.entries() { left.key == position }
      }
    }

    prove @unread.has(entry.key) and entry.key < @events.size
    prove is_unread(@events, entry.key)
    if accepts(@signal_at(entry.key).1) { return entry.key }
  }

  none
}

internal fn History.unread_signals(self) -> List<(Text, Signal)> {
  @unread.iter().map((position, _) => @signal_at(position))
}

// A signal, after its id.
internal fn History.signal_at(self, position: Size) -> (Text, Signal) {
  claim position < @events.size
    and @events[position].fact is :received(:signal(id, signal))
    and identical(result, (id, signal))

  :received(:signal(id, signal)) = @events[position].fact else panic("that event isn't a signal")
  (id, signal)
}

internal fn History.latest_time(self) -> Moment { @events[@events.size - 1].at }

internal fn History.key(self, task: Size) -> Key { Key { run: @id, task } }

// How a task ended, if it has.
internal fn History.task_outcome(self, task: Size) -> Outcome<Result>? {
  :received(:ended(_, outcome)) = @events[try @tasks[task].ended].fact else never
  outcome
}

// How the run ended, if it has.
internal fn History.outcome(self) -> Outcome<Result>? {
  match @events[try @ended].fact {
    :decided(:finish(outcome)) => outcome
    :decided(:terminate(reason)) => :failed(reason)
    else => never
  }
}

internal fn History.is_terminated(self) -> Bool {
  @ended is some(position) and @events[position].fact is :decided(:terminate(_))
}
