// What a history is made of: the inputs that reached a run, and the decisions made for it.
//
// Users keep these as JSON for as long as their runs last, so the names here can't change.

import json { Json }

// Separates the parts of a key's id. A host can't use it in a run's id, so that never clashes with
// a child's.
internal const key_separator = "~"

// Names one task of one run. A run numbers its tasks from 0, in the order that it starts them, so a
// task has the same key in every replay.
pub data Key is Json { run: Text, task: Size }

// The key as one string, such as "order-7~2", for a service that takes an idempotency key. A child
// workflow has it as its run's id.
pub fn Key.id(self) -> Text {
  claim result == id_of(self)

  "{@run}{key_separator}{@task}"
}

// Services remember these ids, and children's histories are stored under them, so they can't
// change.
internal spec fn id_of(key: Key) -> [u8] { key.run + "~" + signed_decimal(key.task) }

// No two tasks share an id, even in different runs. Nor is one the id of a run that a host started.
pub proof fn ids_tell_tasks_apart(a: Key, b: Key) {
  claim (id_of(a) == id_of(b)) == (a == b)
  claim id_of(a).has('~')
}

// How a task or a run ended. Only a step that was canceled is sure to have had no effect. A run or
// a child that was canceled may have had any, unless its code undid them.
pub type Outcome<Result> = done(Result) | canceled | failed(reason: Text)
pub Outcome<Result: Json> is Json

// Something that the host tells a run. Giving a run the same input again is harmless.
pub type Input<Step, Result, Signal> =
  | start(id: Text, step: Step)
  | start_child(key: Key, step: Step)  // Only a `deliver` command makes one of these.
  | ended(key: Key, outcome: Outcome<Result>)
  | signal(id: Text, signal: Signal)  // The sender chooses an id that's new to this run.
  | cancel

// In a line like this one, the name Signal would mean std's port.
pub Input<Step: Json, Result: Json, Sent: Json> is Json

// The input as storage will give it back, or none if it won't. That's what every later replay sees,
// so the first has to see it too.
internal fn Input.as_stored<Step: Owned + Copy + Json, Result: Owned + Copy + Json, Signal: Owned + Copy + Json>(
  self,
) -> Input<Step, Result, Signal>? {
  claim if result is some(kept) { is_stored_form(kept, self) }

  match self {
    :start(id, step) => :start(id, try stored_copy(step))
    :start_child(key, step) => :start_child(key, try stored_copy(step))
    :ended(key, :done(value)) => :ended(key, :done(try stored_copy(value)))
    :signal(id, signal) => :signal(id, try stored_copy(signal))
    :ended(_, :canceled | :failed(_)) | :cancel => self
  }
}

// It's the same input, but for whatever JSON loses of the user's value.
internal spec fn is_stored_form<Step: Json, Result: Json, Signal: Json>(
  kept: Input<Step, Result, Signal>,
  given: Input<Step, Result, Signal>,
) -> Bool {
  match (kept, given) {
    (:start(a, value), :start(b, original)) => a == b and is_kept(value, original)
    (:start_child(a, value), :start_child(b, original)) => a == b and is_kept(value, original)
    (:ended(a, :done(value)), :ended(b, :done(original))) => a == b and is_kept(value, original)
    (:ended(a, :canceled), :ended(b, :canceled)) => a == b
    (:ended(a, :failed(reason)), :ended(b, :failed(original))) => a == b and reason == original
    (:signal(a, value), :signal(b, original)) => a == b and is_kept(value, original)
    (:cancel, :cancel) => true
    else => false
  }
}

spec fn is_kept<T: Json>(value: T, original: T) -> Bool {
  not json.is_lossless<T>() or json.is_copy(value, original)
}

// What a workflow stopped for. The first of these to happen wakes it.
pub data Wait { tasks: List<Size> = [], deadline: Moment? = none }

// What ended a wait.
pub type Waker = task(Size) | signal(position: Size) | deadline | cancel

// A choice that was made for a run. Its workflow makes all but the last kind, and a replay has to
// make the same ones, in the same order.
pub type Decision<Step, Result> =
  | start_step(task: Size, step: Step)
  | start_child(task: Size, step: Step)
  | cancel_task(Size)
  | wait(Wait)
  | wake(Waker)
  | version(change: Text, number: Size)
  | finish(Outcome<Result>)
  | terminate(reason: Text)  // The host makes this one, and then the run is never replayed.

// The methods below encode just the user's values. Generic code that encodes a whole Decision
// leaves guards in json unproved, and then a program can't add the package cleanly.
pub Decision<Step: Json, Result: Json> is Json

// Whether a replay takes the two for the same decision.
internal fn Decision.matches<Step: Equal + Json, Result: Equal + Json>(
  self,
  other: Decision<Step, Result>,
) -> Bool {
  // Decisions only match if they're equal, or differ just in a step or a result with the same JSON.
  claim if self == other { result }
  claim if result and self != other {
    match self {
      :start_step(task, step) => other is :start_step(its_task, its_step)
        and its_task == task
        and json.encode(its_step) == json.encode(step)
      :start_child(task, step) => other is :start_child(its_task, its_step)
        and its_task == task
        and json.encode(its_step) == json.encode(step)
      :finish(:done(value)) =>
        other is :finish(:done(its_value)) and json.encode(its_value) == json.encode(value)
      else => false
    }
  }

  match (self, other) {
    (:start_step(a, step), :start_step(b, other_step))
      | (:start_child(a, step), :start_child(b, other_step)) => a == b and is_same(step, other_step)
    (:finish(:done(result)), :finish(:done(other_result))) => is_same(result, other_result)
    else => self == other
  }
}

// The decision as storage will give it back, so that a step is the same before and after a crash.
// One that doesn't read back is left as it is, for `replay` to refuse.
internal fn Decision.as_stored<Step: Owned + Copy + Equal + Json, Result: Owned + Copy + Equal + Json>(
  take self,
) -> Decision<Step, Result> {
  claim result.matches(self)

  match take self {
    :start_step(task, step) => :start_step(task, matching_copy(step) else step)
    :start_child(task, step) => :start_child(task, matching_copy(step) else step)
    :finish(:done(result)) => :finish(:done(matching_copy(result) else result))
    other => other
  }
}

// Whether storage will give back a decision that matches this one, as every later replay needs.
internal fn Decision.reads_back<Step: Owned + Equal + Json, Result: Owned + Equal + Json>(
  self,
) -> Bool {
  match self {
    :start_step(_, step) | :start_child(_, step) => matching_copy(step) is not none
    :finish(:done(result)) => matching_copy(result) is not none
    :finish(:canceled | :failed(_)) | :cancel_task(_) | :wait(_) | :wake(_) | :version(_, _) => true
    :terminate(_) => true
  }
}

// Says what a run does, as in "cancels task 2".
internal fn Decision.describe<Step: Json, Result: Json>(self) -> Text {
  match self {
    :start_step(task, step) => "starts task {task} as the step {json.encode(step)}"
    :start_child(task, step) => "starts task {task} as the child {json.encode(step)}"
    :cancel_task(task) => "cancels task {task}"
    :wait(wait) => {
      tasks = if wait.tasks.is_empty() { "" } else { " for tasks {wait.tasks}" }
      until = if wait.deadline is some(due) { " until {due}" } else { "" }
      "waits{tasks}{until}"
    }
    :wake(:task(task)) => "is woken by task {task}"
    :wake(:signal(position)) => "takes the signal at event {position}"
    :wake(:deadline) => "is woken by its deadline"
    :wake(:cancel) => "is canceled"
    :version(change, number) => "follows version {number} of {json.quote(change)}"
    :finish(:done(result)) => "finishes with {json.encode(result)}"
    :finish(:canceled) => "finishes as canceled"
    :finish(:failed(reason)) => "gives up with {json.quote(reason)}"
    :terminate(reason) => "is terminated with {json.quote(reason)}"
  }
}

pub type Fact<Step, Result, Signal> =
  | received(Input<Step, Result, Signal>)
  | decided(Decision<Step, Result>)

// One entry of a history. Positions count from 0 with no gaps, and times never go back.
pub data Event<Step, Result, Signal> {
  position: Size,
  at: Moment,
  fact: Fact<Step, Result, Signal>,
}

// Being saved makes an event record the versions of the user's values, and upgrade them when read.
pub Event<Step: Json, Result: Json, Sent: Json> is Json { is_saved = true }

// A value that holds a NaN, or a field that JSON skips, doesn't equal its own stored copy. So two
// values also count as the same if they're stored alike.
internal fn is_same<T: Equal + Json>(a: T, b: T) -> Bool {
  a == b or json.encode(a) == json.encode(b)
}

// What's read back from a value's JSON, which lacks its skipped fields and a RawJson's spaces. Some
// values are written but can't be read, such as a Tree of over 100 levels.
fn stored_copy<T: Owned + Json>(value: T) -> T? {
  json.try_decode<T>(json.encode_deep(value) catch _ { return none })
}

// The value's stored copy, if a replay would take the two for the same.
fn matching_copy<T: Owned + Equal + Json>(value: T) -> T? {
  stored = try stored_copy(value)
  if is_same(stored, value) { stored } else { none }
}
