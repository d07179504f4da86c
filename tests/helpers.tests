// One run, whose steps, results and signals are all texts, for the tests to drive by hand.

import durable
import json

pub type Flow = durable.Flow<Text, Text, Text>
pub type Input = durable.Input<Text, Text, Text>
pub type Command = durable.Command<Text, Text, Text>
pub type Event = durable.Event<Text, Text, Text>
pub type Mismatch = durable.Mismatch<Text, Text>
pub type Turn = durable.Turn<Text, Text, Text>

pub data Run { history: List<Event> = [], now: Moment = Moment.epoch() }

// Stores the turn's events by way of JSON, as a host would.
fn Run.store(edit self, take turn: Turn) -> Turn {
  @history.append(json.decode<List<Event>>(json.encode(turn.events)))
  turn
}

pub fn Run.give<E>(
  edit self,
  inputs: [Input],
  workflow: pure fn(
    edit Flow,
    Text,
  ) -> Text fails durable.Suspended | durable.Canceled | durable.Failed | E uses nothing,
) -> ignorable Turn {
  @store(durable.advance(@history, inputs, @now, workflow))
}

pub fn Run.resume<E>(
  edit self,
  workflow: pure fn(
    edit Flow,
    Text,
  ) -> Text fails durable.Suspended | durable.Canceled | durable.Failed | E uses nothing,
) -> ignorable Turn {
  @store(durable.resume(@history, @now, workflow))
}

pub fn Run.keep(edit self, inputs: [Input]) -> ignorable Turn {
  @store(durable.keep(@history, inputs, @now))
}

pub fn Run.terminate(edit self, reason: Str) -> ignorable Turn {
  @store(durable.terminate(@history, reason, @now))
}

// A workflow that's a value, so a function can return it or a constant can name it.
pub type StoredWorkflow =
  fn(edit Flow, Text) -> Text fails durable.Suspended | durable.Canceled | durable.Failed

// The workflow that runs just this step, and ends with its result.
pub fn one_step(step: Text) -> StoredWorkflow { run_step(_, _, step) }

fn run_step(edit flow: Flow, _cake: Text, step: Text) -> Text { flow.step(step) }

pub fn start() -> Input { :start("run", "cake") }
pub fn key(task: Size) -> durable.Key { durable.Key { run: "run", task } }
pub fn done(task: Size, result: Str) -> Input { :ended(key(task), :done(result)) }
pub fn hour(count: Int) -> Moment { Moment.epoch() + count * 1h }

// A signal that's its own id.
pub fn signal(text: Str) -> Input { :signal(text, text) }

pub fn stopped(task: Size) -> Input { :ended(key(task), :canceled) }
pub fn failed(task: Size, reason: Str) -> Input { :ended(key(task), :failed(reason)) }
