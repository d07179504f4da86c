// Replays histories of about a million events, in each shape, and prints how long that takes. If a
// replay's time grew with the square of its history, this would take hours.

import durable

type Flow = durable.Flow<Int, Int, Int>
type Event = durable.Event<Int, Int, Int>
type Input = durable.Input<Int, Int, Int>
type Fact = durable.Fact<Int, Int, Int>

const count = 250_000
const total_of_steps = count * (count - 1) / 2  // What each workflow here ends with.

data WrongOutcome {}

fn one_by_one(edit flow: Flow, size: Int) -> Int {
  var total = 0
  for n in 0..size { total += flow.step(n) }
  total
}

fn all_at_once(edit flow: Flow, size: Int) -> Int {
  flow.all(List.filled_by(size, n => flow.start_step(n))).sum()
}

fn retry_until_done(edit flow: Flow, size: Int) -> Int { flow.retry(size, Int.max_value(), 0s) }

// Each retry has a try that fails, and then one that's stopped.
fn add_failures(edit flow: Flow, size: Int) -> Int {
  var total = 0
  for n in 0..size {
    total += flow.retry(n, 3, 0s) catch durable.Failed(_) { n }
  }

  total
}

// The negative signals that come before these are never taken.
fn add_signals(edit flow: Flow, size: Int) -> Int {
  var total = 0
  for _ in 0..size { total += flow.receive(n => n >= 0) }
  total
}

fn ended(task: Size) -> Input { :ended(durable.Key { run: "run", task }, :done(task)) }

// Writing this history through `advance` would take a replay for each step.
fn history_of_steps() -> List<Event> {
  var facts: List<Fact> = [:received(:start("run", count))]
  for task in 0..count {
    facts.push(:decided(:start_step(task, task)))
    facts.push(:decided(:wait(durable.Wait { tasks: [task] })))
    facts.push(:received(ended(task)))
    facts.push(:decided(:wake(:task(task))))
  }

  as_history(facts)
}

// Each try fails and is followed by its pause, apart from the last.
fn history_of_tries() -> List<Event> {
  var facts: List<Fact> = [:received(:start("run", count))]
  for task in 0..count {
    is_last = task == count - 1
    outcome: durable.Outcome<Int> = if is_last { :done(total_of_steps) } else { :failed("busy") }
    facts.push(:decided(:start_step(task, count)))
    facts.push(:decided(:wait(durable.Wait { tasks: [task] })))
    facts.push(:received(:ended(durable.Key { run: "run", task }, outcome)))
    facts.push(:decided(:wake(:task(task))))
    if is_last { break }
    facts.push(:decided(:wait(durable.Wait { deadline: Moment.epoch() })))
    facts.push(:decided(:wake(:deadline)))
  }

  as_history(facts)
}

// The events of one stopped retry are recorded, and then repeated for each of the others.
fn history_of_stopped_retries() -> List<Event> {
  var first = List<Event>()
  inputs: List<Input> = [
    :start("run", 1),
    :ended(durable.Key { run: "run", task: 0 }, :failed("busy")),
    :ended(durable.Key { run: "run", task: 1 }, :canceled),
  ]

  for input in inputs {
    first.extend(durable.advance(first, [input], Moment.epoch(), add_failures).events)
  }

  var facts: List<Fact> = [:received(:start("run", count))]
  for n in 0..count {
    for event in first[1..first.size - 1] {
      facts.push(match event.fact {
        :decided(:start_step(task, _)) => :decided(:start_step(2 * n + task, n))
        :decided(:wait(durable.Wait { tasks: [task], .. })) =>
          :decided(:wait(durable.Wait { tasks: [2 * n + task] }))
        :received(:ended(key, outcome)) =>
          :received(:ended(durable.Key { ..key, task: 2 * n + key.task }, outcome))
        :decided(:wake(:task(task))) => :decided(:wake(:task(2 * n + task)))
        other => other
      })
    }
  }

  as_history(facts)
}

fn as_history(facts: [Fact]) -> List<Event> {
  List.filled_by(facts.size, position => Event {
    position,
    at: Moment.epoch(),
    fact: facts[position],
  })
}

fn timed<E>(
  title: Str,
  history: [Event],
  inputs: [Input],
  workflow: pure fn(
    edit Flow,
    Int,
  ) -> Int fails durable.Suspended | durable.Canceled | durable.Failed | E uses nothing,
) -> List<Event> {
  began = Clock.monotonic()
  turn = durable.advance(history, inputs, Moment.epoch(), workflow)
  took = Clock.monotonic() - began
  if turn.outcome != :done(total_of_steps) { fail WrongOutcome {} }
  Console.print(
    "{title}: {history.size} stored and {turn.events.size} new events in {took.ms()} ms"
  )
  history + turn.events
}

fn time_failures(started: [Event]) {
  failures: List<Input> =
    List.filled_by(count, task => :ended(durable.Key { run: "run", task }, :failed("no {task}")))
  began = Clock.monotonic()
  turn = durable.advance(started, failures.reversed(), Moment.epoch(), all_at_once)
  if turn.outcome != :failed("no 0") { fail WrongOutcome {} }
  Console.print("failures: {turn.events.size} new events in {(Clock.monotonic() - began).ms()} ms")
}

fn time_terminating(history: [Event]) {
  began = Clock.monotonic()
  turn = durable.terminate(history, "stuck", Moment.epoch())
  took = Clock.monotonic() - began
  if turn.outcome != :failed("stuck") { fail WrongOutcome {} }
  Console.print(
    "terminating: {history.size} stored events and {turn.commands.size} commands in {took.ms()} ms"
  )
}

fn main() {
  start: Input = :start("run", count)
  _ = timed("steps in turn", history_of_steps(), [], one_by_one)
  _ = timed("tries of one step", history_of_tries(), [], retry_until_done)
  _ = timed("stopped retries", history_of_stopped_retries(), [], add_failures)

  started = durable.advance([], [start], Moment.epoch(), all_at_once).events
  fanned = timed("steps at once", started, List.filled_by(count, ended).reversed(), all_at_once)
  _ = timed("steps at once", fanned, [], all_at_once)

  signals: List<Input> = List.filled_by(count + 10, n => :signal("{n}", n - 10))
  added = timed("signals", [], [start] + signals, add_signals)
  _ = timed("signals", added, [], add_signals)

  began = Clock.monotonic()
  kept = durable.keep(started, List.filled_by(count, ended), Moment.epoch()).events
  Console.print("keeping: {kept.size} new events in {(Clock.monotonic() - began).ms()} ms")
  _ = timed("after keeping", started + kept, [], all_at_once)

  time_failures(started)
  time_terminating(started)
  time_terminating(history_of_steps())
}
