// Steps, results and signals that JSON doesn't give back as they were.

import durable { BadInput }
import json { Json, RawJson, Tree }
import ./helpers { hour, key }

fn forward(edit flow: durable.Flow<Text, Text, RawJson>, _step: Text) -> Text {
  flow.step("file {flow.receive(_ => true).text()}")
}

test "a run that has read a webhook's body still resumes, although storage drops its spaces" {
  body = json.decode<RawJson>("[1, 2]")
  turn = durable.advance([], [:start("run", ""), :signal("hook", body)], hour(0), forward)
  stored = json.decode<List<durable.Event<Text, Text, RawJson>>>(json.encode(turn.events))
  expect durable.resume(stored, hour(0), forward).commands == turn.commands
  expect turn.commands == [:run_step(key(0), "file [1,2]")]
}

// JSON skips the hint, and drops the spaces in the body.
data Parcel { label: Text, hint: Text = "", body: RawJson }
Parcel is Json { skip hint }

type Flow = durable.Flow<Parcel, Parcel, Parcel>
type Input = durable.Input<Parcel, Parcel, Parcel>
type Event = durable.Event<Parcel, Parcel, Parcel>

type Spaces = Int where 0 <= it <= 2
data Packing { label: Text, hint: Text, spaces: Spaces }

fn Packing.parcel(self) -> Parcel {
  Parcel { label: @label, hint: @hint, body: json.decode<RawJson>("[{" ".repeat(@spaces)}]") }
}

// All that can be seen of a parcel, in the part that JSON keeps.
fn Parcel.seen(self) -> Parcel {
  Parcel { label: "{@label} {@hint} {@body.text()}", body: json.encode_raw(0) }
}

// Each step tells what the workflow saw last.
fn relay(edit flow: Flow, first: Parcel) -> Parcel {
  var latest = first.seen()
  loop {
    latest = match flow.race([flow.start_step(latest)], accepts: _ => true) {
      :task(_, :done(parcel)) | :signal(parcel) => parcel.seen()
      else => return latest
    }
  }
}

type Arrival = result(Packing) | signal(Packing)
type Arrivals = List<Arrival> where it.size <= 6

// Stores each event as a row of JSON, and checks that a crash just after that changes nothing.
fn give(edit history: List<Event>, input: Input) {
  turn = durable.advance(history, [input], hour(0), relay)
  for event in turn.events { history.push(json.decode<Event>(json.encode(event))) }
  resumed = durable.resume(history, hour(0), relay)
  expect resumed.events.is_empty() and turn.commands.all(command => resumed.commands.has(command))
}

test "whatever JSON loses of its inputs, a run resumes with the decisions that it made" (
  first: Packing,
  is_child: Bool,
  arrivals: Arrivals,
) {
  var history = List<Event>()
  run = if is_child { key(0).id() } else { "run" }
  start: Input = if is_child {
    :start_child(key(0), first.parcel())
  } else {
    :start(run, first.parcel())
  }

  give(edit history, start)
  for task, arrival in arrivals {
    give(edit history, match arrival {
      :result(packing) => :ended(durable.Key { run, task }, :done(packing.parcel()))
      :signal(packing) => :signal("{task}", packing.parcel())
    })
  }

  // The start is still known for a repeat.
  expect durable.advance(history, [start], hour(0), relay).events.is_empty()
}

// JSON writes a Tree of any depth, but only reads one of up to 100 levels.
type TreeFlow = durable.Flow<Tree, Tree, Tree>
type TreeEvent = durable.Event<Tree, Tree, Tree>
type BadDecision = durable.BadDecision<Tree, Tree>

fn wrapped(take tree: Tree, levels: Int) -> Tree {
  var outer = tree
  for _ in 0..levels { outer = :list([outer]) }
  outer
}

fn wrap_signal(edit flow: TreeFlow, _step: Tree) -> Tree {
  flow.step(wrapped(flow.receive(_ => true), 1))
}

test "a signal that's nested as deeply as JSON allows can't leave a history unreadable" {
  body = json.decode<Tree>("[".repeat(100) + "]".repeat(100))
  inputs: List<durable.Input<Tree, Tree, Tree>> = [:start("run", :null), :signal("hook", body)]
  expect durable.advance([], inputs, hour(0), wrap_signal) fails BadDecision {
    decision: :start_step(0, _),
  }
}

// Everywhere that a history keeps one of the user's values.
type Place = start | start_child | result | signal | step | child | outcome

fn use_at(edit flow: TreeFlow, place: Place, value: Tree) -> Tree {
  match place {
    :step => flow.step(value)
    :child => flow.child(value)
    :outcome => value
    :start | :start_child | :result | :signal => flow.step(:null)
  }
}

// The history after a turn that has the value in that place.
fn history_with(place: Place, value: Tree, is_resumed: Bool) -> List<TreeEvent> {
  start = TreeEvent { position: 0, at: hour(0), fact: :received(:start("run", :null)) }
  if is_resumed {
    return [start].list()
      + durable.resume([start], hour(0), (edit flow, _) => use_at(edit flow, place, value)).events
  }

  waiting = durable.advance([start], [], hour(0), (edit flow, _) => flow.step(:null)).events
  stored: List<TreeEvent> = if place is :result { [start].list() + waiting } else { [] }
  inputs: List<durable.Input<Tree, Tree, Tree>> = match place {
    :start => [:start("run", value)]
    :start_child => [:start_child(key(0), value)]
    :result => [:ended(key(0), :done(value))]
    :signal => [:start("run", :null), :signal("hook", value)]
    :step | :child | :outcome => [:start("run", :null)]
  }

  stored
    + durable.advance(
      stored,
      inputs,
      hour(0),
      (edit flow, _) => use_at(edit flow, place, value),
    ).events
}

test "wherever a value goes, there's a turn exactly if its events can be read back" {
  place = each(Place.all)
  is_decided = place is :step | :child | :outcome
  is_resumed = is_decided and each(false, true)
  levels = each(0, 100, 101, 300)
  value = wrapped(:null, levels)
  if levels <= 100 {
    history = history_with(place, value, is_resumed)
    expect json.decode<List<TreeEvent>>(json.encode(history)) == history
  } else if is_decided {
    expect history_with(place, value, is_resumed) fails BadDecision { .. }
  } else {
    expect history_with(place, value, is_resumed) fails BadInput { flaw: :unreadable, .. }
  }
}

// Starts `count` tasks, of which just one has the value, and waits for them all.
fn fan_out(edit flow: TreeFlow, count: Int, odd_one: Int, is_child: Bool, value: Tree) -> Tree {
  tasks = List.filled_by(count, task => {
    if task != odd_one { return flow.start_step(:null) }
    if is_child { flow.start_child(value) } else { flow.start_step(value) }
  })

  :list(flow.all(tasks).map(_ => :null))
}

test "a step or a child that can't be read back is refused, wherever it is in a turn" {
  count = each(1, 4, 30)
  deep_task = each(0..count)
  is_child = each(false, true)
  is_resumed = each(false, true)
  deep = wrapped(:null, 101)
  start: durable.Input<Tree, Tree, Tree> = :start("run", :null)
  _ = (if is_resumed {
    durable.resume(
      [TreeEvent { position: 0, at: hour(0), fact: :received(start) }],
      hour(0),
      (edit flow, _) => fan_out(edit flow, count, deep_task, is_child, deep),
    )
  } else {
    durable.advance(
      [],
      [start],
      hour(0),
      (edit flow, _) => fan_out(edit flow, count, deep_task, is_child, deep),
    )
  }) catch BadDecision(refusal) {
    expect refusal.decision
      == if is_child { :start_child(deep_task, deep) } else { :start_step(deep_task, deep) }
    return
  }

  expect false
}

test "an input that can't be read back is refused, wherever it is in a call" {
  var inputs: List<durable.Input<Tree, Tree, Tree>> = [:start("run", :null)]
  deep_index = each(1..=4)
  for index in 1..=4 {
    inputs.push(:signal("{index}", wrapped(:null, if index == deep_index { 101 } else { 0 })))
  }

  expect durable.advance([], inputs, hour(0), (edit flow, _) => flow.step(:null)) fails BadInput {
    index: deep_index,
    flaw: :unreadable,
  }

  expect durable.keep([], inputs, hour(0)) fails BadInput { index: deep_index, flaw: :unreadable }
}

fn sample() -> Parcel {
  Parcel { label: "", hint: "tok", body: json.decode<RawJson>("[1, 2]") }
}

fn send_sample(edit flow: Flow, is_child: Bool) -> Parcel {
  _ = if is_child { flow.child(sample()) } else { flow.step(sample()) }
  sample()
}

fn through_storage(events: [Event]) -> List<Event> {
  events.map(event => json.decode<Event>(json.encode(event)))
}

test "a step, a child's start and an outcome are handed out as stored, from the first time" {
  is_child = each(false, true)
  as_stored = Parcel { label: "", body: json.decode<RawJson>("[1,2]") }
  expect sample().body.text() == "[1, 2]" and as_stored.body.text() == "[1,2]"

  start: Input = :start("run", as_stored)
  first = durable.advance([], [start], hour(0), (edit flow, _) => send_sample(edit flow, is_child))
  expect first.commands == [
    if is_child {
      :deliver("run~0", [:start_child(key(0), as_stored)])
    } else {
      :run_step(key(0), as_stored)
    },
  ]

  stored = through_storage(first.events)
  again = durable.resume(stored, hour(0), (edit flow, _) => send_sample(edit flow, is_child))
  expect again.commands == first.commands

  last = durable.advance(
    stored,
    [:ended(key(0), :done(as_stored))],
    hour(0),
    (edit flow, _) => send_sample(edit flow, is_child),
  )

  expect last.outcome == :done(as_stored)
}

// What storage makes of the parcel.
fn Packing.stored(self) -> Parcel { Parcel { label: @label, body: json.decode<RawJson>("[]") } }

data Job { packing: Packing, is_child: Bool }
type Jobs = List<Job> where it.size <= 5

// Finishes on a signal, which stops all of its tasks.
fn send_all(edit flow: Flow, jobs: [Job], last: Packing) -> Parcel {
  for job in jobs {
    parcel = job.packing.parcel()
    _ = if job.is_child { flow.start_child(parcel) } else { flow.start_step(parcel) }
  }

  _ = flow.receive(_ => true)
  last.parcel()
}

fn expect_stored_forms(turn: durable.Turn<Parcel, Parcel, Parcel>, jobs: [Job], last: Packing) {
  is_finished = turn.outcome is not none
  expect turn.commands.size == jobs.size + if is_finished { 1 } else { 0 }
  expect not is_finished or turn.outcome == :done(last.stored())
  for command in turn.commands {
    match command {
      :run_step(key, step) | :cancel_step(key, step) | :deliver(_, [:start_child(key, step), ..]) =>
        expect step == jobs[key.task].packing.stored()
      else => expect command == :deliver("run", [:ended(key(0), :done(last.stored()))])
    }
  }
}

test "whatever JSON loses of a step or an outcome, every turn hands out the stored one" (
  jobs: Jobs,
  last: Packing,
  is_kept_in_memory: Bool,
) {
  var history = List<Event>()
  inputs: List<Input> = [:start_child(key(0), sample()), :signal("stop", sample())]
  for input in inputs {
    turn =
      durable.advance(history, [input], hour(0), (edit flow, _) => send_all(edit flow, jobs, last))
    expect_stored_forms(turn, jobs, last)
    expect (turn.outcome is not none) == (input is :signal(_, _))
    history.extend(if is_kept_in_memory { turn.events } else { through_storage(turn.events) })

    again = durable.resume(history, hour(0), (edit flow, _) => send_all(edit flow, jobs, last))
    expect_stored_forms(again, jobs, last)
    expect again.outcome == turn.outcome
  }

  // The parent asks again.
  expect durable.keep(history, inputs, hour(0)).commands
    == [:deliver("run", [:ended(key(0), :done(last.stored()))])]

  // A host that holds the events in memory has the same history as one that loads them.
  expect through_storage(history) == history
}

type Basket = Map<Text, Int>
type BasketMismatch = durable.Mismatch<Text, Basket>

fn pack_basket(edit flow: durable.Flow<Text, Basket, Text>, _step: Text) -> Basket {
  basket = flow.step("list")
  for item, _ in basket { _ = flow.step(item) }
  basket
}

fn resume_basket(stored: Str) -> durable.Turn<Text, Basket, Text> {
  history = json.decode<List<durable.Event<Text, Basket, Text>>>(stored)
  durable.resume(history, hour(10), pack_basket)
}

test "a run only resumes if storage keeps the order of an object's keys" {
  started = durable.advance([], [:start("run", "")], hour(10), pack_basket).events
  basket = json.decode<Basket>(`{"tea":1,"jam":2}`)
  listed = durable.advance(started, [:ended(key(0), :done(basket))], hour(10), pack_basket).events
  stored = json.encode(started + listed)

  turn = resume_basket(stored)
  expect turn.events.is_empty() and turn.commands == [:run_step(key(1), "tea")]

  reordered = stored.replace(`{"tea":1,"jam":2}`, `{"jam":2,"tea":1}`)
  expect resume_basket(reordered) fails BasketMismatch { position: 5, .. }
}
