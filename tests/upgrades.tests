// Runs that outlive a change to one of the user's stored types.

import durable
import json { Json }
import ./helpers { hour, key }

type Dollars = Int where 0 <= it <= 1_000_000

// Release 1 has its prices in dollars.
data OrderV1 is Json { price: Dollars }

// Release 2 has them in cents.
data Order { price: Int }

Order is Json {
  version = 2
  fn upgrade(take old: OrderV1) -> Order { Order { price: old.price * 100 } }
}

// Another release 2, which renames the field as well.
data Renamed { cents: Int }

Renamed is Json {
  version = 2
  fn upgrade(take old: OrderV1) -> Renamed { Renamed { cents: old.price * 100 } }
}

// In these, O is one release's order.
type Step<O> = fulfil(O) | charge(O)
Step<O: Json> is Json { is_saved = true }

type Flow<O: Json> = durable.Flow<Step<O>, O, O>
type Input<O> = durable.Input<Step<O>, O, O>
type Event<O> = durable.Event<Step<O>, O, O>
type Turn<O> = durable.Turn<Step<O>, O, O>

data Wrapper<O> { event: Event<O> }
Wrapper<O: Json> is Json { is_saved = true }

// Each event is a row of JSON, as in the demo, or else is in a saved record of the host's.
data Storage { is_wrapped: Bool = false, rows: List<Text> = [] }

fn Storage.load<O: Owned + Copy + Json>(self) -> List<Event<O>> {
  @rows.map(row => {
    if @is_wrapped { json.decode<Wrapper<O>>(row).event } else { json.decode<Event<O>>(row) }
  })
}

fn Storage.append<O: Owned + Copy + Json>(edit self, events: [Event<O>]) {
  for event in events {
    @rows.push(if @is_wrapped { json.encode(Wrapper { event }) } else { json.encode(event) })
  }
}

fn fulfil<O: Owned + Copy + Equal + Json>(edit flow: Flow<O>, step: Step<O>) -> O {
  :fulfil(order) = step else never
  _ = flow.receive(_ => true)
  flow.step(:charge(order))
}

fn Storage.give<O: Owned + Copy + Equal + Json>(
  edit self,
  inputs: [Input<O>],
) -> ignorable Turn<O> {
  turn = durable.advance(@load<O>(), inputs, hour(10), fulfil) catch e { panic("{e}") }
  @append(turn.events)
  turn
}

fn Storage.resume<O: Owned + Copy + Equal + Json>(self) -> Turn<O> {
  durable.resume(@load<O>(), hour(10), fulfil) catch e { panic("{e}") }
}

fn Storage.expect_just_charge<O: Owned + Copy + Equal + Json>(self, order: O) {
  turn = @resume<O>()
  expect turn.events.is_empty() and turn.commands == [:run_step(key(0), :charge(order))]
}

const in_dollars = OrderV1 { price: 25 }
const in_cents = Order { price: 2500 }

fn expect_upgraded_start<O: Owned + Copy + Equal + Json>(upgraded: O) {
  var storage = Storage { is_wrapped: each(false, true) }
  storage.give<OrderV1>([:start("run", :fulfil(in_dollars))])
  expect storage.give<O>([:signal("go", upgraded)]).commands
    == [:run_step(key(0), :charge(upgraded))]
  storage.expect_just_charge(upgraded)
}

test "an order that was stored in dollars is charged in cents" { expect_upgraded_start(in_cents) }

test "an order is upgraded even if its field is renamed" {
  expect_upgraded_start(Renamed { cents: 2500 })
}

// Unlike Step, this doesn't say `is_saved`.
type PlainStep<O> = fulfil(O) | charge(O)
PlainStep<O: Json> is Json

fn fulfil_plainly<O: Owned + Copy + Equal + Json>(
  edit flow: durable.Flow<PlainStep<O>, Text, Text>,
  step: PlainStep<O>,
) -> Text {
  :fulfil(order) = step else never
  _ = flow.receive(_ => true)
  flow.step(:charge(order))
}

test "an order is upgraded even if the step type that holds it isn't saved" {
  start: durable.Input<PlainStep<OrderV1>, Text, Text> = :start("run", :fulfil(in_dollars))
  stored = json.encode(durable.advance([], [start], hour(10), fulfil_plainly).events)
  history = json.decode<List<durable.Event<PlainStep<Order>, Text, Text>>>(stored)
  expect durable.advance(history, [:signal("go", "")], hour(10), fulfil_plainly).commands
    == [:run_step(key(0), :charge(in_cents))]
}

test "a stored step, result, signal and outcome are upgraded too" {
  var storage = Storage {}
  storage.give<OrderV1>([:start("run", :fulfil(in_dollars)), :signal("go", in_dollars)])
  storage.expect_just_charge(in_cents)

  storage.give<OrderV1>([:ended(key(0), :done(in_dollars)), :signal("late", in_dollars)])
  turn = storage.resume<Order>()
  expect turn.events.is_empty() and turn.outcome == :done(in_cents)
  expect turn.unread_signals == [("late", in_cents)]
}

test "an order that was stored in cents isn't upgraded again" {
  var storage = Storage { is_wrapped: each(false, true) }
  storage.give<Order>([:start("run", :fulfil(in_cents)), :signal("go", in_cents)])
  storage.expect_just_charge(in_cents)
}

test "inputs and commands are written without versions" {
  input: Input<Order> = :start("run", :fulfil(in_cents))
  expect json.encode(input) == `{"start":["run",{"fulfil":{"price":2500}}]}`
  command: durable.Command<Step<Order>, Order, Order> = :run_step(key(0), :charge(in_cents))
  expect json.encode(command) == `{"run_step":[{"run":"run","task":0},{"charge":{"price":2500}}]}`
}

data Unsaved is Json { event: Event<Order> }

test "a value with no version counts as the first, unless its event is rewritten as docs/changes.md says" {
  row = `{"position":0,"at":"1970-01-01T10:00:00.000Z","fact":{"received":{"start":["run",{"fulfil":{"price":2500}}]}}}`
  expect json.decode<Event<Order>>(row).fact
    == :received(:start("run", :fulfil(Order { price: 250_000 })))

  rewritten = json.encode(json.decode<Unsaved>("\{\"event\":{row}}").event)
  expect json.decode<Event<Order>>(rewritten).fact == :received(:start("run", :fulfil(in_cents)))
}

data Queued<O> { input: Input<O> }
Queued<O: Json> is Json { is_saved = true }

test "a queued input is only upgraded if it's in a saved record" {
  input: Input<OrderV1> = :signal("go", in_dollars)
  expect json.decode<Input<Order>>(json.encode(input)) == :signal("go", Order { price: 25 })
  expect json.decode<Queued<Order>>(json.encode(Queued { input })).input == :signal("go", in_cents)
}

// Release 3 has its prices in tenths of a cent. Its copy of release 2's order has the bound that
// the upgrade needs.
data Mills { price: Int }

Mills is Json {
  version = 3
  fn upgrade(take old: MillsV2) -> Mills { Mills { price: old.price * 10 } }
}

data MillsV2 { price: Int where 0 <= it <= 100_000_000 }

MillsV2 is Json {
  version = 2
  fn upgrade(take old: OrderV1) -> MillsV2 { MillsV2 { price: old.price * 100 } }
}

// Passes each order that it's given on to a step or a child, until one of those is canceled.
fn relay<O: Owned + Copy + Equal + Json>(edit flow: Flow<O>, step: Step<O>) -> O {
  :fulfil(first) = step else never
  var latest = first, is_child = false
  loop {
    task = if is_child {
      flow.start_child(:fulfil(latest))
    } else {
      flow.start_step(:charge(latest))
    }

    is_child = not is_child
    latest = match flow.race([task], accepts: _ => true) {
      :task(_, :done(order)) | :signal(order) => order
      else => return latest
    }
  }
}

type Release = Int where 1 <= it <= 3
type News = result(Dollars) | signal(Dollars) | stop

// A deploy may skip a release, and a host may write all of a run's events again.
data Visit { release: Release, news: News, rewrites: Bool }
type Visits = List<Visit> where it.size <= 8
data Life { is_child: Bool, price: Dollars, visits: Visits }

fn Storage.visit<O: Owned + Copy + Equal + Json>(
  edit self,
  life: Life,
  index: Size,
  order_of: fn(Dollars) -> O,
) {
  history = @load<O>()
  visit = life.visits[index]
  if visit.rewrites {
    @rows.clear()
    @append(history)
  }

  run = if life.is_child { key(0).id() } else { "run" }
  step: Step<O> = :fulfil(order_of(life.price))
  start: Input<O> = if life.is_child { :start_child(key(0), step) } else { :start(run, step) }
  started = history + durable.advance(history, [start], hour(10), relay).events
  latest = durable.Key {
    run,
    task: started.count(event => event.fact is :decided(:start_step(_, _) | :start_child(_, _)))
      - 1,
  }

  input: Input<O> = match visit.news {
    :result(price) => :ended(latest, :done(order_of(price)))
    :signal(price) => :signal("{index}", order_of(price))
    :stop => :ended(latest, :canceled)
  }

  // A result for a task that was stopped is refused, in any release.
  turn = durable.advance(started, [input], hour(10), relay) catch durable.BadInput(_) { return }
  @append(started[history.size..] + turn.events)
}

// The history as the newest release reads it, if no release before `oldest` had the run.
fn history_of(life: Life, oldest: Release, is_wrapped: Bool) -> List<Event<Mills>> {
  var storage = Storage { is_wrapped }, release = oldest
  for index, visit in life.visits {
    release = max(release, visit.release)
    match release {
      1 => storage.visit(life, index, price => OrderV1 { price }) catch e { panic("{e}") }
      2 => storage.visit(life, index, price => Order { price: price * 100 }) catch e {
        panic("{e}")
      }
      else => storage.visit(life, index, price => Mills { price: price * 1000 }) catch e {
        panic("{e}")
      }
    }
  }

  storage.load<Mills>()
}

test "whichever releases stored a run, it has the history that the newest would have made" (
  life: Life,
  is_wrapped: Bool,
) {
  expect history_of(life, oldest: 1, is_wrapped) == history_of(life, oldest: 3, is_wrapped)
}
