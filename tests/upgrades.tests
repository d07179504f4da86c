// Runs that outlive a change to one of the user's stored types.

import durable
import json { Json }
import ./helpers { hour, key }

type Dollars = Int where 0 <= it <= 1_000_000

// Release 1 has its prices in dollars.
data OrderV1 is Json { price: Dollars }

// Release 2 has them in cents.
data Order { price: Int }

Order is Json {
  version = 2
  fn upgrade(take old: OrderV1) -> Order { Order { price: old.price * 100 } }
}

// Another release 2, which renames the field as well.
data Renamed { cents: Int }

Renamed is Json {
  version = 2
  fn upgrade(take old: OrderV1) -> Renamed { Renamed { cents: old.price * 100 } }
}

// In these, O is one release's order.
type Step<O> = fulfil(O) | charge(O)
Step<O: Json> is Json { is_saved = true }

type Flow<O: Json> = durable.Flow<Step<O>, O, O>
type Input<O> = durable.Input<Step<O>, O, O>
type Event<O> = durable.Event<Step<O>, O, O>
type Turn<O> = durable.Turn<Step<O>, O, O>

data Wrapper<O> { event: Event<O> }
Wrapper<O: Json> is Json { is_saved = true }

// Each event is a row of JSON, as in the demo, or else is in a saved record of the host's.
data Storage { is_wrapped: Bool = false, rows: List<Text> = [] }

fn Storage.load<O: Owned + Copy + Json>(self) -> List<Event<O>> {
  @rows.map(row => {
    if @is_wrapped { json.decode<Wrapper<O>>(row).event } else { json.decode<Event<O>>(row) }
  })
}

fn Storage.append<O: Owned + Copy + Json>(edit self, events: [Event<O>]) {
  for event in events {
    @rows.push(if @is_wrapped { json.encode(Wrapper { event }) } else { json.encode(event) })
  }
}

fn fulfil<O: Owned + Copy + Equal + Json>(edit flow: Flow<O>, step: Step<O>) -> O {
  :fulfil(order) = step else never
  _ = flow.receive(_ => true)
  flow.step(:charge(order))
}

fn Storage.give<O: Owned + Copy + Equal + Json>(
  edit self,
  inputs: [Input<O>],
) -> ignorable Turn<O> {
  turn = durable.advance(@load<O>(), inputs, hour(10), fulfil) catch e { panic("{e}") }
  @append(turn.events)
  turn
}

fn Storage.resume<O: Owned + Copy + Equal + Json>(self) -> Turn<O> {
  durable.resume(@load<O>(), hour(10), fulfil) catch e { panic("{e}") }
}

fn Storage.expect_just_charge<O: Owned + Copy + Equal + Json>(self, order: O) {
  turn = @resume<O>()
  expect turn.events.is_empty() and turn.commands == [:run_step(key(0), :charge(order))]
}

const in_dollars = OrderV1 { price: 25 }
const in_cents = Order { price: 2500 }

fn expect_upgraded_start<O: Owned + Copy + Equal + Json>(upgraded: O) {
  var storage = Storage { is_wrapped: each(false, true) }
  storage.give<OrderV1>([:start("run", :fulfil(in_dollars))])
  expect storage.give<O>([:signal("go", upgraded)]).commands
    == [:run_step(key(0), :charge(upgraded))]
  storage.expect_just_charge(upgraded)
}

test "an order that was stored in dollars is charged in cents" { expect_upgraded_start(in_cents) }

test "an order is upgraded even if its field is renamed" {
  expect_upgraded_start(Renamed { cents: 2500 })
}

test "a stored step, result, signal and outcome are upgraded too" {
  var storage = Storage {}
  storage.give<OrderV1>([:start("run", :fulfil(in_dollars)), :signal("go", in_dollars)])
  storage.expect_just_charge(in_cents)

  storage.give<OrderV1>([:ended(key(0), :done(in_dollars)), :signal("late", in_dollars)])
  turn = storage.resume<Order>()
  expect turn.events.is_empty() and turn.outcome == :done(in_cents)
  expect turn.unread_signals == [("late", in_cents)]
}

test "an order that was stored in cents isn't upgraded again" {
  var storage = Storage { is_wrapped: each(false, true) }
  storage.give<Order>([:start("run", :fulfil(in_cents)), :signal("go", in_cents)])
  storage.expect_just_charge(in_cents)
}

test "inputs and commands are written without versions" {
  input: Input<Order> = :start("run", :fulfil(in_cents))
  expect json.encode(input) == `{"start":["run",{"fulfil":{"price":2500}}]}`
  command: durable.Command<Step<Order>, Order, Order> = :run_step(key(0), :charge(in_cents))
  expect json.encode(command) == `{"run_step":[{"run":"run","task":0},{"charge":{"price":2500}}]}`
}
