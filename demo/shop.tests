// Several hosts work on one order at the same time. They crash in the middle of writes, and their
// commands are delayed, reordered and repeated. Some keep inputs, and leave advancing to another.

import random
import ./services { Services }

type Event = durable.Event<Step, Result, Signal>
type Input = durable.Input<Step, Result, Signal>
type Command = durable.Command<Step, Result, Signal>

// Inputs that are offered until a turn that has them is stored.
data Delivery { run: Text, inputs: List<Input> }

// A turn that a host has worked out, and hasn't stored yet.
data Attempt {
  delivery: Delivery,
  size: Size,
  turn: durable.Turn<Step, Result, Signal>,
  only_keeps: Bool = false,
}

type World {
  rng: random.Rng,
  services: Services,
  now: Moment = Moment.epoch(),
  storage: Map<Text, List<Event>> = Map(),
  settled: Set<Text> = Set(),
  steps: Map<durable.Key, Step> = Map(),  // What each key has been used for.

  // A crash loses these.
  deliveries: List<Delivery> = [],
  attempts: List<Attempt> = [],
  commands: List<(Text, Command)> = [],
}

fn World.history(self, run: Str) -> List<Event> { @storage.get(run) else [] }

fn World.begin_turn(edit self, delivery: Delivery) {
  history = @history(delivery.run)
  only_keeps = not delivery.inputs.is_empty() and @rng.below(3) == 0
  turn = if only_keeps {
    durable.keep(history, delivery.inputs, @now)
  } else {
    durable.advance(history, delivery.inputs, @now, workflow)
  }

  @attempts.push(Attempt { delivery, size: history.size, turn, only_keeps })
}

fn World.commit(edit self, attempt: Attempt) {
  run = attempt.delivery.run
  if @history(run).size != attempt.size { return }  // Another host got there first.
  @storage.get_or_insert(run, []).extend(attempt.turn.events)
  @deliveries.retain(delivery => delivery != attempt.delivery)
  if attempt.turn.is_settled {
    @settled.add(run)
  } else if attempt.only_keeps {
    @deliveries.push(Delivery { run, inputs: [] })
  }

  for command in attempt.turn.commands {
    if command is :run_step(key, step) {
      expect @steps.get_or_insert(key, step) == step
      expect not @history(run)
        .any(event => event.fact is :received(:ended(ended, _)) and ended == key)
    }

    @commands.push((run, command))
  }
}

fn World.carry_out(edit self, run: Str, command: Command) {
  @deliveries.push(match command {
    :run_step(key, step) => Delivery { run, inputs: [:ended(key, @services.run(key, step))] }
    :cancel_step(key, _) => Delivery { run, inputs: [:ended(key, @services.cancel(key))] }
    :deliver(other, inputs) => Delivery { run: other, inputs }
    :wake_at(due) => {
      @now = max(@now, due)
      Delivery { run, inputs: [] }
    }
  })
}

fn World.crash(edit self) {
  if @attempts.pop() is some(attempt) and @history(attempt.delivery.run).size == attempt.size {
    kept = attempt.turn.events.first_items(@rng.below(attempt.turn.events.size + 1))
    if not kept.is_empty() {
      @storage.get_or_insert(attempt.delivery.run, []).extend(kept)
    }
  }

  @deliveries = []
  @attempts = []
  @commands = []
  for run in @storage.keys().filter(run => not @settled.has(run)) {
    history = @history(run)
    turn = durable.resume(history, @now, workflow)
    @commit(Attempt { delivery: Delivery { run, inputs: [] }, size: history.size, turn })
  }
}

// Does one piece of whatever work is waiting.
fn World.work(edit self) {
  match @rng.below(3) {
    0 => if not @deliveries.is_empty() { @begin_turn(@deliveries[@rng.below(@deliveries.size)]) }
    1 => if not @attempts.is_empty() { @commit(@attempts.swap_remove(@rng.below(@attempts.size))) }
    else => if not @commands.is_empty() {
      (run, command) = @commands.swap_remove(@rng.below(@commands.size))
      @carry_out(run, command)
    }
  }
}

fn World.is_idle(self) -> Bool {
  @deliveries.is_empty() and @attempts.is_empty() and @commands.is_empty()
}

fn World.misbehave(edit self) {
  match @rng.below(100) {
    0..=3 => @crash()
    4..=9 => if @commands.first() is some((run, command)) { @carry_out(run, command) }
    10 => if @rng.choice(@storage.keys()) is some(run) {
      @deliveries.push(Delivery { run, inputs: [:cancel] })
    }
    else => @work()
  }
}

type BusyCouriers = Int where 0 <= it <= 3

fn World.with_order(seed: u32, busy: BusyCouriers) -> World {
  var world = World { rng: random.new(seed), services: Services(busy) }
  order = Order { item: "kettle", cents: 2500 }
  world.begin_turn(Delivery {
    run: "order",
    inputs: [:start("order", :fulfil(order)), :signal("click", :confirmed)],
  })

  world.commit(world.attempts.remove(0))
  world
}

test "a customer pays once for a parcel, and for nothing else" (seed: u32, busy: BusyCouriers) {
  var world = World.with_order(seed, busy)
  for _ in 0..150 { world.misbehave() }
  while not world.is_idle() { world.work() }

  effects = world.services.effects
  charges = effects.count(step => step is :charge(_))
  refunds = effects.count(step => step is :refund(_))
  parcels = effects.count(step => step is :book_courier(_))
  expect charges <= 1 and charges - refunds == parcels
  expect world.storage.keys().all(run => world.settled.has(run))

  outcome = durable.resume(world.history("order"), world.now, workflow).outcome
  expect (outcome is some(:done(:ok(_)))) == (parcels == 1)
}

const shipping = "order~1"

// The operator's turn competes with those of the other hosts, and a crash may lose it.
fn World.begin_terminating(edit self, run: Str) {
  history = @history(run)
  if history.is_empty() { return }
  turn = durable.terminate(history, "stuck", @now)
  @attempts.push(Attempt { delivery: Delivery { run, inputs: [] }, size: history.size, turn })
}

test "an order whose shipping is terminated is refunded once" (seed: u32, busy: BusyCouriers) {
  var world = World.with_order(seed, busy)
  for _ in 0..150 {
    if world.rng.below(10) == 0 { world.begin_terminating(shipping) } else { world.misbehave() }
  }

  while not world.is_idle() { world.work() }

  effects = world.services.effects
  charges = effects.count(step => step is :charge(_))
  refunds = effects.count(step => step is :refund(_))
  parcels = effects.count(step => step is :book_courier(_))
  expect world.storage.keys().all(run => world.settled.has(run))
  if world.history(shipping).any(event => event.fact is :decided(:terminate(_))) {
    // Terminating undoes nothing, so a courier may have been booked too.
    expect charges == 1 and refunds == 1 and parcels <= 1
    expect durable.resume(world.history("order"), world.now, workflow).outcome
      == :done(:failed("stuck"))
  } else {
    expect charges <= 1 and charges - refunds == parcels
  }
}

test "a booking that fails isn't tried again, since it may have gone through" {
  start: Input = :start("run", :ship("kettle"))
  history = durable.advance([], [start], Moment.epoch(), workflow).events
  failure: Input = :ended(durable.Key { run: "run", task: 0 }, :failed("timeout"))
  turn = durable.advance(history, [failure], Moment.epoch(), workflow)
  expect turn.outcome == :failed("timeout") and turn.commands.is_empty()
}

test "a charge that's reported as failed ends the order, and isn't refunded" {
  order = Order { item: "kettle", cents: 2500 }
  inputs: List<Input> = [:start("run", :fulfil(order)), :signal("click", :confirmed)]
  history = durable.advance([], inputs, Moment.epoch(), workflow).events
  failure: Input = :ended(durable.Key { run: "run", task: 0 }, :failed("timeout"))
  turn = durable.advance(history, [failure], Moment.epoch(), workflow)
  expect turn.outcome == :failed("timeout") and turn.commands.is_empty()
}
