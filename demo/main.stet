// A small host for the shop's workflows, which crashes just after it has charged a card. Its
// storage is a Map and its clock is made up, where yours would be a database and `Clock.now()`.

import durable
import json
import ./services { Services }
import ./shop { Order, Result, Signal, Step, workflow }

type Event = durable.Event<Step, Result, Signal>
type Input = durable.Input<Step, Result, Signal>
type Command = durable.Command<Step, Result, Signal>
type Turn = durable.Turn<Step, Result, Signal>

type Host {
  now: Moment,
  services: Services,
  storage: Map<Text, List<Text>> = Map(),  // Each run's events, as JSON.

  // A crash loses these.
  queue: Deque<(Text, Command)> = Deque(),
  timers: Map<Text, Moment> = Map(),
}

fn Host.load(self, run: Str) -> List<Event> {
  rows = @storage.get(run) else return []
  rows.map(row => json.decode<Event>(row))
}

fn Host.advance(self, run: Str, inputs: [Input]) -> Turn {
  durable.advance(@load(run), inputs, @now, workflow)
}

fn Host.give(edit self, run: Str, inputs: [Input]) {
  @commit_or_retry(run, inputs, @advance(run, inputs))
}

// Commits the turn that the inputs led to. After a clash with another host, it advances with them
// again, until a turn is stored whole.
fn Host.commit_or_retry(edit self, run: Str, inputs: [Input], take first: Turn) {
  var turn = first, has_clashed = false
  while not @commit(run, turn) {
    has_clashed = true
    turn = @advance(run, inputs)
  }

  @print_if_done(run, turn)

  // The rows that went in before a clash may call for commands that `advance` won't give again.
  // Storage that appends a whole turn or nothing can do without this.
  if has_clashed { @resume(run) }
}

fn Host.resume(edit self, run: Str) {
  loop {
    turn = durable.resume(@load(run), @now, workflow)
    if @commit(run, turn) { return @print_if_done(run, turn) }
  }
}

// Inserts the events in order, and only then queues the commands. At the first row that another
// host has taken, it drops the rest of the turn and returns false. In a database, make
// (run, event.position) the primary key, and use one transaction for the turn if you can.
fn Host.commit(edit self, run: Str, turn: Turn) -> Bool {
  for event in turn.events {
    edit rows = @storage.get_or_insert(run, [])
    if event.position < rows.size { return false }
    rows.push(json.encode(event))
  }

  for command in turn.commands { @queue.push_back((run, command)) }
  true
}

fn Host.print_if_done(self, run: Str, turn: Turn) {
  if turn.outcome is some(:done(result)) and not turn.events.is_empty() {
    @say("{run} is done: {result}")
  }
}

fn Host.restart(edit self) {
  @queue.clear()
  @timers.clear()
  for run in @storage.keys() { @resume(run) }
}

fn Host.carry_out(edit self, run: Str, command: Command) {
  match command {
    :run_step(key, step) => {
      @say("{key.id()} runs {step}")
      @give(run, [:ended(key, @services.run(key, step))])
    }
    :cancel_step(key, _) => @give(run, [:ended(key, @services.cancel(key))])
    :deliver(other, inputs) => @give(other, inputs)
    :wake_at(due) => @timers[run] = min(due, @timers.get(run) else due)
  }
}

// Carries out every command, and skips ahead to the next timer whenever there are none.
fn Host.work(edit self) {
  loop {
    while @queue.pop_front() is some((run, command)) { @carry_out(run, command) }
    timer = @timers.entry_list().min_by(entry => entry.value) else return
    _ = @timers.swap_remove(timer.key)
    @now = max(@now, timer.value)
    @give(timer.key, [])
  }
}

fn Host.say(self, text: Str) { Console.print("hour {(@now - Moment.epoch()) / 1h}: {text}") }

fn main() {
  var host = Host { now: Moment.epoch(), services: Services(busy_couriers: 1) }
  host.give("order-1", [:start("order-1", :fulfil(Order { item: "kettle", cents: 2500 }))])
  host.give("order-2", [:start("order-2", :fulfil(Order { item: "teapot", cents: 1800 }))])
  host.give("order-1", [:signal("click-1", :confirmed)])

  (_, :run_step(key, charge)) = host.queue.last() else never
  _ = host.services.run(key, charge)
  host.say("{key.id()} runs {charge}, and the host crashes before it stores the result")
  host.restart()
  host.work()
  host.say("what really happened: {host.services.effects}")
}
