// Several hosts that write to one run at the same time, as README.md and docs/hosts.md say to.

import durable
import random
import ./generated { Lines, Workflow, open_tasks, workflow_of }
import ./helpers { Command, Event, Input, Turn, key, one_step, signal, start }

type Call = advance(List<Input>) | keep(List<Input>) | resume | terminate

// The calls that a host has yet to make, and the part of the first one's turn that isn't stored.
data Host { calls: List<Call> = [], turn: Turn? = none }

data Cluster {
  stores_whole_turns: Bool,
  now: Moment = Moment.epoch(),
  history: List<Event> = [],
  hosts: [Host; 3] = [Host {}, Host {}, Host {}],
  handed_out: List<Command> = [],
}

fn Cluster.make(self, call: Call, workflow: Workflow) -> Turn {
  match call {
    :advance(inputs) => durable.advance(@history, inputs, @now, workflow)
    :keep(inputs) => durable.keep(@history, inputs, @now)
    :resume => durable.resume(@history, @now, workflow)
    :terminate => durable.terminate(@history, "stuck", @now)
  }
}

// Has a host do one thing: make a call, write to storage or carry out a stored turn's commands. If
// its write clashes, it drops the turn, and so will make the same call again.
fn Cluster.work(edit self, index: Size, workflow: Workflow) {
  call = copy @hosts[index].calls.first() else return
  var turn = @hosts[index].turn.take() else {
    @hosts[index].turn = @make(call, workflow)
    return
  }

  edit host = @hosts[index]
  if turn.events.is_empty() {
    @handed_out.extend(turn.commands)
    _ = host.calls.remove(0)
    if turn.is_settled {
      host.calls.clear()
    } else if call is :keep(_) and host.calls.is_empty() {
      host.calls.push(:advance([]))
    }
  } else if turn.events[0].position == @history.size {
    rest = turn.events.split_off(if @stores_whole_turns { turn.events.size } else { 1 })
    @history.extend(replace(edit turn.events, rest))
    host.turn = turn
  } else if not @stores_whole_turns and call is not :resume {
    host.calls = [call, :resume]
  }
}

fn Cluster.finish(edit self, index: Size, workflow: Workflow) {
  while not @hosts[index].calls.is_empty() { @work(index, workflow) }
}

const charge = one_step("charge")

test "a step is run although the host that stored it clashed later in that turn" {
  var cluster = Cluster { stores_whole_turns: false }
  cluster.hosts[0].calls = [:advance([start()])]
  for _ in 0..3 { cluster.work(0, charge) }
  expect cluster.history.size == 2

  cluster.hosts[1].calls = [:advance([signal("hello")])]
  cluster.finish(1, charge)
  expect cluster.history.size == 4
  cluster.finish(0, charge)

  expect cluster.handed_out.has(:run_step(key(0), "charge"))
  expect cluster.history.map(event => event.fact) == [
    :received(start()),
    :decided(:start_step(0, "charge")),
    :received(signal("hello")),
    :decided(:wait(durable.Wait { tasks: [0] })),
  ]
}

// Something that a host might be asked to do. It may be the first that the run hears of.
fn Cluster.errand(self, edit rng: random.Rng, first: Input) -> Call {
  if not @history.is_empty() {
    if rng.below(8) == 0 { return :resume }
    if rng.below(40) == 0 { return :terminate }
  }

  run = if first is :start_child(own, _) { own.id() } else { "run" }
  var inputs: List<Input> = if @history.is_empty() or rng.below(4) == 0 { [first] } else { [] }
  for task in open_tasks(@history) {
    if rng.below(2) == 0 {
      outcome: durable.Outcome<Text> = if rng.below(3) == 0 { :failed("no") } else { :done("yes") }
      inputs.push(:ended(durable.Key { run, task }, outcome))
    }
  }

  if rng.below(3) == 0 { inputs.push(signal("red {rng.below(100)}")) }
  if rng.below(15) == 0 { inputs.push(:cancel) }
  if rng.below(3) == 0 { :keep(inputs) } else { :advance(inputs) }
}

// Once every host has finished, the run has nothing left to decide, and needs no other command.
fn Cluster.expect_nothing_lost(self, workflow: Workflow) {
  latest = @history.last() else return
  turn = durable.resume(@history, latest.at, workflow)
  expect turn.events.is_empty()
  for command in turn.commands { expect @handed_out.has(command) }
}

fn Cluster.overlap(edit self, edit rng: random.Rng, first: Input, workflow: Workflow) {
  for index in 0..@hosts.size { @hosts[index].calls = [@errand(edit rng, first)] }
  while @hosts.any(host => not host.calls.is_empty()) {
    index = rng.below(@hosts.size)
    for _ in 0..=rng.below(4) { @work(index, workflow) }
    if rng.below(20) == 0 { @now += 1h }
  }

  @expect_nothing_lost(workflow)
}

test "however the hosts' writes overlap, they're given every command that's needed" (
  lines: Lines,
  stores_whole_turns: Bool,
  is_child: Bool,
  seed: u32,
) {
  var cluster = Cluster { stores_whole_turns }, rng = random.new(seed)
  first: Input = if is_child { :start_child(key(0), "cake") } else { start() }
  for _ in 0..6 { cluster.overlap(edit rng, first, workflow_of(lines)) }
}
