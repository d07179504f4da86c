// Runs a generated workflow with its children, theirs and theirs, on a host that reorders and
// repeats commands, sometimes keeps inputs before it advances, and crashes in the middle of writes.
// Its workers sometimes fail, and its operator sometimes terminates a run.

import durable { Key, Outcome }
import random
import ./generated { Line, ending_of, outcome_of, workflow_of }
import ./helpers { Command, Event, Flow, Input, Turn, start }

type Part = List<Line> where it.size <= 5
type Generations = [Part; 3]

// The result names the run, so it can't pass for another's.
fn relative(edit flow: Flow, step: Str, generations: Generations) -> Text {
  lines = generations.get(flow.id().count("~")) else return flow.step(step)
  workflow = workflow_of(lines)
  "{flow.id()} saw {workflow(edit flow, step)}"
}

type World {
  generations: Generations,
  rng: random.Rng,
  now: Moment = Moment.epoch(),
  storage: Map<Text, List<Event>> = Map(),
  settled: Set<Text> = Set(),
  steps: Map<Text, (Key, Text)> = Map(),       // What each key's id has been used for.
  outcomes: Map<Text, Outcome<Text>> = Map(),  // How each step really ended, by that id.
  commands: List<(Text, Command)> = [],        // A crash loses these.
}

fn World.history(self, run: Str) -> List<Event> { @storage.get(run) else [] }

fn World.advance(self, run: Str, inputs: [Input]) -> Turn {
  durable.advance(
    @history(run),
    inputs,
    @now,
    (edit flow, step) => relative(edit flow, step, @generations),
  )
}

// Keeps the inputs, and returns the turn that follows. Together they have to match `whole`.
fn World.keep_and_advance(edit self, run: Str, inputs: [Input], whole: Turn) -> Turn {
  kept = durable.keep(@history(run), inputs, @now)
  @commit(run, kept)
  rest = @advance(run, [])
  expect kept.events + rest.events == whole.events
  expect kept.commands + rest.commands == whole.commands
  rest
}

fn World.give(edit self, run: Str, inputs: [Input], is_crashing: Bool = false) {
  whole = @advance(run, inputs)
  turn = if @rng.below(2) == 0 { whole } else { @keep_and_advance(run, inputs, whole) }
  @store(run, turn, is_crashing)
}

fn World.terminate(edit self, run: Str, reason: Str) {
  @store(run, durable.terminate(@history(run), reason, @now), is_crashing: @rng.below(2) == 0)
}

fn World.store(edit self, run: Str, turn: Turn, is_crashing: Bool) {
  if not is_crashing { return @commit(run, turn) }

  kept = turn.events.first_items(@rng.below(turn.events.size + 1))
  if not kept.is_empty() { @storage.get_or_insert(run, []).extend(kept) }
  @commands = []
  for other in @storage.keys().filter(other => not @settled.has(other)) {
    @commit(
      other,
      durable.resume(
        @history(other),
        @now,
        (edit flow, step) => relative(edit flow, step, @generations),
      ),
    )
  }
}

fn World.commit(edit self, run: Str, turn: Turn) {
  if own_outcome(@history(run)) is some(outcome) { expect turn.outcome == outcome }
  @storage.get_or_insert(run, []).extend(turn.events)
  if turn.is_settled { @settled.add(run) }
  for command in turn.commands {
    if command is :run_step(_, _) | :wake_at(_) { expect turn.outcome is none }
    if command is :run_step(key, step) | :cancel_step(key, step) {
      expect @steps.get_or_insert(key.id(), (key, step)) == (key, step)
      expect key.run == run and ending_of(@history(run), key.task) is none
    }

    @commands.push((run, command))
  }
}

fn World.carry_out(edit self, run: Str, command: Command, is_crashing: Bool = false) {
  match command {
    :run_step(key, _) | :cancel_step(key, _) => {
      is_stopped = command is :cancel_step(_, _) and @rng.below(2) == 0
      outcome: Outcome<Text> = if is_stopped {
        :canceled
      } else if @rng.below(4) == 0 {
        :failed("botched {key.id()}")
      } else {
        :done("did {key.id()}")
      }

      @give(run, [:ended(key, @outcomes.get_or_insert(key.id(), outcome))], is_crashing)
    }
    :deliver(other, inputs) => @give(other, inputs, is_crashing)
    :wake_at(due) => {
      @now = max(@now, due)
      @give(run, [], is_crashing)
    }
  }
}

fn World.misbehave(edit self, count: Int) {
  anyone = copy @rng.choice(@storage.keys()) else never
  if @commands.is_empty() { return }
  index = @rng.below(@commands.size)
  (run, command) = copy @commands[index]
  match @rng.below(20) {
    0 => @give(anyone, [:cancel])
    1 => @give(anyone, [:signal("{count}", if count % 2 == 0 { "red" } else { "blue" })])
    2 => @carry_out(run, command, is_crashing: true)
    3 | 4 => @carry_out(run, command)  // It stays in the queue, and is carried out again.
    5 => @terminate(anyone, "stuck {count}")
    else => {
      _ = @commands.swap_remove(index)
      @carry_out(run, command)
    }
  }
}

fn World.work(edit self, is_wanted: fn(Command) -> Bool) {
  while @commands.find_where(((_, command)) => is_wanted(command)) is some(index) {
    (run, command) = @commands.remove(index)
    @carry_out(run, command)
  }
}

fn World.after_trouble(generations: Generations, seed: u32) -> World {
  var world = World { generations, rng: random.new(seed) }
  world.give("run", [start()])
  for count in 0..world.rng.below(80) { world.misbehave(count) }
  world
}

fn own_outcome(history: [Event]) -> Outcome<Text>? {
  for event in history {
    if event.fact is :decided(:finish(outcome)) { return outcome }
    if event.fact is :decided(:terminate(reason)) { return :failed(reason) }
  }

  none
}

fn World.expect_children_in_step(self) {
  for run, history in @storage {
    for event in history {
      :decided(:start_child(task, step)) = event.fact else continue
      child = @history("{run}~{task}")
      expect child.first()?.fact == :received(:start_child(Key { run, task }, step))
      expect outcome_of(history, task) == own_outcome(child)

      is_unwanted = own_outcome(history) is not none
        or history.any(other => other.fact == :decided(:cancel_task(task)))
      if is_unwanted and own_outcome(child) is none {
        expect child.any(other => other.fact is :received(:cancel))
      }
    }
  }
}

test "once deliveries are done, each child is started, stopped and heard as its parent wants" (
  generations: Generations,
  seed: u32,
) {
  var world = World.after_trouble(generations, seed)
  world.work(command => command is :deliver(_, _))
  world.expect_children_in_step()
}

test "a whole family settles, and each run knows how its steps really ended" (
  generations: Generations,
  seed: u32,
) {
  var world = World.after_trouble(generations, seed)
  world.work(_ => true)
  world.expect_children_in_step()
  expect world.storage.keys().all(run => world.settled.has(run))
  for id, (key, _) in world.steps {
    expect outcome_of(world.history(key.run), key.task) == world.outcomes.get(id)
  }
}
