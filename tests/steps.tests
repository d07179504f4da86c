import durable { BadInput, NotStarted }
import json
import sim
import tasks
import ./helpers { Flow, Mismatch, Run, done, key, start }

fn bake(edit flow: Flow, cake: Text) -> Text { flow.step("bake {flow.step("mix {cake}")}") }

test "each step is issued once the one before it has a result" {
  var run = Run {}
  expect run.give([start()], bake).commands == [:run_step(key(0), "mix cake")]
  expect run.give([done(0, "batter")], bake).commands == [:run_step(key(1), "bake batter")]
  turn = run.give([done(1, "sponge")], bake)
  expect turn.commands.is_empty() and turn.outcome == :done("sponge")
}

test "a repeated input changes nothing, and a step's first result stands" {
  var run = Run {}
  run.give([start(), start()], bake)
  run.give([done(0, "batter")], bake)
  turn = run.give([start(), done(0, "lumps")], bake)
  expect turn.events.is_empty() and turn.commands.is_empty() and turn.outcome is none
}

fn mix_two(edit flow: Flow, _cake: Text) -> Text {
  flow.all([flow.start_step("eggs"), flow.start_step("flour")]).join("+")
}

test "steps run side by side, and their results keep the workflow's order" {
  var run = Run {}
  expect run.give([start()], mix_two).commands
    == [:run_step(key(0), "eggs"), :run_step(key(1), "flour")]
  expect run.give([done(1, "b")], mix_two).commands.is_empty()
  expect run.give([done(0, "a")], mix_two).outcome == :done("a+b")
}

test "inputs that don't belong to the run are refused" {
  var run = Run {}
  expect run.give([], bake) fails NotStarted {}
  expect run.give([done(0, "batter")], bake) fails NotStarted {}
  expect run.give([:start("a~0", "cake")], bake) fails BadInput { index: 0, flaw: :reserved_id }
  run.give([start()], bake)
  expect run.give([:start("run", "pie")], bake) fails BadInput { index: 0, flaw: :already_started }
  expect run.give([done(0, "a"), done(1, "b")], bake) fails BadInput {
    index: 1,
    flaw: :unknown_task,
  }
}

test "changed code is told of its first mismatch" {
  var run = Run {}
  run.give([start()], bake)
  run.give([done(0, "batter")], bake)
  _ = run.give(
    [done(1, "sponge")],
    (edit flow, cake) => flow.step("fry {flow.step("mix {cake}")}"),
  ) catch Mismatch(mismatch) {
    expect "{mismatch}"
      == `at event 5 the run starts task 1 as the step "bake batter", `
        + `but the code starts task 1 as the step "fry batter"`
    return
  }

  expect false
}

test "code that returns early, or waits for another task, is a mismatch" {
  var run = Run {}
  run.give([start()], mix_two)
  expect run.give([], (edit _flow, _) => "nothing") fails Mismatch { position: 1, .. }
  expect run.give([], (edit flow, _) => {
    _ = flow.start_step("eggs")
    flow.step("flour")
  }) fails Mismatch { position: 3, recorded: :wait(_), .. }
}

test "a finished run is still checked" {
  var run = Run {}
  run.give([start()], (edit _flow, cake) => cake)
  expect run.give([], (edit _flow, cake) => cake).outcome == :done("cake")
  expect run.give([], (edit _flow, _) => "pie") fails Mismatch { recorded: :finish(_), .. }
  expect run.give([], bake) fails Mismatch { recorded: :finish(_), .. }
}

fn careless(edit flow: Flow, _cake: Text) -> Text {
  flow.step("mix") catch _ {
    flow.step("apologize") catch _ { "gave up" }
  }
}

test "a workflow that catches everything can't get past a wait or a mismatch" {
  var run = Run {}, other = Run {}
  turn = run.give([start()], careless)
  expect turn.commands == [:run_step(key(0), "mix")] and turn.outcome is none
  other.give([start()], bake)
  expect other.give([], careless) fails Mismatch { instead: :decided(:start_step(0, "mix")), .. }
}

data Burnt {}

test "a workflow's own failure reaches the host, unless it stands in for a wait" {
  var run = Run {}
  run.give([start()], (edit flow, _) => flow.step("mix") catch _ { fail Burnt {} })
  expect run.give([done(0, "batter")], (edit flow, _) => {
    _ = flow.step("mix")
    fail Burnt {}
  }) fails Burnt {}
}

fn echo(edit flow: durable.Flow<F64, F64, Text>, reading: F64) -> F64 { flow.step(reading) }

test "a NaN in a step or a result matches its stored copy" {
  turn = durable.advance([], [:start("run", 0.0 / 0.0)], Moment.epoch(), echo)
  stored = json.decode<List<durable.Event<F64, F64, Text>>>(json.encode(turn.events))
  expect durable.advance(stored, [:ended(key(0), :done(1.5))], Moment.epoch(), echo).outcome
    == :done(1.5)

  finished = stored
    + durable.advance(stored, [:ended(key(0), :done(0.0 / 0.0))], Moment.epoch(), echo).events
  expect durable.resume(finished, Moment.epoch(), echo).is_settled
}

test "resuming issues just the steps that have no result, under the same keys" {
  var run = Run {}
  expect run.resume(mix_two) fails NotStarted {}
  run.give([start()], mix_two)
  run.give([done(0, "a")], mix_two)
  turn = run.resume(mix_two)
  expect turn.events.is_empty() and turn.commands == [:run_step(key(1), "flour")]
  expect run.resume(bake) fails Mismatch { position: 1, .. }
}

test "resuming writes the rest of a write that was cut short" {
  var run = Run {}
  run.give([start()], bake)
  first_new = run.history.size
  run.give([done(0, "batter")], bake)
  var torn = Run { history: copy run.history[..each(first_new + 1..=run.history.size)] }
  expect torn.resume(bake).commands == [:run_step(key(1), "bake batter")]
  expect torn.history == run.history
}

data Stray { task: durable.Task }

fn leak(edit flow: Flow, _cake: Text) -> Text { fail Stray { task: flow.start_step("mix") } }

fn stray_task() -> durable.Task {
  var run = Run {}
  _ = run.give([start()], leak) catch Stray(stray) { return stray.task }
  never
}

fn wait_for_stray(edit flow: Flow, stray: durable.Task, has_own: Bool) -> Text {
  if has_own { _ = flow.start_step("ice") }
  flow.wait(stray)
}

fn outcome_with_stray(has_own: Bool) -> durable.Outcome<Text>? {
  stray = stray_task()
  var run = Run {}
  run.give([start()], (edit flow, _) => wait_for_stray(edit flow, stray, has_own))
  run.give([done(0, "iced")], (edit flow, _) => wait_for_stray(edit flow, stray, has_own)).outcome
}

test "a Task from another run means this run's task of that number, and panics if there's none" {
  expect outcome_with_stray(has_own: true) == :done("iced")
  sim.allow_panics(1)
  expect tasks.isolated(() => outcome_with_stray(has_own: false)) fails tasks.StopReport {
    reason: :panic,
    ..,
  }
}
