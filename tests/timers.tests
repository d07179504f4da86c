import ./helpers { Flow, Mismatch, Run, done, hour, key, start }

fn prove_dough(edit flow: Flow, _cake: Text) -> Text {
  _ = flow.step("knead")
  flow.sleep(2h)
  flow.step("bake at {(flow.now - Moment.epoch()) / 1h}")
}

fn sleeping_from(now: Moment) -> Run {
  var run = Run { now }
  run.give([start()], prove_dough)
  run.give([done(0, "dough")], prove_dough)
  run
}

test "a sleep counts from when the run woke, and ends exactly on time" {
  var run = Run {}
  run.give([start()], prove_dough)
  run.now = hour(1)
  expect run.give([done(0, "dough")], prove_dough).commands == [:wake_at(hour(3))]
  run.now = hour(3) - 1us
  early = run.give([], prove_dough)
  expect early.events.is_empty() and early.commands == [:wake_at(hour(3))]
  expect run.resume(prove_dough).commands == [:wake_at(hour(3))]
  run.now = hour(3)
  expect run.give([], prove_dough).commands == [:run_step(key(1), "bake at 3")]
}

test "a run that wakes late sees the real time, and sees it again in every replay" {
  var run = sleeping_from(hour(0))
  run.now = hour(50)
  expect run.give([], prove_dough).commands == [:run_step(key(1), "bake at 50")]
  run.now = hour(each(0, 99))
  expect run.resume(prove_dough).commands == [:run_step(key(1), "bake at 50")]
}

test "a clock that goes back neither fires a timer nor turns the run's time back" {
  var run = Run { now: hour(10) }
  run.give([start()], prove_dough)
  run.now = hour(1)
  expect run.give([done(0, "dough")], prove_dough).commands == [:wake_at(hour(12))]
}

test "a sleep that's already over doesn't suspend" {
  var run = Run { now: hour(5) }
  duration = each(0s, -1h)
  turn = run.give([start()], (edit flow, cake) => {
    flow.sleep(duration)
    cake
  })

  expect turn.outcome == :done("cake") and turn.commands.is_empty()
}

fn hibernate(edit flow: Flow, cake: Text) -> Text {
  flow.sleep(Duration.from_ms(Int.max_value()))
  cake
}

test "the longest sleep survives storage" {
  var run = Run {}
  expect run.give([start()], hibernate).commands == run.resume(hibernate).commands
}

test "a changed sleep is a mismatch" {
  var run = sleeping_from(hour(0))
  expect run.give([], (edit flow, cake) => {
    _ = flow.step("knead")
    flow.sleep(3h)
    cake
  }) fails Mismatch { position: 5, .. }
}
