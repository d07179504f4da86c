import ./helpers { Flow, Mismatch, Run, done, hour, key, signal, start }

fn original(edit flow: Flow, _cake: Text) -> Text {
  _ = flow.step("mix")
  _ = flow.receive(_ => true)
  flow.step("bake plain")
}

// Adds a step just before the wait for a signal, and asks for the version again later.
fn changed(edit flow: Flow, newest: Size, oldest: Size = 0) -> Text {
  _ = flow.step("mix")
  if flow.version("spice", newest, oldest) > 0 { _ = flow.step("add spice") }
  _ = flow.receive(_ => true)
  number = flow.version("spice", newest, oldest)
  flow.step(if number == 0 { "bake plain" } else { "bake spice {number}" })
}

fn spiced(edit flow: Flow, _cake: Text) -> Text { changed(edit flow, newest: 1) }

fn retired(edit flow: Flow, _cake: Text) -> Text {
  _ = flow.step("mix")
  flow.retire_version("spice")
  _ = flow.step("add spice")
  _ = flow.receive(_ => true)
  flow.step("bake spice 1")
}

// A run that has its first step's result, under the code for one version.
fn mixed_under(version: Size) -> Run {
  var run = Run {}
  run.give([start()], original)
  run.give([done(0, "")], (edit flow, cake) => {
    if version == 0 { original(edit flow, cake) } else { changed(edit flow, newest: version) }
  })

  run
}

test "a run that's waiting just past a new marker keeps the old path to its end" {
  var run = mixed_under(0)
  expect run.resume(spiced).events.is_empty()
  expect run.give([signal("go")], spiced).commands == [:run_step(key(1), "bake plain")]
  expect run.give([done(1, "sponge")], spiced).outcome == :done("sponge")
  expect run.resume(original).outcome == :done("sponge")
}

test "an old run that hadn't reached the marker takes the new path, and keeps it under later code" {
  var run = mixed_under(1)
  expect run.resume(spiced).commands == [:run_step(key(1), "add spice")]
  turn = run.give([done(1, ""), signal("go")], (edit flow, _) => changed(edit flow, newest: 2))
  expect turn.commands == [:run_step(key(2), "bake spice 1")]
}

test "a version that the code has dropped, or doesn't have yet, is a mismatch" {
  number: Size = each(0, 2)
  var run = mixed_under(number)
  expect run.resume((edit flow, _) => changed(edit flow, newest: 1, oldest: 1)) fails Mismatch {
    position: 5,
    instead: :refused_version("spice", _),
    ..,
  }
}

test "rolling back to code with no marker is a mismatch" {
  var run = mixed_under(1)
  expect run.resume(original) fails Mismatch { recorded: :version("spice", 1), .. }
}

test "two changes at the same place are told apart" {
  var run = mixed_under(1)
  turn = run.resume((edit flow, cake) => {
    _ = flow.step("mix")
    if flow.version("rest") > 0 { flow.sleep(1h) }
    if flow.version("spice") > 0 { flow.step("add spice") } else { cake }
  })

  expect turn.commands == [:run_step(key(1), "add spice")]
}

test "a retired marker suits runs with and without it, but not other versions" {
  var marked = mixed_under(1), fresh = Run {}, other = mixed_under(each(0, 2))
  expect marked.resume(retired).commands == [:run_step(key(1), "add spice")]
  fresh.give([start()], retired)
  fresh.give([done(0, "")], retired)
  expect fresh.history.size == marked.history.size - 1
  expect fresh.resume(retired).commands == [:run_step(key(1), "add spice")]
  expect other.resume(retired) fails Mismatch { position: 5, .. }
}

test "a workflow that has caught its suspension records no marker" {
  var run = Run {}
  turn = run.give([start()], (edit flow, cake) => {
    _ = flow.step("mix") catch _ {}
    flow.retire_version("rest") catch _ {}
    _ = flow.version("spice") catch _ {}
    cake
  })

  expect turn.events.last()?.fact is some(:decided(:wait(_)))
}

fn respiced(edit flow: Flow, newest: Size) -> Text {
  _ = flow.step("mix")
  flow.retire_version("spice")
  flow.step(if flow.version("spice", newest) > 0 { "add more spice" } else { "add spice" })
}

test "a retired change's name can be used again in the same place" {
  newest: Size = each(1, 2)
  var fresh = Run {}, marked = mixed_under(1)
  fresh.give([start()], (edit flow, _) => respiced(edit flow, newest))
  fresh.give([done(0, "")], (edit flow, _) => respiced(edit flow, newest))
  fresh.history.truncate(each(4..=fresh.history.size))
  expect fresh.resume((edit flow, _) => respiced(edit flow, newest)).commands
    == [:run_step(key(1), "add more spice")]
  expect marked.resume((edit flow, _) => respiced(edit flow, newest)).commands
    == [:run_step(key(1), "add spice")]
}

fn before_retiring(edit flow: Flow, cake: Text) -> Text {
  number = flow.version("x")
  _ = flow.step("a")
  if number == 1 { flow.step("new") } else { cake }
}

fn after_retiring(edit flow: Flow, _cake: Text) -> Text {
  flow.retire_version("x")
  _ = flow.step("a")
  flow.step("new")
}

test "rolling back a retired marker moves a run to the old path, with no mismatch" {
  var run = Run { now: hour(10) }
  run.give([start()], after_retiring)
  var rolled_back = copy run
  expect run.give([done(0, "")], after_retiring).commands == [:run_step(key(1), "new")]

  turn = rolled_back.give([done(0, "")], before_retiring)
  expect turn.outcome == :done("cake") and turn.commands.is_empty()
}
