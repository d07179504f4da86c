// Trying a failed step again after a pause.

import durable { Canceled, Failed }
import sim
import tasks
import ./helpers { Flow, Input, Mismatch, Run, done, failed, hour, key, one_step, start, stopped }

fn at(hours: Int, minutes: Int) -> Moment { hour(hours) + minutes * 1m }

fn send(edit flow: Flow, _cake: Text) -> Text { flow.retry("send", tries: 3, pause: 10m) }

// A run whose first try is open, at 10:01.
fn trying() -> Run {
  var run = Run { now: at(10, 0) }
  expect run.give([start()], send).commands == [:run_step(key(0), "send")]
  run.now = at(10, 1)
  run
}

// A run whose first try has failed, at 10:01.
fn pausing() -> Run {
  var run = trying()
  expect run.give([failed(0, "busy")], send).commands == [:wake_at(at(10, 11))]
  run
}

test "a step that fails is run again after the pause, as a new task" {
  var run = pausing()
  run.now = each(at(10, 10), at(10, 11) - 1us)
  early = run.give([], send)
  expect early.events.is_empty() and early.commands == [:wake_at(at(10, 11))]
  run.now = at(10, 11)
  expect run.give([], send).commands == [:run_step(key(1), "send")]
  turn = run.give([done(1, "sent")], send)
  expect turn.outcome == :done("sent") and turn.is_settled and turn.commands.is_empty()
}

fn send_twice(edit flow: Flow, _cake: Text) -> Text { flow.retry("send", 2, 10m) }

test "the last try's failure is raised at once, with its task and its reason" {
  var run = trying()
  run.give([failed(0, "busy")], send_twice)
  run.now = at(10, 11)
  run.give([], send_twice)
  run.now = at(10, 12)
  var catching = copy run
  turn = run.give([failed(1, "down")], send_twice)
  expect turn.outcome == :failed("down") and turn.commands.is_empty()

  caught = catching.give([failed(1, "down")], (edit flow, cake) => {
    send_twice(edit flow, cake) catch Failed(failure) {
      "{flow.key(failure.task else never).id()}: {failure.reason}"
    }
  })

  expect caught.outcome == :done("run~1: down")
}

test "a single try has no pause" {
  var run = trying()
  turn = run.give([failed(0, "busy")], (edit flow, _) => flow.retry("send", 1, 10m))
  expect turn.outcome == :failed("busy") and turn.commands.is_empty()
}

test "asking for no tries is a bug" {
  tries = each(0, -1)
  sim.allow_panics(1)
  expect tasks.isolated(() => {
    var run = Run {}
    run.give([start()], (edit flow, _) => flow.retry("send", tries, 10m))
  }) fails tasks.StopReport { reason: :panic, .. }
}

test "a crash neither starts a pause again nor uses up a try" {
  var run = pausing()
  run.now = at(10, 5)
  for turn in [run.resume(send), run.give([done(0, "late")], send)] {
    expect turn.events.is_empty() and turn.commands == [:wake_at(at(10, 11))]
  }

  run.now = at(12, 0)
  expect run.resume(send).commands == [:run_step(key(1), "send")]
  again = run.resume(send)
  expect again.events.is_empty() and again.commands == [:run_step(key(1), "send")]
}

test "a pause counts from when the run woke to the failure" {
  var run = trying()
  run.keep([failed(0, "busy")])
  run.now = at(11, 0)
  expect run.resume(send).commands == [:wake_at(at(11, 10))]
}

test "a pause of zero or less sets no timer" {
  pause = each(0s, -10m, Duration.from_ms(Int.min_value()))
  var run = trying()
  run.keep([failed(0, "busy")])
  run.now = at(11, 0)
  for _ in 0..2 {
    expect run.resume((edit flow, _) => flow.retry("send", 3, pause)).commands
      == [:run_step(key(1), "send")]
  }
}

// The outcome of a run that's canceled while its first try is open.
fn outcome_after_cancel(ending: Input) -> durable.Outcome<Text>? {
  var run = trying()
  expect run.give([:cancel], send).commands == [:cancel_step(key(0), "send")]
  turn = run.give([ending], send)
  expect turn.is_settled and turn.commands.is_empty()
  turn.outcome
}

test outcome_after_cancel {
  stopped(0)        => :canceled
  done(0, "sent")   => :done("sent")
  failed(0, "busy") => :failed("busy")  // It may have had an effect, so it isn't shown as a cancel.
}

test "a cancel cuts a pause short, and the failure before it is raised" {
  var run = pausing()
  run.now = each(at(10, 2), at(10, 5), at(10, 11))
  turn = run.give([:cancel], send)
  expect turn.outcome == :failed("busy") and turn.is_settled and turn.commands.is_empty()
}

fn send_or_undo(edit flow: Flow, cake: Text) -> Text {
  send(edit flow, cake) catch Failed(failure) {
    _ = flow.uncancelable((edit inner) => inner.step("undo"))
    "{flow.key(failure.task else never).id()}: {failure.reason}, canceled: {flow.is_canceled}"
  }
}

test "a workflow that's canceled in a pause can undo the try that failed" {
  var run = pausing()
  run.now = at(10, 2)
  expect run.give([:cancel], send_or_undo).commands == [:run_step(key(1), "undo")]
  expect run.give([done(1, "")], send_or_undo).outcome == :done("run~0: busy, canceled: true")
}

// A run whose second try has been open since 10:11, at 10:12.
fn trying_again() -> Run {
  var run = pausing()
  run.now = at(10, 11)
  run.give([], send)
  run.now = at(10, 12)
  run
}

fn outcome_of_second_try(ending: Input) -> durable.Outcome<Text>? {
  var run = trying_again()
  expect run.give([:cancel], send).commands == [:cancel_step(key(1), "send")]
  run.give([ending], send).outcome
}

test outcome_of_second_try {
  stopped(1)        => :failed("busy")
  done(1, "sent")   => :done("sent")
  failed(1, "down") => :failed("down")
}

test "a try that's reported as canceled raises the failure of the one before, with its task" {
  var run = trying_again()
  is_canceled = each(false, true)
  if is_canceled { run.give([:cancel], send_or_undo) }
  expect run.give([stopped(1)], send_or_undo).commands == [:run_step(key(2), "undo")]
  expect run.give([done(2, "")], send_or_undo).outcome
    == :done("run~0: busy, canceled: {is_canceled}")
}

test "a pause of zero or less hears a cancel that came with the failure" {
  var run = trying()
  pause = each(0s, -1s)
  turn = run.give([failed(0, "busy"), :cancel], (edit flow, _) => flow.retry("send", 3, pause))
  expect turn.outcome == :failed("busy") and turn.is_settled and turn.commands.is_empty()
}

test "a cancel ends a pause whose timer is late, and no other try starts" {
  var run = pausing()
  run.now = at(10, 12)
  turn = run.give([:cancel], send)
  expect turn.outcome == :failed("busy") and turn.is_settled and turn.commands.is_empty()
  expect run.history.count(event => event.fact is :decided(:start_step(_, _))) == 1
}

fn send_anyway(edit flow: Flow, cake: Text) -> Text {
  flow.uncancelable((edit inner) => send(edit inner, cake))
}

test "a try that's reported as canceled ends the retrying, even in an uncancelable part" {
  var run = trying()
  turn = if each(false, true) {
    run.give([stopped(0)], send)
  } else {
    run.give([stopped(0)], send_anyway)
  }

  expect turn.outcome == :canceled and turn.is_settled and turn.commands.is_empty()
}

test "a cancel stops neither a try nor a pause in an uncancelable part" {
  var run = trying()
  expect run.give([:cancel], send_anyway).commands.is_empty()
  expect run.give([failed(0, "busy")], send_anyway).commands == [:wake_at(at(10, 11))]
  run.now = at(10, 11)
  expect run.give([], send_anyway).commands == [:run_step(key(1), "send")]
}

fn refund(edit flow: Flow, cake: Text) -> Text {
  flow.sleep(24h) catch Canceled(_) {
    return flow.uncancelable((edit inner) => inner.retry("refund", 3, 10m))
  }

  cake
}

test "a run that has been canceled can retry in an uncancelable part" {
  var run = Run { now: at(10, 0) }
  run.give([start()], refund)
  expect run.give([:cancel], refund).commands == [:run_step(key(0), "refund")]
  run.now = at(10, 1)
  expect run.give([failed(0, "busy")], refund).commands == [:wake_at(at(10, 11))]
  run.now = at(10, 11)
  expect run.give([], refund).commands == [:run_step(key(1), "refund")]
}

const send_once = one_step("send")

fn after_plain_step(endings: [Input]) -> Run {
  var run = Run { now: at(10, 0) }
  run.give([start()], send_once)
  run.give(endings, send_once)
  run
}

test "a plain step can be changed to a retry, for runs in which it hasn't failed" {
  var waiting = after_plain_step([])
  turn = waiting.resume(send)
  expect turn.events.is_empty() and turn.commands == [:run_step(key(0), "send")]

  var finished = after_plain_step([done(0, "sent")])
  last = finished.resume(send)
  expect last.events.is_empty() and last.outcome == :done("sent")

  var given_up = after_plain_step([failed(0, "busy")])
  expect given_up.resume(send) fails Mismatch {
    position: 5,
    recorded: :finish(:failed("busy")),
    ..,
  }
}

test "a run that's terminated in a pause makes no more tries" {
  var run = pausing()
  run.now = at(10, 5)
  turn = run.terminate("stop")
  expect turn.outcome == :failed("stop") and turn.is_settled and turn.commands.is_empty()
  run.now = at(10, 11)
  late = run.give([], send)
  expect late.events.is_empty() and late.commands.is_empty()
}

test "a child that's canceled in a pause tells its parent of the failure" {
  var child = Run { now: at(10, 0) }
  starting: Input = :start_child(key(0), "cake")
  child.give([starting], send)
  child.now = at(10, 1)
  child.give([:ended(durable.Key { run: "run~0", task: 0 }, :failed("busy"))], send)
  child.now = at(10, 2)
  turn = child.give([starting, :cancel], send)
  expect turn.is_settled and turn.commands == [:deliver("run", [failed(0, "busy")])]

  again = child.resume(send)
  expect again.events.is_empty() and again.commands == turn.commands
}

fn send_or_maybe_undo(edit flow: Flow, cake: Text) -> Text {
  send(edit flow, cake) catch Failed(failure) {
    if flow.version("undo") == 1 { _ = flow.uncancelable((edit inner) => inner.step("undo")) }
    failure.reason
  }
}

test "a workflow's own marker can come straight after `retry`'s" {
  var run = pausing()
  run.now = at(10, 2)
  turn = run.give([:cancel], send_or_maybe_undo)
  expect turn.commands == [:run_step(key(1), "undo")]

  markers = run.history.filter(event => event.fact is :decided(:version(_, _)))
  expect markers.map(event => event.fact) == [
    :decided(:version("durable: retry raises its latest failure", 1)),
    :decided(:version("undo", 1)),
  ]

  again = run.resume(send_or_maybe_undo)
  expect again.events.is_empty() and again.commands == turn.commands
}
