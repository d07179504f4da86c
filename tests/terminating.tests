// Ending a run without running its workflow.

import durable { DamagedHistory, Failed, Key, NotStarted }
import ./helpers {
  Command, Flow, Input, Mismatch, Run, done, failed, hour, key, one_step, signal, start,
}

data Bug {}

fn order(edit flow: Flow, _cake: Text) -> Text {
  _ = flow.step("charge")
  flow.child("ship") catch Failed(failure) {
    _ = flow.uncancelable((edit undo) => undo.step("refund"))
    "refunded after {failure.reason}"
  }
}

fn ship(edit flow: Flow, _job: Text) -> Text {
  booking = flow.start_step("book")
  if flow.receive(_ => true) == "bad" { fail Bug {} }
  flow.wait(booking)
}

const other = one_step("other")

fn start_shipping() -> Input { :start_child(key(1), "ship") }
fn booking() -> Key { Key { run: "run~1", task: 0 } }
fn report() -> Command { :deliver("run", [failed(1, "stuck")]) }

fn stuck_child() -> Run {
  var child = Run {}
  child.give([start_shipping()], ship)
  child.keep([:signal("s", "bad")])
  expect child.resume(ship) fails Bug {}
  expect child.give([start_shipping(), :cancel], ship) fails Bug {}
  child
}

test "terminating a stuck child stops its step, and tells its parent" {
  var child = stuck_child()
  turn = child.terminate("stuck")
  expect turn.commands == [:cancel_step(booking(), "book"), report()]
  expect turn.outcome == :failed("stuck") and not turn.is_settled
  expect turn.unread_signals == [("s", "bad")]
}

test "an order whose shipping is terminated is refunded, even if it was canceled" {
  var parent = Run {}
  parent.give([start()], order)
  expect parent.give([done(0, "")], order).commands == [:deliver("run~1", [start_shipping()])]
  if each(false, true) { parent.give([:cancel], order) }
  expect parent.give([failed(1, "stuck")], order).commands == [:run_step(key(2), "refund")]
  expect parent.give([done(2, "")], order).outcome == :done("refunded after stuck")
}

test "a terminated run repeats its commands with any code, and keeps its first reason" {
  var child = stuck_child()
  repeated = helpers.Turn { ..child.terminate("stuck"), events: [] }
  expect child.resume(ship) == repeated
  expect child.resume(other) == repeated
  expect child.terminate("again") == repeated
}

test "a terminated run records late inputs, settles, and tells a parent that asks again" {
  var child = stuck_child()
  child.terminate("stuck")
  turn = child.give([:ended(booking(), :done("van"))], ship)
  expect turn.events.size == 1 and turn.commands.is_empty() and turn.is_settled
  expect turn.outcome == :failed("stuck")

  asked = if each(false, true) {
    child.give([start_shipping()], ship)
  } else {
    child.keep([start_shipping()])
  }

  expect asked.events.is_empty() and asked.commands == [report()]
  expect child.give([signal("late")], ship).unread_signals == [("s", "bad"), ("late", "late")]
}

fn start_and_sleep(edit flow: Flow, cake: Text) -> Text {
  _ = flow.start_step("a")
  _ = flow.start_child("c")
  flow.sleep_until(hour(11))
  cake
}

test "terminating cancels a run's children, and it gets no more timers" {
  var run = Run { now: hour(10) }
  run.give([start()], start_and_sleep)
  run.now = hour(10) + 30m
  turn = run.terminate("")
  expect turn.commands
    == [:cancel_step(key(0), "a"), :deliver("run~1", [:start_child(key(1), "c"), :cancel])]
  expect turn.outcome == :failed("") and turn.events.map(event => event.at) == [run.now]

  run.now = hour(12)
  later = run.give([], start_and_sleep)
  expect later.events.is_empty() and later.commands.is_empty()
}

fn leave_open(edit flow: Flow, _cake: Text) -> Text {
  _ = flow.start_step("a")
  "done"
}

test "a run that has finished keeps its outcome, and is still replayed" {
  var run = Run {}
  run.give([start()], leave_open)
  turn = run.terminate("stuck")
  expect turn.events.is_empty() and turn.outcome == :done("done")
  expect turn.commands == [:cancel_step(key(0), "a")]
  expect run.resume(other) fails Mismatch { position: 1, .. }
}

test "terminating refuses an empty or a damaged history" {
  var run = Run {}
  expect run.terminate("stuck") fails NotStarted {}
  run.give([start()], other)
  _ = run.history.remove(1)
  expect run.terminate("stuck") fails DamagedHistory { position: 1, flaw: :out_of_order }
}

test "a run that has only a kept start is settled at once, whatever the reason" (reason: Text) {
  var run = Run {}
  run.keep([start()])
  turn = run.terminate(reason)
  expect turn.commands.is_empty() and turn.is_settled and turn.outcome == :failed(reason)
  expect run.resume(other) == helpers.Turn { ..turn, events: [] }
}

test "a kept result that would have finished the run doesn't, and nor does an old time stop it" {
  var run = Run { now: hour(10) }
  run.give([start()], other)
  run.keep([done(0, "fine")])
  run.now = hour(9)
  turn = run.terminate("stuck")
  expect turn.outcome == :failed("stuck") and turn.is_settled and turn.commands.is_empty()
  expect turn.events.map(event => event.at) == [hour(10)]
}
