// Storing inputs without running the workflow.

import durable { BadInput, DamagedHistory, NotStarted }
import ./helpers { Flow, Input, Mismatch, Run, done, hour, key, signal, start }

fn pay_and_ship(edit flow: Flow, _cake: Text) -> Text {
  if flow.race([flow.start_step("pay")], flow.now + 1h) is :deadline { return "expired" }
  if flow.race([flow.start_step("ship")], flow.now + 1h) is :deadline { "late" } else { "shipped" }
}

// The host was down from 10:00 to 13:00, and has just kept the result that was queued.
fn after_outage(paid_at: Moment) -> Run {
  var run = Run { now: hour(10) }
  run.give([start()], pay_and_ship)
  run.now = paid_at
  kept = run.keep([done(0, "paid")])
  expect kept.events.size == 1 and kept.commands.is_empty()
  run.now = hour(13)
  run
}

test "after an outage, a result that came in time wins, and the next step has its whole hour" {
  var run = after_outage(each(hour(10) + 1m, hour(11)))
  turn = if each(false, true) { run.give([], pay_and_ship) } else { run.resume(pay_and_ship) }
  expect turn.commands == [:run_step(key(1), "ship"), :wake_at(hour(14))]
}

test "after an outage, a result that came late still loses" {
  var run = after_outage(hour(11) + 1m)
  turn = run.resume(pay_and_ship)
  expect turn.outcome == :done("expired") and turn.is_settled and turn.commands.is_empty()
  expect turn.events.last()?.at == hour(13)
}

data BadSignal {}

fn charge(edit flow: Flow, _cake: Text) -> Text {
  _ = flow.step("charge")
  flow.receive(_ => true)
}

fn fussy_charge(edit flow: Flow, cake: Text) -> Text {
  if charge(edit flow, cake) == "bad" { fail BadSignal {} }
  "charged"
}

test "a result is kept although the workflow fails, and its step isn't issued again" {
  var run = Run {}
  run.give([start(), signal("bad")], fussy_charge)
  expect run.give([done(0, "receipt")], fussy_charge) fails BadSignal {}
  expect run.keep([done(0, "receipt")]).events.size == 1
  expect run.resume(fussy_charge) fails BadSignal {}
  turn = run.resume(charge)
  expect turn.outcome == :done("bad") and turn.commands.is_empty()
}

fn old_path(edit flow: Flow, _cake: Text) -> Text {
  _ = flow.step("old")
  "done"
}

fn new_path(edit flow: Flow, _cake: Text) -> Text {
  _ = flow.step("new")
  "done"
}

test "a settled run whose path was dropped hands back a late signal, and ignores repeats" {
  var run = Run {}
  run.give([start()], old_path)
  expect run.give([done(0, "")], old_path).is_settled

  late = run.keep([:signal("p", "paid")])
  expect late.events.size == 1 and late.commands.is_empty()
  expect late.outcome == :done("done") and late.is_settled
  expect late.unread_signals == [("p", "paid")]
  expect run.keep([:signal("p", "paid"), done(0, "")]) == helpers.Turn { ..late, events: [] }
  expect run.give([], new_path) fails Mismatch { position: 1, .. }
}

test "a child repeats its outcome to a parent that starts it again, once it has one" {
  var child = Run {}
  starting: Input = :start_child(key(0), "icing")
  child.give([starting], old_path)
  waiting = child.keep([starting])
  expect waiting.events.is_empty() and waiting.commands.is_empty()

  child.give([:ended(durable.Key { run: "run~0", task: 0 }, :done(""))], old_path)
  finished = child.keep([starting])
  expect finished.events.is_empty() and finished.commands == [:deliver("run", [done(0, "done")])]
  expect child.keep([signal("late")]).commands.is_empty()
}

test "keeping can start a run, and refuses what advancing would" {
  var run = Run {}
  expect run.keep([signal("early")]) fails NotStarted {}
  expect run.keep([]) fails NotStarted {}
  turn = run.keep([start(), signal("early")])
  expect turn.events.size == 2 and turn.commands.is_empty() and turn.outcome is none
  expect not turn.is_settled and turn.unread_signals.is_empty()
  expect run.give([], old_path).commands == [:run_step(key(0), "old")]
  expect run.keep([signal("new"), done(5, "")]) fails BadInput { index: 1, flaw: :unknown_task }

  _ = run.history.remove(1)
  expect run.keep([]) fails DamagedHistory { position: 1, flaw: :out_of_order }
}

test "until its first wait, a run whose start was kept has the start's time" {
  var run = Run { now: hour(10) }
  run.keep([start()])
  run.now = hour(10) + 30m
  expect run.give([], pay_and_ship).commands == [:run_step(key(0), "pay"), :wake_at(hour(11))]
}

test "keeping the last task's ending settles a finished run" {
  var run = Run { now: hour(10) }
  run.give([start()], pay_and_ship)
  run.now = hour(11)
  expect run.give([], pay_and_ship).commands == [:cancel_step(key(0), "pay")]
  unsettled = run.keep([signal("hello")])
  expect unsettled.outcome == :done("expired") and not unsettled.is_settled
  expect unsettled.commands.is_empty()
  expect run.keep([done(0, "paid")]).is_settled
}

test "a time that's wrongly far in the future ends the open wait, and holds up later timers" {
  var run = Run { now: hour(10) }
  run.give([start()], nap_twice)
  run.now = hour(9000)
  if each(false, true) { run.keep([signal("hello")]) } else { run.give([], nap_twice) }
  run.now = hour(10)
  expect run.resume(nap_twice).commands == [:wake_at(hour(9001))]
}

fn nap_twice(edit flow: Flow, cake: Text) -> Text {
  flow.sleep(1h)
  flow.sleep(1h)
  cake
}
