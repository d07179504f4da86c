import durable { BadInput, Canceled }
import ./generated { Workflow }
import ./helpers { Flow, Mismatch, Run, done, hour, key, start, stopped }

fn book_one_van(edit flow: Flow, _cake: Text) -> Text {
  vans = [flow.start_step("book red"), flow.start_step("book blue")]
  :task(first, :done(booking)) = flow.race(vans, hour(1)) else return "no van"
  if flow.settle(vans.filter(van => van != first)) is [:done(extra)] {
    _ = flow.step("give back {extra}")
  }

  booking
}

test "a race cancels its losers, and a crash neither loses that nor runs them again" {
  var run = Run {}
  run.give([start()], book_one_van)
  expect run.give([done(1, "blue")], book_one_van).commands == [:cancel_step(key(0), "book red")]
  expect run.give([], book_one_van).commands.is_empty()
  expect run.resume(book_one_van).commands == [:cancel_step(key(0), "book red")]
  turn = run.give([stopped(0)], book_one_van)
  expect turn.outcome == :done("blue") and turn.is_settled
}

test "a loser that finished anyway can be undone" {
  var run = Run {}
  run.give([start()], book_one_van)
  for batch in [done(1, "blue"), done(0, "red")].chunks(each(1, 2)) {
    run.give(batch, book_one_van)
  }

  expect run.resume(book_one_van).commands == [:run_step(key(2), "give back red")]
}

test "a result for a step that was said to be canceled is refused" {
  var run = Run {}
  run.give([start()], book_one_van)
  run.give([done(1, "blue"), stopped(0)], book_one_van)
  expect run.give([stopped(0), stopped(1)], book_one_van).events.is_empty()
  expect run.give([done(0, "red")], book_one_van) fails BadInput { flaw: :was_canceled, .. }
}

test "a deadline cancels every task in the race" {
  var run = Run {}
  run.give([start()], book_one_van)
  run.now = hour(1)
  expect run.give([], book_one_van).commands
    == [:cancel_step(key(0), "book red"), :cancel_step(key(1), "book blue")]
}

fn leave_early(edit flow: Flow, _cake: Text) -> Text {
  _ = flow.start_step("play music")
  flow.step("bake")
}

test "a run that finishes cancels what it leaves behind, and is settled once that has ended" {
  var run = Run {}
  run.give([start()], leave_early)
  turn = run.give([done(1, "sponge")], leave_early)
  expect turn.outcome == :done("sponge") and not turn.is_settled
  expect turn.commands == [:cancel_step(key(0), "play music")]
  expect run.resume(leave_early).commands == turn.commands
  expect run.give([each(stopped(0), done(0, ""))], leave_early).is_settled
  expect run.resume(leave_early).commands.is_empty()
}

fn change_mind(edit flow: Flow, _cake: Text) -> Text {
  task = flow.start_step("bake")
  flow.cancel(task)
  flow.cancel(task)
  flow.wait(task)
}

test "a task is canceled once, and waiting for its result then cancels the run" {
  var run = Run {}
  expect run.give([start()], change_mind).commands == [:cancel_step(key(0), "bake")]
  expect run.give([stopped(0)], change_mind).outcome == :canceled
}

fn sell(edit flow: Flow, _cake: Text) -> Text {
  receipt = flow.step("charge")
  flow.step("deliver") catch Canceled(canceled) {
    _ = flow.uncancelable((edit inner) => inner.step("refund {receipt}"))
    fail canceled
  }
}

test "a canceled run stops the step that it's waiting for" {
  var run = Run {}
  run.give([start()], sell)
  expect run.give([:cancel], sell).commands == [:cancel_step(key(0), "charge")]
  expect run.give([:cancel], sell).events.is_empty()
  turn = run.give([stopped(0)], sell)
  expect turn.outcome == :canceled and turn.commands.is_empty() and turn.is_settled
}

test "a charge that goes through after a cancel is refunded, and nothing is delivered" {
  var run = Run {}
  run.give([start()], sell)
  run.give([:cancel], sell)
  expect run.give([done(0, "r1")], sell).commands == [:run_step(key(1), "refund r1")]
  expect run.give([done(1, "")], sell).outcome == :canceled
}

test "a cancel that comes too late changes nothing" {
  var run = Run {}
  run.give([start()], sell)
  run.give([done(0, "r1")], sell)
  inputs = each([done(1, "delivered"), :cancel], [:cancel, done(1, "delivered")])
  expect run.give(inputs, sell).outcome == :done("delivered")
}

fn cool(edit flow: Flow, cake: Text) -> Text {
  flow.uncancelable((edit outer) => {
    outer.uncancelable((edit _inner) => { fail Canceled {} }) catch Canceled(_) {}
    outer.sleep(1h)
  })

  flow.sleep(1h)
  cake
}

test "a cancel waits for an uncancelable part to end" {
  var run = Run {}
  expect run.give([start(), :cancel], cool).commands == [:wake_at(hour(1))]
  run.now = hour(1)
  expect run.give([], cool).outcome == :canceled
}

test "a canceled run cancels every task in a race or a group" {
  var run = Run {}
  is_race = each(false, true)
  turn = run.give([start(), :cancel], (edit flow, cake) => {
    tasks = [flow.start_step("a"), flow.start_step("b")]
    (if is_race { _ = flow.race(tasks) } else { _ = flow.all(tasks) }) catch Canceled(_) {
      flow.uncancelable((edit inner) => inner.sleep_until(hour(1)))
    }

    cake
  })

  expect turn.outcome is none
  expect turn.commands[..2] == [:cancel_step(key(0), "a"), :cancel_step(key(1), "b")]
}

test "making a canceled wait uncancelable is a mismatch" {
  var run = Run {}
  run.give([start(), :cancel], sell)
  expect run.resume(
    (edit flow, cake) => flow.uncancelable((edit inner) => sell(edit inner, cake))
  ) fails Mismatch { instead: :refused_cancel, .. }
}

test "a race in a canceled run still reports a task that went through" {
  var run = Run {}
  expect run.give([start(), :cancel], book_one_van).outcome is none
  var stopped_in_time = copy run
  expect stopped_in_time.give([stopped(1), stopped(0)], book_one_van).outcome == :canceled
  expect run.give([stopped(0), done(1, "blue")], book_one_van).outcome == :done("blue")
}

fn first_van(edit flow: Flow, _cake: Text) -> Text {
  vans = [flow.start_step("book red"), flow.start_step("book blue")]
  if flow.race(vans) is :task(_, :done(booking)) { booking } else { "no van" }
}

test "if two tasks of a canceled race went through, the one that ended first wins" {
  var run = Run {}
  run.give([start(), :cancel], first_van)
  expect run.give([done(1, "blue"), done(0, "red")], first_van).outcome == :done("blue")
}

fn ship_and_tell(edit flow: Flow, _cake: Text) -> Text {
  _ = flow.uncancelable((edit inner) => inner.step("charge"))
  shipping = flow.start_step("ship")
  _ = flow.step("email")
  flow.wait(shipping)
}

test "a workflow only learns of a cancel at a wait, so a step that it starts before then runs" {
  var run = Run {}
  run.give([start()], ship_and_tell)
  run.give([:cancel], ship_and_tell)
  var careful = copy run
  expect run.give([done(0, "")], ship_and_tell).commands
    == [:run_step(key(1), "ship"), :cancel_step(key(2), "email")]

  // A sleep of no time is a wait too.
  expect careful.give([done(0, "")], (edit flow, _) => {
    _ = flow.uncancelable((edit inner) => inner.step("charge"))
    flow.sleep(0s)
    flow.wait(flow.start_step("ship"))
  }).outcome == :canceled
}

fn sleep_and_charge(edit flow: Flow, duration: Duration) -> Text {
  flow.sleep(duration)
  flow.step("charge")
}

fn expect_canceled_with_no_task(run: Run, turn: helpers.Turn) {
  expect turn.outcome == :canceled and turn.is_settled and turn.commands.is_empty()
  expect not run.history.any(event => event.fact is :decided(:start_step(_, _)))
}

test "a sleep of no time hears a cancel that was kept after its deadline" {
  var run = Run { now: hour(10) }
  run.keep([start()])
  run.now += 5m
  run.keep([:cancel])
  run.now = hour(11)
  turn = run.resume((edit flow, _) => sleep_and_charge(edit flow, 0s))
  expect_canceled_with_no_task(run, turn)
}

// A run that began a wait of 10 minutes at 10:00, at 10:12.
fn overdue(workflow: Workflow) -> Run {
  var run = Run { now: hour(10) }
  expect run.give([start()], workflow).commands == [:wake_at(hour(10) + 10m)]
  run.now += 12m
  run
}

fn nap(edit flow: Flow, _cake: Text) -> Text { sleep_and_charge(edit flow, 10m) }

test "a cancel ends a sleep whose timer is late" {
  var run = overdue(nap)
  turn = run.give([:cancel], nap)
  expect_canceled_with_no_task(run, turn)
}

fn nap_anyway(edit flow: Flow, cake: Text) -> Text {
  flow.uncancelable((edit inner) => nap(edit inner, cake))
}

test "a cancel doesn't end a late sleep in an uncancelable part" {
  var run = overdue(nap_anyway)
  expect run.give([:cancel], nap_anyway).commands == [:run_step(key(0), "charge")]
}

type OtherWait = receive | select | race

fn wait_briefly(edit flow: Flow, kind: OtherWait) -> Text {
  due = flow.now + 10m
  is_late = match kind {
    :receive => flow.receive_until(due, _ => true) is none
    :select => flow.select([], due) is :deadline
    :race => flow.race([], due) is :deadline
  }

  if is_late { "too late" } else { "in time" }
}

test "any other wait still goes to a deadline that came before the cancel" {
  kind = each(OtherWait.all)
  var run = overdue((edit flow, _) => wait_briefly(edit flow, kind))
  expect run.give([:cancel], (edit flow, _) => wait_briefly(edit flow, kind)).outcome
    == :done("too late")
}

fn charge_in_time(edit flow: Flow, cake: Text) -> Text {
  _ = flow.race([flow.start_step("charge")], hour(10) + 30m)
  cake
}

test "a cancel takes away a race's deadline" {
  var run = Run { now: hour(10) }
  run.give([start()], charge_in_time)
  run.now += 1m
  expect run.give([:cancel], charge_in_time).commands == [:cancel_step(key(0), "charge")]

  run.now += 24h
  later = run.resume(charge_in_time)
  expect later.events.is_empty() and later.outcome is none
  expect later.commands == [:cancel_step(key(0), "charge")]

  turn = run.give([stopped(0)], charge_in_time)
  expect turn.outcome == :canceled and turn.is_settled
}

fn refund_on_cancel(edit flow: Flow, waits_inside: Bool) -> Text {
  flow.sleep(1h) catch Canceled(_) {
    if waits_inside {
      return flow.uncancelable((edit inner) => inner.wait(inner.start_step("refund")))
    }

    return flow.wait(flow.uncancelable((edit inner) => inner.start_step("refund")))
  }

  "slept"
}

test "an uncancelable part only protects a task that's waited for there too" {
  waits_inside = each(false, true)
  var run = Run { now: hour(10) }
  run.give([start()], (edit flow, _) => refund_on_cancel(edit flow, waits_inside))
  run.now += 1m
  turn = run.give([:cancel], (edit flow, _) => refund_on_cancel(edit flow, waits_inside))
  expect turn.commands
    == [if waits_inside { :run_step(key(0), "refund") } else { :cancel_step(key(0), "refund") }]
}
