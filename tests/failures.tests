// Tasks that fail, and workflows that give up.

import durable { BadInput, Canceled, Failed, Key }
import ./helpers { Flow, Input, Mismatch, Run, done, failed, hour, key, one_step, start, stopped }

const charge = one_step("charge")

test "a failure that isn't caught ends the run, and a later result is ignored" {
  var run = Run {}
  run.give([start()], charge)
  turn = run.give([failed(0, "timeout")], charge)
  expect turn.outcome == :failed("timeout") and turn.is_settled and turn.commands.is_empty()

  late = run.give([each(done(0, "paid"), failed(0, "again"), stopped(0))], charge)
  expect late == helpers.Turn { ..turn, events: [] }
}

fn charge_or_invoice(edit flow: Flow, _cake: Text) -> Text {
  flow.step("charge") catch Failed(_) { flow.step("invoice") }
}

test "a workflow can catch a failure and go on, and the step isn't issued again" {
  var run = Run {}
  run.give([start()], charge_or_invoice)
  turn = run.give([failed(0, "timeout")], charge_or_invoice)
  expect turn.commands == [:run_step(key(1), "invoice")]
  expect run.resume(charge_or_invoice).commands == turn.commands
}

test "a failure after a result is ignored" {
  var run = Run {}
  run.give([start()], charge)
  expect run.give([done(0, "paid"), failed(0, "timeout")], charge).outcome == :done("paid")
}

fn start_three(edit flow: Flow) -> List<durable.Task> {
  [flow.start_step("a"), flow.start_step("b"), flow.start_step("c")]
}

fn need_three(edit flow: Flow, _cake: Text) -> Text { flow.all(start_three(edit flow)).join("+") }

test "`all` waits for every task, and then raises the first failure in its list" {
  var run = Run {}
  run.give([start()], need_three)
  expect run.give([failed(2, "z"), stopped(0)], need_three).outcome is none
  expect run.give([failed(0, "x")], need_three) fails BadInput { index: 0, flaw: :was_canceled }
  expect run.give([failed(1, "y")], need_three).outcome == :failed("y")
}

test "`all` still waits when the first task in its list has failed" {
  var run = Run {}
  run.give([start()], need_three)
  turn = run.give([failed(0, "x"), done(1, "")], need_three)
  expect turn.outcome is none and turn.commands.is_empty()
  expect run.give([done(2, "")], need_three).outcome == :failed("x")
}

fn settle_three(edit flow: Flow, _cake: Text) -> Text { "{flow.settle(start_three(edit flow))}" }

test "`settle` shows each failure as its task's outcome" {
  var run = Run {}
  run.give([start()], settle_three)
  expect run.give([failed(2, "z"), stopped(0), failed(1, "y")], settle_three).outcome
    == :done(`[canceled, failed("y"), failed("z")]`)
}

fn blame(edit flow: Flow, cake: Text) -> Text {
  need_three(edit flow, cake) catch Failed(failure) {
    "{flow.key(failure.task else never).id()}: {failure.reason}"
  }
}

test "a failure gives its task and its reason" {
  var run = Run {}
  run.give([start()], blame)
  expect run.give([done(0, ""), failed(1, "y"), done(2, "")], blame).outcome == :done("run~1: y")
}

fn sell(edit flow: Flow, _cake: Text) -> Text {
  flow.step("deliver") catch Canceled(_) { flow.uncancelable((edit inner) => inner.step("refund")) }
}

test "a step that was asked to stop can fail, and catching a cancel doesn't catch that" {
  var run = Run {}
  expect run.give([start(), :cancel], sell).commands == [:cancel_step(key(0), "deliver")]
  turn = run.give([failed(0, "van lost")], sell)
  expect turn.outcome == :failed("van lost") and turn.commands.is_empty()
}

test "a failure in an uncancelable part ends the run too" {
  var run = Run {}
  run.give([start(), :cancel], sell)
  run.give([stopped(0)], sell)
  expect run.give([failed(1, "bank down")], sell).outcome == :failed("bank down")
}

fn race_two(edit flow: Flow, _cake: Text) -> Text {
  :task(task, outcome) = flow.race([flow.start_step("a"), flow.start_step("b")]) else never
  "{flow.key(task).id()} {outcome}"
}

// The outcome of the race, when its two endings are kept a minute apart.
fn race_outcome(is_canceled: Bool, first: Input, second: Input) -> durable.Outcome<Text>? {
  var run = Run { now: hour(10) }
  run.give([start()], race_two)
  if is_canceled {
    expect run.give([:cancel], race_two).commands
      == [:cancel_step(key(0), "a"), :cancel_step(key(1), "b")]
  }

  for ending in [first, second] {
    run.now += 1m
    run.keep([ending])
  }

  run.resume(race_two).outcome
}

test race_outcome {
  false, failed(1, "x"), done(0, "r")  => :done(`run~1 failed("x")`)
  true, failed(1, "x"), done(0, "r")   => :done(`run~0 done("r")`)
  true, failed(1, "x"), stopped(0)     => :done(`run~1 failed("x")`)
  true, stopped(0), failed(1, "x")     => :done(`run~1 failed("x")`)
  true, failed(1, "x"), failed(0, "y") => :done(`run~1 failed("x")`)
  true, stopped(1), stopped(0)         => :canceled
}

fn wait_for_child(edit flow: Flow, _cake: Text) -> Text { flow.child("pay") }

fn log_and_give_up(edit flow: Flow, reason: Str) -> Text {
  _ = flow.start_step("log")
  fail Failed { reason }
}

fn decline(edit flow: Flow, _job: Text) -> Text { log_and_give_up(edit flow, "declined") }
fn start_paying() -> Input { :start_child(key(0), "pay") }

test "a child that gives up cancels what it leaves behind, and tells its parent" {
  var parent = Run {}, child = Run {}
  parent.give([start()], wait_for_child)
  log = Key { run: "run~0", task: 0 }
  turn = child.give([start_paying()], decline)
  expect turn.commands == [:cancel_step(log, "log"), :deliver("run", [failed(0, "declined")])]
  expect turn.outcome == :failed("declined") and not turn.is_settled
  expect child.give([:ended(log, :canceled)], decline).is_settled
  expect parent.give([failed(0, "declined")], wait_for_child).outcome == :failed("declined")
}

test "giving up is checked in a replay" {
  var child = Run {}
  child.give([start_paying()], decline)
  expect child.resume((edit flow, _) => log_and_give_up(edit flow, "refused")) fails Mismatch {
    position: 2,
    recorded: :finish(:failed("declined")),
    instead: :decided(:finish(:failed("refused"))),
  }

  expect child.resume((edit flow, _) => {
    _ = flow.start_step("log")
    "declined"
  }) fails Mismatch { position: 2, instead: :decided(:finish(:done("declined"))), .. }
}

test "giving up where the run once went on is a mismatch" {
  var run = Run {}
  run.give([start()], (edit flow, _) => flow.step("log"))
  expect run.resume(decline) fails Mismatch { position: 2, recorded: :wait(_), .. }
}

test "a workflow that gives up in place of a wait is still just waiting" {
  var run = Run {}
  turn = run.give([start()], (edit flow, _) => flow.step("mix") catch _ {
    fail Failed { reason: "oops" }
  })

  expect turn.outcome is none and turn.commands == [:run_step(key(0), "mix")]
}

test "any reason is stored as it was given" (reason: Text) {
  var run = Run {}
  run.give([start()], charge)
  run.give([failed(0, reason)], charge)
  expect run.resume(charge).outcome == :failed(reason)
}
