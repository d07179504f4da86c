import durable { BadInput, Key }
import ./helpers { Flow, Input, Mismatch, Run, done, hour, key, start, stopped }

fn bakery(edit flow: Flow, job: Text) -> Text {
  if job == "cake" { "cake with {flow.child("icing")}" } else { flow.step("whip for {flow.id()}") }
}

fn start_icing() -> Input { :start_child(key(0), "icing") }
fn whipping() -> Key { Key { run: "run~0", task: 0 } }

test "a child runs in its own history, and its outcome goes to its parent" {
  var parent = Run {}, child = Run {}
  expect parent.give([start()], bakery).commands == [:deliver("run~0", [start_icing()])]
  expect child.give([start_icing()], bakery).commands == [:run_step(whipping(), "whip for run~0")]
  expect whipping().id() == "run~0~0"
  expect child.give([:ended(whipping(), :done("cream"))], bakery).commands
    == [:deliver("run", [done(0, "cream")])]
  expect parent.give([done(0, "cream")], bakery).outcome == :done("cake with cream")
}

test "resuming the parent recovers an outcome that was lost, without running the child again" {
  var parent = Run {}, child = Run {}
  parent.give([start()], bakery)
  child.give([start_icing()], bakery)
  expect child.give([start_icing()], bakery).commands.is_empty()
  expect child.give([:ended(whipping(), :done("cream"))], bakery).is_settled
  expect child.give([], bakery).commands.is_empty()

  expect parent.resume(bakery).commands == [:deliver("run~0", [start_icing()])]
  expect child.give([start_icing()], bakery).commands == [:deliver("run", [done(0, "cream")])]
}

test "a cancel goes down to the child's step, even if the child's start was lost" {
  var parent = Run {}, child = Run {}
  parent.give([start()], bakery)
  if each(false, true) { child.give([start_icing()], bakery) }
  expect parent.give([:cancel], bakery).commands == [:deliver("run~0", [start_icing(), :cancel])]
  expect child.give([start_icing(), :cancel], bakery).commands
    == [:cancel_step(whipping(), "whip for run~0")]
  expect child.give([:ended(whipping(), :canceled)], bakery).commands
    == [:deliver("run", [stopped(0)])]
  expect parent.give([stopped(0)], bakery).outcome == :canceled
}

test "a child's history isn't mistaken for another run's" {
  var child = Run {}
  child.give([start_icing()], bakery)
  other: Input = each(:start("run~0", "icing"), :start_child(key(1), "icing"))
  expect child.give([other], bakery) fails BadInput { flaw: :already_started, .. }
  expect child.give([done(0, "")], bakery) fails BadInput { flaw: :unknown_task, .. }
}

test "turning a child into a step is a mismatch" {
  var parent = Run {}
  parent.give([start()], bakery)
  expect parent.resume((edit flow, _) => flow.step("icing")) fails Mismatch { position: 1, .. }
}

test "a settled child still needs its code until its parent has heard from it" {
  var parent = Run {}, child = Run {}
  parent.give([start()], bakery)
  child.give([start_icing()], bakery)
  expect child.give([:ended(whipping(), :done("cream"))], bakery).is_settled

  // A crash loses the child's report, and the new code has dropped its path.
  turn = parent.resume(bakery)
  expect not turn.is_settled and turn.commands == [:deliver("run~0", [start_icing()])]
  expect child.give([start_icing()], (edit flow, _) => flow.step("pour")) fails Mismatch {
    position: 1,
    ..,
  }
}

// The ways in which a child that undoes nothing can hide a charge from its parent.
type Carelessness = next_step | select | group

fn careless(edit flow: Flow, kind: Carelessness) -> Text {
  charge = flow.start_step("charge")
  match kind {
    :next_step => _ = flow.wait(charge) + flow.step("ship")
    :select => _ = flow.select([charge])
    :group => _ = flow.all([charge, flow.start_step("ship")])
  }

  "sold"
}

test "a child that's reported as canceled may have had an effect, or may yet have one" {
  kind = each(Carelessness.all)
  var child = Run {}
  paid: Input = :ended(Key { run: "run~0", task: 0 }, :done("paid"))
  child.give([start_icing()], (edit flow, _) => careless(edit flow, kind))
  inputs: List<Input> = match kind {
    :next_step => [:cancel, paid]
    :select => [:cancel]
    :group => [:cancel, paid, :ended(Key { run: "run~0", task: 1 }, :canceled)]
  }

  turn = child.give(inputs, (edit flow, _) => careless(edit flow, kind))
  expect turn.commands.has(:deliver("run", [stopped(0)]))
  expect turn.is_settled == (kind is not :select)
}

fn ice_in_time(edit flow: Flow, _cake: Text) -> Text {
  winner = flow.race([flow.start_child("icing")], hour(10) + 30m)
  if winner is :deadline { "deadline" } else { "child" }
}

// How the parent's race ends, if its child finishes at 10:05 and no timer goes off.
fn outcome_if_delivered(now: Moment) -> durable.Outcome<Text>? {
  var parent = Run { now: hour(10) }, child = Run { now: hour(10) }
  parent.give([start()], ice_in_time)
  child.give([start_icing()], bakery)
  child.now += 5m
  [:deliver("run", report)] =
    child.give([:ended(whipping(), :done("cream"))], bakery).commands else never
  parent.now = now
  parent.give(report, ice_in_time).outcome
}

test "a child's outcome counts from when it's delivered" {
  expect outcome_if_delivered(hour(11)) == :done("deadline")
  expect outcome_if_delivered(hour(10) + 30m) == :done("child")
}
