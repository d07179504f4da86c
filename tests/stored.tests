// What outlives a release: the JSON of a stored history, and the reports that an operator reads.

import durable { BadInput, Canceled, DamagedHistory, NotStarted }
import json
import ./helpers {
  Event, Flow, Mismatch, Run, done, failed, hour, key, one_step, signal, start, stopped,
}

fn everything(edit flow: Flow, cake: Text) -> Text {
  _ = flow.version("icing")
  _ = flow.race([flow.start_step("mix"), flow.start_child("ice")])
  _ = flow.receive(_ => true)
  flow.sleep(1h)
  _ = flow.receive(_ => true)
  cake
}

// Users have histories like this one in storage, so it must never need editing.
const stored = [
  `{"position":0,"at":"1970-01-01T00:00:00.000Z","fact":{"received":{"start":["run","cake"]}}}`,
  `{"position":1,"at":"1970-01-01T00:00:00.000Z","fact":{"decided":{"version":["icing",1]}}}`,
  `{"position":2,"at":"1970-01-01T00:00:00.000Z","fact":{"decided":{"start_step":[0,"mix"]}}}`,
  `{"position":3,"at":"1970-01-01T00:00:00.000Z","fact":{"decided":{"start_child":[1,"ice"]}}}`,
  `{"position":4,"at":"1970-01-01T00:00:00.000Z","fact":{"decided":{"wait":{"tasks":[0,1]}}}}`,
  `{"position":5,"at":"1970-01-01T00:00:00.000Z","fact":{"received":{"ended":[{"run":"run","task":0},{"done":"batter"}]}}}`,
  `{"position":6,"at":"1970-01-01T00:00:00.000Z","fact":{"received":{"ended":[{"run":"run","task":1},"canceled"]}}}`,
  `{"position":7,"at":"1970-01-01T00:00:00.000Z","fact":{"received":{"signal":["go","go"]}}}`,
  `{"position":8,"at":"1970-01-01T00:00:00.000Z","fact":{"decided":{"wake":{"task":0}}}}`,
  `{"position":9,"at":"1970-01-01T00:00:00.000Z","fact":{"decided":{"cancel_task":1}}}`,
  `{"position":10,"at":"1970-01-01T00:00:00.000Z","fact":{"decided":{"wait":{"tasks":[]}}}}`,
  `{"position":11,"at":"1970-01-01T00:00:00.000Z","fact":{"decided":{"wake":{"signal":7}}}}`,
  `{"position":12,"at":"1970-01-01T00:00:00.000Z","fact":{"decided":{"wait":{"tasks":[],"deadline":"1970-01-01T01:00:00.000Z"}}}}`,
  `{"position":13,"at":"1970-01-01T01:00:00.000Z","fact":{"decided":{"wake":"deadline"}}}`,
  `{"position":14,"at":"1970-01-01T01:00:00.000Z","fact":{"decided":{"wait":{"tasks":[]}}}}`,
  `{"position":15,"at":"1970-01-01T01:00:00.000Z","fact":{"received":"cancel"}}`,
  `{"position":16,"at":"1970-01-01T01:00:00.000Z","fact":{"decided":{"wake":"cancel"}}}`,
  `{"position":17,"at":"1970-01-01T01:00:00.000Z","fact":{"decided":{"finish":"canceled"}}}`,
]

test "a history is written as it always was, and still replays" {
  var run = Run {}
  run.give([start()], everything)
  run.give([done(0, "batter"), stopped(1), signal("go")], everything)
  run.now = hour(1)
  run.give([], everything)
  run.give([:cancel], everything)
  expect run.history.map(event => json.encode(event)) == stored.map(row => Text(row))

  turn = durable.resume(stored.map(row => json.decode<Event>(row)), hour(2), everything)
  expect turn.events.is_empty() and turn.outcome == :canceled
}

// The same goes for these.
const stored_failure = [
  `{"position":0,"at":"1970-01-01T00:00:00.000Z","fact":{"received":{"start":["run","cake"]}}}`,
  `{"position":1,"at":"1970-01-01T00:00:00.000Z","fact":{"decided":{"start_step":[0,"mix"]}}}`,
  `{"position":2,"at":"1970-01-01T00:00:00.000Z","fact":{"decided":{"wait":{"tasks":[0]}}}}`,
  `{"position":3,"at":"1970-01-01T00:00:00.000Z","fact":{"received":{"ended":[{"run":"run","task":0},{"failed":"no eggs"}]}}}`,
  `{"position":4,"at":"1970-01-01T00:00:00.000Z","fact":{"decided":{"wake":{"task":0}}}}`,
  `{"position":5,"at":"1970-01-01T00:00:00.000Z","fact":{"decided":{"finish":{"failed":"no eggs"}}}}`,
]

const mix = one_step("mix")

test "a failure is written as it always was" {
  var run = Run {}
  run.give([start()], mix)
  run.give([failed(0, "no eggs")], mix)
  expect run.history.map(event => json.encode(event)) == stored_failure.map(row => Text(row))
}

test "a termination is written as it always was" {
  var run = Run {}
  run.give([start()], mix)
  expect run.terminate("stuck").events.map(event => json.encode(event))
    == [`{"position":3,"at":"1970-01-01T00:00:00.000Z","fact":{"decided":{"terminate":"stuck"}}}`]
}

// An earlier release stored these, when `retry` raised Canceled although a try had failed.
const canceled_in_pause = [
  `{"position":0,"at":"1970-01-01T10:00:00.000Z","fact":{"received":{"start":["run","cake"]}}}`,
  `{"position":1,"at":"1970-01-01T10:00:00.000Z","fact":{"decided":{"start_step":[0,"send"]}}}`,
  `{"position":2,"at":"1970-01-01T10:00:00.000Z","fact":{"decided":{"wait":{"tasks":[0]}}}}`,
  `{"position":3,"at":"1970-01-01T10:01:00.000Z","fact":{"received":{"ended":[{"run":"run","task":0},{"failed":"busy"}]}}}`,
  `{"position":4,"at":"1970-01-01T10:01:00.000Z","fact":{"decided":{"wake":{"task":0}}}}`,
  `{"position":5,"at":"1970-01-01T10:01:00.000Z","fact":{"decided":{"wait":{"tasks":[],"deadline":"1970-01-01T10:11:00.000Z"}}}}`,
  `{"position":6,"at":"1970-01-01T10:02:00.000Z","fact":{"received":"cancel"}}`,
  `{"position":7,"at":"1970-01-01T10:02:00.000Z","fact":{"decided":{"wake":"cancel"}}}`,
]

const then_finished = [
  `{"position":8,"at":"1970-01-01T10:02:00.000Z","fact":{"decided":{"finish":"canceled"}}}`,
]

const then_notified = [
  `{"position":8,"at":"1970-01-01T10:02:00.000Z","fact":{"decided":{"start_step":[1,"notify"]}}}`,
  `{"position":9,"at":"1970-01-01T10:02:00.000Z","fact":{"decided":{"wait":{"tasks":[1]}}}}`,
]

fn stored_run(rows: [Str]) -> Run {
  Run { history: rows.map(row => json.decode<Event>(row)), now: hour(12) }
}

fn send(edit flow: Flow, _cake: Text) -> Text { flow.retry("send", 3, 10m) }

fn send_or_notify(edit flow: Flow, cake: Text) -> Text {
  send(edit flow, cake) catch Canceled(_) {
    flow.uncancelable((edit inner) => inner.step("notify"))
  }
}

test "a run that has acted on Canceled from a retry keeps that path" {
  var finished = stored_run(canceled_in_pause[..] + then_finished)
  last = finished.resume(send)
  expect last.events.is_empty() and last.outcome == :canceled

  var notifying = stored_run(canceled_in_pause[..] + then_notified)
  turn = notifying.resume(send_or_notify)
  expect turn.events.is_empty() and turn.commands == [:run_step(key(1), "notify")]
}

test "a failure that's raised in place of Canceled has a marker, which is written as it always was" {
  var run = stored_run(canceled_in_pause)
  expect run.resume(send).events.map(event => json.encode(event)) == [
    `{"position":8,"at":"1970-01-01T12:00:00.000Z","fact":{"decided":{"version":["durable: retry raises its latest failure",1]}}}`,
    `{"position":9,"at":"1970-01-01T12:00:00.000Z","fact":{"decided":{"finish":{"failed":"busy"}}}}`,
  ]
}

fn send_or_retry_notifying(edit flow: Flow, cake: Text) -> Text {
  send(edit flow, cake) catch Canceled(_) {
    flow.uncancelable((edit inner) => inner.retry("notify", 3, 0s))
  }
}

test "a run that has acted on Canceled from one retry still hears of a failure in its next" {
  var run = stored_run(canceled_in_pause[..] + then_notified)
  run.give([failed(1, "down")], send_or_retry_notifying)
  expect run.give([stopped(2)], send_or_retry_notifying).outcome == :failed("down")
}

// An earlier release stored this, when a sleep went to a deadline that came before a stored cancel.
const woken_past_cancel = [
  `{"position":0,"at":"1970-01-01T10:00:00.000Z","fact":{"received":{"start":["run","cake"]}}}`,
  `{"position":1,"at":"1970-01-01T10:05:00.000Z","fact":{"received":"cancel"}}`,
  `{"position":2,"at":"1970-01-01T11:00:00.000Z","fact":{"decided":{"wait":{"tasks":[],"deadline":"1970-01-01T10:00:00.000Z"}}}}`,
  `{"position":3,"at":"1970-01-01T11:00:00.000Z","fact":{"decided":{"wake":"deadline"}}}`,
  `{"position":4,"at":"1970-01-01T11:00:00.000Z","fact":{"decided":{"start_step":[0,"charge"]}}}`,
  `{"position":5,"at":"1970-01-01T11:00:00.000Z","fact":{"decided":{"wait":{"tasks":[0]}}}}`,
  `{"position":6,"at":"1970-01-01T11:00:00.000Z","fact":{"decided":{"wake":"cancel"}}}`,
  `{"position":7,"at":"1970-01-01T11:00:00.000Z","fact":{"decided":{"cancel_task":0}}}`,
  `{"position":8,"at":"1970-01-01T11:00:00.000Z","fact":{"decided":{"wait":{"tasks":[0]}}}}`,
]

test "a run that has woken from a sleep in spite of a cancel keeps that path" {
  var run = stored_run(woken_past_cancel)
  turn = run.resume((edit flow, _) => {
    flow.sleep(0s)
    flow.step("charge")
  })

  expect turn.events.is_empty() and turn.commands == [:cancel_step(key(0), "charge")]
}

test "a refusal says what's wrong, and where" {
  expect "{NotStarted {}}" == "the run hasn't been started"
  expect "{BadInput { index: 2, flaw: :unknown_task }}"
    == "input 2 is refused: it names a task that this run hasn't started"
  expect "{DamagedHistory { position: 7, flaw: :out_of_order }}"
    == "the history is damaged at event 7: its position or its time is out of order"
  unreadable = durable.BadDecision<Text, Text> { decision: :start_step(0, "mix") }
  expect "{unreadable}"
    == `the code starts task 0 as the step "mix", which can't be read back from its JSON`

  signaled = Mismatch { position: 4, recorded: :wake(:signal(2)), instead: :refused_signal }
  expect "{signaled}"
    == `at event 4 the run takes the signal at event 2, but the code doesn't accept that signal`
  canceled = Mismatch { position: 4, recorded: :wake(:cancel), instead: :refused_cancel }
  expect "{canceled}" == `at event 4 the run is canceled, but the code can't be canceled there`
  marked = Mismatch { position: 1, recorded: :version("a", 2), instead: :refused_version("a", 2) }
  expect "{marked}"
    == `at event 1 the run follows version 2 of "a", but the code has no version 2 of "a"`
}

fn report(recorded: durable.Decision<Text, Text>, instead: durable.Decision<Text, Text>) -> Text {
  "{Mismatch { position: 3, recorded, instead: :decided(instead) }}"
}

test "a mismatch describes both decisions" {
  expect report(:start_child(0, "ice"), :finish(:done("cake")))
    == `at event 3 the run starts task 0 as the child "ice", but the code finishes with "cake"`
  expect report(:cancel_task(1), :finish(:canceled))
    == "at event 3 the run cancels task 1, but the code finishes as canceled"
  expect report(:finish(:failed("declined")), :finish(:failed("refused")))
    == `at event 3 the run gives up with "declined", but the code gives up with "refused"`
  expect report(:wait(durable.Wait { tasks: [0, 1] }), :wait(durable.Wait { deadline: hour(1) }))
    == "at event 3 the run waits for tasks [0, 1], but the code waits until 1970-01-01T01:00:00.000Z"
}
