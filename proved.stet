// What a host can rely on, in terms of just the events that it stored and the turn that it gets.
// Nothing imports this file.
//
// The prover has to suppose that an unknown workflow might replace its whole Flow, which none can.
// So these laws are about a script instead. Whatever a real workflow does in one replay, some
// script makes the same calls and ends in the same way. A new method of Flow needs a case in Call.

import ./durable { Canceled, Failed, Task }
import ./duties { arrival_time, has_endings, only_repeat_outcome }
import ./flow { quotes }

type Flow = durable.Flow<Text, Text, Text>
type Event = durable.Event<Text, Text, Text>
type Input = durable.Input<Text, Text, Text>
type Turn = durable.Turn<Text, Text, Text>
type Mismatch = durable.Mismatch<Text, Text>

// A wait accepts the signals that it lists.
pub type Call =
  | step(Text)
  | start_step(Text)
  | child(Text)
  | start_child(Text)
  | wait(Task)
  | all(List<Task>)
  | settle(List<Task>)
  | cancel(Task)
  | sleep(Duration)
  | sleep_until(Moment)
  | receive(List<Text>)
  | receive_until(Moment, List<Text>)
  | select(List<Task>, Moment?, List<Text>)
  | race(List<Task>, Moment?, List<Text>)
  | version(change: Text, newest: Size, oldest: Size)
  | retire_version(change: Text, number: Size)

pub data Line { call: Call, is_uncancelable: Bool, catches_failure: Bool }
pub type Ending = result(Text) | canceled | failed(Text) | own_failure
pub data Script { lines: List<Line>, ending: Ending }
pub data OwnFailure {}

pub fn advance_script(stored: [Event], inputs: [Input], now: Moment, script: Script) -> Turn {
  // A turn only adds to the stored events, and its commands are those that the two call for.
  claim if succeeds {
    result.reports(
      stored + result.events,
      stored.size,
      stored.size,
      inputs.any(input => input is :start_child(_, _)),
    )
  }

  claim if succeeds { is_harmless(result, stored) }
  claim if succeeds { does_not_oversleep(result, now) }

  // A task that the inputs end has ended in the history, so it is never issued again.
  claim if succeeds { has_endings(stored + result.events, inputs) }

  // A run only receives what the host gave it, and at the time that it was given.
  claim if succeeds {
    every event in result.events {
      if event.fact is :received(input) {
        inputs.has(input) and event.at == arrival_time(stored, now)
      }
    }
  }

  claim if fails Mismatch(report) and report.position < stored.size { quotes(report, stored) }

  durable.advance(stored, inputs, now, (edit flow, _) => perform(edit flow, script))
}

pub fn resume_script(stored: [Event], now: Moment, script: Script) -> Turn {
  claim if succeeds {
    result.reports(stored + result.events, stored.size, 0, false)
  }

  claim if succeeds { is_harmless(result, stored) }
  claim if succeeds { does_not_oversleep(result, now) }
  claim if fails Mismatch(report) and report.position < stored.size { quotes(report, stored) }

  durable.resume(stored, now, (edit flow, _) => perform(edit flow, script))
}

pub fn keep_texts(stored: [Event], inputs: [Input], now: Moment) -> Turn {
  claim if succeeds { result.describes(stored + result.events, stored.size) }
  claim if succeeds { is_harmless(result, stored) }
  claim if succeeds {
    only_repeat_outcome(
      result.commands,
      stored + result.events,
      inputs.any(input => input is :start_child(_, _)),
    )
  }

  // A task that the inputs end has ended in the history, so no later turn issues it.
  claim if succeeds { has_endings(stored + result.events, inputs) }

  // Nothing is decided. Each event is one of the inputs, at the time that it was given.
  claim if succeeds {
    every event in result.events {
      event.fact is :received(input) and inputs.has(input) and event.at == arrival_time(stored, now)
    }
  }

  durable.keep(stored, inputs, now)
}

// The turn's events go after the stored ones, and it neither runs nor stops a step that has ended.
spec fn is_harmless(turn: Turn, stored: [Event]) -> Bool {
  (every index, event in turn.events { event.position == stored.size + index })
    and every command in turn.commands {
      if command is :run_step(key, _) | :cancel_step(key, _) {
        every event in stored + turn.events {
          event.fact is not :received(:ended(ended, _)) or ended != key
        }
      }
    }
}

// The run isn't left waiting for a time that has come.
spec fn does_not_oversleep(turn: Turn, now: Moment) -> Bool {
  every command in turn.commands { command is not :wake_at(due) or now < due }
}

fn perform(edit flow: Flow, script: Script) -> Text {
  claim flow.follows(old flow)

  for line in script.lines {
    perform_line(edit flow, line) catch problem {
      if not line.catches_failure { fail problem }
    }
  }

  match script.ending {
    :result(text) => text
    :canceled => fail Canceled {}
    :failed(reason) => fail Failed { reason }
    :own_failure => fail OwnFailure {}
  }
}

fn perform_line(edit flow: Flow, line: Line) {
  claim flow.follows(old flow)

  if line.is_uncancelable {
    flow.uncancelable((edit inner) => make_call(edit inner, line.call))
  } else {
    make_call(edit flow, line.call)
  }
}

fn make_call(edit flow: Flow, call: Call) {
  claim flow.follows(old flow)

  match call {
    :step(step) => _ = flow.step(step)
    :start_step(step) => _ = flow.start_step(step)
    :child(step) => _ = flow.child(step)
    :start_child(step) => _ = flow.start_child(step)
    :wait(task) => _ = flow.wait(task)
    :all(tasks) => _ = flow.all(tasks)
    :settle(tasks) => _ = flow.settle(tasks)
    :cancel(task) => flow.cancel(task)
    :sleep(duration) => flow.sleep(duration)
    :sleep_until(due) => flow.sleep_until(due)
    :receive(wanted) => _ = flow.receive(signal => wanted.has(signal))
    :receive_until(due, wanted) => _ = flow.receive_until(due, signal => wanted.has(signal))
    :select(tasks, due, wanted) => _ = flow.select(tasks, due, signal => wanted.has(signal))
    :race(tasks, due, wanted) => _ = flow.race(tasks, due, signal => wanted.has(signal))
    :version(change, newest, oldest) => _ = flow.version(change, newest, oldest)
    :retire_version(change, number) => flow.retire_version(change, number)
  }
}
