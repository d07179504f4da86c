// What a host can rely on, in terms of just the events that it stored and the turn that it gets.
// Nothing imports this file.
//
// The prover has to suppose that an unknown workflow might replace its whole Flow, which none can.
// So these laws are about a script instead. Whatever a real workflow does in one replay, some
// script makes the same calls and ends in the same way. A new method of Flow needs a case in Call.

import ./command_specs { only_repeat_outcome }
import ./durable { Canceled, Failed, Task }
import ./flow { quotes }
import ./history { History }
import ./input_specs { arrival_time, has_endings, parent_asks_again }
import ./outcome_specs { ends_run, is_outcome }

type Flow = durable.Flow<Text, Text, Text>
type Event = durable.Event<Text, Text, Text>
type Input = durable.Input<Text, Text, Text>
type Turn = durable.Turn<Text, Text, Text>
type Mismatch = durable.Mismatch<Text, Text>

// A wait accepts the signals that it lists.
pub type Call =
  | step(Text)
  | retry(Text, tries: Int, pause: Duration)
  | start_step(Text)
  | child(Text)
  | start_child(Text)
  | wait(Task)
  | all(List<Task>)
  | settle(List<Task>)
  | cancel(Task)
  | sleep(Duration)
  | sleep_until(Moment)
  | receive(List<Text>)
  | receive_until(Moment, List<Text>)
  | select(List<Task>, Moment?, List<Text>)
  | race(List<Task>, Moment?, List<Text>)
  | version(change: Text, newest: Size, oldest: Size)
  | retire_version(change: Text, number: Size)

pub data Line { call: Call, is_uncancelable: Bool, catches_failure: Bool }
pub type Ending = result(Text) | canceled | failed(Text) | own_failure
pub data Script { lines: List<Line>, ending: Ending }
pub data OwnFailure {}

pub fn advance_script(stored: [Event], inputs: [Input], now: Moment, script: Script) -> Turn {
  // A turn only adds to the stored events, and its commands are those that the two call for.
  claim if succeeds {
    result.reports(stored + result.events, stored.size, stored.size, parent_asks_again(inputs))
  }

  claim if succeeds { is_harmless(result, stored) }
  claim if succeeds { does_not_oversleep(result, now) }

  // A task that the inputs end has ended in the history, so it is never issued again.
  claim if succeeds { has_endings(stored + result.events, inputs) }

  // A run only receives what the host gave it, and at the time that it was given.
  claim if succeeds {
    every event in result.events {
      if event.fact is :received(input) {
        inputs.has(input) and event.at == arrival_time(stored, now)
      }
    }
  }

  claim if fails Mismatch(report) and report.position < stored.size { quotes(report, stored) }

  durable.advance(stored, inputs, now, (edit flow, _) => perform(edit flow, script))
}

pub fn resume_script(stored: [Event], now: Moment, script: Script) -> Turn {
  claim if succeeds {
    result.reports(stored + result.events, stored.size, 0, false)
  }

  claim if succeeds { is_harmless(result, stored) }
  claim if succeeds { does_not_oversleep(result, now) }
  claim if fails Mismatch(report) and report.position < stored.size { quotes(report, stored) }

  durable.resume(stored, now, (edit flow, _) => perform(edit flow, script))
}

pub fn keep_texts(stored: [Event], inputs: [Input], now: Moment) -> Turn {
  claim if succeeds { result.describes(stored + result.events, stored.size) }
  claim if succeeds { is_harmless(result, stored) }
  claim if succeeds {
    only_repeat_outcome(result.commands, stored + result.events, parent_asks_again(inputs))
  }

  // A task that the inputs end has ended in the history, so no later turn issues it.
  claim if succeeds { has_endings(stored + result.events, inputs) }

  // Nothing is decided. Each event is one of the inputs, at the time that it was given.
  claim if succeeds {
    every event in result.events {
      event.fact is :received(input) and inputs.has(input) and event.at == arrival_time(stored, now)
    }
  }

  claim if succeeds and was_terminated(stored) { stays_ended(result, stored) }
  claim if succeeds and was_terminated(stored) and parent_asks_again(inputs) {
    tells_parent(result, stored)
  }

  durable.keep(stored, inputs, now)
}

pub fn terminate_texts(stored: [Event], reason: Text, now: Moment) -> Turn {
  // It gives every command that's still needed, as resuming does.
  claim if succeeds {
    result.reports(stored + result.events, stored.size, 0, false)
  }

  claim if succeeds { is_harmless(result, stored) and starts_nothing(result) }

  // A run that has ended is left alone. Any other fails with the reason, by just one event.
  claim if succeeds {
    if any event in stored { ends_run(event) } {
      result.events.is_empty() and stays_ended(result, stored)
    } else {
      result.outcome == :failed(reason)
        and result.events.size == 1
        and result.events[0].fact == :decided(:terminate(reason))
        and result.events[0].at == arrival_time(stored, now)
    }
  }

  // A child always tells its parent.
  claim if succeeds { tells_parent(result, stored) }

  durable.terminate(stored, reason, now)
}

pub fn advance_terminated(stored: [Event], inputs: [Input], now: Moment, script: Script) -> Turn {
  proved require was_terminated(stored)

  // Whatever the code does, the run stays as it ended, and only refuses what `keep` would.
  claim if succeeds { stays_ended(result, stored) }
  claim if durable.keep(stored, inputs, now) succeeds { succeeds }

  // A parent that asks again is told again.
  claim if succeeds and parent_asks_again(inputs) { tells_parent(result, stored) }

  durable.advance(stored, inputs, now, (edit flow, _) => perform(edit flow, script))
}

pub fn resume_terminated(stored: [Event], now: Moment, script: Script) -> Turn {
  proved require was_terminated(stored)

  claim if succeeds { stays_ended(result, stored) and tells_parent(result, stored) }
  claim if History.load(stored) succeeds { succeeds }

  durable.resume(stored, now, (edit flow, _) => perform(edit flow, script))
}

spec fn was_terminated(stored: [Event]) -> Bool {
  any event in stored { event.fact is :decided(:terminate(_)) }
}

// The turn decides and starts nothing, and its outcome is the one that was stored.
spec fn stays_ended(turn: Turn, stored: [Event]) -> Bool {
  (every event in turn.events { event.fact is :received(_) })
    and starts_nothing(turn)
    and turn.outcome is not none
    and is_outcome(turn.outcome, stored)
}

// No step is run and no timer is set. A child's start only goes out with its cancel.
spec fn starts_nothing(turn: Turn) -> Bool {
  every command in turn.commands {
    match command {
      :run_step(_, _) | :wake_at(_) => false
      :cancel_step(_, _) => true
      :deliver(_, inputs) => inputs.last() is some(:cancel | :ended(_, _))
    }
  }
}

// If the run is a child, the turn gives its parent the outcome.
spec fn tells_parent(turn: Turn, stored: [Event]) -> Bool {
  some(:received(:start_child(own, _))) = stored.first()?.fact else return true
  any command in turn.commands {
    command is :deliver(run, inputs)
      and run == own.run
      and inputs.first() is some(:ended(key, outcome))
      and key == own
      and turn.outcome == outcome
  }
}

// The turn's events go after the stored ones, and it neither runs nor stops a step that has ended.
spec fn is_harmless(turn: Turn, stored: [Event]) -> Bool {
  (every index, event in turn.events { event.position == stored.size + index })
    and every command in turn.commands {
      if command is :run_step(key, _) | :cancel_step(key, _) {
        every event in stored + turn.events {
          event.fact is not :received(:ended(ended, _)) or ended != key
        }
      }
    }
}

// The run isn't left waiting for a time that has come.
spec fn does_not_oversleep(turn: Turn, now: Moment) -> Bool {
  every command in turn.commands { command is not :wake_at(due) or now < due }
}

fn perform(edit flow: Flow, script: Script) -> Text {
  claim flow.follows(old flow)

  for line in script.lines {
    perform_line(edit flow, line) catch problem {
      if not line.catches_failure { fail problem }
    }
  }

  match script.ending {
    :result(text) => text
    :canceled => fail Canceled {}
    :failed(reason) => fail Failed { reason }
    :own_failure => fail OwnFailure {}
  }
}

fn perform_line(edit flow: Flow, line: Line) {
  claim flow.follows(old flow)

  if line.is_uncancelable {
    flow.uncancelable((edit inner) => make_call(edit inner, line.call))
  } else {
    make_call(edit flow, line.call)
  }
}

fn make_call(edit flow: Flow, call: Call) {
  claim flow.follows(old flow)

  match call {
    :step(step) => _ = flow.step(step)
    :retry(step, tries, pause) => _ = flow.retry(step, tries, pause)
    :start_step(step) => _ = flow.start_step(step)
    :child(step) => _ = flow.child(step)
    :start_child(step) => _ = flow.start_child(step)
    :wait(task) => _ = flow.wait(task)
    :all(tasks) => _ = flow.all(tasks)
    :settle(tasks) => _ = flow.settle(tasks)
    :cancel(task) => flow.cancel(task)
    :sleep(duration) => flow.sleep(duration)
    :sleep_until(due) => flow.sleep_until(due)
    :receive(wanted) => _ = flow.receive(signal => wanted.has(signal))
    :receive_until(due, wanted) => _ = flow.receive_until(due, signal => wanted.has(signal))
    :select(tasks, due, wanted) => _ = flow.select(tasks, due, signal => wanted.has(signal))
    :race(tasks, due, wanted) => _ = flow.race(tasks, due, signal => wanted.has(signal))
    :version(change, newest, oldest) => _ = flow.version(change, newest, oldest)
    :retire_version(change, number) => flow.retire_version(change, number)
  }
}
