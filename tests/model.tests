// What holds of every generated workflow, on every schedule.

import durable { BadInput }
import ./generated {
  Actions, Color, Hours, Line, Lines, Pick, open_tasks, play, take_turn, task_commands, workflow_of,
}
import ./helpers { Input, done, failed, start, stopped }

test "from every point of a history, resuming makes the decisions that came next" (
  lines: Lines,
  actions: Actions,
) {
  history = play(lines, actions).history
  for size in 1..history.size {
    now = history[size].at
    next = history[size..]
    count = next.find_where(event => event.fact is :received(_) or event.at != now) else next.size
    turn = durable.resume(history[..size], now, workflow_of(lines))
    expect turn.events.first_items(count) == next[..count]
  }
}

test "every run settles once it's given all that it waits for" (lines: Lines, actions: Actions) {
  var run = play(lines, actions)
  for _ in 0..=2 * lines.size {
    run.now += 50h
    take_turn(edit run, open_tasks(run.history).map(task => done(task, "")), workflow_of(lines))
  }

  turn = run.resume(workflow_of(lines))
  expect turn.is_settled and turn.commands.is_empty()

  // Each signal was either seen once or handed back.
  :done(seen) = turn.outcome else never
  for event in run.history {
    :received(:signal(id, text)) = event.fact else continue
    expect seen.count("{text} at") == if turn.unread_signals.has((id, text)) { 0 } else { 1 }
  }
}

test "other code either retraces the history or is told where it first departs" (
  lines: Lines,
  actions: Actions,
  at: Pick,
  added: Line,
) {
  run = play(lines, actions)
  other = lines.first_items(at) + [added] + lines[min(at, lines.size)..]
  _ = durable.resume(run.history, run.now, workflow_of(other)) catch helpers.Mismatch(mismatch) {
    expect run.history[mismatch.position].fact == :decided(mismatch.recorded)
    expect mismatch.instead != :decided(mismatch.recorded)
    expect durable.resume(run.history[..mismatch.position], run.now, workflow_of(other)) succeeds
  }
}

test "a history with a wrong event may be refused, but never causes a panic" (
  lines: Lines,
  actions: Actions,
  at: u8,
  from: u8,
  made_up: durable.Fact<Text, Text, Text>?,
) {
  var history = play(lines, actions).history
  history[Int(at) % history.size].fact = made_up else history[Int(from) % history.size].fact
  turn = durable.resume(history, Moment.epoch(), workflow_of(lines)) catch _ { return }

  // What's accepted has to go on being accepted.
  expect durable.resume(history + turn.events, Moment.epoch(), workflow_of(lines)) succeeds
}

// An input that may be new, a repeat, or one that the run refuses.
type Offer =
  | start
  | other_start
  | result(Pick)
  | stop(Pick)
  | failure(Pick)
  | signal(Pick, Color)
  | cancel

type Offers = List<Offer> where it.size <= 4

fn Offer.input(self) -> Input {
  match self {
    :start => start()
    :other_start => :start("run", "pie")
    :result(task) => done(task, "late")
    :stop(task) => stopped(task)
    :failure(task) => failed(task, "late")
    :signal(id, color) => :signal("{id}", color.name)
    :cancel => :cancel
  }
}

test "keeping inputs and then advancing with none is the same as advancing with them" (
  lines: Lines,
  actions: Actions,
  lost: Pick,
  hours: Hours,
  offers: Offers,
) {
  var direct = play(lines, actions)
  direct.history.truncate(max(direct.history.size - lost, 1))
  direct.now += (hours - 1) * 1h
  var split = copy direct
  inputs = offers.map(offer => offer.input())
  whole = direct.give(inputs, workflow_of(lines)) catch BadInput(refusal) {
    _ = split.keep(inputs) catch BadInput(same) {
      expect same == refusal
      return
    }

    panic("inputs were kept that `advance` refuses")
  }

  kept = split.keep(inputs)
  expect kept.events == whole.events.filter(event => event.fact is :received(_))
  rest = split.give([], workflow_of(lines))
  expect whole == helpers.Turn {
    ..rest,
    events: kept.events + rest.events,
    commands: kept.commands + rest.commands,
  }
}

data Bug {}

fn broken(edit _flow: helpers.Flow, _cake: Text) -> Text { fail Bug {} }

test "a run can be terminated at any point, and then only receives inputs and stops its tasks" (
  lines: Lines,
  actions: Actions,
  lost: u8,
  reason: Text,
  offers: Offers,
) {
  var run = play(lines, actions)
  run.history.truncate(run.history.size - Int(lost) % run.history.size)
  own = run.keep([]).outcome
  turn = run.terminate(reason)
  expect turn.outcome == (own else :failed(reason))
  expect turn.events.size == if own is none { 1 } else { 0 }
  expect turn.commands == task_commands(run.history)
  expect turn.is_settled == turn.commands.is_empty()
  if own is not none { return }

  for offer in offers {
    run.now += 1h
    late = run.give([offer.input()], broken) catch BadInput(_) { continue }
    expect late.outcome == turn.outcome and late.commands.is_empty()
    expect late.events.all(event => event.fact == :received(offer.input()))
  }

  resumed = run.resume(broken)
  expect resumed.events.is_empty() and resumed.outcome == turn.outcome
  expect resumed.commands == task_commands(run.history)
  expect run.terminate("again") == resumed
}
