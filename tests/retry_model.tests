// Runs one `retry` on generated schedules, with crashes, and judges it by its history alone.

import durable { Canceled, Failed }
import ./generated { Action, Pick, Tries, outcome_of, play_on, wake_by }
import ./helpers { Event, Flow, Run }

type Pause = Int where -1 <= it <= 2  // In hours.

data Plan { tries: Tries, pause: Pause, is_uncancelable: Bool }

// Most rounds fail the open try, so that runs often reach their last one.
data Round { before: Action, after: Action, crash: Pick? }
type Rounds = List<Round> where it.size <= 8

fn send(edit flow: Flow, plan: Plan) -> Text {
  if plan.is_uncancelable {
    flow.uncancelable((edit inner) => inner.retry("send", plan.tries, plan.pause * 1h))
  } else {
    flow.retry("send", plan.tries, plan.pause * 1h)
  }
}

fn actions_of(rounds: [Round]) -> List<Action> {
  var actions = List<Action>()
  for round in rounds {
    turn: Action = if round.crash is some(kept) { :crash(kept) } else { :turn }
    actions.extend([round.before, :give_up(0), round.after, turn, :pass(1), turn])
  }

  actions
}

fn play_rounds(plan: Plan, rounds: [Round]) -> Run {
  var run = Run {}
  play_on(edit run, actions_of(rounds), (edit flow, _) => send(edit flow, plan))
  run
}

fn starts(history: [Event]) -> List<Event> {
  history.filter(event => event.fact is :decided(:start_step(_, _)))
}

fn end_of_pause(history: [Event], task: Size, plan: Plan) -> Moment {
  woke = wake_by(history, :task(task)) else panic("the run hasn't woken to task {task}")
  woke.at + plan.pause * 1h
}

test "a try only starts if one is left, the one before has failed, and the pause is over" (
  plan: Plan,
  rounds: Rounds,
) {
  history = play_rounds(plan, rounds).history
  expect starts(history).size <= plan.tries
  for task, event in starts(history) {
    expect event.fact == :decided(:start_step(task, "send"))
    if task == 0 { continue }
    known = history[..event.position]
    expect outcome_of(known, task - 1) is some(:failed(_))
    expect event.at >= end_of_pause(known, task - 1, plan)
    expect wake_by(known, :cancel) is none

    // Nor had a cancel been stored when the pause ended.
    woke = known.last_where(it => it.fact is :decided(:wake(:deadline))) else never
    expect plan.is_uncancelable
      or not known[..woke.position].any(it => it.fact is :received(:cancel))
  }
}

test "a retry ends as its last try that wasn't stopped did, unless that's owed a pause" (
  plan: Plan,
  rounds: Rounds,
) {
  var run = play_rounds(plan, rounds)
  turn = run.resume((edit flow, _) => send(edit flow, plan))
  latest = starts(run.history).size - 1
  outcome = outcome_of(run.history, latest)
  if outcome is some(:canceled) and latest > 0 {
    expect turn.outcome == outcome_of(run.history, latest - 1)
    return
  }

  if outcome is not some(:failed(_)) or latest + 1 == plan.tries {
    expect turn.outcome == outcome
    return
  }

  due = end_of_pause(run.history, latest, plan)
  if run.history.any(it => it.fact is :received(:cancel)) and not plan.is_uncancelable {
    expect turn.outcome == outcome
  } else {
    expect turn.outcome is none and turn.commands == [:wake_at(due)] and run.now < due
  }
}

// `retry` as earlier releases had it. It let Canceled out although a try had failed, and its pause
// went to a deadline that came before a cancel, as a `select` still does.
fn retry_as_before(edit flow: Flow, plan: Plan, is_cancelable: Bool) -> Text {
  for _ in 1..plan.tries {
    return flow.step("send") catch Failed(failure) {
      if flow.is_canceled and is_cancelable { fail failure }
      _ = flow.select([], flow.now + plan.pause * 1h)
      continue
    }
  }

  flow.step("send")
}

fn send_as_before(edit flow: Flow, plan: Plan) -> Text {
  if plan.is_uncancelable {
    flow.uncancelable((edit inner) => retry_as_before(edit inner, plan, is_cancelable: false))
  } else {
    retry_as_before(edit flow, plan, is_cancelable: true)
  }
}

// Starts a step that says how each retry ended, so that any other ending is a mismatch. Some have
// a marker of the workflow's own before that.
fn send_and_tell(edit flow: Flow, plans: [Plan], is_as_before: Bool) -> Text {
  for plan in plans {
    news = (if is_as_before {
      send_as_before(edit flow, plan)
    } else {
      send(edit flow, plan)
    }) catch problem {
      match problem {
        Canceled(_) => "canceled"
        Failed(failure) => failure.reason
        else => fail problem
      }
    }

    if plan.pause > 0 { _ = flow.version(news) }
    _ = flow.uncancelable((edit inner) => inner.start_step(news))
  }

  ""
}

test "every history that an earlier release stored resumes, with the decisions that it has" (
  plans: [Plan; 2],
  rounds: Rounds,
) {
  var run = Run {}
  play_on(edit run, actions_of(rounds), (edit flow, _) => send_and_tell(edit flow, plans, true))
  for size in 1..run.history.size {
    expect durable.resume(
      run.history[..size],
      run.now,
      (edit flow, _) => send_and_tell(edit flow, plans, false),
    ) succeeds
  }

  expect run.resume((edit flow, _) => send_and_tell(edit flow, plans, false))
    == run.resume((edit flow, _) => send_and_tell(edit flow, plans, true))
}
