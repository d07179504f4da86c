// The example in docs/workflows.md of a child that undoes its own work.

import durable { Canceled, Failed, Task }
import ./helpers { Command, Flow, Input, Run }

data Started { task: Task, undo: Text }

fn sell(edit flow: Flow, _order: Text) -> Text {
  var started = List<Started>()
  {
    for (step, undo) in [("charge", "refund"), ("ship", "recall")] {
      task = flow.start_step(step)
      started.push(Started { task, undo })
      _ = flow.wait(task)
    }
  } catch problem {
    if problem is Canceled(_) | Failed(_) { undo_all(edit flow, started) }
    fail problem  // Only now does the parent hear.
  }

  "sold"
}

fn undo_all(edit flow: Flow, started: [Started]) {
  // In a canceled run, this asks any open task to stop, and waits to see how it ends.
  outcomes = flow.settle(started.map(work => work.task))
  flow.uncancelable((edit inner) => {
    var undoing = List<Task>()
    for index, work in started {
      if outcomes[index] is :canceled { continue }  // Any other step may have had an effect.
      undoing.push(inner.start_step("{work.undo} {inner.key(work.task).id()}"))
    }

    _ = inner.all(undoing)
  })
}

const own_key = durable.Key { run: "parent", task: 0 }

fn key(task: Size) -> durable.Key { durable.Key { run: own_key.id(), task } }

fn tell_parent(outcome: durable.Outcome<Text>) -> Command {
  :deliver("parent", [:ended(own_key, outcome)])
}

fn canceled_while_charging() -> Run {
  var child = Run {}
  expect child.give([:start_child(own_key, "kettle")], sell).commands
    == [:run_step(key(0), "charge")]
  expect child.give([:start_child(own_key, "kettle"), :cancel], sell).commands
    == [:cancel_step(key(0), "charge")]
  child
}

test "a charge that goes through is refunded before the parent hears of the cancel" {
  var child = canceled_while_charging()
  expect child.give([:ended(key(0), :done("paid"))], sell).commands
    == [:run_step(key(1), "refund parent~0~0")]
  expect child.give([:ended(key(1), :done("refunded"))], sell).commands == [tell_parent(:canceled)]
}

test "a charge that was stopped isn't refunded, and the parent hears at once" {
  var child = canceled_while_charging()
  expect child.give([:ended(key(0), :canceled)], sell).commands == [tell_parent(:canceled)]
}

// What happens to the child next. A worker answers the oldest open step, and only stops one if it
// was asked to.
type Move = cancel | finish | give_up | stop
data Round { moves: List<Move> where it.size <= 3 }
type Rounds = List<Round> where it.size <= 6

data Work { step: Text, is_stopping: Bool = false, outcome: durable.Outcome<Text>? = none }

// Each step that may have had an effect has been undone, or else the parent hears of a failure.
fn expect_undone(works: [Work], told: durable.Outcome<Text>) {
  expect works.all(work => work.outcome is not none)
  for task, work in works {
    if work.step is not "charge" | "ship" { continue }
    name = if work.step == "charge" { "refund" } else { "recall" }
    undoing = works.filter(other => other.step == "{name} {key(task).id()}")
    if told is :done(_) or work.outcome == :canceled {
      expect undoing.is_empty()
    } else {
      expect undoing.size == 1 and (undoing[0].outcome is some(:done(_)) or told is :failed(_))
    }
  }
}

test "before its parent hears that it didn't finish, a child has undone all that it did" (
  rounds: Rounds,
) {
  var child = Run {}, works = List<Work>()
  var inputs: List<Input> = [:start_child(own_key, "kettle")]
  for round in rounds + List.filled(5, Round { moves: [:finish] }) {
    for move in round.moves {
      if move is :cancel {
        inputs.push(:cancel)
      } else if works.find_where(work => work.outcome is none) is some(task) {
        outcome: durable.Outcome<Text> = match move {
          :stop if works[task].is_stopping => :canceled
          :give_up => :failed("timeout")
          else => :done("ok")
        }

        works[task].outcome = outcome
        inputs.push(:ended(key(task), outcome))
      }
    }

    for command in child.give(replace(edit inputs, []), sell).commands {
      match command {
        :run_step(named, step) | :cancel_step(named, step) => {
          if named.task == works.size { works.push(Work { step }) }
          works[named.task].is_stopping = command is :cancel_step(_, _)
        }
        :deliver(_, [:ended(_, told)]) => return expect_undone(works, told)
        else => never
      }
    }
  }

  panic("the parent never heard")
}

const page: [u8] = embed "../docs/workflows.md"
const source: [u8] = embed "undoing.tests"

test "docs/workflows.md shows this very child" {
  start = source.find_bytes("data Started") else never
  end = source.find_bytes("\nconst own_key") else never
  expect page.contains(source[start..end])
}
