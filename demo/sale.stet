// README.md's example of a child that undoes its own work.

import durable { Canceled, Failed, Task }

type Flow = durable.Flow<Text, Text, Text>

data Started { task: Task, undo: Text }

pub fn sell(edit flow: Flow, _order: Text) -> Text {
  var started = List<Started>()
  {
    for (step, undo) in [("charge", "refund"), ("ship", "recall")] {
      task = flow.start_step(step)
      started.push(Started { task, undo })
      _ = flow.wait(task)
    }
  } catch problem {
    if problem is Canceled(_) | Failed(_) { undo_all(edit flow, started) }
    fail problem  // Only now does the parent hear.
  }

  "sold"
}

fn undo_all(edit flow: Flow, started: [Started]) {
  // In a canceled run, this asks any open task to stop, and waits to see how it ends.
  outcomes = flow.settle(started.map(work => work.task))
  flow.uncancelable((edit inner) => {
    var undoing = List<Task>()
    for index, work in started {
      if outcomes[index] is :canceled { continue }  // Any other step may have had an effect.
      undoing.push(inner.start_step("{work.undo} {inner.key(work.task).id()}"))
    }

    _ = inner.all(undoing)
  })
}
