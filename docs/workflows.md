# More on workflows
This goes on from ["Writing a workflow"](../README.md#writing-a-workflow) in README.md.

## Values
A workflow sees each input as it's read back from storage, even the first time. So it doesn't see the fields that JSON skips, or a RawJson's spaces. Steps, children's starts and outcomes are handed out in that form too, so a worker can't be sent a token in a skipped field.

A value that can't be read back is refused, such as a `json.Tree` of over 100 levels. That's a `BadInput` if the host gave it, and a `BadDecision` if the workflow made it.

## Tasks
If several of its tasks fail, `all` raises the first failure in its list. It does that even if another task was canceled.

A run that finishes cancels the tasks that it leaves behind.

A Task belongs to the run that started it. Don't carry one out, as in a failure, and use it in another run. There it means that run's task with the same number, and waiting for it or canceling it panics if there's none.

## Canceling
A workflow only learns of the input `:cancel` when it waits, so a task that it starts before then may still run. If that matters, as it may after an `uncancelable` part, call `sleep(0s)` first. A stored cancel ends any sleep that hasn't yet woken, even if its deadline came first, while the other waits go to whatever came first.

A sleep, a `receive` or a `select` that hears the cancel fails with `Canceled` at once. The other waits go by how their tasks end, so `step` still returns a result that couldn't be stopped. The winner of a `race` is then the first task that gave a result anyway, or else the first that failed.

From then on, starting a task or waiting for something new fails with `Canceled`, except inside `uncancelable`. A workflow that lets `Canceled` out ends as `:canceled`, whatever its steps have done.

## Undoing a run's work
The package can't know what a workflow has undone. So a run has to find out how its own tasks ended, by `settle`, and undo them. Work is easily missed in three ways.

- A step that failed may have had an effect. Code that only catches `Canceled` won't undo its work after a failure, even in a run that was canceled, so catch `Failed` too.
- A child that ends as `:canceled` has only let `Canceled` out. It may have charged a card first, or its charge may still be open. Its parent can't see those tasks, so the child has to undo them.
- `Canceled` from `all` can hide another of its steps that went through. From a sleep, a `receive` or a `select`, it leaves the run's tasks open. If the run then finishes, its code never hears how they end.

This child's parent hears of a cancel or a failure only once the undoing has ended. If a step of the undoing fails, the parent hears that failure. The child's steps, results and signals are texts, and it imports `Canceled`, `Failed` and `Task`. It's tested in tests/undoing.tests.

```stet
data Started { task: Task, undo: Text }

fn sell(edit flow: Flow, _order: Text) -> Text {
  var started = List<Started>()
  {
    for (step, undo) in [("charge", "refund"), ("ship", "recall")] {
      task = flow.start_step(step)
      started.push(Started { task, undo })
      _ = flow.wait(task)
    }
  } catch problem {
    if problem is Canceled(_) | Failed(_) { undo_all(edit flow, started) }
    fail problem  // Only now does the parent hear.
  }

  "sold"
}

fn undo_all(edit flow: Flow, started: [Started]) {
  // In a canceled run, this asks any open task to stop, and waits to see how it ends.
  outcomes = flow.settle(started.map(work => work.task))
  flow.uncancelable((edit inner) => {
    var undoing = List<Task>()
    for index, work in started {
      if outcomes[index] is :canceled { continue }  // Any other step may have had an effect.
      undoing.push(inner.start_step("{work.undo} {inner.key(work.task).id()}"))
    }

    _ = inner.all(undoing)
  })
}
```

## Retrying a step
`flow.retry(step, tries: 3, pause: 10m)` runs the step, and if that fails, sleeps for the pause and runs it again. If the last try fails, it raises that try's `Failed` at once. `tries` has to be at least 1. A pause counts from when the run woke to the failure, and one of zero or less sets no timer.

The step has to be safe to repeat. Each try is a task with its own key, so `key.id()` won't show a service that it's a repeat, and a try that failed may have had an effect.

Canceling the run ends the retrying, except inside `uncancelable`. It ends a pause as it does a sleep, even if the timer is late or the pause is zero or less. An open try is asked to stop, and if it gives a result or fails anyway, the call ends with that. A try that's reported as canceled is always the last.

Once a try has failed, a cancel raises the latest `Failed`, with its task and reason, whether it cuts a pause short or stops a later try. `flow.is_canceled` says whether the run was canceled. So `Canceled` from `retry` means that no try had an effect. The exception is a run that an earlier release of this package gave `Canceled` there. If it has made a decision since, it keeps that path.
