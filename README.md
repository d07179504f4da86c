# durable
Workflows that resume after a crash. A workflow is an ordinary function. On each call the package replays it against its stored history until it needs something that hasn't happened yet, and returns events to store and commands to carry out. You bring the types for steps, results and signals, the storage and the time. The package uses no ports.

Add it with `stet add PATH/TO/durable my/durable`. This whole program runs a laboratory's analysis:

```stet
import json { Json }
import my/durable

type Step = analyze(samples: List<Text>) | sequence(sample: Text)
type Result = reading(Int) | report(total: Int) | rejected
type Signal = approve | reject
Step is Json
Result is Json
Signal is Json

type Flow = durable.Flow<Step, Result, Signal>
data Unexpected {}

// A run is started with a step, and ends with a result.
fn analysis(edit flow: Flow, step: Step) -> Result {
  :analyze(samples) = step else fail Unexpected {}
  tasks = samples.map(sample => flow.start_step(:sequence(sample)))
  var total = 0
  for result in flow.all(tasks) {
    :reading(count) = result else fail Unexpected {}
    total += count
  }

  verdict = flow.receive_until(flow.now + 7 * 24h, _ => true)
  if verdict == :approve { :report(total) } else { :rejected }
}

fn main() {
  var history = List<durable.Event<Step, Result, Signal>>()  // This would be in your database.
  var inputs: List<durable.Input<Step, Result, Signal>> = [:start("batch-1", :analyze(["a", "b"]))]
  while not inputs.is_empty() {
    turn = durable.advance(history, inputs, Clock.now(), analysis)
    history.extend(turn.events)  // Store the events before you carry out the commands.
    inputs.clear()
    for command in turn.commands {
      match command {
        :run_step(key, _) | :cancel_step(key, _) => inputs.push(:ended(key, :done(:reading(21))))
        :wake_at(_) => inputs.push(:signal("review-1", :approve))  // A reviewer answers in time.
        :deliver(_, _) => panic("this workflow has no children")
      }
    }
  }

  // After a crash, this returns the commands that are still needed.
  turn = durable.resume(history, Clock.now(), analysis)
  if turn.outcome is some(:done(result)) { Console.print("{result}") }  // report(42)
}
```

demo/ is a fuller start: a shop's order fulfilment, with a child workflow, retries and a refund (even if the child is terminated), on a host that has timers and crashes. Build it with `stet build demo/main.stet -o shop`.

## Writing a workflow
| Call on `flow` | What it does |
|-|-|
| `step(step)`, `child(step)` | Has a worker, or another run, carry out the step, and returns its result |
| `retry(step, tries, pause)` | Runs a step that's safe to repeat up to `tries` times, with a pause after each failure, and returns the first result. See "Retrying a step" |
| `start_step(step)`, `start_child(step)` | Returns a Task without waiting |
| `wait(task)`, `all(tasks)` | Waits for results. `all` waits for every task, even if one has failed |
| `settle(tasks)` | Waits for each task to be `:done(result)`, `:canceled` or `:failed(reason)` |
| `sleep(duration)`, `sleep_until(moment)` | Waits for a timer |
| `receive(accepts)`, `receive_until(deadline, accepts)` | Takes the oldest signal that passes the test. Signals are kept until they're taken |
| `select(tasks, deadline, accepts)` | Returns whichever came first: `:task(task, outcome)`, `:signal(signal)` or `:deadline`. The last two arguments are optional |
| `race(tasks, deadline, accepts)` | The same, and cancels the tasks that lose. A task that fails can win. In a canceled run, the winner is the first task that gave a result anyway, or else the first that failed |
| `cancel(task)` | Asks for a task to be stopped. It may be too late, and `settle` tells |
| `uncancelable((edit flow2) => …)` | Runs a part that canceling the run doesn't stop, such as a refund |
| `version(change, newest, oldest)`, `retire_version(change, number)` | See "Changing a workflow" |
| `now`, `is_canceled`, `id()`, `key(task)` | What a replay can safely know |

- **Suspending.** A call that has to wait fails with `Suspended`, which you let pass. Catching it can't harm the history, but a `loop` that retries on `catch _` would never end.
- **Failing.** `step`, `child`, `wait` and `all` fail with `Failed { reason, task }` if a task ended as `:failed(reason)`. `all` gives the first failure in its list, even if another task was canceled. To give up on purpose, write `fail durable.Failed { reason: "declined" }`. A workflow that lets `Failed` out ends as `:failed(reason)`, which is a finish like any other. Any other failure is a bug, which goes to the host and doesn't end the run.
- **Determinism.** The compiler refuses a workflow that uses the clock, random numbers or any other port. Do those in a step.
- **Values.** Steps, results and signals are `Json`. A workflow sees each input as it's read back from storage, even the first time, so without the fields that JSON skips or a RawJson's spaces. Steps, children's starts and outcomes are handed out in that form too, so a worker can't be sent a token in a skipped field. A value that can't be read back, such as a `json.Tree` of over 100 levels, is refused: as `BadInput` if the host gave it, and as `BadDecision` if the workflow made it.
- **Composing.** Pass `edit flow` to your own functions. To run sequences of steps side by side, make them children.
- **A Task belongs to the run that started it.** Don't carry one out, as in a failure, and use it in another run. There it means that run's task with the same number, and waiting for it or canceling it panics if there's none.
- **Canceling.** A workflow learns of the input `:cancel` when it waits. A task that it starts before then may still run, so call `sleep(0s)` first if that matters, as after an `uncancelable` part. A stored cancel ends any sleep that hasn't yet woken, even if its deadline came first, while the other waits go to whatever came first. A sleep, a `receive` or a `select` fails with `Canceled`. The other waits first cancel their tasks and see how they end, so `step` still returns a result that couldn't be stopped. From then on, starting a task or waiting for something new fails with `Canceled`, except inside `uncancelable`. A workflow that lets `Canceled` out ends as `:canceled`, whatever its steps have done. A run that finishes cancels the tasks that it leaves behind.

### Undoing a run's work
**Only a step that's reported as canceled is sure to have had no effect.** The package can't know what a workflow has undone, so a run has to find out how its own tasks ended, by `settle`, and undo them.

- A step that failed may have had an effect. Code that only catches `Canceled` won't undo its work after a failure, even in a run that was canceled, so catch `Failed` too.
- A child that ends as `:canceled` has only let `Canceled` out. It may have charged a card first, or its charge may still be open. Its parent can't see those tasks, so the child has to undo them.
- `Canceled` from `all` can hide another of its steps that went through. From a sleep, a `receive` or a `select`, it leaves the run's tasks open. If the run then finishes they're asked to stop, but its code never hears how they end.

This child's parent hears of a cancel or a failure only once the undoing has ended. If a step of the undoing fails, it hears that failure. Its steps, results and signals are texts, and it imports `Canceled`, `Failed` and `Task`. It's tested in tests/undoing.tests.

```stet
data Started { task: Task, undo: Text }

fn sell(edit flow: Flow, _order: Text) -> Text {
  var started = List<Started>()
  {
    for (step, undo) in [("charge", "refund"), ("ship", "recall")] {
      task = flow.start_step(step)
      started.push(Started { task, undo })
      _ = flow.wait(task)
    }
  } catch problem {
    if problem is Canceled(_) | Failed(_) { undo_all(edit flow, started) }
    fail problem  // Only now does the parent hear.
  }

  "sold"
}

fn undo_all(edit flow: Flow, started: [Started]) {
  // In a canceled run, this asks any open task to stop, and waits to see how it ends.
  outcomes = flow.settle(started.map(work => work.task))
  flow.uncancelable((edit inner) => {
    var undoing = List<Task>()
    for index, work in started {
      if outcomes[index] is :canceled { continue }  // Any other step may have had an effect.
      undoing.push(inner.start_step("{work.undo} {inner.key(work.task).id()}"))
    }

    _ = inner.all(undoing)
  })
}
```

### Retrying a step
`flow.retry(step, tries: 3, pause: 10m)` runs the step, and if that fails, sleeps for the pause and runs it again. If the last try fails, it raises that try's `Failed` at once. `tries` has to be at least 1. A pause counts from when the run woke to the failure, and one of zero or less sets no timer.

- **It's for steps that are safe to repeat.** Each try is a task with its own key, so `key.id()` won't show a service that it's a repeat, and a try that failed may have had an effect.
- **Canceling the run ends the retrying,** except inside `uncancelable`. It ends a pause as it does a sleep, even if the timer is late or the pause is zero or less. An open try is asked to stop, and if it gives a result or fails anyway, the call ends with that. A try that's reported as canceled is always the last.
- **Once a try has failed, a cancel raises the latest `Failed`,** with its task and reason, whether it cuts a pause short or stops a later try. `flow.is_canceled` says whether the run was canceled. So `Canceled` from `retry` means that no try had an effect. The exception is a run that an earlier release of this package gave `Canceled` there. If it has made a decision since, it keeps that path.
- A try is recorded as a `step` is, and a pause as a `sleep` is. So you can change `step` to `retry` without a version marker, for runs in which that step hasn't failed.

## Writing a host
Call `advance(history, inputs, now, workflow)` whenever something happens to a run. The inputs are `:start(id, step)`, `:ended(key, outcome)`, `:signal(id, signal)` and `:cancel`, and repeating one is harmless.

1. **Append `turn.events`,** but only if nobody else has appended since you loaded the history. A primary key of the run and `event.position` detects such a clash. Events, inputs and commands are all `Json`.
   - **If your storage can append a whole turn or nothing,** as in one transaction, do that. On a clash, drop the turn, load the history again and repeat the same call, until its turn is stored.
   - **If it can't,** insert the events in order, each once the one before is stored, and stop at the first clash. Leave the rows that went in, drop the turn and repeat the same call, until one of its turns is stored whole. **Then call `resume`,** unless that turn `is_settled`, and repeat that too until its turn is stored. The rows that you left may have started a step, and no later `advance` will give its command.
2. **Once the whole turn is stored, carry out `turn.commands`.**
3. **After a crash,** or a write that fails in another way or whose fate you don't know, give again any inputs whose turn wasn't known to be stored. Call `resume` for each run that wasn't `is_settled`, and treat its turn the same way. `advance` returns just the new commands, and `resume` returns all that are still needed. If inputs were queued during an outage, `keep` those first, as below.

| Command | What to do |
|-|-|
| `:run_step(key, step)` | Run it, and give the run `:ended(key, :done(result))`, or `:ended(key, :failed(reason))` if the worker gives up. It may have run just before a crash, so use `key.id()` to spot a duplicate |
| `:cancel_step(key, step)` | Answer `:ended(key, :canceled)` if the step has had no effect and never will. Otherwise treat it as `:run_step`, or report that it failed |
| `:deliver(run, inputs)` | Give those inputs to that run, whose history may be empty. This starts and cancels children, and tells their parents |
| `:wake_at(moment)` | Call `advance` then, with no inputs. If you keep just one timer for a run, keep the soonest |

A finished run has an `outcome`, and hands back its `unread_signals`. If a call fails, with `Mismatch`, `DamagedHistory`, `NotStarted`, `BadInput`, `BadDecision` or a bug in the workflow, there's nothing to store or do, and the run hasn't received the inputs. If a function of yours passes a workflow on, give that parameter `fails Suspended | Canceled | Failed | E`, or a `Failed` is taken for a bug.

**Never pass a `now` that's in the future,** such as an unchecked time from a sender. A run's time can't go back, so once an event is stored with a wrong time, every deadline before it goes off early, and later timers are held up until that time really comes.

### Keeping inputs without running the workflow
`keep(history, inputs, now)` records inputs, ignores repeats and refuses bad ones just as `advance` does, and can start a run. It takes no workflow and decides nothing. Store its turn and carry it out like any other. Its only command is a finished child's outcome, for a parent that starts it again.

**Unless the turn `is_settled`, follow it with `advance`, which needs no inputs, or `resume`.** Nothing else moves the run on. Races go by the times at which the inputs were kept, and `flow.now` after a wait is when the run really woke. Before any wait it's the start's time, so keep a start with the present time if its first deadline should count from now.

| When | What to do |
|-|-|
| Inputs were queued during an outage | `keep` them, oldest first, each with its own time as `now`. Then `resume` with the present time. If you resume first, a deadline that has since passed beats them. If you give an old time to `advance`, the next deadline counts from then |
| `advance` fails with a bug in the workflow, a `Mismatch` or a `BadDecision` | `keep` the inputs, so that a step which has run isn't issued again. A kept input can't be taken back, so if it caused the failure, later turns fail too. The run hasn't ended, so `resume` it once the code is mended, or else terminate it |
| A run is settled | Give it any further inputs by `keep`, which works even if its code is gone. Look at `unread_signals` |

### Terminating a stuck run
**Cancel a run if you can,** by the input `:cancel`. Its code can then find out how its tasks ended and undo them, if it's written to. **Terminate it only if its code can't end it,** as when every turn fails with a bug that you won't mend, or an uncancelable part waits for something that will never come. If a parent is only waiting for a stuck child, terminate the child, so that the parent can still undo its own work.

`terminate(history, reason, now)` takes no workflow, and ends an unfinished run at once as `:failed(reason)`, whatever it was waiting for and whatever has been kept. Store its turn and carry it out like any other.

- **The run undoes nothing,** since its code doesn't run. What its steps have done is for you to put right, and so are its `unread_signals`.
- Its open steps are asked to stop. Its open children are canceled, and not terminated, so they can clean up. Its parent is told of the failure. It gets no more timers.
- As with `resume`, the turn has every command that's still needed. On a run that has already ended, in any way, that's all: nothing is recorded and the outcome stands. So it's safe to repeat.
- It refuses a history that's damaged or empty. A run whose first turn fails has an empty one, so `keep` its start first.
- A terminated run is never replayed again, so `advance` and `resume` work with any code. Otherwise it's like any finished run: late inputs are recorded, a parent that asks again is told again, and it's settled once its tasks have ended.

### Long histories
Each `advance` or `resume` replays the whole history, at about 0.1 s for a million events, apart from loading them. A step takes four, and a sleep or a retry's pause takes two. So pass inputs in batches where you can, and split very long work among children. A wait is recorded with all of its tasks, so taking 10,000 tasks one at a time by `select` writes 250 MB, where `all` writes 4 MB.

## Changing a workflow
Code that departs from a history fails with a `Mismatch`, which has the position of the first difference, what's recorded there and what the code did. To try new code before you deploy it, call `resume` on stored histories and discard the turns.

To add a step, put it under `if flow.version("fraud check") >= 1 { … }`. Runs that have already passed that point get 0, and the rest get 1 for good. For a further change there, pass `newest: 2`. Once the runs on the old path are settled, and so are their parents, drop that path and write `flow.retire_version("fraud check")`. Delete that too when the same goes for the runs that have the marker.

`advance` and `resume` replay every run that wasn't terminated, settled or not. So once its path is dropped, use `keep` for a settled run. With `advance`, a late signal, a repeated input or an old timer gets a `Mismatch`, and so does a parent that asks again for an outcome that a crash lost.

## Changing a stored type
An event is a saved type. `json.encode(event)` records the version of each of your records in it, and `json.decode` upgrades the old ones, whether they're in a start, a step, a result, a signal or an outcome. So run `stet accept` for each release, and `stet check` will refuse a change that couldn't read your histories. Store each event by itself, in a list, or in a record of yours that says `is_saved = true`. **Inside any other record, versions are neither written nor upgraded.**

To change a field's unit or meaning, give its record a new version and an upgrade, as `stet doc HOW.migrate` says:

```stet
data Order { cents: Int }
Order is Json {
  version = 2
  fn upgrade(take old: OrderV1) -> Order { Order { cents: old.price * 100 } }
}

// The order as the last release had it, in dollars.
data OrderV1 is Json { price: Int where 0 <= it <= 1_000_000 }
```

Keep the old type for as long as any history has it, and stop the old release's hosts first, since they can't read the new version. Only records have versions. If the price was copied into a step as a plain number, as in `:charge(25)`, that isn't upgraded, and code that now asks for 2500 gets a `Mismatch`.

- **A stored value with no version counts as the first version.** Earlier releases of this package wrote none, except inside a saved record of yours. So if a type was already past its first version when such an event was stored, the value would be upgraded again, or wouldn't load. Rewrite those events once, with the types that wrote them and before any host loads them: decode each inside a record that isn't saved, which takes its values for the current version, and store `json.encode(event)`. That can't mend a history that has unmarked values of two versions, since nothing tells them apart.
- **Inputs and commands are written without versions,** and are read as the current one. A price of 25 dollars that's queued across the change would be read as 25 cents, or not at all. So empty those queues before you deploy, or put each entry in a saved record of your own from the start. Queued commands can also be dropped, if you then `resume` as after a crash. Workers and senders have to change along with the hosts.

## What's proved, and what's tested
The proofs hold for any stored events, inputs and time, and any sequence of calls on `flow`, whether or not the workflow catches their failures. They share these limits:
- They say what a turn holds if there is one. That a sound history loads, that valid inputs are accepted and that unchanged code never gets a `Mismatch` are only tested. Nor do they rule out a panic.
- The rules about whole turns are proved with texts as the steps, results and signals (in proved.stet). The others are also proved with Ints and the demo's types.
- Sleeps and pauses are proved by the run's own clock, `flow.now`. That waking doesn't put this clock ahead of the host's is only tested.

**Proved of every turn,** from `advance`, `resume`, `keep` or `terminate`:
- It only adds events after the stored ones, and its `outcome` and `is_settled` agree with the history.
- It never runs or stops a step that has ended, and gives no command twice.

**Proved of inputs,** to `advance` or `keep`:
- A run receives nothing but the inputs that it was given, with their values. Each is dated at the call's `now`, or at the run's own time if that's later.
- If an input says that a task has ended, the history has an ending for that task. That signals and cancels are recorded too, and that inputs keep their order, is only tested.

**Proved of `advance` and `resume`:**
- Their commands are exactly those that the history calls for: the new ones from `advance`, and all that are still needed from `resume`. That covers running and stopping steps, starting and canceling children, telling a parent the outcome, and `wake_at`.
- So after a crash, every step that hasn't ended is run, or stopped if it was canceled. Each has the key and the step that the history recorded.
- Neither leaves a run waiting for a time that has come.

**Proved of `keep`:**
- It refuses and records the same inputs as `advance`, and decides nothing.
- Its only command is a finished child's outcome, which it gives exactly when the inputs start that child again.

**Proved of `terminate`:**
- It only refuses a history that doesn't load. An unfinished run ends as failed with the given reason, by one event. A run that has ended gets no event, and keeps its outcome.
- Its commands are exactly those that are still needed, as for `resume`. It runs no step, sets no timer and starts no child without canceling it. A child always tells its parent.
- Afterward, whatever the code does, `advance`, `resume` and `keep` decide nothing, start nothing and give the same outcome. `resume` succeeds if the history loads, and `advance` if `keep` would. A child tells its parent again when it's resumed, or when the parent asks.

**Proved of the replay.** A call on `flow` is made of *decisions*, such as starting a task, canceling one or waiting. It's only tested that each call makes the right ones: that it uses the step, tasks, deadline and test for signals that you gave it, listens for a cancel when it should, and cancels the right tasks.
- Nothing new is decided until the replay has passed every recorded decision. Until then, each start, cancel, wait or finish has to match the next recorded decision. The first that doesn't is the `Mismatch`, and then there's no turn, whatever the workflow does next.
- A wait whose end is recorded ends in the same way, at the same `flow.now`.
- Any other wait goes to whichever came first: one of its tasks, an unread signal that it accepts, or a cancel that it listens for. If none came in time, it goes to the deadline, once that has come. For a sleep, a cancel is never too late.
- No two keys have the same `id()`, and `:start` never accepts one as a run's id.

**Proved of the calls on `flow`:**
- `sleep` and `sleep_until` never return early. Outside an uncancelable part, they never return with a cancel in the history, unless their waking was already recorded.
- `select` returns the recorded winner. That `race` does is only tested, whether or not the run is canceled.
- `settle` returns how each task really ended, even in a canceled run, and `all` returns their real results. A task that wins a `select` or a `race` comes with its real outcome.
- `all` only raises `Failed` once every task has ended, and for the first in its list that failed, with that task's reason. Neither `all` nor `race` raises `Canceled` if one of its tasks failed.
- A result or a `Failed` from `step` is its own task's. From `retry`, it's the latest try's, or the failure of the one before if the latest was reported as canceled.
- `retry` makes no more tries than it's given. It only starts another after the last has failed, the run has woken to that, and the whole pause has passed.
- `retry` only raises `Failed` with tries left if `flow.is_canceled`, or its latest try was reported as canceled. Once it has made a try, it only raises `Canceled` if its latest try was reported as canceled, or a cancel ended its wait.
- Once a try has failed, `retry` never raises `Canceled` in a run that gets there for the first time. That a replay raises the same as that first time, even if an earlier release stored it, is only tested.
- `version` gives a run that's past that point its marker's version, or 0 if it has none there, and adds nothing to its history. Any other run gets the newest. Asking again gives the same answer.

**Checked on every call:**
- The stored events are in order and fit together.
- Each new step, result and signal can be read back from its JSON. It's proved that none of a workflow's steps, children's starts or outcomes skips this check. The check itself is only tested.
- Only a wait or a mismatch suspends a workflow, and `settle` has waited for all of its tasks.

**Also only tested:**
- **Canceling:** that `flow.is_canceled` is only set by a cancel, what `uncancelable` protects, and that a result or a failure is refused for a task that was reported as canceled.
- **Undoing:** that the child in "Undoing a run's work" has undone its steps by the time its parent hears.
- **Retrying:** that a pause is no longer than was asked, that a cancel ends the retrying, that a crash neither uses up a try nor starts a stored pause again, and that `retry` can take a plain step's place.
- **Other calls:** what `child`, `wait`, `receive` and `receive_until` return, and what `retire_version` accepts.
- **What the host is told:** that the recorded outcome is the workflow's (including a failure's reason), `unread_signals`, that a `Mismatch` arrives unchanged, and the wording of reports.
- **JSON:** how events are written, that stored values are upgraded exactly once, that a run resumes when JSON loses part of an input, such as a skipped field, and that a step or an outcome is handed out without that part from the first time.
- **Keeping:** that keeping inputs and then advancing gives the same events and commands as advancing with them.
- **Whole systems:** that hosts which follow "Writing a host" lose no command however their writes overlap, that parents and children work together, and that a replay's time grows in step with its history.

Besides examples, generated workflows are resumed from every point of their histories, and each of their waits is judged by a plain search. They're also changed twice under a marker, and run with three generations of children on a host that crashes in the middle of writes. Their tasks fail and are retried, and they're terminated at any point. Three hosts write to one of them at once, both a turn and a row at a time. The demo's shop is run by several crashing hosts at once, while an operator terminates its shipping.
