# durable
This Stet package runs workflows that resume after a crash, such as a shop's order fulfilment or a laboratory's week-long analysis.

You write a *workflow* as an ordinary function, which asks for *steps* to be carried out and waits for results, timers and signals. Each *run* of it has a stored *history* of events. Whenever something happens, the package replays the function against that history until it needs something that hasn't happened yet. It then returns a *turn*, which has events to store and commands to carry out.

You also write the *host*, which stores those events, carries out those commands and supplies the time. The package itself uses no ports.

## A first program
Add the package with `stet add PATH/TO/durable my/durable`. This whole program runs an analysis, and prints `report(42)`.

```stet
import json { Json }
import my/durable

type Step = analyze(samples: List<Text>) | sequence(sample: Text)
type Result = reading(Int) | report(total: Int) | rejected
type Signal = approve | reject
Step is Json
Result is Json
Signal is Json

type Flow = durable.Flow<Step, Result, Signal>
data Unexpected {}

// A run is started with a step, and ends with a result.
fn analysis(edit flow: Flow, step: Step) -> Result {
  :analyze(samples) = step else fail Unexpected {}
  tasks = samples.map(sample => flow.start_step(:sequence(sample)))
  var total = 0
  for result in flow.all(tasks) {
    :reading(count) = result else fail Unexpected {}
    total += count
  }

  verdict = flow.receive_until(flow.now + 7 * 24h, _ => true)
  if verdict == :approve { :report(total) } else { :rejected }
}

fn main() {
  var history = List<durable.Event<Step, Result, Signal>>()  // This would be in your database.
  var inputs: List<durable.Input<Step, Result, Signal>> = [:start("batch-1", :analyze(["a", "b"]))]
  while not inputs.is_empty() {
    turn = durable.advance(history, inputs, Clock.now(), analysis)
    history.extend(turn.events)  // Store the events before you carry out the commands.
    inputs.clear()
    for command in turn.commands {
      match command {
        :run_step(key, _) | :cancel_step(key, _) => inputs.push(:ended(key, :done(:reading(21))))
        :wake_at(_) => inputs.push(:signal("review-1", :approve))  // A reviewer answers in time.
        :deliver(_, _) => panic("this workflow has no children")
      }
    }
  }

  // After a crash, this returns the commands that are still needed.
  turn = durable.resume(history, Clock.now(), analysis)
  if turn.outcome is some(:done(result)) { Console.print("{result}") }  // report(42)
}
```

demo/ is a fuller start. It fulfils a shop's orders with a child workflow, retries and a refund, on a host that has timers and crashes. Build it with `stet build demo/main.stet -o shop`.

## Writing a workflow
You choose the types for steps, results and signals, and each has to be `Json`. A step type can't contain itself, and nor can a result type. The compiler refuses a workflow that uses the clock, random numbers or any other port, so do those things in a step.

A workflow does its work by the calls below, and can pass `edit flow` to functions of your own. A *task* is a step or a child that it has started. A *child* is another run with its own history, which lets sequences of steps go on side by side.

| Call on `flow` | What it does |
|-|-|
| `step(step)`, `child(step)` | Has a worker, or a child, carry out the step, and returns its result |
| `retry(step, tries, pause)` | Tries a step until it gives a result. It's only for steps that are [safe to repeat](docs/workflows.md#retrying-a-step) |
| `start_step(step)`, `start_child(step)` | Returns a Task without waiting |
| `wait(task)`, `all(tasks)` | Waits for results. `all` waits for every task, even if one has failed |
| `settle(tasks)` | Waits for each task to be `:done(result)`, `:canceled` or `:failed(reason)` |
| `sleep(duration)`, `sleep_until(moment)` | Waits for a timer |
| `receive(accepts)`, `receive_until(deadline, accepts)` | Takes the oldest signal that passes the test. Signals are kept until they're taken |
| `select(tasks, deadline, accepts)` | Returns whichever came first: `:task(task, outcome)`, `:signal(signal)` or `:deadline`. The last two arguments are optional |
| `race(tasks, deadline, accepts)` | Does the same, and cancels the tasks that lose |
| `cancel(task)` | Asks for a task to be stopped. It may be too late, and `settle` tells |
| `uncancelable((edit inner) => …)` | Runs a part that canceling the run doesn't stop, such as a refund |
| `version(change, newest, oldest)`, `retire_version(change, number)` | Lets old runs keep their path when [the code changes](#changing-your-program) |
| `now`, `is_canceled`, `id()`, `key(task)` | Tell what a replay can safely know. `now` is when the run started or last really woke, which may be after a deadline |

**Waiting.** A call that has to wait fails with `Suspended`, which you let pass. Catching it can't harm the history, but a `loop` that retries on `catch _` would never end.

**Failing.** If their task failed, `step`, `child`, `wait` and `all` raise `Failed { reason, task }`. To give up on purpose, write `fail durable.Failed { reason: "declined" }`. A workflow that lets `Failed` out ends as `:failed(reason)`, which is a finish like any other. Any failure of its own is a bug, which goes to the host and doesn't end the run.

**Racing.** A task that fails can win a race. A loser may still go through, and only `settle` tells. A child's outcome counts from when it's delivered, so a child that finished in time can still lose to the deadline.

**Canceling.** A workflow hears that its run is canceled when a wait raises `Canceled`. Any wait for tasks, apart from `select`, first asks them to stop and sees how they end. So a cancel takes away a race's deadline, and the run waits for as long as its tasks take to answer. A task that's started in `uncancelable` has to be waited for there too, or a canceled run will ask it to stop.

**Undoing.** Only a step that's reported as canceled is sure to have had no effect. The package undoes nothing, so a workflow that's canceled or fails has to [undo its own work](docs/workflows.md#undoing-a-runs-work).

[docs/workflows.md](docs/workflows.md) has the full rules for values, tasks, canceling, undoing and retrying.

## Writing a host
Call `advance(history, inputs, now, workflow)` whenever something happens to a run. The inputs are `:start(id, step)`, `:ended(key, outcome)`, `:signal(id, signal)` and `:cancel`, and repeating one is harmless. A task keeps its first ending, so a result that comes after a failure is ignored. But if the task was reported as canceled, a later result or failure is refused, since nobody would undo it.

1. **Append `turn.events` to the history,** but only if nobody else has appended since you loaded it. A primary key of the run and `event.position` detects such a clash. Write the whole turn or nothing, as in one transaction, or else follow [the rules for storage that can't](docs/hosts.md#storing-a-row-at-a-time). After a clash, drop the turn, load the history again and repeat the same call, until its turn is stored.
2. **Carry out `turn.commands`,** once the whole turn is stored.
3. **After a crash, give again any inputs whose turn wasn't known to be stored.** Then call `resume` for each run that wasn't `is_settled`, and treat its turn in the same way. `advance` returns just the new commands, while `resume` returns all that are still needed. Do the same after a write that fails other than by a clash, or whose fate you don't know.

| Command | What to do |
|-|-|
| `:run_step(key, step)` | Run it, and give the run `:ended(key, :done(result))`, or `:ended(key, :failed(reason))` if the worker gives up. It may have run just before a crash, so use `key.id()` to spot a duplicate |
| `:cancel_step(key, step)` | Answer `:ended(key, :canceled)` if the step has had no effect and never will. Otherwise treat it as `:run_step`, or report that it failed |
| `:deliver(run, inputs)` | Give those inputs to that run, whose history may be empty. This starts and cancels children, and tells their parents |
| `:wake_at(moment)` | Call `advance` then, with no inputs. If you keep just one timer for a run, keep the soonest |

The turn of a run that has ended has an `outcome`, and hands back its `unread_signals`. The run is *settled* once all of its tasks have ended too. If a call fails, there's nothing to store or do, and the run hasn't received the inputs.

**Storage.** Events, inputs and commands are all `Json`. Storage has to keep the order of an object's keys, which Postgres's `jsonb` doesn't, or unchanged code can get a `Mismatch`.

**Time.** Never pass a `now` that's in the future, such as an unchecked time from a sender. A run's time can't go back, and stands still while the host's clock is behind it. So once an event is stored with a wrong time, every deadline before it goes off early, and later timers are held up until that time really comes.

**Outages.** If inputs were queued while the host was down, [record them by `keep`](docs/hosts.md#keeping-inputs-without-running-the-workflow) before you resume. One `keep` for each queued input takes time in the square of the queue, since each goes through the whole history.

[docs/hosts.md](docs/hosts.md) also covers calls that fail, terminating a stuck run and long histories.

## What's proved, and what's tested
The proofs hold for any stored events, inputs and time, and for any sequence of calls on `flow`, whether or not the workflow catches their failures. They say what a turn holds if there is one, and don't rule out a panic. The rules about whole turns are proved with texts as the steps, results and signals, and the others also with Ints and the demo's types.

### Proved
**Turns.** Every turn only adds events after the stored ones, and its `outcome` and `is_settled` agree with the history. It never runs or stops a step that has ended, and gives no command twice. No two keys have the same `id()`, and `:start` never accepts one as a run's id.

**Inputs.** A run receives nothing but the inputs that it was given, with their values. Each is dated at the call's `now`, or at the run's own time if that's later. If an input says that a task has ended, the history has an ending for that task.

**Commands.** `advance` gives exactly the new commands that the history calls for, of every kind, and `resume` exactly those that are still needed. So after a crash, every step that hasn't ended is run, or stopped if it was canceled, with the key and the step that were recorded. Neither call leaves a run waiting for a time that has come.

**Keeping.** `keep` refuses and records the same inputs as `advance`, and decides nothing. Its only command is the outcome of a child that has ended, which it gives exactly when the inputs start that child again.

**Terminating.** `terminate` only refuses a history that doesn't load. One event ends the run as failed with the given reason, unless it has already ended and so keeps its outcome. The commands are exactly those that are still needed. They run no step, set no timer and start no child without canceling it, and a child always tells its parent.

After a termination, whatever the code does, no call decides or starts anything, or gives another outcome. `resume` succeeds if the history loads, and `advance` does if `keep` would. A child tells its parent again when it's resumed, or when the parent asks.

**Replay.** A call on `flow` is made of *decisions*, such as to start a task, cancel one or wait. Nothing new is decided until the replay has passed every recorded decision, and until then each start, cancel, wait or finish has to match the next one. The first that doesn't is the `Mismatch`, and then there's no turn, whatever the workflow does next.

**Waits.** A wait whose end is recorded ends in the same way, at the same `flow.now`. Any other goes to whichever came first: one of its tasks, an unread signal that it accepts, or a cancel that it listens for. If none came in time, it goes to the deadline, once that has come. A sleep never returns early by `flow.now`, and a cancel is never too late for one. So outside an uncancelable part, it never returns with a cancel in the history, unless its waking was already recorded.

**Results.** `select` returns the recorded winner, and a task that wins a `select` or a `race` comes with its real outcome. `settle` returns how each task really ended, even in a canceled run, and `all` returns their real results. A result or a `Failed` from `step` is its own task's. `all` only raises `Failed` once every task has ended, and for the first in its list that failed, with that task's reason. Neither `all` nor `race` raises `Canceled` if one of its tasks failed.

**Retrying.** `retry` makes no more tries than it's given. It only starts another after the last has failed, the run has woken to that, and the whole pause has passed by `flow.now`. Its result or its `Failed` is the latest try's, or is the failure of the one before if the latest was reported as canceled.

It only raises `Failed` with tries left if `flow.is_canceled`, or its latest try was reported as canceled. Once it has made a try, it only raises `Canceled` if its latest try was reported as canceled, or a cancel ended its wait. Once a try has failed, it never raises `Canceled` in a run that gets there for the first time.

**Versions.** `version` gives a run that's past that point its marker's version, or 0 if it has none there, and adds nothing to its history. Any other run gets the newest. Asking again gives the same answer.

### Checked on every call
The package checks that the stored events are in order and fit together, that only a wait or a mismatch suspends a workflow, and that `settle` has waited for all of its tasks. It also checks that each new step, result and signal can be read back from its JSON. It's proved that none of a workflow's steps, children's starts or outcomes skips that last check, but the check itself is only tested.

### Only tested
- A sound history loads, valid inputs are accepted, and unchanged code never gets a `Mismatch`.
- Signals and cancels are recorded, and inputs keep their order. A result or a failure is refused for a task that was reported as canceled.
- Each call on `flow` makes the right decisions. It uses the step, tasks, deadline and test for signals that you gave it, listens for a cancel when it should, and cancels the right tasks.
- `race` returns the recorded winner, whether or not the run is canceled. `child`, `wait`, `receive` and `receive_until` return the right values, and `retire_version` accepts the right markers.
- Waking doesn't put `flow.now` ahead of the host's clock.
- Only a cancel sets `flow.is_canceled`, and `uncancelable` protects what it should. The undoing example has undone its steps by the time its parent hears.
- A retry's pause is no longer than was asked, a cancel ends the retrying, and a crash neither uses up a try nor starts a stored pause again. A replay of `retry` raises what it did the first time, even if an earlier release stored that. `retry` can take a plain step's place.
- The host is told the workflow's own outcome, with a failure's reason, and the right `unread_signals`. A `Mismatch` reaches it unchanged, and reports are worded as they should be.
- Events are written as they always were, and stored values are upgraded exactly once. A run resumes when JSON loses part of an input, and a step or an outcome is handed out without such a part from the first time.
- Keeping inputs and then advancing gives the same events and commands as advancing with them.
- Hosts that follow "Writing a host" lose no command, however their writes overlap. Parents and children work together, and a replay's time grows in step with its history.

Besides examples, the tests generate workflows. They resume these from every point of their histories, judge each wait by a plain search, and change them twice under a marker. They run them with three generations of children on a host that crashes in the middle of writes, while tasks fail and are retried and runs are terminated. Three hosts write to one run at once, both a turn and a row at a time. The demo's shop is run by several crashing hosts, while an operator terminates its shipping.

## Changing your program
Stored runs outlive the code that started them, so read [docs/changes.md](docs/changes.md) before you change a workflow or one of its types. It shows how version markers keep old runs on their old path, and how stored values are upgraded.

Take care with two kinds of rollback. Going back from `retire_version` to `version` can move a run to the old path with no `Mismatch`, since a run that passed the retired marker recorded none. And an earlier release of this package gives a `Mismatch` for a run that has `retry`'s marker, which is recorded where `retry` raises a failure in place of `Canceled`.
