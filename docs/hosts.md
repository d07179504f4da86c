# More on hosts
This goes on from ["Writing a host"](../README.md#writing-a-host) in README.md.

## Storing a row at a time
If your storage can't append a whole turn or nothing, insert the events in order, each once the one before is stored, and stop at the first clash. Leave the rows that went in, drop the turn and repeat the same call, until one of its turns is stored whole.

**After such a clash, also call `resume`,** unless that last turn `is_settled`, and repeat that too until its turn is stored. The rows that you left may have started a step, and no later `advance` will give its command. The demo's host works in this way.

## Calls that fail
A call can fail with `Mismatch`, `DamagedHistory`, `NotStarted`, `BadInput`, `BadDecision` or a bug in the workflow. If a function of yours passes a workflow on, give that parameter `fails Suspended | Canceled | Failed | E`, or a `Failed` is taken for a bug.

## Keeping inputs without running the workflow
`keep(history, inputs, now)` records inputs, ignores repeats and refuses bad ones just as `advance` does, and can start a run. It takes no workflow. Store its turn and carry it out like any other, since a child that has ended may have to tell its parent again.

**Unless the turn `is_settled`, follow it with `advance`, which needs no inputs, or `resume`.** Nothing else moves the run on. Races go by the times at which the inputs were kept. A run's first deadline counts from its start's time, so keep a start with the present time if that deadline should count from now.

| When | What to do |
|-|-|
| Inputs were queued during an outage | `keep` them, oldest first, each with its own time as `now`. Then `resume` with the present time. If you resume first, a deadline that has since passed beats them. If you give an old time to `advance`, the next deadline counts from then |
| `advance` fails with a bug in the workflow, a `Mismatch` or a `BadDecision` | `keep` the inputs, so that a step which has run isn't issued again. A kept input can't be taken back, so if it caused the failure, later turns fail too. The run hasn't ended, so `resume` it once the code is mended, or else terminate it |
| A run is settled | Give it any further inputs by `keep`, which works even if its code is gone. Look at `unread_signals` |

## Terminating a stuck run
**Cancel a run if you can,** by the input `:cancel`. Its code can then find out how its tasks ended and undo them, if it's written to. Terminate it only if its code can't end it, as when every turn fails with a bug that you won't mend, or an uncancelable part waits for something that will never come. If a parent is only waiting for a stuck child, terminate the child, so that the parent can still undo its own work.

`terminate(history, reason, now)` takes no workflow. It ends a run at once as `:failed(reason)`, whatever the run was waiting for and whatever has been kept. Store its turn and carry it out like any other.

**The run undoes nothing,** since its code doesn't run. What its steps have done is for you to put right, and so are its `unread_signals`. Its open steps are asked to stop. Its open children are canceled, and not terminated, so they can clean up. Its parent is told of the failure, and it gets no more timers.

As with `resume`, the turn has every command that's still needed. If the run has already ended, in any way, nothing is recorded and the outcome stands, so the call is safe to repeat. It refuses a history that's damaged or empty. A run whose first turn fails has an empty one, so `keep` its start first.

A terminated run is never replayed again, so `advance` and `resume` work with any code. Otherwise it's like any run that has ended: late inputs are recorded, a parent that asks again is told again, and it's settled once its tasks have ended.

## Long histories
Each `advance` or `resume` replays the whole history, at about 0.1 s for a million events, apart from loading them. A step takes four events, and a sleep or a retry's pause takes two. So pass inputs in batches where you can, and split very long work among children.

A wait is recorded with all of its tasks. Taking 10,000 tasks one at a time by `select` writes 250 MB, where `all` writes 4 MB.
