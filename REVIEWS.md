# Reviews

## 2027-01-06, at 151457e
I found one small bug, and no lost data, panic or slow replay.

**What I tried,** through callers that aren't committed:
- README.md's example in a new project that adds the package, and the demo.
- `retry` with zero, negative and extreme pauses, the most tries, a cancel that comes with a failure or after a deadline, and in a child.
- Canceled children, a late result after a failure, a race in which everything ties, a write cut short, and markers that are in loops, retired or rolled back.
- 36 odd values, each as a start, a step, a result, a signal and an outcome, with a resume after every turn. They included NaN, none, extreme times, a NUL and RawJson of 100,000 levels. A recursive signal is stored up to 255 levels deep, and cleanly refused beyond that.
- Taking 20,000 signals of about 1 KB past 20,000 unwanted ones. That takes 1 s to decide and 0.1 s to replay, in line with NOTES.md.

### Bug: `sleep(0s)` can miss a cancel that's already stored
- **Input.** The workflow is `flow.sleep(0s)` and then `flow.step("charge")`. After an outage, the host does as README.md says. It keeps the start at 10:00, keeps `:cancel` at 10:05, and resumes at 11:00.
- **The right answer.** The run ends as canceled, with no task. README.md's "Canceling" gives `sleep(0s)` as the way to keep a canceled run from starting a task, and this cancel was stored before the code first ran.
- **What it did.** It started "charge" as task 0, and gave `:cancel_step` for it. A host that can't stop a step runs it, as README.md's example does, and given that result the run finished as `:done("paid")`. With the cancel kept at 10:00, it does end as canceled.
- The same happens with `sleep(0s)` after an `uncancelable` part, if a crash cuts the write just after that part's last wake, and a later cancel is kept before the resume.
- NOTES.md says that a cancel after a sleep's deadline doesn't cut it short. That allows this, but README.md's advice has no such exception.

### For the owner to decide
I saw each of these. They look deliberate, but could hurt a user.
1. **A child that ends as canceled may have had an effect.** A child is charged, and is then canceled at its next step. Its parent hears `:canceled`, which README.md's "Undoing" says has no effect. A child that's canceled in `select` even reports that while its step is open, and the parent never hears if the step then goes through. Nothing warns that a child has to undo its own work.
2. **`retry` can start a try after a cancel,** though the ticket says that a cancel ends the retrying. With a pause of -1s, give task 0's failure and `:cancel` in one call. Task 1 is started and handed out as `:cancel_step`, where a pause of zero ends the run as canceled. It also happens if the pause ended at 10:11, the timer is late, and the cancel comes at 10:12. NOTES.md says so, but README.md doesn't.
3. **A cancel in a pause hides a failed try** (an open question in NOTES.md). In a child, the parent too hears just `:canceled`, though the try may have had an effect.
4. **A result after a failure leaves no trace.** If task 0 fails with "timeout" and then gives "sent", there's no event and no refusal, and the run stays failed. A result after `:canceled` is at least refused.
5. **Retiring a marker can move a run to the other path, with no mismatch.** The code asks for `version("x")`, runs "a", and then runs "new" or "old". A run that began under `retire_version("x")` and is waiting for "a" runs "old" if that deploy is rolled back. Likewise, an old run that's waiting there runs "new" if the marker is retired too soon. README.md warns only against the second.
6. **One wrong time holds up a run's later timers.** After a signal is kept with a time a year ahead, a pause of 10 minutes ends in a year. README.md warns of this.
7. **Not every `Json` type will do.** The compiler refuses a step type that contains itself, such as `leaf(Int) | group(List<Plan>)`. README.md doesn't say so.

## 2027-01-07, at bfe2145
I found two bugs, both in how a host is told to store events. I found no panic, no slow replay, and nothing wrong in the replay of a history that's read back as it was written.

**What I tried,** where the last review didn't, through callers that aren't committed:
- Two releases of one program, with a change to a stored type between them.
- Two hosts whose writes to one run overlap, and storage that reorders an object's keys.
- 25 values, each as a start, a step, a result, a signal and an outcome, with events and commands passed through JSON. They covered tagged and untagged cases, omitted defaults, flat and unknown fields, versioned records, tuples, bytes, Maps, Sets and infinity.
- About 200,000 pairs of a start time and a sleep, to the microsecond and across the whole range, each stored and resumed.
- 200,000 each of markers, retired markers, sleeps, signals, children, and steps in `race` and `all`, canceled and not. Each is decided in under 0.4 s, and replayed in under 0.2 s.
- A deadline that meets a cancel or a crash, and a task that outlives its `uncancelable` part or its run.

### Bug 1: stored events skip their type's `upgrade`, so an order is charged a hundredth of its price
- **Input.** Release 1 has `data Order is Json { price: Int }`, in dollars, and `type Step = fulfil(Order) | charge(Order)` with `Step is Json { is_saved = true }`. Its workflow waits for a signal, and then runs `:charge(order)`. A run starts with a price of 25, and the host stores its events by `json.encode`, as the demo does. Release 2 changes the price to cents as `stet doc HOW.migrate` says: Order gets `version = 2`, and an `upgrade` that multiplies by 100. It loads the events by `json.decode`, and gives the run its signal.
- **The right answer.** The step is `:charge` with a price of 2500, or else the history is refused. The user marked their type as saved and gave it an upgrade, and the same Step, saved by itself, does read back as 2500. README.md says only that events are `Json`, and nothing of changing a stored type.
- **What it did.** It gave `:run_step` with a price of 25, which now means 25 cents. There was no `Mismatch`, and `stet check` and `stet accept` passed. `json.decode_saved` gives 25 too.
- If release 2 also renames the field to `cents`, the events can't be loaded: `"[0].fact.received.start[1].fulfil.cents": is needed`. So the run can't even be terminated.
- A host that had put each event inside an `is_saved` record of its own got 2500. Neither README.md nor the demo does that, or says to.

### Bug 2: if two hosts' writes overlap, a step is stored but never run
- **Input.** The workflow is `flow.step("charge")`. The hosts follow "Writing a host", with a primary key of the run and the position, and insert a row at a time. Nothing crashes.
  1. Host A advances with the start. It gets three events and `:run_step`, and inserts events 0 and 1.
  2. Host B loads those two, advances with a signal, and inserts its events 2 and 3. Its turn has no commands.
  3. A's insert of event 2 clashes. As README.md says, it drops the turn and calls again.
- **The right answer.** One of the hosts is told to run "charge". README.md says that the primary key is enough, and never that a turn's events have to be stored in one transaction. NOTES.md's rule 1 allows half of a write.
- **What it did.** A's second call gave no events and no commands, and so did advancing a day later. The run waits, with no error, for a step that no worker was given. `resume` does give the command, but README.md only calls for it after a crash or a write whose fate isn't known.
- A host that stores each turn in one transaction isn't affected.

### For the owner to decide
I saw each of these. They look deliberate, or are the host's affair, but could hurt a user.
1. **Storage has to keep the order of an object's keys,** and README.md doesn't say so. A step returns the Map `{"tea":1,"jam":2}`, and the workflow runs a step for each entry. With the stored keys sorted, unchanged code gets a `Mismatch`. I sorted them by `json.sort_keys`, but Postgres's `jsonb` reorders them too.
2. **A cancel takes away a race's deadline.** A run races a step against 30 minutes, and is canceled after one. If the worker never answers, the run is still waiting a day later, with no timer. Without the cancel it would have gone on at the deadline.
3. **`uncancelable` doesn't protect a task that's waited for outside it.** A canceled run starts "refund" by `start_step` in an uncancelable part, and then calls `wait`. The refund is only ever handed out as `:cancel_step`.
4. **A step can go through without its workflow hearing.** "charge" loses a race to the deadline, the run finishes with "too late", and the step then gives "paid". That's recorded, but the turn hands nothing back, as it would an unread signal. Likewise, a canceled `all` ends the run as `:canceled`, though one of its steps was paid. `settle` tells in both cases, but README.md's "Undoing" doesn't say to call it.
5. **A crash can make a child lose a race that it finished in time for.** The child's finish is stored at 10:05, its parent's deadline is 10:30, and the host is down until 11:00. The deadline wins, even if the child is resumed first, since `:deliver` doesn't say when the child finished.
6. **Catching up after an outage takes time in the square of the queue.** Each input needs its own `keep` to have its own time, and each `keep` goes through the whole history. For one run, 10,000 results take 5 s and 20,000 take 20 s, where a single batch takes 4 ms.
