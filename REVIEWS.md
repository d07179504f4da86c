# Reviews

## 2027-01-06, at 151457e
I found one small bug, and no lost data, panic or slow replay.

**What I tried,** through callers that aren't committed:
- README.md's example in a new project that adds the package, and the demo.
- `retry` with zero, negative and extreme pauses, the most tries, a cancel that comes with a failure or after a deadline, and in a child.
- Canceled children, a late result after a failure, a race in which everything ties, a write cut short, and markers that are in loops, retired or rolled back.
- 36 odd values, each as a start, a step, a result, a signal and an outcome, with a resume after every turn. They included NaN, none, extreme times, a NUL and RawJson of 100,000 levels. A recursive signal is stored up to 255 levels deep, and cleanly refused beyond that.
- Taking 20,000 signals of about 1 KB past 20,000 unwanted ones. That takes 1 s to decide and 0.1 s to replay, in line with NOTES.md.

### Bug: `sleep(0s)` can miss a cancel that's already stored
- **Input.** The workflow is `flow.sleep(0s)` and then `flow.step("charge")`. After an outage, the host does as README.md says. It keeps the start at 10:00, keeps `:cancel` at 10:05, and resumes at 11:00.
- **The right answer.** The run ends as canceled, with no task. README.md's "Canceling" gives `sleep(0s)` as the way to keep a canceled run from starting a task, and this cancel was stored before the code first ran.
- **What it did.** It started "charge" as task 0, and gave `:cancel_step` for it. A host that can't stop a step runs it, as README.md's example does, and given that result the run finished as `:done("paid")`. With the cancel kept at 10:00, it does end as canceled.
- The same happens with `sleep(0s)` after an `uncancelable` part, if a crash cuts the write just after that part's last wake, and a later cancel is kept before the resume.
- NOTES.md says that a cancel after a sleep's deadline doesn't cut it short. That allows this, but README.md's advice has no such exception.

### For the owner to decide
I saw each of these. They look deliberate, but could hurt a user.
1. **A child that ends as canceled may have had an effect.** A child is charged, and is then canceled at its next step. Its parent hears `:canceled`, which README.md's "Undoing" says has no effect. A child that's canceled in `select` even reports that while its step is open, and the parent never hears if the step then goes through. Nothing warns that a child has to undo its own work.
2. **`retry` can start a try after a cancel,** though the ticket says that a cancel ends the retrying. With a pause of -1s, give task 0's failure and `:cancel` in one call. Task 1 is started and handed out as `:cancel_step`, where a pause of zero ends the run as canceled. It also happens if the pause ended at 10:11, the timer is late, and the cancel comes at 10:12. NOTES.md says so, but README.md doesn't.
3. **A cancel in a pause hides a failed try** (an open question in NOTES.md). In a child, the parent too hears just `:canceled`, though the try may have had an effect.
4. **A result after a failure leaves no trace.** If task 0 fails with "timeout" and then gives "sent", there's no event and no refusal, and the run stays failed. A result after `:canceled` is at least refused.
5. **Retiring a marker can move a run to the other path, with no mismatch.** The code asks for `version("x")`, runs "a", and then runs "new" or "old". A run that began under `retire_version("x")` and is waiting for "a" runs "old" if that deploy is rolled back. Likewise, an old run that's waiting there runs "new" if the marker is retired too soon. README.md warns only against the second.
6. **One wrong time holds up a run's later timers.** After a signal is kept with a time a year ahead, a pause of 10 minutes ends in a year. README.md warns of this.
7. **Not every `Json` type will do.** The compiler refuses a step type that contains itself, such as `leaf(Int) | group(List<Plan>)`. README.md doesn't say so.
