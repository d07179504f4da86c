# Notes

## Open questions
None.

## Rules that must always hold
1. A run that resumes from any stored history, even half of one write, keeps every decision that it
   made, including who won each race. That goes for a history from an earlier release of the package
   too, even where this one would decide otherwise.
2. A step whose result is recorded, by `advance` or `keep`, is never issued again, whatever the code
   does.
3. A crash loses no work: a step with no recorded ending is issued again, under the same key, and no
   other step has that key.
4. Code that departs from the history is told of the first mismatch, and stores and issues nothing.
   A terminated run is never replayed, so no code departs from it.
5. A run that passed a point before it had a version marker keeps the old path.
6. A race goes to whatever arrived first, and a timer never fires early. In a canceled run it goes
   to the first task that gave a result, or else the first that failed.
7. A canceled run can find out how each of its tasks really ended, so it can undo them, unless it's
   terminated first. Only a step that's reported as canceled is sure to have had no effect. A child
   that is, or a wait that raises `Canceled`, may hide one that went through.
8. Whatever a turn has the host store can be read back, and replays as it ran the first time.
9. A step is the same each time that it's handed out under its key, and so is a run's outcome.
10. Where `advance` would succeed, keeping its inputs and then advancing with none, at the same time,
    stores the same events and gives the same commands.
11. Any unfinished run can be terminated, whatever its code does. Once that's stored it starts
    nothing more, its outcome never changes, and no crash keeps its parent from hearing.
12. A task that failed is never shown to its workflow as canceled or done, and is never issued again.
    Once a try has failed, `retry` raises the latest failure and never `Canceled`, except to keep
    rule 1.
13. `retry` makes no more tries than it's given, has one at most open at a time, and starts none
    before its pause is over.
14. A crash neither uses up a try nor starts a stored pause again.
15. A stored value keeps its meaning across an upgrade of its type, and is never upgraded twice. One
    that's stored with no version counts as the first.
16. Hosts that follow README.md are given every command that's needed, however their writes overlap.
17. A stored cancel ends a sleep or a pause that hasn't yet woken, even if its deadline came first,
    unless it's in an uncancelable part.

## Other rules
- An input arrives at the `now` of the call that gives it.
- Something that arrives exactly at a deadline wins, unless an earlier call at that same time has
  already given the wait to the deadline.
- If the host's clock goes back, a run's time stands still until the clock has caught up.
- After a sleep, `flow.now` is when the run really woke, which may be after the deadline.
- Where `retry` raises a failure in place of `Canceled`, the history gets a version marker named
  "durable: retry raises its latest failure". A workflow mustn't use that name for one of its own.
- A step that ran twice keeps its first ending, whether that's a result or a failure, and so does a
  signal's id its first signal.
- A result or a failure for a task that was reported as canceled is refused, since nobody would undo
  it.
- A host can't put `~` in a run's id. A child's id is its key, such as `order-7~2`.
- Inputs that come after a run has finished are still recorded.
- Every wait is recorded with its tasks and its deadline, so changing either is a mismatch. A test
  for signals is only a mismatch if it refuses a signal that the run took.
- Asking for a change's `version` after retiring it begins a new change under that name. If there's
  no decision between the two calls, new runs get the retired marker too, so the call has to stay.
- Two steps or results match if they're equal or have the same JSON, so a NaN matches itself.
- A workflow's bug goes to the host even in the middle of a replay, and doesn't end the run. Giving
  up there is a mismatch.
- A parent can't tell a child that was terminated from one that gave up, except by the reason.
- A `receive`, `select` or `race` that's being decided looks through the unread signals, even if it
  has no test. Replaying it doesn't. Deciding 20,000 in one call, past 20,000 signals, takes a second.
