# Notes

## Rules that must always hold
1. A run that resumes from any stored history, even half of one write, keeps every decision that it
   made, including who won each race. If it passed a point before that had a version marker, it
   keeps the old path. This goes for a history from an earlier release of the package too, even
   where this one would decide otherwise.
2. A task whose result or failure is recorded, by `advance` or `keep`, is never issued again,
   whatever the code does.
3. No work is lost. After a crash, a step with no recorded ending is issued again. Hosts that follow
   README.md and docs/hosts.md are given every command that's needed, however their writes overlap.
4. A step is the same each time that it's handed out, and so is a run's outcome. The step always has
   the same key, and no other step has that key.
5. Code that departs from the history is told of the first mismatch, and stores and issues nothing.
6. A race goes to whatever arrived first, and a timer never fires early. In a canceled run, a race
   goes to the first task that gave a result, or else the first that failed.
7. A stored cancel ends a sleep or a pause that hasn't yet woken, even if its deadline came first,
   unless it's in an uncancelable part. A canceled run can find out how each of its tasks really
   ended, so it can undo them, unless it's terminated first. A task that failed is never shown to
   any workflow as canceled or done. Only a step that's reported as canceled is sure to have had no
   effect. A child that is, or a wait that raises `Canceled`, may hide one that went through.
8. `retry` makes no more tries than it's given, has one at most open at a time, and starts none
   before its pause is over. A crash neither uses up a try nor starts a stored pause again. Once a
   try has failed, `retry` raises the latest failure and never `Canceled`, except to keep rule 1.
9. Whatever a turn has the host store can be read back, and replays as it ran the first time. A
   stored value keeps its meaning across an upgrade of its type, and is never upgraded twice. One
   that's stored with no version counts as the first.
10. Where `advance` would succeed, keeping its inputs and then advancing with none, at the same time,
    stores the same events and gives the same commands.
11. Any unfinished run can be terminated, whatever its code does. Once that's stored it's never
    replayed, so no code departs from it. It starts nothing more, its outcome never changes, and no
    crash keeps its parent from hearing.

## Other rules
- Something that arrives exactly at a deadline wins, unless an earlier call at that same time has
  already given the wait to the deadline.
- `retry`'s marker is named "durable: retry raises its latest failure". A workflow mustn't use that
  name for one of its own.
- If two signals have the same id, the first one stands.
- A host can't put `~` in a run's id. A child's id is its key, such as `order-7~2`.
- Every wait is recorded with its tasks and its deadline, so changing either is a mismatch. A test
  for signals is only a mismatch if it refuses a signal that the run took.
- Asking for a change's `version` after retiring it begins a new change under that name. If there's
  no decision between the two calls, new runs get the retired marker too, so the call has to stay.
- Two steps or results match if they're equal or have the same JSON, so a NaN matches itself.
- In the middle of a replay, a workflow's bug still goes to the host, but giving up is a mismatch.
- A parent can't tell a child that was terminated from one that gave up, except by the reason.
- A `receive`, `select` or `race` that's being decided looks through the unread signals, even if it
  has no test. Replaying it doesn't. Deciding 20,000 in one call, past 20,000 signals, takes a second.
