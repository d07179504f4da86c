# Changing a workflow or a stored type
README.md has [the limits on rolling back](../README.md#changing-your-program).

## Changing a workflow
Code that departs from a history fails with a `Mismatch`, which has the position of the first difference, what's recorded there and what the code did. To try new code before you deploy it, call `resume` on stored histories and discard the turns.

To add a step, put it under `if flow.version("fraud check") >= 1 { … }`. Runs that have already passed that point get 0, and the rest get 1 for good. For a further change there, pass `newest: 2`. Once the runs on the old path are settled, and so are their parents, drop that path and write `flow.retire_version("fraud check")`. Delete that too when the same goes for the runs that have the marker.

You can change `step` to `retry` without a marker, for runs in which that step hasn't failed. A try is recorded as a `step` is, and a pause as a `sleep` is.

`advance` and `resume` replay every run that wasn't terminated, settled or not. So once its path is dropped, use `keep` for a settled run. With `advance`, a late signal, a repeated input or an old timer gets a `Mismatch`, and so does a parent that asks again for an outcome that a crash lost.

## Changing a stored type
An event is a saved type. `json.encode(event)` records the version of each of your records in it, and `json.decode` upgrades the old ones, whether they're in a start, a step, a result, a signal or an outcome. So run `stet accept` for each release, and `stet check` will refuse a change that couldn't read your histories. Store each event by itself, in a list, or in a record of yours that says `is_saved = true`. **Inside any other record, versions are neither written nor upgraded.**

To change a field's unit or meaning, give its record a new version and an upgrade, as `stet doc HOW.migrate` says:

```stet
data Order { cents: Int }
Order is Json {
  version = 2
  fn upgrade(take old: OrderV1) -> Order { Order { cents: old.price * 100 } }
}

// The order as the last release had it, in dollars.
data OrderV1 is Json { price: Int where 0 <= it <= 1_000_000 }
```

Keep the old type for as long as any history has it, and stop the old release's hosts first, since they can't read the new version. Only records have versions. If the price was copied into a step as a plain number, as in `:charge(25)`, that isn't upgraded, and code that now asks for 2500 gets a `Mismatch`.

### Events that have no versions
A stored value with no version counts as the first version. Earlier releases of this package wrote none, except inside a saved record of yours. So if a type was already past its first version when such an event was stored, the value would be upgraded again, or wouldn't load.

Rewrite those events once, with the types that wrote them and before any host loads them. Decode each inside a record that isn't saved, which takes its values for the current version, and store `json.encode(event)`. That can't mend a history that has unmarked values of two versions, since nothing tells them apart.

### Queued inputs and commands
Inputs and commands are written without versions, and are read as the current one. A price of 25 dollars that's queued across the change would be read as 25 cents, or not at all. So empty those queues before you deploy, or put each entry in a saved record of your own from the start. Queued commands can also be dropped, if you then `resume` as after a crash. Workers and senders have to change along with the hosts.
