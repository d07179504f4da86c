// Changes a generated workflow twice under a marker, as docs/changes.md says to, with a run in
// progress.

import durable
import ./generated { Actions, Line, Pick, Version, begin, follow, play_on, workflow_of }
import ./helpers { Event, Flow, Mismatch, Run }

type Part = List<Line> where it.size <= 3

// A workflow whose middle part has three versions.
data Change { before: Part, paths: [Part; 3], after: Part }

// What happens to a run under one deploy. `lost` is how many events a crash takes just before it.
data Period { lost: Pick, actions: Actions }

// How the code deals with the change.
type Code =
  | plain(Version)  // It has just that path.
  | marked(newest: Version, oldest: Version)
  | retired(Version)

fn changed(edit flow: Flow, change: Change, code: Code) -> Text {
  var memory = begin(edit flow)
  follow(edit flow, edit memory, change.before)
  path = match code {
    :plain(path) => path
    :marked(newest, oldest) => flow.version("change", newest, oldest)
    :retired(path) => {
      flow.retire_version("change", path)
      path
    }
  }

  follow(edit flow, edit memory, change.paths[path] + change.after)
  "{memory.seen} by path {path}"
}

fn deployed(newest: Version) -> Code {
  if newest == 0 { :plain(0) } else { :marked(newest, 0) }
}

fn resume(history: [Event], now: Moment, change: Change, code: Code) -> helpers.Turn {
  durable.resume(history, now, (edit flow, _) => changed(edit flow, change, code))
}

// Code that stops where the change is only departs from a history that goes further.
fn has_passed(run: Run, change: Change) -> Bool {
  _ = durable.resume(run.history, run.now, workflow_of(change.before)) catch Mismatch(_) {
    return true
  }

  false
}

// Returns the run, and the path that it should be on: that of the code which first took it past the
// change.
fn play_deploys(change: Change, periods: [Period; 3]) -> (Run, Version?) {
  var run = Run {}, path: Version? = none
  for newest, period in periods {
    if newest > 0 {
      run.history.truncate(max(run.history.size - period.lost, 1))
      if not has_passed(run, change) { path = none }
      run.resume((edit flow, _) => changed(edit flow, change, deployed(newest)))
    }

    play_on(
      edit run,
      period.actions,
      (edit flow, _) => changed(edit flow, change, deployed(newest)),
    )
    if path is none and has_passed(run, change) { path = newest }
  }

  (run, path)
}

test "a change under a new marker suits every stored run" (change: Change, actions: Actions) {
  was: Version = each(0, 1)
  newest: Version = each(was + 1..=2)
  var run = Run {}
  play_on(edit run, actions, (edit flow, _) => changed(edit flow, change, deployed(was)))
  for size in 1..=run.history.size {
    stored = Run { history: copy run.history[..size], now: run.now }
    turn = resume(stored.history, run.now, change, deployed(newest))
    if has_passed(stored, change) {
      expect turn == resume(stored.history, run.now, change, deployed(was))
    }
  }
}

test "through two deploys, a run keeps to one path, and only code that has that path suits it" (
  change: Change,
  periods: [Period; 3],
) {
  (run, taken) = play_deploys(change, periods)
  path = taken else return
  turn = resume(run.history, run.now, change, if path == 0 { :plain(0) } else { :retired(path) })
  for newest in 1..=2 {
    for oldest in 0..=newest {
      if oldest <= path <= newest {
        expect resume(run.history, run.now, change, :marked(newest, oldest)) == turn
      } else {
        expect resume(run.history, run.now, change, :marked(newest, oldest)) fails Mismatch {
          instead: :refused_version("change", path),
          ..,
        }
      }
    }
  }

  if path > 0 {
    expect resume(run.history, run.now, change, :retired(3 - path)) fails Mismatch {
      instead: :refused_version("change", path),
      ..,
    }
  }
}

test "a retired marker leaves no trace in a new run, so it can be deleted" (
  change: Change,
  actions: Actions,
  path: Version,
) {
  var retired = Run {}, plain = Run {}
  play_on(edit retired, actions, (edit flow, _) => changed(edit flow, change, :retired(path)))
  play_on(edit plain, actions, (edit flow, _) => changed(edit flow, change, :plain(path)))
  expect retired == plain
}
