// What a call on a Flow can fail with, and what the host is told when a replay fails.

part of flow

// How a call leaves a workflow that can't go on yet. Let it pass. Catching it gains nothing, since
// nothing more is recorded, and what the workflow returns is ignored.
pub type Suspended {}

// The run was canceled, or a task was whose result it needed. If this leaves the workflow, the run
// ends as canceled. The run's tasks may still have had an effect, and `settle` says how each ended.
pub data Canceled {}

// A task failed whose result was needed. To give up on purpose, fail with one that has no task. If
// this leaves the workflow, the run ends as failed with the reason.
pub data Failed { reason: Text, task: Task? = none }

// What the code did, where the history has something else.
pub type Departure<Step, Result> =
  | decided(Decision<Step, Result>)
  | refused_signal                               // A wait doesn't accept the signal that woke it.
  | refused_cancel                               // A wait that was canceled is now uncancelable.
  | refused_version(change: Text, number: Size)  // The code has no path for the run's version.

// The first place where a workflow's code departs from a run's history.
pub data Mismatch<Step, Result> {
  position: Size,
  recorded: Decision<Step, Result>,
  instead: Departure<Step, Result>,
}

Mismatch<Step: Json, Result: Json> is Shown {
  fn text(self) -> Text {
    instead = match @instead {
      :decided(decision) => decision.describe()
      :refused_signal => "doesn't accept that signal"
      :refused_cancel => "can't be canceled there"
      :refused_version(change, number) => "has no version {number} of {json.quote(change)}"
    }

    "at event {@position} the run {@recorded.describe()}, but the code {instead}"
  }
}

// The workflow made a step or a result that storage wouldn't give back, which would lose the run.
pub data BadDecision<Step, Result> { decision: Decision<Step, Result> }

BadDecision<Step: Json, Result: Json> is Shown {
  fn text(self) -> Text {
    "the code {@decision.describe()}, which can't be read back from its JSON"
  }
}
