// Tries a failed step again, by way of `step` and `sleep`.

part of flow

// Runs a step up to `tries` times, sleeping for the pause after each failure but the last, and
// returns the first result. Each try has its own key, and one that failed may have had an effect,
// so this is only for steps that are safe to repeat. Once a try has failed, a cancel raises the
// latest failure, and not Canceled.
pub fn Flow.retry(edit self, take step: Step, tries: Int, pause: Duration) -> Result
    fails Suspended | Canceled | Failed {
  require tries >= 1

  spec first = old @task_count

  // It makes no more tries than it's given. Each but the first starts after the one before has
  // failed, so only one is ever open, and after the pause.
  claim @task_count <= first + tries
  claim every position, event in @history.events {
    if old @cursor <= position < @cursor and event.fact is :decided(:start_step(task, _)) {
      first <= task < @task_count
        and (task == first or has_paused(@history.events, task - 1, pause, position))
    }
  }

  // A result is the latest try's. So is a failure, or else the one before if the latest was
  // stopped.
  claim if succeeds { @task_count > first and @latest_ended_with(:done(result)) }
  claim if fails Failed(failure) {
    failure.task is some(task)
      and task.number >= first
      and task.number == @task_count - (if @latest_ended_with(:canceled) { 2 } else { 1 })
      and ended_with(@history.events, task.number, :failed(failure.reason))
  }

  // It only gives up early if the run or the latest try was canceled.
  claim if fails Failed(_) and @task_count < first + tries {
    (@is_canceled and @is_cancelable) or @latest_ended_with(:canceled)
  }

  // It only raises Canceled for a try that was, or for a cancel that woke the run from a pause.
  claim if fails Canceled(_) and @task_count > first {
    @latest_ended_with(:canceled) or @last_decided(:wake(:cancel))
  }

  // Canceled never hides a try that failed, unless the history has already gone on from there.
  claim if fails Canceled(_) and @is_caught_up() {
    every number in first..@task_count { not has_failed(@history.events, number) }
  }

  var latest = { return @step(step) } catch Failed(failure) { failure }
  for made in 1..tries {
    invariant @task_count == first + made
    invariant @follows(old self)
    invariant latest.task?.number == @task_count - 1 and @latest_ended_with(:failed(latest.reason))
    invariant @was_woken_by(:task(@task_count - 1))
    invariant every position, event in @history.events {
      if old @cursor <= position < @cursor and event.fact is :decided(:start_step(task, _)) {
        first <= task < @task_count
          and (task == first or has_paused(@history.events, task - 1, pause, position))
      }
    }

    if @is_canceled and @is_cancelable { break }
    {
      @sleep(pause)
      return @step(step)
    } catch problem {
      match problem {
        Failed(failure) => latest = failure
        Canceled(_) => if @passes_marker(raises_failure) { break } else { fail problem }
        Suspended(_) => fail problem
      }
    }
  }

  fail latest
}

// Marks where `retry` raised a failure in place of Canceled. Earlier releases raised Canceled, and
// a history that has gone on from there without this marker has to keep that path.
const raises_failure = "durable: retry raises its latest failure"
