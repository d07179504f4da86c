// The one path that every wait takes, whether its end is recorded or still to be decided.

part of flow

fn Flow.stop_if_canceled(self) fails Canceled {
  if @is_canceled and @is_cancelable { fail Canceled {} }
}

// A wait that fails if the run is canceled, so it never returns `:cancel`.
fn Flow.wait_for(
  edit self,
  kind: WaitKind,
  take wait: Wait,
  accepts: fn(Signal) -> Bool = no_signal,
) -> Waker fails Suspended | Canceled {
  proved require kind is not :sleep or wait.tasks.is_empty()

  @stop_if_canceled()
  waker = @next_waker(Listener { kind, wait, hears_cancel: @is_cancelable }, accepts)
  if waker is :cancel { @is_canceled = true }
  @stop_if_canceled()
  waker
}

// Waits for the first of these tasks to end, whether or not the run is canceled.
fn Flow.wait_for_ending(edit self, take tasks: List<Size>) -> Waker fails Suspended {
  @next_waker(Listener { kind: :tasks, wait: Wait { tasks }, hears_cancel: false })
}

// Every wait comes here. What woke it is recorded, so a replay doesn't choose again.
fn Flow.next_waker(edit self, listener: Listener, accepts: fn(Signal) -> Bool = no_signal) -> Waker
    fails Suspended {
  // A sleep ignores when things arrived, so it mustn't have tasks that could come too late.
  proved require listener.kind is not :sleep or listener.wait.tasks.is_empty()

  claim @follows(old self) and fails == @is_suspended
  claim identical(@versions, old @versions)

  // The wait ends as its history says, and at the time that it says.
  claim if succeeds { @was_woken_by(result) }

  // A wake that's recorded is never chosen again, whatever has arrived since or the clock says.
  claim every position, event in old @history.events {
    if succeeds and (old self).is_next(position) {
      event.fact is :decided(:wait(recorded))
        and recorded == listener.wait
        and position + 1 < @cursor
        and has_no_decision(@history.events, position + 1, @cursor - 1)
    }
  }

  // A wake that's new is the one that the events before it and the host's time call for. If there's
  // none, the run is left waiting.
  claim if succeeds and @cursor > old @history.events.size {
    is_rightful(result, @history.events[..@cursor - 1], listener, accepts, old @clock)
  }

  claim if fails and not old @is_suspended and @mismatch is none {
    is_rightful(none, @history.events, listener, accepts, old @clock)
  }

  // The code only gets past a wake that it could have had.
  claim if succeeds { fits_wait(result, listener.wait, @now) }
  claim if succeeds and result is :cancel { listener.hears_cancel }
  claim if succeeds and result is :signal(position) {
    position < @history.events.size
      and @history.events[position].fact is :received(:signal(_, signal))
      and accepts(signal)
  }

  @decide(:wait(listener.wait))
  spec waited = @cursor - 1
  if @next_decision() is none {
    first = @history.waker_for(listener, accepts, @clock) else @suspend()
    @record(:wake(first))
  }

  event = @history.events[@cursor]
  :decided(:wake(waker)) = event.fact else never  // A history has nothing else after a wait.

  // The history only lets a wake follow a wait that it fits.
  prove fits_wait(waker, listener.wait, event.at) by {
    prove @history.events[waited].fact is :decided(:wait(recorded)) and recorded == listener.wait
    prove waited < @cursor and has_no_decision(@history.events, waited + 1, @cursor)
  }

  if waker is :signal(position) and not accepts(@history.signal_at(position).1) {
    @depart(@cursor, :refused_signal)
  }

  if waker is :cancel and not listener.hears_cancel { @depart(@cursor, :refused_cancel) }
  @now = event.at
  @cursor += 1
  waker
}

fn Flow.suspend(edit self) -> never fails Suspended {
  proved require @cursor == @history.events.size and @history.open_wait is not none
  proved require @history.open_wait?.deadline is not some(due) or @clock < due

  @is_suspended = true
  fail Suspended {}
}
