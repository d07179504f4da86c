// Decides what ends a wait.

import ./events { Wait, Waker }

internal type WaitKind =
  | sleep   // Nothing races with its deadline, so a cancel is never too late for it.
  | tasks   // It takes no signal, so it's spared the search for one.
  | select  // Signals race too, if they pass its test, and it may have no tasks.

// What a wait listens for, of which a history only records the Wait. A test for signals is a
// closure, which no record can hold, so that's passed beside this.
internal data Listener { kind: WaitKind, wait: Wait, hears_cancel: Bool }

// An event that could end a wait.
internal data Arrival { position: Size, at: Moment, waker: Waker }

// The first arrival in the history wins, unless it's too late. Going by the history, and not by
// when the workflow got round to looking, gives the same winner however late the host is.
internal fn first_waker(listener: Listener, arrivals: [Arrival], now: Moment) -> Waker? {
  spec deadline = listener.wait.deadline
  spec is_sleep = listener.kind is :sleep

  // Whatever wins came before all of the others, and in time unless it ends a sleep.
  claim if result is some(waker) and waker is not :deadline {
    any winner in arrivals {
      winner.waker == waker
        and (is_sleep or deadline is not some(due) or winner.at <= due)
        and every other in arrivals { winner.position <= other.position }
    }
  }

  // A deadline wins exactly when it has come and nothing beat it, so a timer is never early.
  claim if could_be_history(arrivals, now) {
    (result == :deadline)
      == (deadline is some(due)
        and due <= now
        and every arrival in arrivals { not is_sleep and arrival.at > due })
  }

  // A workflow is only left waiting if nothing has happened.
  claim if could_be_history(arrivals, now) {
    (result is none) == (arrivals.is_empty() and (deadline is not some(due) or now < due))
  }

  first = arrivals.min_by(arrival => arrival.position)
  if first is some(arrival) and listener.is_in_time(arrival) { return arrival.waker }
  if listener.wait.deadline is some(due) and due <= now { :deadline } else { none }
}

fn Listener.is_in_time(self, arrival: Arrival) -> Bool {
  match @kind {
    // If its deadline could beat a cancel, a canceled run would go on to start whatever comes next.
    :sleep => true
    :tasks | :select => @wait.deadline is not some(due) or arrival.at <= due
  }
}

// The arrivals are events that have happened, and their times follow their positions.
spec fn could_be_history(arrivals: [Arrival], now: Moment) -> Bool {
  every a in arrivals {
    a.at <= now and a.waker is not :deadline and every b in arrivals {
      if a.position <= b.position { a.at <= b.at }
    }
  }
}
