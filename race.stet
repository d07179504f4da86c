// Decides what ends a wait.

import ./events { Waker }

// An event that could end a wait.
internal data Arrival { position: Size, at: Moment, waker: Waker }

// The first arrival in the history wins, unless it came after the deadline. Going by the history,
// and not by when the workflow got round to looking, gives the same winner however late the host
// is.
internal fn first_waker(arrivals: [Arrival], deadline: Moment?, now: Moment) -> Waker? {
  // Whatever wins came in time, and before all of the others.
  claim if result is some(waker) and waker is not :deadline {
    any winner in arrivals {
      winner.waker == waker
        and (deadline is not some(due) or winner.at <= due)
        and every other in arrivals { winner.position <= other.position }
    }
  }

  // A deadline wins exactly when it has come and nothing beat it, so a timer is never early.
  claim if could_be_history(arrivals, now) {
    (result == :deadline)
      == (deadline is some(due) and due <= now and every arrival in arrivals { arrival.at > due })
  }

  // A workflow is only left waiting if nothing has happened.
  claim if could_be_history(arrivals, now) {
    (result is none) == (arrivals.is_empty() and (deadline is not some(due) or now < due))
  }

  first = arrivals.min_by(arrival => arrival.position)
  due = deadline else return first?.waker
  if first is some(arrival) and arrival.at <= due { return arrival.waker }
  if due <= now { :deadline } else { none }
}

// The arrivals are events that have happened, and their times follow their positions.
spec fn could_be_history(arrivals: [Arrival], now: Moment) -> Bool {
  every a in arrivals {
    a.at <= now and a.waker is not :deadline and every b in arrivals {
      if a.position <= b.position { a.at <= b.at }
    }
  }
}
