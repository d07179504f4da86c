// Decides what ends a wait.

import ./events { Waker }

// An event that could end a wait.
internal data Arrival { position: Size, at: Moment, waker: Waker }

// The first arrival in the history wins, unless it came after the deadline. Going by the history,
// and not by when the workflow got round to looking, gives the same winner however late the host
// is.
internal fn first_waker(arrivals: [Arrival], deadline: Moment?, now: Moment) -> Waker? {
  first = arrivals.min_by(arrival => arrival.position)
  due = deadline else return first?.waker
  if first is some(arrival) and arrival.at <= due { return arrival.waker }
  if due <= now { :deadline } else { none }
}
