import ./helpers { Flow, Mismatch, Run, done, hour, signal, start }

fn is_vote(signal: Text) -> Bool { signal.starts_with("vote") }

fn two_votes(edit flow: Flow, _cake: Text) -> Text {
  _ = flow.step("ask")
  "{flow.receive(is_vote)}, {flow.receive(is_vote)}"
}

test "signals are kept until they're wanted, and are taken once each, oldest first" {
  var run = Run {}
  run.give([start(), signal("noise"), signal("vote b")], two_votes)
  waiting = run.give([done(0, ""), signal("vote b")], two_votes)
  expect waiting.outcome is none and waiting.unread_signals.is_empty()
  turn = run.give([signal("vote a"), signal("vote c")], two_votes)
  expect turn.outcome == :done("vote b, vote a")
  expect turn.unread_signals == [("noise", "noise"), ("vote c", "vote c")]
}

test "equal signals with different ids are both delivered" {
  var run = Run {}
  run.give([start()], two_votes)
  turn = run.give([done(0, ""), :signal("ann", "vote"), :signal("bo", "vote")], two_votes)
  expect turn.outcome == :done("vote, vote")
}

fn vote_by_noon(edit flow: Flow, _cake: Text) -> Text {
  _ = flow.step("ask")
  flow.receive_until(hour(12), is_vote) else "no vote"
}

fn outcome_of_vote_at(now: Moment, is_busy: Bool) -> Text {
  var run = Run {}
  run.give([start()], vote_by_noon)
  if not is_busy { run.give([done(0, "")], vote_by_noon) }
  run.now = now
  run.give([signal("vote")], vote_by_noon)
  run.now = hour(99)
  :done(text) = run.give([done(0, "")], vote_by_noon).outcome else never
  text
}

test "a signal beats a deadline if it came in time, even if the run only looks later" {
  is_busy = each(false, true)
  expect outcome_of_vote_at(hour(11), is_busy) == "vote"
  expect outcome_of_vote_at(hour(12), is_busy) == "vote"
  expect outcome_of_vote_at(hour(12) + 1us, is_busy) == "no vote"
}

test "a signal that comes after the run has finished is handed back" {
  var run = Run {}
  run.give([start()], vote_by_noon)
  run.now = hour(12)
  expect run.give([done(0, "")], vote_by_noon).outcome == :done("no vote")
  turn = run.give([signal("vote")], vote_by_noon)
  expect turn.outcome == :done("no vote") and turn.unread_signals == [("vote", "vote")]
}

test "a changed test keeps the signal that was taken, or is a mismatch" {
  var run = Run {}
  run.give([start(), signal("noise"), signal("vote")], (edit flow, _) => flow.receive(is_vote))
  expect run.resume((edit flow, _) => flow.receive(_ => true)).outcome == :done("vote")
  expect run.resume((edit flow, _) => flow.receive(text => text == "noise")) fails Mismatch {
    position: 4,
    recorded: :wake(:signal(2)),
    instead: :refused_signal,
  }
}

test "a signal that was queued in an outage only wins if it's given before the run is resumed" {
  var run = Run {}
  run.give([start()], vote_by_noon)
  run.give([done(0, "")], vote_by_noon)
  is_resumed_first = each(false, true)
  run.now = hour(20)
  if is_resumed_first { run.resume(vote_by_noon) }
  run.now = hour(11)
  expect run.give([signal("vote")], vote_by_noon).outcome
    == :done(if is_resumed_first { "no vote" } else { "vote" })
}
