// Moves through the history. Each decision is checked against the next one that's recorded, or is
// recorded as a new one if there are none left.

part of flow

fn Flow.decide(edit self, take decision: Decision<Step, Result>) fails Suspended {
  claim @follows(old self) and fails == @is_suspended
  claim identical(@versions, old @versions)

  // The code only gets past a recorded decision by making it again. Anything else is reported.
  claim every position, event in old @history.events {
    if (old self).is_next(position) and event.fact is :decided(recorded) {
      @history.events.size == old @history.events.size
        and if recorded.matches(decision) {
          succeeds and @cursor == position + 1
        } else {
          identical(@mismatch, some(Mismatch { position, recorded, instead: :decided(decision) }))
        }
    }
  }

  // If none is left, the decision is recorded.
  claim if (old self).is_caught_up() {
    succeeds
      and @cursor == @history.events.size == old @history.events.size + 1
      and @history.events[@cursor - 1].fact is :decided(kept)
      and kept.matches(decision)
  }

  if @is_suspended { fail Suspended {} }
  match @next_decision() {
    some(position) => if not @history.decision_at(position).matches(decision) {
      @depart(position, :decided(decision))
    }
    none => @record(decision)
  }

  @cursor += 1
}

// Moves the cursor to the next recorded decision, if any is left.
fn Flow.next_decision(edit self) -> Size? {
  claim identical(self, Flow { ..old self, cursor: @cursor })
  claim @cursor >= old @cursor and has_no_decision(@history.events, old @cursor, @cursor)
  claim match result {
    some(position) =>
      position == @cursor and @history.events.get(position)?.fact is some(:decided(_))
    none => @cursor == @history.events.size
  }

  while (try @history.events.get(@cursor)).fact is :received(_) { @cursor += 1 }
  @cursor
}

fn Flow.record(edit self, take decision: Decision<Step, Result>) {
  proved require not @is_suspended and @cursor == @history.events.size
  claim identical(self, Flow { ..old self, history: @history, retired: @retired })
  claim adds_decisions(old @history.events, @history.events) and @history.events.size == @cursor + 1
  claim @history.events[@cursor].fact is :decided(kept) and kept.matches(decision)

  @retired.clear()
  @history.record(:decided(decision.as_stored()), @clock) catch flaw {
    panic("a workflow's decision can't be recorded: {flaw.reason}")
  }
}

fn Flow.depart(edit self, position: Size, take instead: Departure<Step, Result>) -> never
    fails Suspended {
  proved require position <= @cursor

  @mismatch = Mismatch { position, recorded: @history.decision_at(position), instead }
  @is_suspended = true
  fail Suspended {}
}
