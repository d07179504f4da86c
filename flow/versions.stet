// Version markers, which let a run keep the path that it took when the code changes. A workflow
// asks for them by `version`, and the package's own calls by `passes_marker`.

part of flow

// A run's version of one change, and the position of the decision that it was read from.
data Chosen { number: Size, position: Size }

// Says which version of a change this run follows. It's 0 for a run that got past this point before
// the code asked, and otherwise whichever was the newest when the run first got here. A run gets
// the same answer each time that it asks. One whose version is outside the range is a mismatch.
pub fn Flow.version(edit self, change: Str, newest: Size = 1, oldest: Size = 0) -> Size
    fails Suspended {
  require oldest <= newest

  // A run that's past this point gets the version of its marker, or 0 if it has none. Its history
  // stays as it is, and it's only refused if the code has no path for that version.
  claim every position, event in old @history.events {
    if not (old @versions).has(change) and (old self).is_next(position) {
      followed = marked_version(event, change) else 0
      @history.events.size == old @history.events.size
        and if oldest <= followed <= newest {
          succeeds and result == followed
        } else {
          @mismatch is not none
        }
    }
  }

  // A run that's here for the first time gets the newest, and a marker that says so.
  claim if not (old @versions).has(change) and (old self).is_caught_up() {
    succeeds
      and result == newest
      and marked_version(@history.events[@history.events.size - 1], change) == newest
  }

  // Asking again gives the same answer.
  claim if succeeds { @versions.get(change)?.number == result }
  claim every other, chosen in old @versions { @versions.get(other) == chosen }

  if @is_suspended { fail Suspended {} }
  if not @versions.has(change) {
    if @next_decision() is none { @record_marker(change, newest) }
    position = @cursor
    @versions[change] = Chosen { number: @take_marker(change) else 0, position }
  }

  Chosen { number, position } = @versions.get(change) else never
  if not (oldest <= number <= newest) { @depart(position, :refused_version(change, number)) }
  number
}

// Takes the place of `version` once only one path is left. It accepts that version's marker, and
// records none, so it can be deleted when the runs that have one, and their parents, are settled.
pub fn Flow.retire_version(edit self, change: Str, number: Size = 1) fails Suspended {
  if @is_suspended { fail Suspended {} }
  position = @next_decision() else {
    @retired.push((change, number))
    return
  }

  if @take_marker(change) is some(marked) and marked != number {
    @depart(position, :refused_version(change, marked))
  }
}

// Whether the run has this marker here, or is here for the first time and is given it. Unlike
// `version`, it doesn't answer for the rest of the run.
fn Flow.passes_marker(edit self, change: Str) -> Bool fails Suspended {
  // It passes no decision but the marker.
  claim @follows(old self) and @has_started_nothing(old self)
  claim identical(self, Flow { ..old self, history: @history, cursor: @cursor, retired: @retired })
  claim if succeeds and not result {
    has_no_decision(@history.events, old @cursor, @cursor) and not @is_caught_up()
  }

  // A run that's here for the first time has the marker, and any other if its history has it next.
  claim if (old self).is_caught_up() { succeeds and result }
  claim every position, event in old @history.events {
    if (old self).is_next(position) {
      succeeds
        and result == (marked_version(event, change) is not none)
        and @history.events.size == old @history.events.size
    }
  }

  if @is_suspended { fail Suspended {} }
  if @next_decision() is none { @record(:version(change, 1)) }
  @take_marker(change) is not none
}

// In a replay, a `retire_version` of the same change just before this would take the new marker for
// its own. So it's given one first.
fn Flow.record_marker(edit self, change: Str, newest: Size) fails Suspended {
  proved require not @is_suspended and @cursor == @history.events.size
  claim succeeds
    and @follows(old self)
    and not @is_suspended
    and identical(@versions, old @versions)
  claim @history.events.size == @cursor + 1
  claim @history.events[@cursor].fact is :decided(:version(name, number))
    and name == change
    and number == newest

  for (name, number) in copy @retired {
    if name == change { @decide(:version(change, number)) }
  }

  @record(:version(change, newest))
}

// If the decision at the cursor is this change's marker, passes it and returns its version.
fn Flow.take_marker(edit self, change: Str) -> Size? {
  :version(marked, number) = @history.decision_at(@cursor) else return none
  if marked != change { return none }
  @cursor += 1
  number
}
