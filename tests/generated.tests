// Runs generated workflows on generated schedules, and judges each turn by plain searches of the
// history that share no code with the package. Other files have the tests that use these.

import durable { Canceled, Failed, Outcome, Suspended, Task, Waker }
import ./helpers {
  Command, Event, Flow, Input, Run, StoredWorkflow, done, failed, key, start, stopped,
}

pub type Workflow =
  pure fn(edit Flow, Text) -> Text fails Suspended | Canceled | Failed uses nothing

pub type Color = red | blue
pub type Hours = Int where 0 <= it <= 3
pub type Tries = Int where 1 <= it <= 4
pub type Version = Int where 0 <= it <= 2
pub type Pick = Int where 0 <= it <= 5

// One line of a workflow. A Pick chooses among the tasks that have been started.
pub type Line =
  | step
  | retry(Tries, Hours)
  | start_step
  | start_child
  | cancel(Pick)
  | settle(Pick, Pick)
  | all(Pick, Pick)
  | sleep(Hours)
  | receive(Color, Hours)
  | select(Pick, Pick, Color, Hours?)
  | race(Pick, Pick, Color, Hours?)
  | version(Color)
  | retire(Color, Version)
  | undo
  | uncancelable(Line)

pub type Lines = List<Line> where it.size <= 12

// A workflow's variables. Everything that it has seen goes into its next step and its result, so a
// replay that sees anything else is a mismatch.
pub data Memory { tasks: List<Task>, seen: Text = "" }

// The workflow that follows these lines. If it `is_traced`, a marker after each says what that saw.
pub fn workflow_of(lines: List<Line>, is_traced: Bool = false) -> StoredWorkflow {
  interpret(_, _, lines, is_traced)
}

fn interpret(edit flow: Flow, _cake: Text, lines: List<Line>, is_traced: Bool) -> Text {
  var memory = begin(edit flow)
  follow(edit flow, edit memory, lines, is_traced)
  memory.seen
}

pub fn begin(edit flow: Flow) -> Memory {
  Memory { tasks: [flow.start_step("first"), flow.start_child("second")] }
}

pub fn follow(edit flow: Flow, edit memory: Memory, lines: [Line], is_traced: Bool = false) {
  for index, line in lines {
    news = perform(edit flow, line, edit memory.tasks, memory.seen) catch problem {
      match problem {
        Canceled(_) => "canceled"
        Failed(failure) => "{flow.key(failure.task else never).id()} raised {failure.reason}"
        else => fail problem
      }
    }

    memory.seen.add(" {news} at {flow.now}")
    if is_traced { _ = flow.version("line {index}: {news} at {flow.now}") }
  }
}

fn perform(edit flow: Flow, line: Line, edit tasks: List<Task>, seen: Str) -> Text {
  match line {
    :step => return flow.step(seen)
    :retry(tries, hours) => return flow.retry(seen, tries, hours * 1h)
    :start_step => tasks.push(flow.start_step(seen))
    :start_child => tasks.push(flow.start_child(seen))
    :cancel(a) => flow.cancel(tasks[a % tasks.size])
    :settle(a, b) => {
      pair = two_of(tasks, a, b)
      outcomes = flow.settle(pair)
      return "{flow.key(pair[0]).id()} {outcomes[0]}, {flow.key(pair[1]).id()} {outcomes[1]}"
    }
    :all(a, b) => return flow.all(two_of(tasks, a, b)).join("+")
    :sleep(hours) => flow.sleep(hours * 1h)
    :receive(color, hours) => {
      return flow.receive_until(flow.now + hours * 1h, text => text.starts_with(color.name)) else ""
    }
    :select(a, b, color, hours) | :race(a, b, color, hours) => {
      pair = two_of(tasks, a, b)
      due = hours.map(count => flow.now + count * 1h)
      winner = if line is :race(_, _, _, _) {
        flow.race(pair, due, text => text.starts_with(color.name))
      } else {
        flow.select(pair, due, text => text.starts_with(color.name))
      }

      return match winner {
        :task(task, outcome) => "{flow.key(task).id()} {outcome}"
        :signal(text) => text
        :deadline => "deadline"
      }
    }
    :version(color) =>
      return "{flow.version(color.name, newest: if color == :red { 1 } else { 2 })}"
    :retire(color, number) => flow.retire_version(color.name, number)
    :undo => return flow.uncancelable((edit inner) => inner.step(seen))
    :uncancelable(part) =>
      return flow.uncancelable((edit inner) => perform(edit inner, part, edit tasks, seen))
  }

  ""
}

fn two_of(tasks: [Task], a: Pick, b: Pick) -> List<Task> {
  [tasks[a % tasks.size], tasks[b % tasks.size]]
}

pub type Action =
  | finish(Pick)
  | stop(Pick)
  | give_up(Pick)
  | signal(Color)
  | cancel
  | pass(Hours)
  | clock_goes_back
  | turn
  | keep
  | crash(kept: Pick)  // Only this many of the turn's events are stored.

pub type Actions = List<Action> where it.size <= 30

fn has_ended(history: [Event], task: Size) -> Bool { ending_of(history, task) is not none }

pub fn ending_of(history: [Event], task: Size) -> Event? {
  history.first_where(event => event.fact is :received(:ended(ended, _)) and ended.task == task)
}

pub fn outcome_of(history: [Event], task: Size) -> Outcome<Text>? {
  :received(:ended(_, outcome)) = (try ending_of(history, task)).fact else never
  outcome
}

pub fn wake_by(history: [Event], waker: Waker) -> Event? {
  history.first_where(event => event.fact == :decided(:wake(waker)))
}

pub fn open_tasks(history: [Event]) -> List<Size> {
  history.filter_map(event => {
    :decided(:start_step(task, _) | :start_child(task, _)) = event.fact else return none
    if has_ended(history, task) { none } else { task }
  })
}

// The command for each open task, as a host that had lost them all would need.
pub fn task_commands(history: [Event]) -> List<Command> {
  history.filter_map(event => {
    :decided(:start_step(task, step) | :start_child(task, step)) = event.fact else return none
    if has_ended(history, task) { return none }
    is_canceled = history.any(other => {
      other.fact == :decided(:cancel_task(task))
        or other.fact is :decided(:finish(_) | :terminate(_))
    })

    if event.fact is :decided(:start_step(_, _)) {
      return if is_canceled { :cancel_step(key(task), step) } else { :run_step(key(task), step) }
    }

    starting: Input = :start_child(key(task), step)
    :deliver("run~{task}", if is_canceled { [starting, :cancel].list() } else { [starting].list() })
  })
}

// Each wait is won by something that arrived in time, and that none of its tasks came before.
fn expect_fair_waits(history: [Event], now: Moment) {
  for event in history {
    :decided(:wait(wait)) = event.fact else continue
    wake = history[event.position + 1..].first_where(later => later.fact is :decided(_))
    known = history[..wake?.position else history.size]
    endings = wait.tasks.filter_map(task => ending_of(known, task))
    winner: Event? = match wake?.fact {
      some(:decided(:wake(:task(task)))) => ending_of(known, task) else never
      some(:decided(:wake(:signal(position)))) => known[position]
      some(:decided(:wake(:cancel))) =>
        known.first_where(it => it.fact is :received(:cancel)) else never
      else => none
    }

    if winner is some(first) {
      expect endings.all(ending => ending.position >= first.position)

      // A history doesn't say which waits were sleeps, so winners.tests judges these.
      may_be_canceled_sleep = wait.tasks.is_empty() and first.fact is :received(:cancel)
      expect may_be_canceled_sleep or wait.deadline is not some(due) or first.at <= due
    } else if wake is some(woken) {
      due = wait.deadline else never
      expect due <= woken.at and endings.all(ending => ending.at > due)
    } else {
      expect endings.is_empty() and (wait.deadline is not some(due) or now < due)
    }
  }
}

// Takes a turn, and checks that it issues exactly the commands that have newly become needed.
pub fn take_turn(edit run: Run, inputs: [Input], workflow: Workflow) {
  before = task_commands(run.history)
  turn = run.give(inputs, workflow)
  expect turn.commands.filter(command => command is not :wake_at(_))
    == task_commands(run.history).filter(command => not before.has(command))
  expect turn.is_settled == (turn.outcome is not none and open_tasks(run.history).is_empty())
  expect_fair_waits(run.history, run.now)
}

// Keeps inputs, and checks that nothing but them is recorded, and that nothing is issued.
fn keep_inputs(edit run: Run, inputs: [Input]) {
  arrival = max(run.now, run.history[run.history.size - 1].at)
  turn = run.keep(inputs)
  expect turn.commands.is_empty()
  for event in turn.events {
    expect event.at == arrival and event.fact is :received(input) and inputs.has(input)
  }

  for input in inputs {
    if input is :ended(ended, _) { expect has_ended(run.history, ended.task) }
  }

  expect (turn.outcome is not none) == run.history.any(event => event.fact is :decided(:finish(_)))
  expect turn.is_settled == (turn.outcome is not none and open_tasks(run.history).is_empty())
}

pub fn play(lines: List<Line>, actions: [Action]) -> Run {
  var run = Run {}
  play_on(edit run, actions, workflow_of(lines))
  run
}

// Starts the run if it's new, and plays the actions on it.
pub fn play_on(edit run: Run, actions: [Action], workflow: Workflow) {
  var inputs = List<Input>()
  take_turn(edit run, [start()], workflow)
  for index, action in actions + [:turn] {
    match action {
      :finish(pick) | :stop(pick) | :give_up(pick) => {
        open = open_tasks(run.history).filter(task => not inputs.has(stopped(task)))
        if open.is_empty() { continue }
        task = open[pick % open.size]
        inputs.push(match action {
          :stop(_) => stopped(task)
          :give_up(_) => failed(task, "f{index}")
          else => done(task, "r{index}")
        })
      }
      :signal(color) => inputs.push(:signal("{index}", "{color.name} {index}"))
      :cancel => inputs.push(:cancel)
      :pass(hours) => run.now += hours * 1h
      :clock_goes_back => run.now -= 1h
      :turn => take_turn(edit run, replace(edit inputs, []), workflow)
      :keep => keep_inputs(edit run, replace(edit inputs, []))
      :crash(kept) => {
        size = run.history.size
        take_turn(edit run, inputs, workflow)
        run.history.truncate(size + kept)
        turn = run.resume(workflow)
        expect turn.commands.filter(command => command is not :wake_at(_))
          == task_commands(run.history)
      }
    }
  }
}
