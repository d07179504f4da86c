// Judges every wait of a generated workflow against all that could have ended it: its tasks, the
// signals that it accepts, a cancel and its deadline. A history doesn't say which signals a wait
// accepts, so these workflows are traced, and each wait is matched with the line that made it.

import durable { Wait, Waker }
import ./generated {
  Actions, Color, Line, Lines, ending_of, outcome_of, play_on, wake_by, workflow_of,
}
import ./helpers { Event, Run }

// The events of one line. `end` is the position of its trace, which is none if it's still waiting.
data Span { line: Line, start: Size, end: Size? }

fn trace_of(event: Event) -> Text? {
  :decided(:version(name, _)) = event.fact else return none
  if name.starts_with("line ") { name } else { none }
}

fn spans(lines: [Line], history: [Event]) -> List<Span> {
  ends = history.filter(event => trace_of(event) is not none).map(event => event.position)
  List.filled_by(min(ends.size + 1, lines.size), index => {
    Span { line: lines[index], start: ends.get(index - 1) else 0, end: ends.get(index) }
  })
}

fn innermost(line: Line) -> Line {
  if line is :uncancelable(part) { innermost(part) } else { line }
}

fn is_uncancelable(line: Line) -> Bool { line is :undo | :uncancelable(_) }

fn wanted_color(line: Line) -> Color? {
  match innermost(line) {
    :receive(color, _) | :select(_, _, color, _) | :race(_, _, color, _) => color
    else => none
  }
}

// Whether a cancel has stopped this line, which can then only wait for its tasks to end.
fn is_stopped(line: Line, known: [Event]) -> Bool {
  wake_by(known, :cancel) is not none and not is_uncancelable(line)
}

// How the event would end the wait, if it came first.
fn contender(event: Event, wait: Wait, line: Line, known: [Event]) -> Waker? {
  match event.fact {
    :received(:ended(key, _)) if wait.tasks.has(key.task) => :task(key.task)
    :received(:signal(_, text)) => {
      color = try wanted_color(line)
      if is_stopped(line, known) or wake_by(known, :signal(event.position)) is not none {
        return none
      }

      if text.starts_with(color.name) { :signal(event.position) } else { none }
    }
    :received(:cancel) if not is_uncancelable(line) and not is_stopped(line, known) => :cancel
    else => none
  }
}

fn rightful_winner(wait: Wait, line: Line, known: [Event], now: Moment) -> Waker? {
  // Nothing races with a sleep or a pause, so a cancel is never too late for one.
  is_sleep = innermost(line) is :sleep(_) | :retry(_, _) and wait.tasks.is_empty()
  for event in known {
    if not is_sleep and wait.deadline is some(due) and event.at > due { break }
    if contender(event, wait, line, known) is some(waker) { return waker }
  }

  if wait.deadline is some(due) and due <= now { :deadline } else { none }
}

fn traced_run(lines: List<Line>, actions: Actions) -> Run {
  var run = Run {}
  play_on(edit run, actions, workflow_of(lines, is_traced: true))
  run
}

test "a wait goes to the first task, accepted signal or cancel that came in time, or a sleep to any cancel" (
  lines: Lines,
  actions: Actions,
) {
  Run { history, now } = traced_run(lines, actions)
  for span in spans(lines, history) {
    for event in history[span.start..span.end else history.size] {
      :decided(:wait(wait)) = event.fact else continue
      if history[event.position + 1..].first_where(it => it.fact is :decided(_)) is some(wake) {
        :decided(:wake(waker)) = wake.fact else never
        expect waker == rightful_winner(wait, span.line, history[..wake.position], wake.at)
      } else {
        expect rightful_winner(wait, span.line, history, now) is none
      }
    }
  }
}

fn known_outcome(known: [Event], task: Size) -> durable.Outcome<Text> {
  outcome_of(known, task) else panic("a line went on before task {task} had ended")
}

fn task_news(known: [Event], task: Size) -> Text { "run~{task} {known_outcome(known, task)}" }

// What waiting for the results of these tasks should give.
fn results_news(known: [Event], tasks: [Size]) -> Text {
  for task in tasks {
    if known_outcome(known, task) is :failed(reason) { return "run~{task} raised {reason}" }
  }

  results =
    tasks.filter_map(task => if known_outcome(known, task) is :done(text) { text } else { none })
  if results.size == tasks.size { results.join("+") } else { "canceled" }
}

// What a line that has ended should have seen, if it waited. `known` is the history up to its
// trace.
fn rightful_news(span: Span, known: [Event]) -> Text? {
  var awaited = List<Size>(), last_waker: Waker? = none
  for event in known[span.start..] {
    if event.fact is :decided(:wait(wait)) { awaited.extend(wait.tasks) }
    if event.fact is :decided(:wake(waker)) { last_waker = waker }
  }

  line = innermost(span.line)
  waker = try last_waker
  match line {
    :step | :undo => results_news(known, [awaited[0]])
    :retry(_, _) => {
      task = awaited.last_where(task => known_outcome(known, task) is not :canceled) else awaited[0]
      results_news(known, [task])
    }
    :all(_, _) => results_news(known, [awaited[0], awaited[awaited.size - 1]])
    :settle(_, _) => "{task_news(known, awaited[0])}, {task_news(known, awaited[awaited.size - 1])}"
    :race(_, _, _, _) if is_stopped(span.line, known) => {
      in_order = awaited.sorted_by(task => ending_of(known, task)?.position else never)
      first = in_order.first_where(task => known_outcome(known, task) is :done(_))
        else in_order.first_where(task => known_outcome(known, task) is :failed(_))
        else return "canceled"
      task_news(known, first)
    }
    else => match waker {
      :task(task) => task_news(known, task)
      :signal(position) => {
        :received(:signal(_, text)) = known[position].fact else never
        text
      }
      :deadline => if line is :sleep(_) | :receive(_, _) { "" } else { "deadline" }
      :cancel => "canceled"
    }
  }
}

test "a workflow is told who won and when, and how its tasks really ended if it's canceled" (
  lines: Lines,
  actions: Actions,
) {
  history = traced_run(lines, actions).history
  for index, span in spans(lines, history) {
    end = span.end else continue
    news = rightful_news(span, history[..end]) else continue
    woke = history[..end].last_where(event => event.fact is :decided(:wake(_))) else never
    expect trace_of(history[end]) == "line {index}: {news} at {woke.at}"
  }
}
