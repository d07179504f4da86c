// README.md's first program.

import durable
import json { Json }
import system { FakeLog, FakeStdout }

type Step = analyze(samples: List<Text>) | sequence(sample: Text)
type Result = reading(Int) | report(total: Int) | rejected
type Signal = approve | reject
Step is Json
Result is Json
Signal is Json

type Flow = durable.Flow<Step, Result, Signal>
data Unexpected {}

// A run is started with a step, and ends with a result.
fn analysis(edit flow: Flow, step: Step) -> Result {
  :analyze(samples) = step else fail Unexpected {}
  tasks = samples.map(sample => flow.start_step(:sequence(sample)))
  var total = 0
  for result in flow.all(tasks) {
    :reading(count) = result else fail Unexpected {}
    total += count
  }

  verdict = flow.receive_until(flow.now + 7 * 24h, _ => true)
  if verdict == :approve { :report(total) } else { :rejected }
}

fn main() {
  var history = List<durable.Event<Step, Result, Signal>>()  // This would be in your database.
  var inputs: List<durable.Input<Step, Result, Signal>> = [:start("batch-1", :analyze(["a", "b"]))]
  while not inputs.is_empty() {
    turn = durable.advance(history, inputs, Clock.now(), analysis)
    history.extend(turn.events)  // Store the events before you carry out the commands.
    inputs.clear()
    for command in turn.commands {
      match command {
        :run_step(key, _) | :cancel_step(key, _) => inputs.push(:ended(key, :done(:reading(21))))
        :wake_at(_) => inputs.push(:signal("review-1", :approve))  // A reviewer answers in time.
        :deliver(_, _) => panic("this workflow has no children")
      }
    }
  }

  // After a crash, this returns the commands that are still needed.
  turn = durable.resume(history, Clock.now(), analysis)
  if turn.outcome is some(:done(result)) { Console.print("{result}") }  // report(42)
}

test "the first program prints its report" {
  var stdout = FakeStdout.new()
  code = with Console = edit stdout, Log = FakeLog.new() { main() }
  expect code == 0 and stdout.out.utf8_lossy() == "report(42)\n"
}

const readme: [u8] = embed "../README.md"
const source: [u8] = embed "readme.tests"

test "README.md shows this very program" {
  start = source.find_bytes("type Step") else never
  end = source.find_bytes("\ntest ") else never
  expect readme.contains(source[start..end])
}
