import durable { Outcome }
import ./helpers { Flow, Input, Mismatch, Run, done, hour, key, signal, start }

// Everything can happen while it's busy with step 2, before it looks.
fn quotes(edit flow: Flow, _cake: Text) -> Text {
  tasks = [flow.start_step("ask ann"), flow.start_step("ask bo")]
  _ = flow.step("tidy up")
  winner = match flow.select(tasks, hour(10), text => text == "stop") {
    :task(task, _) => "task {flow.key(task).task}"
    :signal(text) => text
    :deadline => "deadline"
  }

  flow.step("announce {winner}")
}

fn contenders() -> List<(Text, Input)> {
  [("task 0", done(0, "a")), ("task 1", done(1, "b")), ("stop", signal("stop"))]
}

test "the first to arrive wins, in one call or several, and goes on winning" {
  first = each(0..3)
  second = (first + each(1, 2)) % 3
  (name, _) = contenders()[first]
  var inputs = [first, second, 3 - first - second].map(index => contenders()[index].1)
  inputs.insert(each(0..=3), done(2, ""))

  var run = Run {}
  run.give([start()], quotes)
  for batch in inputs.chunks(each(1, 4)) { run.give(batch, quotes) }
  run.now = hour(99)
  expect run.resume(quotes).commands == [:run_step(key(3), "announce {name}")]
}

test "a result that comes after the deadline loses, even if the timer was never delivered" {
  var run = Run {}
  run.give([start()], quotes)
  run.give([done(2, "")], quotes)
  run.now = hour(11)
  expect run.give([done(0, "a")], quotes).commands == [:run_step(key(3), "announce deadline")]
}

test "a signal that loses is left for a later wait" {
  inputs = [done(0, "a"), signal("stop"), done(2, ""), done(3, "")]
  var run = Run {}
  run.give([start()], quotes)
  run.give(inputs[..3], quotes)
  expect run.give(inputs[3..], quotes).unread_signals == [("stop", "stop")]
}

test "a race with other contenders is a mismatch" {
  var run = Run {}
  run.give([start()], quotes)
  run.give([done(2, "")], quotes)
  expect run.resume((edit flow, cake) => {
    tasks = [flow.start_step("ask ann"), flow.start_step("ask bo")]
    _ = flow.step("tidy up")
    _ = flow.select(tasks[..1], hour(10))
    cake
  }) fails Mismatch { position: 7, .. }
}

// Like `quotes`, but a cancel can't disturb it before the race, and any vote can win.
fn open_race(edit flow: Flow, _cake: Text) -> Text {
  tasks = [flow.start_step("ask ann"), flow.start_step("ask bo")]
  _ = flow.uncancelable((edit inner) => inner.step("tidy up"))
  match flow.select(tasks, hour(10), text => text.starts_with("vote")) {
    :task(task, _) => "task {flow.key(task).task}"
    :signal(text) => text
    :deadline => "deadline"
  }
}

// What can happen to `open_race`, with its outcome if that's first. No input means that the
// deadline passes.
fn happenings() -> List<(Input?, Outcome<Text>)> {
  [
    (done(0, "a"), :done("task 0")),
    (done(1, "b"), :done("task 1")),
    (signal("vote z"), :done("vote z")),
    (signal("vote a"), :done("vote a")),
    (:cancel, :canceled),
    (none, :done("deadline")),
  ]
}

test "in every order of tasks, signals, a cancel and the deadline, the first one wins" {
  var left = happenings(), order = List<(Input?, Outcome<Text>)>()
  while not left.is_empty() { order.push(left.remove(each(0..left.size))) }

  var run = Run {}
  run.give([start(), signal("noise")], open_race)
  if each(false, true) { run.give([done(2, "")], open_race) }  // Or else it looks after them all.
  for (input, _) in order {
    if input is some(given) { run.give([given], open_race) } else { run.now = hour(11) }
  }

  expect run.give([done(2, "")], open_race).outcome == order[0].1
}
