import json

type TestFact = Fact<Text, Int, Text>
type TestEvent = Event<Text, Int, Text>

fn numbered(facts: [TestFact]) -> List<TestEvent> {
  List.filled_by(facts.size, position => {
    Event { position, at: Moment.from_seconds(position), fact: facts[position] }
  })
}

fn ended(run: Str, task: Size) -> TestFact { :received(:ended(Key { run, task }, :done(7))) }

fn whole_run() -> List<TestFact> {
  [
    :received(:start("run", "bake")),
    :decided(:start_step(0, "knead")),
    :decided(:wait(Wait { tasks: [0] })),
    ended("run", 0),
    :decided(:wake(:task(0))),
    :decided(:finish(:done(8))),
  ]
}

// The flaw of an event that follows the first few of a whole run.
fn flaw_after(count: Size, fact: TestFact) -> Flaw? {
  _ = History.load(numbered(whole_run()[..count] + [fact])) catch damage {
    expect damage.position == count
    return damage.flaw
  }

  none
}

test "a history loads from JSON, and says how its tasks and its run ended" {
  history = History.load(json.decode<List<TestEvent>>(json.encode(numbered(whole_run()))))
  expect history.task_outcome(0) == :done(7) and history.outcome() == :done(8)
  expect history.key(0).id() == "run~0"
}

test "a history that stops anywhere loads" {
  expect History.load(numbered(whole_run()[..each(1..=6)])) succeeds
}

test "a lost, doubled or backdated event is damage" {
  var events = numbered(whole_run())
  match each(0..3) {
    0 => _ = events.remove(3)
    1 => events.insert(3, events[2])
    else => events[3].at = Moment.epoch()
  }

  expect History.load(events) fails DamagedHistory { position: 3, flaw: :out_of_order }
}

test flaw_after {
  0, ended("run", 0)                      => :not_a_start
  0, :received(:start("run~1", "bake"))   => :reserved_id
  1, :received(:start("run", "boil"))     => :already_started
  1, ended("run", 0)                      => :unknown_task
  2, ended("other", 0)                    => :unknown_task
  4, ended("run", 0)                      => :repeated
  1, :decided(:start_step(1, "knead"))    => :out_of_order
  2, :decided(:wait(Wait { tasks: [1] })) => :unknown_task
  2, :decided(:wake(:task(0)))            => :impossible
  3, :decided(:wake(:task(0)))            => :impossible
  4, :decided(:wake(:task(1)))            => :impossible
  4, :decided(:wake(:deadline))           => :impossible
  4, :decided(:wake(:signal(3)))          => :impossible
  1, :decided(:cancel_task(0))            => :unknown_task
  4, :decided(:wake(:cancel))             => :impossible
  4, :decided(:finish(:done(8)))          => :impossible
  6, :decided(:start_step(1, "knead"))    => :impossible
  3, :decided(:terminate("stuck"))        => none
  6, :decided(:terminate("stuck"))        => :impossible
}

test "no decision can follow a termination, even the end of the wait that it cut short" {
  decision: Decision<Text, Int> = each(:wake(:task(0)), :finish(:done(8)), :terminate("again"))
  facts = whole_run()[..4] + [:decided(:terminate("stuck")), :decided(decision)]
  expect History.load(numbered(facts)) fails DamagedHistory { position: 5, flaw: :impossible }
}

test "a new event is never earlier than the one before it" {
  var history = History.load(numbered(whole_run()[..3]))
  history.record(ended("run", 0), Moment.epoch())
  expect history.latest_time() == Moment.from_seconds(2)
}
