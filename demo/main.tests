import system { FakeLog, FakeStdout }

test "the card is charged once, although the host crashes" {
  var stdout = FakeStdout.new()
  code = with Console = edit stdout, Log = FakeLog.new() { main() }
  expect code == 0
  expect stdout.out.utf8_lossy().lines() == [
    "hour 0: order-1~0 runs charge(2500), and the host crashes before it stores the result",
    "hour 0: order-1~0 runs charge(2500)",
    `hour 0: order-1~1~0 runs book_courier("kettle")`,
    `hour 6: order-1~1~1 runs book_courier("kettle")`,
    `hour 6: order-1~1 is done: ok("parcel order-1~1~1")`,
    `hour 6: order-1 is done: ok("parcel order-1~1~1")`,
    `hour 24: order-2 is done: failed("not confirmed")`,
    `hour 24: what really happened: [charge(2500), book_courier("kettle")]`,
  ]
}

test "a timer from an earlier turn, carried out late, doesn't put off the one that's needed" {
  var host = Host { now: Moment.epoch(), services: Services(busy_couriers: 0) }
  for hours in each([1, 168], [168, 1]) {
    host.carry_out("order", :wake_at(Moment.epoch() + hours * 1h))
  }

  expect host.timers.get("order") == Moment.epoch() + 1h
}

test "a card is charged although another host writes in the middle of that turn" {
  var host = Host { now: Moment.epoch(), services: Services(busy_couriers: 0) }
  order = Order { item: "kettle", cents: 2500 }
  inputs: List<Input> = [:start("order", :fulfil(order)), :signal("click", :confirmed)]
  var turn = host.advance("order", inputs)
  rest = turn.events.split_off(each(1..turn.events.size))
  host.storage["order"] = turn.events.map(event => json.encode(event))

  // The other host shares the storage, and here the queue too.
  host.give("order", [:signal("second click", :confirmed)])
  host.commit_or_retry("order", inputs, Turn { ..turn, events: rest })
  with Console = FakeStdout.new() { host.work() }
  expect host.services.effects == [:charge(2500), :book_courier("kettle")]
}
