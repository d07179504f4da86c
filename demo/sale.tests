type Input = durable.Input<Text, Text, Text>
type Command = durable.Command<Text, Text, Text>

const own_key = durable.Key { run: "parent", task: 0 }

fn key(task: Size) -> durable.Key { durable.Key { run: own_key.id(), task } }

fn tell_parent(outcome: durable.Outcome<Text>) -> Command {
  :deliver("parent", [:ended(own_key, outcome)])
}

data Child { history: List<durable.Event<Text, Text, Text>> = [] }

fn Child.give(edit self, inputs: [Input]) -> List<Command> {
  turn = durable.advance(@history, inputs, Moment.epoch(), sell)
  @history.extend(turn.events)
  turn.commands
}

fn canceled_while_charging() -> Child {
  var child = Child {}
  expect child.give([:start_child(own_key, "kettle")]) == [:run_step(key(0), "charge")]
  expect child.give([:start_child(own_key, "kettle"), :cancel]) == [:cancel_step(key(0), "charge")]
  child
}

test "a charge that goes through is refunded before the parent hears of the cancel" {
  var child = canceled_while_charging()
  expect child.give([:ended(key(0), :done("paid"))]) == [:run_step(key(1), "refund parent~0~0")]
  expect child.give([:ended(key(1), :done("refunded"))]) == [tell_parent(:canceled)]
}

test "a charge that was stopped isn't refunded, and the parent hears at once" {
  var child = canceled_while_charging()
  expect child.give([:ended(key(0), :canceled)]) == [tell_parent(:canceled)]
}
