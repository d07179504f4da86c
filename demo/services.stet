// Stands in for the bank and the courier. Like real ones, they do each job once for each key, and
// they outlive a crash of the host.

import durable { Key, Outcome }
import ./shop { Result, Step }

pub type Services {
  busy_couriers: Size,  // This many bookings fail before one works.
  outcomes: Map<Key, Outcome<Result>> = Map(),
  pub readonly effects: List<Step> = [],
}

pub fn Services.new(busy_couriers: Size) -> Services { Services { busy_couriers } }

pub fn Services.run(edit self, key: Key, step: Step) -> Outcome<Result> {
  if @outcomes.get(key) is some(outcome) { return outcome }
  result = @perform(key, step)
  if result is :ok(_) { @effects.push(step) }
  @outcomes[key] = :done(result)
  :done(result)
}

// Remembering the key keeps a command that's still on its way from running the step later.
pub fn Services.cancel(edit self, key: Key) -> Outcome<Result> {
  @outcomes.get_or_insert(key, :canceled)
}

fn Services.perform(edit self, key: Key, step: Step) -> Result {
  match step {
    :charge(_) => :ok("receipt {key.id()}")
    :refund(_) => :ok("refunded")
    :book_courier(_) if @busy_couriers > 0 => {
      @busy_couriers -= 1
      :failed("busy")
    }
    :book_courier(_) => :ok("parcel {key.id()}")
    :fulfil(_) | :ship(_) => panic("only a workflow can do that")
  }
}
