// A shop's workflows. An order waits a day to be confirmed, is charged, and is shipped by a child
// workflow. If it can't be shipped, is canceled first or has its shipping terminated, the charge is
// refunded.

import durable { Canceled, Failed }
import json { Json }

pub data Order { item: Text, cents: Int }

pub type Step =
  | fulfil(Order)  // Workflows carry out these two, and the shop's services do the rest.
  | ship(item: Text)
  | charge(cents: Int)
  | refund(receipt: Text)
  | book_courier(item: Text)

// The answer of a service or a workflow that got to the end of its job. This `:failed` is a plain
// no, as from a courier who's busy, and to the package it's a result like any other. The package
// has a `:failed` of its own, in Outcome, for a task that gave no answer, as when its worker timed
// out. That task may have had an effect, and waiting for it raises Failed.
pub type Result = ok(Text) | failed(Text)

pub type Signal = confirmed | withdrawn

pub Step is Json
pub Result is Json
pub Signal is Json

type Flow = durable.Flow<Step, Result, Signal>

pub data NotAWorkflow {}

// The host passes this one function for every run, and the step that started the run picks its
// code.
pub fn workflow(edit flow: Flow, step: Step) -> Result {
  match step {
    :fulfil(order) => fulfil(edit flow, order)
    :ship(item) => ship(edit flow, item)
    :charge(_) | :refund(_) | :book_courier(_) => fail NotAWorkflow {}
  }
}

fn fulfil(edit flow: Flow, order: Order) -> Result {
  if flow.receive_until(flow.now + 24h, _ => true) != :confirmed { return :failed("not confirmed") }

  // If the charge gives no answer, this raises Failed and the run ends. The card may have been
  // charged, but it isn't refunded here, since there's no receipt. Someone has to look into it.
  payment = flow.step(:charge(order.cents))
  :ok(receipt) = payment else return payment

  shipment = shipping_answer(edit flow, order.item)
  if shipment is not :ok(_) {
    _ = flow.uncancelable((edit undo) => undo.step(:refund(receipt)))
  }

  shipment
}

// Has a child ship the item. A child that gives no answer counts as a no, so that the customer is
// refunded then too.
fn shipping_answer(edit flow: Flow, item: Str) -> Result {
  flow.child(:ship(item)) catch problem {
    match problem {
      // A canceled child may have had an effect, but `ship` only ends so if it has booked no
      // courier.
      Canceled(_) => :failed("canceled")
      Failed(failure) => :failed(failure.reason)
      else => fail problem
    }
  }
}

fn ship(edit flow: Flow, item: Str) -> Result {
  for attempt in 0..3 {
    flow.sleep(attempt * 6h)

    // It's safe to try again if the courier said no, or the booking was stopped.
    if booking_answer(edit flow, item) is some(:ok(tracking)) { return :ok(tracking) }
  }

  :failed("no courier")
}

// Gives a courier an hour to answer. Returns none if the booking was stopped.
fn booking_answer(edit flow: Flow, item: Str) -> Result? {
  booking = flow.start_step(:book_courier(item))
  _ = flow.race([booking], deadline: flow.now + 1h)

  // A booking that ran out of time may have gone through before it could be stopped.
  match flow.settle([booking])[0] {
    :done(answer) => answer
    :canceled => none

    // So may one that gave no answer, and then trying again could send two parcels.
    :failed(reason) => fail Failed { reason }
  }
}
