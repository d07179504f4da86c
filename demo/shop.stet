// A shop's workflows. An order waits a day to be confirmed, is charged, and is shipped by a child
// workflow. If it can't be shipped, is canceled first or has its shipping terminated, the charge is
// refunded.

import durable { Canceled, Failed }
import json { Json }

pub data Order { item: Text, cents: Int }

pub type Step =
  | fulfil(Order)  // Workflows carry out these two, and the shop's services do the rest.
  | ship(item: Text)
  | charge(cents: Int)
  | refund(receipt: Text)
  | book_courier(item: Text)

pub type Result = ok(Text) | failed(Text)
pub type Signal = confirmed | withdrawn

pub Step is Json
pub Result is Json
pub Signal is Json

type Flow = durable.Flow<Step, Result, Signal>

pub data NotAWorkflow {}

// The host passes this one function for every run, and the step that started the run picks its
// code.
pub fn workflow(edit flow: Flow, step: Step) -> Result {
  match step {
    :fulfil(order) => fulfil(edit flow, order)
    :ship(item) => ship(edit flow, item)
    :charge(_) | :refund(_) | :book_courier(_) => fail NotAWorkflow {}
  }
}

fn fulfil(edit flow: Flow, order: Order) -> Result {
  if flow.receive_until(flow.now + 24h, _ => true) != :confirmed { return :failed("not confirmed") }

  payment = flow.step(:charge(order.cents))
  :ok(receipt) = payment else return payment

  // A canceled child may have had an effect, but `ship` only ends so if it has booked no courier.
  shipment: Result = flow.child(:ship(order.item)) catch problem {
    match problem {
      Canceled(_) => :failed("canceled")
      Failed(failure) => :failed(failure.reason)
      else => fail problem
    }
  }

  if shipment is :failed(_) {
    _ = flow.uncancelable((edit undo) => undo.step(:refund(receipt)))
  }

  shipment
}

fn ship(edit flow: Flow, item: Str) -> Result {
  for attempt in 0..3 {
    flow.sleep(attempt * 6h)
    booking = flow.start_step(:book_courier(item))
    _ = flow.race([booking], deadline: flow.now + 1h)

    // A booking that ran out of time may have gone through before it could be stopped. So may
    // one that failed, and then trying again could send two parcels.
    match flow.settle([booking])[0] {
      :done(:ok(tracking)) => return :ok(tracking)
      :failed(reason) => fail Failed { reason }
      :done(:failed(_)) | :canceled => {}
    }
  }

  :failed("no courier")
}
