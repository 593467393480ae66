import ./examples { deadline, ledger_of }

fn ann(division: Str) -> OfferId { OfferId { division, graduate: "ann" } }

test "an uncertain offer that the service doesn't list keeps its place" {
  var ledger = ledger_of([("Risk", "ann", :uncertain)])
  ledger.catch_up(Map())
  expect ledger.promised("Risk") == 1
}

test "replies are recorded, and offers that only the service knows are adopted" {
  var ledger = ledger_of([("Risk", "ann", :open(deadline))])
  listed = ledger_of([("Risk", "ann", :declined), ("Risk", "bob", :accepted)])
  ledger.catch_up(listed.offers)
  expect ledger == listed
}

test "a confirmed offer can't vanish" {
  var ledger = ledger_of([("Risk", "ann", :open(deadline))])
  expect ledger.catch_up(Map()) fails Contradiction { reported: none, .. }
}

test "an acceptance can be given up or released, but can't be withdrawn or reopened" {
  var ledger = ledger_of([("Risk", "ann", :accepted)])
  expect ledger.record(
    ann("Risk"),
    each(Status.withdrawn, Status.open(deadline)),
  ) fails Contradiction { .. }
  ledger.record(ann("Risk"), each(Status.declined, Status.released))
  expect ledger.promised("Risk") == 0
}

test "a place that was freed can't be claimed back" {
  ended = each(Status.declined, Status.withdrawn, Status.released)
  var ledger = ledger_of([("Risk", "ann", ended)])
  expect ledger.record(ann("Risk"), :accepted) fails Contradiction { .. }
}

test "a date passes at its very moment, and stays passed if the clock slips back" {
  var ledger = Ledger {}
  expect not ledger.has_passed(Moment.epoch())
  ledger.note_time(deadline - 1ms)
  expect not ledger.has_passed(deadline)
  for now in [deadline, deadline - 24h] {
    ledger.note_time(now)
    expect ledger.has_passed(deadline) and not ledger.has_passed(deadline + 1ms)
  }

  expect not ledger.has_passed(none)
}
