import ./examples { deadline, ledger_of, lists_of }

fn ann(division: Str) -> OfferId { OfferId { division, graduate: "ann" } }

fn anns_lists() -> Lists {
  lists_of(
    [("Audit", 1, "ann"), ("Markets", 1, "ann"), ("Risk", 1, "ann"), ("Tech", 1, "ann")],
    [("ann", "Markets Tech Risk Audit")],
  )
}

fn unranked_by(division: Str) -> Lists {
  var lists = anns_lists()
  lists.divisions[division].ranking = []
  lists
}

fn Ledger.withdraws(self, division: Str, now: Moment, lists: Lists = anns_lists()) -> Bool {
  offers_to = @by_graduate()
  @should_withdraw(ann(division), Candidate(lists, "ann", offers_to["ann"]), lists, now)
}

fn Ledger.releases(self, division: Str, lists: Lists = anns_lists()) -> Bool {
  offers_to = @by_graduate()
  @should_release(ann(division), Candidate(lists, "ann", offers_to["ann"]))
}

test "an uncertain offer that the service doesn't list keeps its place" {
  var ledger = ledger_of([("Risk", "ann", :uncertain)])
  ledger.catch_up(Map())
  expect ledger.promised("Risk") == 1
}

test "replies are recorded, and offers that only the service knows are adopted" {
  var ledger = ledger_of([("Risk", "ann", :open(deadline))])
  listed = ledger_of([("Risk", "ann", :declined), ("Risk", "bob", :accepted)])
  ledger.catch_up(listed.offers)
  expect ledger == listed
}

test "a confirmed offer can't vanish" {
  var ledger = ledger_of([("Risk", "ann", :open(deadline))])
  expect ledger.catch_up(Map()) fails Contradiction { reported: none, .. }
}

test "an acceptance can be given up or released, but can't be withdrawn or reopened" {
  var ledger = ledger_of([("Risk", "ann", :accepted)])
  expect ledger.record(
    ann("Risk"),
    each(Status.withdrawn, Status.open(deadline)),
  ) fails Contradiction { .. }
  ledger.record(ann("Risk"), each(Status.declined, Status.released))
  expect ledger.promised("Risk") == 0
}

test "a place that was freed can't be claimed back" {
  ended = each(Status.declined, Status.withdrawn, Status.released)
  var ledger = ledger_of([("Risk", "ann", ended)])
  expect ledger.record(ann("Risk"), :accepted) fails Contradiction { .. }
}

test "an open offer is withdrawn once its deadline has passed" {
  ledger = ledger_of([("Risk", "ann", :open(deadline))])
  expect not ledger.withdraws("Risk", deadline)
  expect ledger.withdraws("Risk", deadline + 1ms)
}

test "accepting a later offer ends the earlier ones, and leaves a still later one open" {
  ledger = ledger_of([
    ("Audit", "ann", :accepted),
    ("Risk", "ann", :open(deadline)),
    ("Tech", "ann", :accepted),
    ("Markets", "ann", :open(deadline)),
  ])
  expect ledger.releases("Audit")
  expect ledger.withdraws("Risk", deadline)
  expect not ledger.releases("Tech")
  expect not ledger.withdraws("Markets", deadline)
}

test "someone else's acceptance, or an unanswered offer, releases nothing" {
  ledger = ledger_of([
    ("Risk", "ann", :accepted),
    ("Tech", "bob", :accepted),
    ("Tech", "ann", :open(deadline)),
  ])
  expect not ledger.releases("Risk")
}

test "an uncertain offer is withdrawn if it's superseded or off the lists, but never expires" {
  ledger = ledger_of([
    ("Risk", "ann", :uncertain),
    ("Tech", "ann", :accepted),
    ("Markets", "ann", :uncertain),
  ])
  expect ledger.withdraws("Risk", deadline)
  expect ledger.withdraws("Markets", deadline, unranked_by("Markets"))
  expect not ledger.withdraws("Markets", deadline + 9000h)
}

test "an offer that has been delivered stands, even off the lists" {
  ledger = ledger_of([("Risk", "ann", each(Status.open(deadline), Status.accepted))])
  expect not ledger.withdraws("Risk", deadline, unranked_by("Risk"))
}

test "leaving ends an open or uncertain offer at once, but not an accepted one" {
  status = each(Status.open(deadline), Status.uncertain, Status.accepted, Status.declined)
  ledger = ledger_of([("Risk", "ann", status)])
  expect ledger.withdraws("Risk", deadline - 24h, Lists { ..anns_lists(), left: Set.of(["ann"]) })
    == (status is :open(_) | :uncertain)
}

test "a date passes at its very moment, and stays passed if the clock slips back" {
  var ledger = Ledger {}
  expect not ledger.has_passed(Moment.epoch())
  ledger.note_time(deadline - 1ms)
  expect not ledger.has_passed(deadline)
  for now in [deadline, deadline - 24h] {
    ledger.note_time(now)
    expect ledger.has_passed(deadline) and not ledger.has_passed(deadline + 1ms)
  }

  expect not ledger.has_passed(none)
}

test "of two jobs from one round, the lower choice is released, and with no choices neither is" {
  var ledger = ledger_of([("Risk", "ann", :accepted), ("Tech", "ann", :accepted)])
  ledger.offers[ann("Tech")].round = 1
  expect ledger.releases("Risk")
  expect not ledger.releases("Tech")
  expect not ledger.releases(each("Risk", "Tech"), lists_of([], [("ann", "")]))
}
