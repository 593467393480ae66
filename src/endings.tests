import ./examples { deadline, ledger_of, lists_of }
import ./ledger { Status }

fn ann(division: Str) -> OfferId { OfferId { division, graduate: "ann" } }

fn anns_lists() -> Lists {
  lists_of(
    [("Audit", 1, "ann"), ("Markets", 1, "ann"), ("Risk", 1, "ann"), ("Tech", 1, "ann")],
    [("ann", "Markets Tech Risk Audit")],
  )
}

fn unranked_by(division: Str) -> Lists {
  var lists = anns_lists()
  lists.divisions[division].ranking = []
  lists
}

fn Ledger.withdraws(self, division: Str, now: Moment, lists: Lists = anns_lists()) -> Bool {
  offers_to = @by_graduate()
  should_withdraw(lists, self, Candidate(lists, "ann", offers_to["ann"]), ann(division), now)
}

fn Ledger.releases(self, division: Str, lists: Lists = anns_lists()) -> Bool {
  offers_to = @by_graduate()
  should_release(self, Candidate(lists, "ann", offers_to["ann"]), ann(division))
}

test "an open offer is withdrawn once its deadline has passed" {
  ledger = ledger_of([("Risk", "ann", :open(deadline))])
  expect not ledger.withdraws("Risk", deadline)
  expect ledger.withdraws("Risk", deadline + 1ms)
}

test "accepting a later offer ends the earlier ones, and leaves a still later one open" {
  ledger = ledger_of([
    ("Audit", "ann", :accepted),
    ("Risk", "ann", :open(deadline)),
    ("Tech", "ann", :accepted),
    ("Markets", "ann", :open(deadline)),
  ])
  expect ledger.releases("Audit")
  expect ledger.withdraws("Risk", deadline)
  expect not ledger.releases("Tech")
  expect not ledger.withdraws("Markets", deadline)
}

test "someone else's acceptance, or an unanswered offer, releases nothing" {
  ledger = ledger_of([
    ("Risk", "ann", :accepted),
    ("Tech", "bob", :accepted),
    ("Tech", "ann", :open(deadline)),
  ])
  expect not ledger.releases("Risk")
}

test "an uncertain offer is withdrawn if it's superseded or off the lists, but never expires" {
  ledger = ledger_of([
    ("Risk", "ann", :uncertain),
    ("Tech", "ann", :accepted),
    ("Markets", "ann", :uncertain),
  ])
  expect ledger.withdraws("Risk", deadline)
  expect ledger.withdraws("Markets", deadline, unranked_by("Markets"))
  expect not ledger.withdraws("Markets", deadline + 9000h)
}

test "an offer that has been delivered stands, even off the lists" {
  ledger = ledger_of([("Risk", "ann", each(Status.open(deadline), Status.accepted))])
  expect not ledger.withdraws("Risk", deadline, unranked_by("Risk"))
}

test "leaving ends an open or uncertain offer at once, but not an accepted one" {
  status = each(Status.open(deadline), Status.uncertain, Status.accepted, Status.declined)
  ledger = ledger_of([("Risk", "ann", status)])
  expect ledger.withdraws("Risk", deadline - 24h, Lists { ..anns_lists(), left: Set.of(["ann"]) })
    == (status is :open(_) | :uncertain)
}

test "of two jobs from one round, the lower choice is released, and with no choices neither is" {
  var ledger = ledger_of([("Risk", "ann", :accepted), ("Tech", "ann", :accepted)])
  ledger.offers[ann("Tech")].round = 1
  expect ledger.releases("Risk")
  expect not ledger.releases("Tech")
  expect not ledger.releases(each("Risk", "Tech"), lists_of([], [("ann", "")]))
}
