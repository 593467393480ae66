import ./examples { deadline, ledger_of, lists_of }
import ./ledger { Status }

fn new_offers(lists: Lists, before: Ledger, paused: Set<Text> = Set()) -> List<Text> {
  plan(lists, before, paused).offers
    .filter((id, _) => not before.offers.has(id))
    .map((id, _) => "{id.division} {id.graduate}")
    .sorted()
}

fn one_division() -> Lists {
  lists_of(
    [("Risk", 2, "ann bob cy di")],
    [("ann", "Risk"), ("bob", ""), ("cy", "Risk"), ("di", "Risk")],
  )
}

fn two_divisions() -> Lists {
  lists_of(
    [("Risk", 1, "ann bob"), ("Tech", 1, "ann bob")],
    [("ann", "Tech Risk"), ("bob", "Tech Risk")],
  )
}

test "places go down the ranking, to those who chose the division" {
  expect new_offers(one_division(), Ledger {}) == ["Risk ann", "Risk cy"]
}

test "an accepted, open or uncertain offer keeps its place" {
  status = each(Status.accepted, Status.open(deadline), Status.uncertain)
  expect new_offers(one_division(), ledger_of([("Risk", "ann", status)])) == ["Risk cy"]
}

test "an ended offer's place is passed down, and isn't offered to that graduate again" {
  status = each(Status.declined, Status.withdrawn, Status.released)
  expect new_offers(one_division(), ledger_of([("Risk", "ann", status)])) == ["Risk cy", "Risk di"]
}

test "a graduate whom two divisions want gets only the one they prefer" {
  expect new_offers(two_divisions(), Ledger {}) == ["Risk bob", "Tech ann"]
}

test "someone who has accepted is offered a better choice, and keeps their place meanwhile" {
  expect new_offers(two_divisions(), ledger_of([("Risk", "ann", :accepted)])) == ["Tech ann"]
}

test "someone who turns down their first choice is still eligible for their second" {
  expect new_offers(two_divisions(), ledger_of([("Tech", "ann", :declined)]))
    == ["Risk ann", "Tech bob"]
}

test "a division whose places were cut makes no offers" {
  before = ledger_of([("Risk", "ann", :accepted), ("Risk", "bob", :accepted)])
  lists = lists_of([("Risk", 1, "ann bob cy")], [("ann", "Risk"), ("bob", "Risk"), ("cy", "Risk")])
  expect new_offers(lists, before).is_empty()
}

test "a paused division makes no offers, so the best graduate gets their lower choice" {
  expect new_offers(two_divisions(), Ledger {}, Set.of(["Tech"])) == ["Risk ann"]
}

test "a division makes no offers from the moment that it closes" {
  var lists = two_divisions()
  lists.divisions["Tech"].closes = deadline
  expect new_offers(lists, Ledger { latest_time: deadline - 1ms }) == ["Risk bob", "Tech ann"]
  expect new_offers(lists, Ledger { latest_time: deadline }) == ["Risk ann"]
}

test "once upgrades have ended, only a job that they still hold rules someone out" {
  lists = Lists { ..two_divisions(), upgrades_until: deadline }
  status = each(Status.accepted, Status.open(deadline), Status.uncertain, Status.declined)
  before = Ledger { ..ledger_of([("Risk", "ann", status)]), latest_time: deadline }
  expect new_offers(lists, before).has(if status is :accepted { "Tech bob" } else { "Tech ann" })
}

test "someone who has left is offered nothing, not even an upgrade" {
  lists = Lists { ..two_divisions(), left: Set.of(["ann"]) }
  before = each(Ledger {}, ledger_of([("Risk", "ann", :accepted)]))
  expect new_offers(lists, before) == ["Tech bob"]
}

expect new_offers(lists_of([], []), Ledger {}).is_empty()
