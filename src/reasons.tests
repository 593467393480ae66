import ./examples { ledger_of, lists_of }

test "of two jobs from one round, an upgrade is from the one that the ledger has first" {
  lists = lists_of([("Audit", 1, ""), ("Risk", 1, ""), ("Tech", 1, "ann")], [("ann", "Tech")])
  (first, second) = each(("Audit", "Risk"), ("Risk", "Audit"))
  var before = ledger_of([(first, "ann", :accepted), (second, "ann", :accepted)])
  before.offers[OfferId { division: second, graduate: "ann" }].round = 1
  var planned = rounds.plan(lists, before, Set())
  explain(lists, before, edit planned)
  expect planned.reasons[OfferId { division: "Tech", graduate: "ann" }].upgrade_from == first
}
