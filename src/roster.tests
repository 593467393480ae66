import ./examples { deadline, json_of, ledger_of, lists_of }
import ./ledger { Status }

test "the job is the newest acceptance, and the other offers come newest first" {
  lists = lists_of(
    [
      ("Markets", 2, "xi yu ann bob cy"),
      ("Risk", 2, "zo ann bob cy"),
      ("Tech", 3, "ann bob cy zo"),
    ],
    [
      ("xi", "Markets"),
      ("yu", "Markets"),
      ("zo", "Risk"),
      ("cy", "Markets Risk Tech"),
      ("bob", "Markets Risk Tech"),
      ("ann", ""),
    ],
  )
  ledger = ledger_of([
    ("Markets", "xi", :declined),
    ("Markets", "yu", :declined),
    ("Risk", "zo", :declined),
    ("Risk", "ann", :accepted),
    ("Tech", "bob", :accepted),
    ("Tech", "cy", :open(deadline)),
    ("Markets", "ann", :accepted),
    ("Risk", "bob", :open(deadline)),
    ("Markets", "bob", :uncertain),
  ])
  expect as_csv(lists, ledger) == """
    graduate,standing,job,offers,waiting_for
    xi,unplaced,,,
    yu,unplaced,,,
    zo,unplaced,,,
    cy,offered,,Tech,Markets 1; Risk 1
    bob,provisional,Tech,Markets; Risk,
    ann,provisional,Markets,Risk,

    """
}

test "a job that's no longer among their choices is only final once upgrades have ended" {
  var lists = lists_of([("Risk", 1, "ann"), ("Tech", 1, "ann")], [("ann", "Tech")])
  ledger = Ledger { ..ledger_of([("Risk", "ann", :accepted)]), latest_time: deadline }
  expect as_csv(lists, ledger).lines()[1] == "ann,provisional,Risk,,Tech 1"
  lists.upgrades_until = deadline
  expect as_csv(lists, ledger).lines()[1] == "ann,hired,Risk,,"
}

test "someone who has left keeps their columns, and holds up the end only while they have an offer" {
  var lists = lists_of([("Risk", 1, "ann"), ("Tech", 1, "ann")], [("ann", "Tech Risk")])
  lists.left.add("ann")
  for name in ["Risk", "Tech"] { lists.divisions[name].closes = deadline }
  (upgrade, row, is_over) = each(
    (Status.uncertain, "ann,left,Risk,Tech,", false),
    (Status.open(deadline), "ann,left,Risk,Tech,", false),
    (Status.accepted, "ann,left,Tech,Risk,", false),
    (Status.withdrawn, "ann,left,Risk,,", true),
  )
  var ledger = ledger_of([("Risk", "ann", :accepted), ("Tech", "ann", upgrade)])
  ledger.note_time(deadline)
  expect as_csv(lists, ledger).lines()[1] == row and is_complete(lists, ledger) == is_over
}

test "a name with no comma or double quote is written as it is" {
  name = each(" ann ", "=ann", "o'neil; jo", "\u{feff}ann")
  parsed = lists.parse(json_of(lists_of([], [(name, "")])))
  expect as_csv(parsed, Ledger {}).ends_with("\n{name},unplaced,,,\n")
}
