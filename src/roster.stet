// Says where each graduate stands, and whose outcome is final.
import ./ledger { Ledger, OfferId }
import ./lists { Lists }
import ./rounds

type Standing = hired | provisional | offered | waiting | unplaced

// One graduate's divisions.
data Entry {
  job: Text?,               // where they have their newest accepted offer
  offers: List<Text>,       // the others where they hold an offer, newest first
  waiting_for: List<Text>,  // those that could still make them one, in the order of their choices
}

fn Entry.standing(self) -> Standing {
  match (@job, @offers[..], @waiting_for[..]) {
    (some(_), [], []) => :hired
    (some(_), _, _) => :provisional
    (none, [_, ..], _) => :offered
    (none, [], [_, ..]) => :waiting
    (none, [], []) => :unplaced
  }
}

// Returns each eligible graduate's position on each division's waiting list, counting from 1.
fn waiting_positions(lists: Lists, ledger: Ledger) -> Map<OfferId, Int> {
  var positions = Map<OfferId, Int>()
  for division, _ in lists.divisions {
    for index, graduate in rounds.waiting_list(lists, ledger, division) {
      positions[OfferId { division, graduate }] = index + 1
    }
  }

  positions
}

fn entry_for(lists: Lists, ledger: Ledger, positions: Map<OfferId, Int>, graduate: Text) -> Entry {
  held = lists.divisions.keys().filter(division => ledger.holds(OfferId { division, graduate }))
  newest_first = held.sorted_by(division => -ledger.offers[OfferId { division, graduate }].round)
  job: Text? =
    newest_first.first_where(division => ledger.is_accepted(OfferId { division, graduate }))
  Entry {
    job,
    offers: newest_first.filter(division => job != division),
    waiting_for: lists.choices[graduate].filter(division => positions.has(OfferId {
      division,
      graduate,
    })),
  }
}

pub fn is_complete(lists: Lists, ledger: Ledger) -> Bool {
  if not lists.divisions.all((name, _) => rounds.has_closed(lists, ledger, name)) { return false }
  positions = waiting_positions(lists, ledger)
  lists.choices.all((graduate, _) => {
    entry_for(lists, ledger, positions, graduate).standing() is :hired | :unplaced
  })
}

pub fn as_csv(lists: Lists, ledger: Ledger) -> Text {
  positions = waiting_positions(lists, ledger)
  var text = "graduate,standing,job,offers,waiting_for\n"
  for graduate, _ in lists.choices {
    entry = entry_for(lists, ledger, positions, graduate)
    waiting_for = entry.waiting_for.map(division => {
      "{division} {positions[OfferId { division, graduate }]}"
    })

    text += csv_line([
      graduate,
      entry.standing().name,
      entry.job else "",
      entry.offers.join("; "),
      waiting_for.join("; "),
    ])
  }

  text
}

// The csv library would also quote a name that starts with a byte-order mark.
fn csv_line(fields: [Text]) -> Text {
  quoted = fields.map(field => {
    if field.has(',') or field.has('"') { `"` + field.replace(`"`, `""`) + `"` } else { field }
  })

  quoted.join(",") + "\n"
}
