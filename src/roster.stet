// Says where each graduate stands, and whose outcome is final.
import ./candidates { Candidate }
import ./endings
import ./ledger { Ledger, OfferId }
import ./lists { Lists }
import ./rounds

type Standing = left | hired | provisional | offered | waiting | unplaced

// One graduate's divisions.
data Entry {
  has_left: Bool,
  job: Text?,               // where they have their newest accepted offer
  offers: List<Text>,       // the others where they hold an offer, newest first
  waiting_for: List<Text>,  // those that could still make them one, in the order of their choices
}

fn Entry.standing(self) -> Standing {
  if @has_left { return :left }
  match (@job, @offers[..], @waiting_for[..]) {
    (some(_), [], []) => :hired
    (some(_), _, _) => :provisional
    (none, [_, ..], _) => :offered
    (none, [], [_, ..]) => :waiting
    (none, [], []) => :unplaced
  }
}

// No run has anything more to do for them.
fn Entry.is_settled(self) -> Bool { @offers.is_empty() and @waiting_for.is_empty() }

// Returns each eligible graduate's position on each division's waiting list, counting from 1.
fn waiting_positions(lists: Lists, ledger: Ledger) -> Map<OfferId, Int> {
  claim every id: OfferId { result.has(id) == rounds.is_waiting(lists, ledger, id) }

  var positions = Map<OfferId, Int>()
  for division, _ in lists.divisions {
    invariant every id: OfferId {
      positions.has(id) == (rounds.is_waiting(lists, ledger, id) and not _rest.has(id.division))
    }

    waiting_list = rounds.waiting_list(lists, ledger, division)
    spec at_start = positions
    for index, graduate in waiting_list {
      invariant every id: OfferId {
        positions.has(id)
          == (at_start.has(id)
            or (id.division == division and waiting_list[..index].has(id.graduate)))
      }

      positions[OfferId { division, graduate }] = index + 1
    }
  }

  positions
}

fn entry_for(lists: Lists, ledger: Ledger, positions: Map<OfferId, Int>, graduate: Text) -> Entry {
  proved require every id: OfferId { positions.has(id) == rounds.is_waiting(lists, ledger, id) }

  claim (result.standing() is :left) == lists.left.has(graduate)

  // The commands refuse lists that have dropped a division with an offer.
  claim if every id, _ in ledger.offers { lists.divisions.has(id.division) } {
    result.is_settled() == is_final(lists, ledger, graduate)
      and (result.standing() is :hired | :unplaced)
        == (is_final(lists, ledger, graduate) and not lists.left.has(graduate))
  }

  held = held_offers(lists, ledger, graduate)
  job = ledger.newest_job(held)?.division
  others = held.filter(id => job != id.division)
  offers = others.sorted_by(id => -ledger.offers[id].round).map(id => id.division)
  prove every id: OfferId {
    if id.graduate == graduate and ledger.holds(id) and lists.divisions.has(id.division) {
      offers.has(id.division) or (job == id.division and ledger.is_accepted(id))
    }
  }

  waiting_for =
    lists.choices[graduate].filter(division => positions.has(OfferId { division, graduate }))

  prove every id: OfferId {
    if id.graduate == graduate and rounds.is_waiting(lists, ledger, id) {
      waiting_for.has(id.division)
    }
  }

  Entry { has_left: lists.left.has(graduate), job, offers, waiting_for }
}

// Returns the offers that the graduate holds, in the order of the lists' divisions. So that order
// breaks a tie between two jobs here, where a reason's `upgrade_from` goes by the ledger's.
fn held_offers(lists: Lists, ledger: Ledger, graduate: Text) -> List<OfferId> {
  claim every id: OfferId {
    result.has(id)
      == (id.graduate == graduate and ledger.holds(id) and lists.divisions.has(id.division))
  }

  var held = List<OfferId>()
  for division, _ in lists.divisions {
    invariant every id: OfferId {
      held.has(id)
        == (id.graduate == graduate
          and ledger.holds(id)
          and lists.divisions.has(id.division)
          and not _rest.has(id.division))
    }

    if ledger.holds(OfferId { division, graduate }) { held.push(OfferId { division, graduate }) }
  }

  held
}

// Returns the division that the roster shows as the graduate's job.
pub fn job_of(lists: Lists, ledger: Ledger, graduate: Text) -> Text? {
  ledger.newest_job(held_offers(lists, ledger, graduate))?.division
}

pub fn is_complete(lists: Lists, ledger: Ledger) -> Bool {
  // Those who have left are no exception: an unanswered offer of theirs could still be accepted.
  claim if every id, _ in ledger.offers { lists.divisions.has(id.division) } {
    result
      == ((every name, _ in lists.divisions { rounds.has_closed(lists, ledger, name) })
        and every graduate, _ in lists.choices { is_final(lists, ledger, graduate) })
  }

  if not lists.divisions.all((name, _) => rounds.has_closed(lists, ledger, name)) { return false }
  positions = waiting_positions(lists, ledger)
  lists.choices.all((graduate, _) => entry_for(lists, ledger, positions, graduate).is_settled())
}

pub fn as_csv(lists: Lists, ledger: Ledger) -> Text {
  positions = waiting_positions(lists, ledger)
  var text = "graduate,standing,job,offers,waiting_for\n"
  for graduate, _ in lists.choices {
    entry = entry_for(lists, ledger, positions, graduate)
    waiting_for = entry.waiting_for.map(division => {
      "{division} {positions[OfferId { division, graduate }]}"
    })

    text += csv_line([
      graduate,
      entry.standing().name,
      entry.job else "",
      entry.offers.join("; "),
      waiting_for.join("; "),
    ])
  }

  text
}

// The csv library would also quote a name that starts with a byte-order mark.
fn csv_line(fields: [Text]) -> Text {
  quoted = fields.map(field => {
    if field.has(',') or field.has('"') { `"` + field.replace(`"`, `""`) + `"` } else { field }
  })

  quoted.join(",") + "\n"
}

// ## Why `hired` and `unplaced` are final

// The graduate is waiting for nothing, and holds no offer apart from one job.
spec fn is_final(lists: Lists, ledger: Ledger, graduate: Text) -> Bool {
  (every id: OfferId {
    id.graduate != graduate or not rounds.is_waiting(lists, ledger, id)
  })
    and every id: OfferId, other: OfferId {
      if id.graduate == graduate
          and other.graduate == graduate
          and ledger.holds(id)
          and ledger.holds(other) {
        id == other and ledger.is_accepted(id)
      }
    }
}

// Whatever time passes and whatever others do, a run has nothing to offer them or to take back.
pub proof fn stays_final(
  lists: Lists,
  saved: Ledger,
  later: Ledger,
  graduate: Text,
  paused: Set<Text>,
) {
  require is_final(lists, saved, graduate)
  require saved.latest_time is none or later.has_passed(saved.latest_time)
  require every id: OfferId {
    id.graduate != graduate or later.offers.get(id) == saved.offers.get(id)
  }

  claim is_final(lists, later, graduate)
  claim every id, offer in rounds.plan(lists, later, paused).offers {
    id.graduate != graduate or (saved.offers.get(id) == offer and offer.status is not :uncertain)
  }

  claim every id: OfferId, candidate: Candidate, any_lists: Lists, now: Moment {
    if id.graduate == graduate and candidate.id == graduate and later.offers.has(id) {
      not endings.should_withdraw(any_lists, later, candidate, id, now)
        and not endings.should_release(later, candidate, id)
    }
  }
}
