// Decides who gets the free places.
import ./ledger { Ledger, Offer, OfferId }
import ./lists { Lists }

// Why a division can't make an offer to a graduate whom it has ranked.
pub type Obstacle = not_chosen | already_offered | holds_better

// Returns none if the graduate is eligible for this offer.
pub fn obstacle(lists: Lists, ledger: Ledger, id: OfferId) -> Obstacle? {
  if ledger.offers.has(id) { return :already_offered }
  choices = lists.choices.get(id.graduate) else return :not_chosen
  position = choices.find(id.division) else return :not_chosen
  if choices[..position].any(division => ledger.holds(OfferId {
    division,
    graduate: id.graduate,
  })) {
    return :holds_better
  }

  none
}

// Returns the ledger with this round's offers added as uncertain.
//
// This is deferred acceptance. Each division drafts offers down its ranking, and a graduate keeps
// only the draft that they prefer, which frees the other place for the next in line.
pub fn plan(lists: Lists, before: Ledger) -> Ledger {
  round = before.next_round()
  var ledger = copy before
  loop {
    var is_settled = true
    for name, _ in lists.divisions {
      if fill(lists, edit ledger, name, round) { is_settled = false }
    }

    if is_settled { return ledger }
  }
}

// Drafts an offer for each of the division's free places, and returns whether it drafted any.
fn fill(lists: Lists, edit ledger: Ledger, name: Str, round: Int) -> Bool {
  division = lists.divisions[name]
  var free = division.places - ledger.promised(name), has_drafted = false
  for graduate in division.ranking {
    if free <= 0 { break }
    id = OfferId { division: name, graduate }
    if obstacle(lists, ledger, id) is not none { continue }
    draft(edit ledger, id, round)
    free -= 1
    has_drafted = true
  }

  has_drafted
}

// The graduate is eligible, so they prefer this draft to any that it replaces.
fn draft(edit ledger: Ledger, id: OfferId, round: Int) {
  ledger.offers.retain((other, offer) => offer.round != round or other.graduate != id.graduate)
  ledger.offers[id] = Offer { round, status: :uncertain }
}
