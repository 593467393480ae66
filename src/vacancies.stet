// Keeps track of whose each free place was, for the reasons. Only this module sets
// `Ledger.untraced`.
//
// An offer that ends frees a place, and the reason for a later offer names it. But the place may
// also be cut, or be taken by an adopted offer, which has no reason. If either may have happened,
// the ended offer becomes untraced for good, and no reason names it.
//
// A cut falls on the places that have been free the longest. So a run looks three times: at the
// saved ledger, again with the replies, and again after its own withdrawals and releases. Once a
// look has put a cut down to the places that were free by then, those freed later escape it.
import ./ledger { Ledger, OfferId }
import ./lists { Lists }

// Returns each division's ended offers whose places a reason may still name.
pub fn freed(ledger: Ledger) -> Map<Text, List<OfferId>> {
  freed_apart_from(ledger, ledger.untraced else Set())
}

// Takes the first two looks, once the `saved` ledger has caught up with the service.
pub fn note_replies(lists: Lists, saved: Ledger, edit caught_up: Ledger) {
  claim identical(caught_up.offers, (old caught_up).offers)
  claim caught_up.latest_time == (old caught_up).latest_time

  // A ledger from before runs kept track has yet to allow for the offers that it had adopted.
  adopted_earlier: List<OfferId> = if saved.untraced is none {
    saved.offers.keys().filter(id => not saved.reasons.has(id))
  } else {
    []
  }

  adopted_today = caught_up.offers.keys().filter(id => not saved.offers.has(id))

  var untraced = saved.untraced else Set()
  lose_track(edit untraced, lists, saved, adopted_earlier)
  lose_track(edit untraced, lists, caught_up, adopted_today)
  caught_up.untraced = untraced
}

// Takes the last look, once the run has made its withdrawals and releases.
pub fn note_endings(lists: Lists, edit ledger: Ledger) {
  claim identical(ledger.offers, (old ledger).offers)
  claim ledger.latest_time == (old ledger).latest_time

  var untraced = ledger.untraced else Set()
  lose_track(edit untraced, lists, ledger, adopted: [])
  ledger.untraced = untraced
}

// Adds each freed place that may have been cut, or taken by one of the `adopted` offers.
fn lose_track(edit untraced: Set<OfferId>, lists: Lists, ledger: Ledger, adopted: [OfferId]) {
  adopted_in = adopted.group_by(id => id.division)
  for name, ended in freed_apart_from(ledger, untraced) {
    oldest_first = ended.sorted_by(id => ledger.offers[id].round)
    freed_rounds = oldest_first.map(id => ledger.offers[id].round)
    adopted_rounds = (adopted_in.get(name) else []).map(id => ledger.offers[id].round).sorted()
    free = lists.divisions[name].places - ledger.promised(name)
    untraced.extend(oldest_first[..count_untraced(freed_rounds, adopted_rounds, free)])
  }
}

// Returns how many of one division's freed places can't be named, counting from the oldest. Both
// lists of rounds are sorted, and `free` is how many places the division really has free.
fn count_untraced(freed_rounds: [Int], adopted_rounds: [Int], free: Int) -> Int {
  // If too many are left even after the adopted offers have taken all that they can, some were cut.
  // Nothing shows which, so none can be named. Otherwise any cut fell on unfilled places.
  fewest_left = freed_rounds.size - most_taken(freed_rounds, adopted_rounds)
  if fewest_left > free { return freed_rounds.size }

  // The newest adopted offer may have taken any place that an older one may have.
  newest = adopted_rounds.last() else return 0
  count_within_reach(freed_rounds, newest)
}

// Returns the most freed places that the adopted offers can have taken, at one each. Whatever one
// offer can reach, the later ones can too, so serving the oldest first never wastes a place.
fn most_taken(freed_rounds: [Int], adopted_rounds: [Int]) -> Int {
  var taken = 0
  for round in adopted_rounds {
    if taken < count_within_reach(freed_rounds, round) { taken += 1 }
  }

  taken
}

// An offer can only have taken the place of one from an earlier round.
fn count_within_reach(freed_rounds: [Int], round: Int) -> Int {
  freed_rounds.partition_point(freed_round => freed_round < round)
}

// Returns each division's ended offers that no reason names, apart from the `untraced` ones.
fn freed_apart_from(ledger: Ledger, untraced: Set<OfferId>) -> Map<Text, List<OfferId>> {
  var passed_on = Set<OfferId>()
  for id, reason in ledger.reasons {
    if reason.freed_by is some(graduate) { passed_on.add(OfferId { ..id, graduate }) }
  }

  ledger.offers.keys()
    .filter(id => not ledger.holds(id) and not passed_on.has(id) and not untraced.has(id))
    .group_by(id => id.division)
}
