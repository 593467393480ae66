// Keeps track of whose each free place was, for the reasons.
//
// A cut falls on the places that have been free the longest. So a run looks for one in the saved
// ledger, again with the replies, and again after its own withdrawals and releases.
import ./ledger { Ledger, OfferId }
import ./lists { Lists }

// Returns each division's ended offers whose places haven't been passed on, apart from the
// `untraced` ones.
pub fn freed(ledger: Ledger, untraced: Set<OfferId>) -> Map<Text, List<OfferId>> {
  var passed_on = Set<OfferId>()
  for id, reason in ledger.reasons {
    if reason.freed_by is some(graduate) { passed_on.add(OfferId { ..id, graduate }) }
  }

  ledger.offers.keys()
    .filter(id => not ledger.holds(id) and not passed_on.has(id) and not untraced.has(id))
    .group_by(id => id.division)
}

// Returns the untraced offers, once the `saved` ledger has caught up with the service.
pub fn untraced_after_replies(lists: Lists, saved: Ledger, caught_up: Ledger) -> Set<OfferId> {
  // An older ledger has yet to allow for the offers that it had adopted.
  var untraced = saved.untraced else Set()
  lose_track(
    edit untraced,
    lists,
    saved,
    id => saved.untraced is none and not saved.reasons.has(id),
  )
  lose_track(edit untraced, lists, caught_up, id => not saved.offers.has(id))
  untraced
}

// Returns the untraced offers, once the run has made its withdrawals and releases.
pub fn untraced_after_endings(lists: Lists, ledger: Ledger) -> Set<OfferId> {
  var untraced = ledger.untraced else Set()
  lose_track(edit untraced, lists, ledger, _ => false)
  untraced
}

// Adds each freed place that may have been cut, or taken by a newly adopted offer.
fn lose_track(
  edit untraced: Set<OfferId>,
  lists: Lists,
  ledger: Ledger,
  is_adopted: fn(OfferId) -> Bool,
) {
  adopted = ledger.offers.keys().filter(is_adopted).group_by(id => id.division)
  for name, ended in freed(ledger, untraced) {
    rounds = (adopted.get(name) else []).map(id => ledger.offers[id].round).sorted()
    oldest_first = ended.sorted_by(id => ledger.offers[id].round)

    // Each adopted offer may have taken any one place from an earlier round.
    var doubtful = 0, taken = 0
    for round in rounds {
      doubtful = oldest_first.partition_point(id => ledger.offers[id].round < round)
      if taken < doubtful { taken += 1 }
    }

    free = lists.divisions[name].places - ledger.promised(name)
    has_cut = ended.size - taken > free
    untraced.extend(if has_cut { oldest_first[..] } else { oldest_first[..doubtful] })
  }
}
