// Decides which offers a run ends: an unanswered one by withdrawing it, and a job by releasing it.
import ./candidates { Candidate }
import ./daily_spec { is_lower_choice, was_decided_as_better }
import ./ledger { Ledger, OfferId }
import ./lists { Lists }
import ./preference { is_superseded, prefers }

pub fn should_withdraw(
  lists: Lists,
  ledger: Ledger,
  candidate: Candidate,
  id: OfferId,
  now: Moment,
) -> Bool {
  require ledger.offers.has(id)
  proved require id.graduate == candidate.id
  claim if result { ledger.offers[id].status is :open(_) | :uncertain }

  // Nobody's time to reply is cut short, unless they have a job or have left.
  claim if result and ledger.offers[id].status is :open(deadline) and now <= deadline {
    candidate.has_left or keeps_another_job(ledger, candidate, id)
  }

  // An expired offer is always withdrawn, and so is an unanswered one to someone who has left. An
  // uncertain one never expires.
  claim if has_expired(ledger, id, now) or (candidate.has_left and is_unanswered(ledger, id)) {
    result
  }

  claim if ledger.offers[id].status is :uncertain {
    result
      == (candidate.has_left
        or not lists.list_each_other(id.division, id.graduate)
        or keeps_another_job(ledger, candidate, id))
  }

  is_stale = match ledger.offers[id].status {
    :open(deadline) => now > deadline
    // It can't just be forgotten, because it may still arrive.
    :uncertain => not lists.list_each_other(id.division, id.graduate)
    :accepted | :declined | :withdrawn | :released => return false
  }

  is_stale or candidate.has_left or is_superseded(ledger, candidate, id)
}

pub fn should_release(ledger: Ledger, candidate: Candidate, id: OfferId) -> Bool {
  require ledger.offers.has(id)
  proved require id.graduate == candidate.id
  claim result
    == (ledger.offers[id].status is :accepted and keeps_another_job(ledger, candidate, id))

  // The job that's kept is only a lower choice if the ledger offered it as the better.
  claim if result {
    any kept in candidate.offers {
      kept != id
        and ledger.is_accepted(kept)
        and (not is_lower_choice(candidate.choices, kept.division, id.division)
          or was_decided_as_better(ledger, kept, id))
    }
  }

  ledger.offers[id].status is :accepted and is_superseded(ledger, candidate, id)
}

// ## Terms for the claims

pub spec fn has_expired(ledger: Ledger, id: OfferId, now: Moment) -> Bool {
  ledger.offers.get(id) is some(offer) and offer.status is :open(deadline) and now > deadline
}

pub spec fn is_unanswered(ledger: Ledger, id: OfferId) -> Bool {
  ledger.offers.get(id) is some(offer) and offer.status is :open(_) | :uncertain
}

// The graduate has accepted a better offer. So whatever is released, an acceptance stays.
pub spec fn keeps_another_job(ledger: Ledger, candidate: Candidate, id: OfferId) -> Bool {
  ledger.offers.has(id) and any other in candidate.offers {
    other != id
      and other.graduate == id.graduate
      and ledger.is_accepted(other)
      and prefers(ledger, candidate, other, id)
  }
}
