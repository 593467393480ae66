// What it means for a ledger to have what the service has said so far in a run. Only claims use
// this.
import ./ledger { Ledger, OfferId, Status, holds_place }
import ./service { Service }

pub spec fn status_in(ledger: Ledger, id: OfferId) -> Status? { ledger.offers.get(id)?.status }
pub spec fn round_in(ledger: Ledger, id: OfferId) -> Int? { ledger.offers.get(id)?.round }

// The service has answered a call to withdraw or release this offer.
spec fn was_ending_answered(id: OfferId) -> Bool {
  Service.withdraw(_, id, _) returned _ or Service.release(_, id) returned _
}

// A call to withdraw or release this offer has gone unconfirmed.
pub spec fn is_in_doubt(id: OfferId) -> Bool {
  Service.withdraw(_, id, _) failed _ or Service.release(_, id) failed _
}

// The ledger has the answer to each withdrawal and release. If a withdrawal found an acceptance,
// only that offer's release can have replaced it.
pub spec fn has_ending_answers(ledger: Ledger) -> Bool {
  (every Service.withdraw(_, id, _) returned answer {
    answer is :accepted or (not holds_place(answer) and status_in(ledger, id) == answer)
  })
    and (every id: OfferId {
      not Service.withdraw(_, id, _) returned :accepted
        or status_in(ledger, id) == Status.accepted
        or Service.release(_, id) returned _
    })
    and every Service.release(_, id) returned answer {
      not holds_place(answer) and status_in(ledger, id) == answer
    }
}

// The ledger is `read` with those answers, and no other change.
pub spec fn is_ended_from(read: Ledger, ledger: Ledger) -> Bool {
  has_ending_answers(ledger)
    and (every id: OfferId {
      was_ending_answered(id) or status_in(ledger, id) == status_in(read, id)
    })
    and every id: OfferId { round_in(ledger, id) == round_in(read, id) }
}

// The ledger is `before` with the service's latest word on each offer, and no other change.
pub spec fn is_current(ledger: Ledger, before: Ledger) -> Bool {
  last Service.list returned listing
    and has_ending_answers(ledger)
    and (every id: OfferId {
      was_ending_answered(id)
        or status_in(ledger, id)
          == if listing.offers.get(id) is some(listed) {
            listed.status
          } else {
            status_in(before, id)
          }
    })
    and every id: OfferId {
      round_in(ledger, id)
        == if before.offers.has(id) { round_in(before, id) } else { listing.offers.get(id)?.round }
    }
}

// The ledger is `saved` with the answer to each offer that was sent, and no other change.
pub spec fn is_sent_from(saved: Ledger, ledger: Ledger) -> Bool {
  (every Service.send(_, id, _, _) returned answer {
    status_in(saved, id) == Status.uncertain
      and answer is not :uncertain
      and status_in(ledger, id) == answer
  })
    and (every id: OfferId {
      Service.send(_, id, _, _) returned _ or status_in(ledger, id) == status_in(saved, id)
    })
    and every id: OfferId { round_in(ledger, id) == round_in(saved, id) }
}

// The ledger's time is the latest of these two and any that was read after a failed call.
pub spec fn has_latest_of(ledger: Ledger, saved: Moment?, listed: Moment?) -> Bool {
  (saved is none or ledger.has_passed(saved))
    and (listed is none or ledger.has_passed(listed))
    and (every Service.read_time returned time { time is none or ledger.has_passed(time) })
    and (ledger.latest_time == saved
      or ledger.latest_time == listed
      or any Service.read_time returned time { ledger.latest_time == time })
}

pub spec fn keeps_time(before: Ledger, after: Ledger) -> Bool {
  has_latest_of(after, before.latest_time, none)
}

// The ledger's time is the latest that `before` had, or that this run has read.
pub spec fn has_current_time(ledger: Ledger, before: Ledger) -> Bool {
  last Service.list returned listing and has_latest_of(ledger, before.latest_time, listing.now)
}
