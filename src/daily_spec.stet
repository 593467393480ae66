// The terms that the claims on a daily run are written in. Nothing here runs. Some of them restate
// what the code does, and have to stay separate from it, so that one slip can't change both.
import ./candidates { Candidate }
import ./endings
import ./ledger { Ledger, OfferId, Status, holds_place }
import ./lists { Lists }
import ./service { Service }

pub spec fn status_in(ledger: Ledger, id: OfferId) -> Status? { ledger.offers.get(id)?.status }
pub spec fn round_in(ledger: Ledger, id: OfferId) -> Int? { ledger.offers.get(id)?.round }

// At most the status of this one offer differs.
pub spec fn changes_only(id: OfferId, before: Ledger, after: Ledger) -> Bool {
  round_in(after, id) == round_in(before, id) and every other: OfferId {
    other == id or after.offers.get(other) == before.offers.get(other)
  }
}

// ## What the service has said so far

// The service has answered a call to withdraw or release this offer.
spec fn was_ending_answered(id: OfferId) -> Bool {
  Service.withdraw(_, id, _) returned _ or Service.release(_, id) returned _
}

// The ledger has the answer to each withdrawal and release. If a withdrawal found an acceptance,
// only that offer's release can have replaced it.
pub spec fn has_ending_answers(ledger: Ledger) -> Bool {
  (every Service.withdraw(_, id, _) returned answer {
    answer is :accepted or (not holds_place(answer) and status_in(ledger, id) == answer)
  })
    and (every id: OfferId {
      not Service.withdraw(_, id, _) returned :accepted
        or status_in(ledger, id) == Status.accepted
        or Service.release(_, id) returned _
    })
    and every Service.release(_, id) returned answer {
      not holds_place(answer) and status_in(ledger, id) == answer
    }
}

// The ledger is `read` with those answers, and no other change.
pub spec fn is_ended_from(read: Ledger, ledger: Ledger) -> Bool {
  has_ending_answers(ledger)
    and (every id: OfferId {
      was_ending_answered(id) or status_in(ledger, id) == status_in(read, id)
    })
    and every id: OfferId { round_in(ledger, id) == round_in(read, id) }
}

// The ledger is `before` with the service's latest word on each offer, and no other change.
pub spec fn is_current(ledger: Ledger, before: Ledger) -> Bool {
  last Service.list returned listing
    and has_ending_answers(ledger)
    and (every id: OfferId {
      was_ending_answered(id)
        or status_in(ledger, id)
          == if listing.offers.get(id) is some(listed) {
            listed.status
          } else {
            status_in(before, id)
          }
    })
    and every id: OfferId {
      round_in(ledger, id)
        == if before.offers.has(id) { round_in(before, id) } else { listing.offers.get(id)?.round }
    }
}

// The ledger is `saved` with the answer to each offer that was sent, and no other change.
pub spec fn is_sent_from(saved: Ledger, ledger: Ledger) -> Bool {
  (every Service.send(_, id, _, _) returned answer {
    status_in(saved, id) == Status.uncertain
      and answer is not :uncertain
      and status_in(ledger, id) == answer
  })
    and (every id: OfferId {
      Service.send(_, id, _, _) returned _ or status_in(ledger, id) == status_in(saved, id)
    })
    and every id: OfferId { round_in(ledger, id) == round_in(saved, id) }
}

// ## The time

// The ledger's time is the latest of these two and any that was read after a failed call.
pub spec fn has_latest_of(ledger: Ledger, saved: Moment?, listed: Moment?) -> Bool {
  (saved is none or ledger.has_passed(saved))
    and (listed is none or ledger.has_passed(listed))
    and (every Service.read_time returned time { time is none or ledger.has_passed(time) })
    and (ledger.latest_time == saved
      or ledger.latest_time == listed
      or any Service.read_time returned time { ledger.latest_time == time })
}

pub spec fn keeps_time(before: Ledger, after: Ledger) -> Bool {
  has_latest_of(after, before.latest_time, none)
}

// The ledger's time is the latest that `before` had, or that this run has read.
pub spec fn has_current_time(ledger: Ledger, before: Ledger) -> Bool {
  last Service.list returned listing and has_latest_of(ledger, before.latest_time, listing.now)
}

// ## Ending and sending offers

// The record has that graduate's id, mark, choices and offers.
pub spec fn describes(candidate: Candidate, graduate: Text, lists: Lists, ledger: Ledger) -> Bool {
  candidate.id == graduate
    and candidate.has_left == lists.left.has(graduate)
    and lists.choices.get(graduate) is some(choices)
    and candidate.choices == choices
    and every id: OfferId {
      candidate.offers.has(id) == (id.graduate == graduate and ledger.offers.has(id))
    }
}

// `other` is among the choices, and `division` comes after it or isn't.
pub spec fn is_lower_choice(choices: [Text], division: Text, other: Text) -> Bool {
  choices.find(other) is some(position) and not choices[..position + 1].has(division)
}

// This ledger decided the later offer, and had the earlier one when it did.
pub spec fn was_decided_as_better(ledger: Ledger, later: OfferId, earlier: OfferId) -> Bool {
  ledger.offers.get(later) is some(offer)
    and ledger.offers.get(earlier) is some(other)
    and offer.round > other.round
    and ledger.reasons.get(later) is some(reason)
    and (ledger.reasons.has(earlier) or reason.upgrade_from == earlier.division)
}

pub spec fn has_one_job_each(ledger: Ledger) -> Bool {
  every id: OfferId, other: OfferId {
    if id.graduate == other.graduate and ledger.is_accepted(id) and ledger.is_accepted(other) {
      id == other
    }
  }
}

// The offer is unanswered, and its deadline has passed or its graduate has left.
pub spec fn has_lapsed(lists: Lists, ledger: Ledger, id: OfferId, now: Moment) -> Bool {
  endings.has_expired(ledger, id, now)
    or (lists.left.has(id.graduate) and endings.is_unanswered(ledger, id))
}

// The offer is uncertain and still on the lists, and its graduate hasn't left.
pub spec fn is_ready_to_send(lists: Lists, ledger: Ledger, id: OfferId) -> Bool {
  ledger.offers.get(id) is some(offer)
    and offer.status is :uncertain
    and not lists.left.has(id.graduate)
    and lists.list_each_other(id.division, id.graduate)
}

// ## Offers in doubt

// A call to withdraw or release this offer has gone unconfirmed.
pub spec fn is_in_doubt(id: OfferId) -> Bool {
  Service.withdraw(_, id, _) failed _ or Service.release(_, id) failed _
}

// The division is among the choices of someone who hasn't left, and whose withdrawal or release is
// in doubt.
pub spec fn is_chosen_in_doubt(lists: Lists, name: Text) -> Bool {
  any id: OfferId {
    is_in_doubt(id)
      and not lists.left.has(id.graduate)
      and lists.choices.get(id.graduate) is some(choices)
      and choices.has(name)
  }
}

// The two ledgers only differ in the offers of graduates who have one in doubt.
pub spec fn may_really_be(ledger: Ledger, real: Ledger) -> Bool {
  real.latest_time == ledger.latest_time and every id: OfferId {
    real.offers.get(id) == ledger.offers.get(id)
      or any doubted: OfferId { is_in_doubt(doubted) and doubted.graduate == id.graduate }
  }
}

// The same two, for a step that can't see the run's earlier calls, and has `Run.in_doubt` instead.
pub spec fn is_chosen_by_any(lists: Lists, name: Text, in_doubt: Set<OfferId>) -> Bool {
  any id in in_doubt { lists.still_wants(id.graduate, name) }
}

pub spec fn differs_only_for(ledger: Ledger, real: Ledger, in_doubt: Set<OfferId>) -> Bool {
  real.latest_time == ledger.latest_time and every id: OfferId {
    real.offers.get(id) == ledger.offers.get(id)
      or any doubted in in_doubt { doubted.graduate == id.graduate }
  }
}
