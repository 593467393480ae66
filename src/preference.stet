// Decides which of a graduate's offers is the better, and so which one they lose.
//
// There are two things to go by. One is their choices, which may have been edited since the offers
// were made. The other is the rounds, since a ledger only makes them an offer that they prefer to
// those that it knows they hold. But a lost or restored ledger may not have known of them all.
import ./candidates { Candidate }
import ./ledger { Ledger, OfferId }
import ./reasons { Reason }

// Returns whether the graduate has accepted an offer that they prefer to this one.
pub fn is_superseded(ledger: Ledger, candidate: Candidate, id: OfferId) -> Bool {
  require ledger.offers.has(id)
  proved require id.graduate == candidate.id

  candidate.offers.any(other => ledger.is_accepted(other) and prefers(ledger, candidate, other, id))
}

// Returns whether the graduate is known to prefer this offer to the other. If this is false both
// ways round, the records can't tell.
pub fn prefers(ledger: Ledger, candidate: Candidate, id: OfferId, other: OfferId) -> Bool {
  require ledger.offers.has(id) and ledger.offers.has(other)

  match (by_round(ledger, id, other), by_choice(candidate, id, other)) {
    // Only one of the two has anything to say.
    (order, :neither_chosen) => order is :later
    (:same_round, order) => order is :higher

    // They agree.
    (:later, :higher) => true
    (:earlier, :lower) => false

    // They disagree, so either the rounds are out of order or the choices have changed.
    (:earlier, :higher) => choices_overrule_rounds(ledger, candidate)
    (:later, :lower) => {
      not choices_overrule_rounds(ledger, candidate) and was_made_knowing_of(ledger, id, other)
    }
  }
}

type ByRound = later | same_round | earlier
type ByChoice = higher | neither_chosen | lower

fn by_round(ledger: Ledger, id: OfferId, other: OfferId) -> ByRound {
  (round, other_round) = (ledger.offers[id].round, ledger.offers[other].round)
  if round == other_round { return :same_round }
  if round > other_round { :later } else { :earlier }
}

fn by_choice(candidate: Candidate, id: OfferId, other: OfferId) -> ByChoice {
  (position, other_position) = (position_of(candidate, id), position_of(candidate, other))
  if position == other_position { return :neither_chosen }
  if position < other_position { :higher } else { :lower }
}

// A division that they no longer choose comes last.
fn position_of(candidate: Candidate, id: OfferId) -> Int {
  candidate.choices.find(id.division) else candidate.choices.size
}

// An adopted offer means that the rounds may be out of order. The choices then decide, as long as
// there's a reason on record, and every such reason shows them as they still are.
fn choices_overrule_rounds(ledger: Ledger, candidate: Candidate) -> Bool {
  candidate.offers.any(id => not ledger.reasons.has(id))
    and candidate.offers.any(id => ledger.reasons.has(id))
    and candidate.offers.all(id => {
      not ledger.reasons.has(id) or fits(ledger.reasons[id], id.division, candidate.choices)
    })
}

// Returns whether these could be the choices that the division's offer was made from.
fn fits(reason: Reason, division: Str, choices: [Text]) -> Bool {
  choices.find(division) is some(position)
    and reason.choice == position + 1
    and not choices[..position].any(better => reason.upgrade_from == better)
}

// This ledger decided the later offer, and either decided the earlier one too or named it as the
// job to upgrade from. So the graduate preferred the later one at the time.
fn was_made_knowing_of(ledger: Ledger, later: OfferId, earlier: OfferId) -> Bool {
  reason = ledger.reasons.get(later) else return false
  ledger.reasons.has(earlier) or reason.upgrade_from == earlier.division
}
