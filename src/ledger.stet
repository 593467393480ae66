// The record of every offer that has been made, and of what has become of it.
import json { Json }

// A division makes a graduate at most one offer, so the two names identify it.
pub data OfferId { division: Text, graduate: Text }

pub type Status =
  | uncertain     // saved here, but the service hasn't confirmed that it has it
  | open(Moment)  // awaiting a reply, which is due at that time
  | accepted
  | declined   // turned down, or given up after it was accepted
  | withdrawn  // taken back before any reply
  | released   // accepted, and then exchanged for another offer

// Each run that makes offers is a round, and gives a graduate at most one.
pub data Offer { round: Int, status: Status }

pub data Ledger { offers: Map<OfferId, Offer> = Map() }
pub Ledger is Json { is_saved = true }

pub table holds_place(status: Status) -> Bool {
  :uncertain or :open(_) or :accepted  => true
  :declined or :withdrawn or :released => false
}

pub fn Ledger.holds(self, id: OfferId) -> Bool {
  @offers.get(id) is some(offer) and holds_place(offer.status)
}

// Returns how many of a division's places are promised, or may be.
pub fn Ledger.promised(self, division: Str) -> Int {
  @offers.count((id, offer) => id.division == division and holds_place(offer.status))
}

pub fn Ledger.next_round(self) -> Int {
  claim every _, offer in @offers { offer.round < result }

  (@offers.map((_, offer) => offer.round).max() else 0) + 1
}
