// The record of every offer that has been made, and of what has become of it.
import json { Json }
import time
import ./reasons { Reason }

// A division makes a graduate at most one offer, so the two names identify it.
pub data OfferId is Json { division: Text, graduate: Text }

pub OfferId is Shown {
  fn text(self) -> Text { "{@division}'s offer to {@graduate}" }
}

pub type Status =
  | uncertain     // saved here, but the service hasn't confirmed that it has it
  | open(Moment)  // awaiting a reply, which is due at that time
  | accepted
  | declined   // turned down, or given up after it was accepted
  | withdrawn  // taken back before any reply
  | released   // accepted, and then exchanged for another offer

pub fn Status.words(self) -> Text {
  match self {
    :uncertain => "uncertain"
    :open(deadline) => "open until {time.format(deadline)}"
    :accepted => "accepted"
    :declined => "declined"
    :withdrawn => "withdrawn"
    :released => "released"
  }
}

// Each run that makes offers is a round, and gives a graduate at most one.
pub data Offer { round: Int, status: Status }

pub data Ledger {
  offers: Map<OfferId, Offer> = Map(),
  // An offer that was adopted from the service has no reason.
  reasons: Map<OfferId, Reason> = Map(),
  // The offers that were withdrawn once the graduate had accepted a better one. Their other offers
  // can't show that afterward, since a job may be accepted or given up at any time.
  withdrawn_for_better: Set<OfferId> = Set(),
  // The latest time that any run has read from the service. The closing dates go by this.
  latest_time: Moment? = none,
  // The ended offers whose places may have been cut, or taken by an adopted offer, so that no
  // reason can name them (vacancies.stet). This is none in a ledger from before runs kept track.
  untraced: Set<OfferId>? = none,
}

pub Ledger is Json { is_saved = true }

// Says what's wrong with a ledger that no run could have saved.
pub fn Ledger.damage(self) -> Text? {
  for id, offer in @offers {
    // The service's rounds are read as u32s, so the next one has to fit too.
    if not (0 <= offer.round < Int(u32.max_value())) { return "{id} has an impossible round" }
  }

  for id, reason in @reasons {
    earlier = OfferId { ..id, graduate: reason.freed_by else id.graduate }
    for mentioned in [id, earlier] {
      if not @offers.has(mentioned) { return "{mentioned} is mentioned, but is missing" }
    }
  }

  none
}

pub table holds_place(status: Status) -> Bool {
  :uncertain or :open(_) or :accepted  => true
  :declined or :withdrawn or :released => false
}

claim every status: Status {
  holds_place(status) == (status is :accepted | :open(_) | :uncertain)
}

pub fn Ledger.holds(self, id: OfferId) -> Bool {
  @offers.get(id) is some(offer) and holds_place(offer.status)
}

pub fn Ledger.is_accepted(self, id: OfferId) -> Bool {
  @offers.get(id) is some(offer) and offer.status is :accepted
}

// Returns how many of a division's places are promised, or may be.
pub fn Ledger.promised(self, division: Str) -> Int {
  @offers.count((id, offer) => id.division == division and holds_place(offer.status))
}

// The code and the claims on places both call `promised`, so rule 1's own words pin it down. As a
// claim of that function, this would slow the other proofs.
pub proof fn counts_every_promise(ledger: Ledger, division: Text) {
  claim ledger.promised(division) == ledger.offers.count(
    (id, offer) => id.division == division and offer.status is :accepted | :open(_) | :uncertain
  )
}

pub fn Ledger.next_round(self) -> Int {
  claim every _, offer in @offers { offer.round < result }

  (@offers.map((_, offer) => offer.round).max() else 0) + 1
}

pub fn Ledger.oldest_first(self) -> List<OfferId> {
  claim every id, _ in @offers { result.has(id) }

  @offers.keys().sorted_by(id => @offers[id].round)
}

pub fn Ledger.by_graduate(self) -> Map<Text, List<OfferId>> {
  claim every id, _ in @offers { result.has(id.graduate) }
  claim every name, theirs in result {
    every id: OfferId { theirs.has(id) == (id.graduate == name and @offers.has(id)) }
  }

  @offers.keys().group_by(id => id.graduate)
}

// Returns the accepted offer with the latest round among these. Of two from one round, it returns
// the one that comes first, so the caller's order breaks a tie.
pub fn Ledger.newest_job(self, among: [OfferId]) -> OfferId? {
  claim if result is some(job) {
    among.has(job) and @is_accepted(job)
  } else {
    every id in among { not @is_accepted(id) }
  }

  among.filter(id => @is_accepted(id)).max_by(id => @offers[id].round)
}

// ## The time

// Records a time that was read from the service.
pub fn Ledger.note_time(edit self, now: Moment) {
  claim identical(@offers, (old self).offers)
  claim every date: Moment {
    @has_passed(date) == (date <= now or (old self).has_passed(date))
  }

  if not @has_passed(now) { @latest_time = now }
}

// A date that the lists don't give never passes.
pub fn Ledger.has_passed(self, date: Moment?) -> Bool {
  date is some(due) and @latest_time is some(latest) and due <= latest
}

// ## Recording what the service says

// The service has gone back on what it said earlier, so its word can't be used to free a place.
pub data Contradiction { id: OfferId, recorded: Status, reported: Status? }

pub fn Contradiction.message(self) -> Text {
  now = if @reported is some(status) {
    "says that it's {status.words()}"
  } else {
    "doesn't have it"
  }

  "{@id} was {@recorded.words()}, but the service now {now}"
}

table may_become(recorded: Status, reported: Status) -> Bool {
  _                      | :uncertain                          => false
  :uncertain or :open(_) | _                                   => true
  :accepted              | :accepted or :declined or :released => true
  :declined              | :declined                           => true
  :withdrawn             | :withdrawn                          => true
  :released              | :released                           => true
  _                      | _                                   => false
}

// Each acceptance still stands, or has been given up or released.
pub spec fn keeps_acceptances(before: Ledger, after: Ledger) -> Bool {
  every id: OfferId {
    if before.offers.get(id)?.status == Status.accepted {
      after.offers.get(id)?.status is some(:accepted | :declined | :released)
    }
  }
}

// Records the status that the service has reported for one of our offers.
pub fn Ledger.record(edit self, id: OfferId, reported: Status) {
  require @offers.has(id)
  claim @offers.has(id) and @offers[id].round == (old self).offers[id].round
  claim @offers[id].status == if succeeds { reported } else { (old self).offers[id].status }
  claim every other: OfferId {
    other == id or @offers.get(other) == (old self).offers.get(other)
  }

  claim every division: Text {
    division == id.division or @promised(division) == (old self).promised(division)
  }

  // An acceptance is recorded for any offer that holds a place, however late it is.
  claim if reported is :accepted and (old self).holds(id) { succeeds }

  // An acceptance is never withdrawn or reopened, and a freed place is never claimed back.
  claim if (old self).offers[id].status is :accepted {
    @offers[id].status is :accepted | :declined | :released
  }

  claim if @holds(id) { (old self).holds(id) }
  claim succeeds == may_become((old self).offers[id].status, reported)
  claim if fails Contradiction(e) { e.id == id }

  recorded = @offers[id].status
  if not may_become(recorded, reported) { fail Contradiction { id, recorded, reported } }
  @offers[id].status = reported
}

// Catches up with the service's list of all its offers. An uncertain offer that isn't listed keeps
// its place, because it may still be on its way. A listed offer that's new to us is adopted, so
// that a lost or restored ledger can't promise its place again.
pub fn Ledger.catch_up(edit self, listed: Map<OfferId, Offer>) {
  claim if succeeds {
    every id, offer in listed {
      @offers.get(id) is some(ours)
        and ours.status == offer.status
        and ours.round == ((old self).offers.get(id) else offer).round
    }
  }

  claim every id: OfferId {
    listed.has(id) or @offers.get(id) == (old self).offers.get(id)
  }

  claim keeps_acceptances(old self, self)

  // The list is only refused for a confirmed offer that it lacks, or for an answer that it changes.
  claim if fails Contradiction(e) {
    (old self).offers.get(e.id) is some(ours)
      and if listed.get(e.id) is some(theirs) {
        theirs.status is :uncertain
          or (ours.status is not :uncertain | :open(_) and theirs.status != ours.status)
      } else {
        ours.status is not :uncertain
      }
  }

  for id, offer in @offers {
    if offer.status is not :uncertain and not listed.has(id) {
      fail Contradiction { id, recorded: offer.status, reported: none }
    }
  }

  for id, offer in listed {
    if @offers.has(id) { @record(id, offer.status) } else { @offers[id] = offer }
  }
}
