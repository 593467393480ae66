// Decides who gets the free places.
import ./ledger { Ledger, Offer, OfferId }
import ./lists { Lists }

// ## The rules

pub fn has_closed(lists: Lists, ledger: Ledger, name: Str) -> Bool {
  lists.divisions.get(name) is some(division) and ledger.has_passed(division.closes)
}

// This looks up each division, since there are far fewer of those than offers.
fn has_job(lists: Lists, ledger: Ledger, graduate: Text) -> Bool {
  lists.divisions.any((division, _) => ledger.is_accepted(OfferId { division, graduate }))
}

// A graduate who hasn't left is eligible for an open division if they chose it, haven't had its
// offer, and hold no accepted, open or uncertain offer from one that they prefer. Once upgrades
// have ended, they can't hold any job either.
pub spec fn is_eligible(lists: Lists, ledger: Ledger, id: OfferId) -> Bool {
  not ledger.offers.has(id)
    and not lists.left.has(id.graduate)
    and not has_closed(lists, ledger, id.division)
    and not (ledger.has_passed(lists.upgrades_until) and has_job(lists, ledger, id.graduate))
    and lists.choices.get(id.graduate) is some(choices)
    and choices.find(id.division) is some(position)
    and every better in 0..position {
      not ledger.holds(OfferId { division: choices[better], graduate: id.graduate })
    }
}

// The division has ranked this graduate, who is eligible for it.
pub spec fn is_waiting(lists: Lists, ledger: Ledger, id: OfferId) -> Bool {
  lists.divisions.get(id.division) is some(division)
    and division.ranking.has(id.graduate)
    and is_eligible(lists, ledger, id)
}

// The division has ranked this graduate, and nobody whom it ranked higher is eligible.
pub spec fn passes_nobody_over(lists: Lists, ledger: Ledger, id: OfferId) -> Bool {
  lists.divisions.get(id.division) is some(division)
    and division.ranking.find(id.graduate) is some(rank)
    and every higher in 0..rank {
      not is_eligible(lists, ledger, OfferId {
        division: id.division,
        graduate: division.ranking[higher],
      })
    }
}

// Whether an offer passes anyone over only depends on the graduates who still want its division.
pub proof fn others_make_no_difference(lists: Lists, ledger: Ledger, real: Ledger, id: OfferId) {
  claim if passes_nobody_over(lists, ledger, id)
      and real.latest_time == ledger.latest_time
      and every other: OfferId {
        not lists.still_wants(other.graduate, id.division)
          or real.offers.get(other) == ledger.offers.get(other)
      } {
    passes_nobody_over(lists, real, id)
  }
}

// The division has no free place, or nobody eligible for one.
pub spec fn is_exhausted(lists: Lists, ledger: Ledger, name: Text) -> Bool {
  lists.divisions.get(name) is some(division)
    and (ledger.promised(name) >= division.places or every graduate in division.ranking {
      not is_eligible(lists, ledger, OfferId { division: name, graduate })
    })
}

// No offer that `after` adds is from a closed division, or, once upgrades have ended, to someone
// with a job.
pub spec fn respects_dates(lists: Lists, before: Ledger, after: Ledger) -> Bool {
  every id, _ in after.offers {
    before.offers.has(id)
      or (not before.has_passed(lists.divisions.get(id.division)?.closes)
        and not (before.has_passed(lists.upgrades_until) and any other, offer in before.offers {
          other.graduate == id.graduate and offer.status is :accepted
        }))
  }
}

// `after` is `before` with some offers added in `round`, each of which keeps the rules.
spec fn is_fair_round(lists: Lists, before: Ledger, after: Ledger, round: Int) -> Bool {
  after.latest_time == before.latest_time
    and (every id, offer in before.offers { offer.round < round and after.offers.get(id) == offer })
    and (every id, offer in after.offers {
      before.offers.has(id)
        or (offer == Offer { round, status: :uncertain }
          and is_eligible(lists, before, id)
          and passes_nobody_over(lists, after, id))
    })
    and (every id, offer in after.offers {
      offer.round != round or every other_id, other in after.offers {
        other_id == id or other_id.graduate != id.graduate or other.round < round
      }
    })
    and (every name, division in lists.divisions {
      after.promised(name) <= max(division.places, before.promised(name))
    })
}

// ## Planning a round

// Why a division can't make an offer to a graduate whom it has ranked.
pub type Obstacle = closed | left | not_chosen | already_offered | holds_better | accepted_elsewhere

pub fn obstacle(lists: Lists, ledger: Ledger, id: OfferId) -> Obstacle? {
  claim (result is none) == is_eligible(lists, ledger, id)

  if has_closed(lists, ledger, id.division) { return :closed }
  if ledger.offers.has(id) { return :already_offered }
  if lists.left.has(id.graduate) { return :left }
  choices = lists.choices.get(id.graduate) else return :not_chosen
  position = choices.find(id.division) else return :not_chosen
  for better in 0..position {
    if ledger.holds(OfferId { division: choices[better], graduate: id.graduate }) {
      return :holds_better
    }
  }

  // This comes last, since a reason only counts it where nothing else rules them out.
  if ledger.has_passed(lists.upgrades_until) and has_job(lists, ledger, id.graduate) {
    return :accepted_elsewhere
  }

  none
}

// Returns the graduates whom the division ranks and who are eligible for it, best first.
pub fn waiting_list(lists: Lists, ledger: Ledger, name: Text) -> List<Text> {
  require lists.divisions.has(name)
  claim every graduate: Text {
    result.has(graduate) == is_waiting(lists, ledger, OfferId { division: name, graduate })
  }

  lists.divisions[name].ranking.filter(graduate => {
    obstacle(lists, ledger, OfferId { division: name, graduate }) is none
  })
}

// Returns the ledger with this round's offers added as uncertain. The `paused` divisions are taken
// to have no free places.
//
// This is deferred acceptance. Each division drafts offers down its ranking, and a graduate keeps
// only the draft that they prefer, which frees the other place for the next in line.
pub fn plan(lists: Lists, before: Ledger, paused: Set<Text>) -> Ledger {
  // No earlier offer is touched, so an upgrade leaves the old place as it is.
  claim every id, offer in before.offers { result.offers.get(id) == offer }
  claim result.latest_time == before.latest_time

  // No division goes over its places, or further over them if they were cut.
  claim every name, division in lists.divisions {
    result.promised(name) <= max(division.places, before.promised(name))
  }

  // Each new offer goes to someone eligible, and passes nobody over.
  claim every id, offer in result.offers {
    if not before.offers.has(id) {
      offer.status is :uncertain
        and is_eligible(lists, before, id)
        and passes_nobody_over(lists, result, id)
    }
  }

  // Nobody who has left gets one.
  claim every id, _ in result.offers { before.offers.has(id) or not lists.left.has(id.graduate) }

  // A graduate gets at most one new offer, and it's later than every earlier one.
  claim every id, offer in result.offers {
    before.offers.has(id) or every other_id, other in result.offers {
      other_id == id or other_id.graduate != id.graduate or other.round < offer.round
    }
  }

  // The dates are respected, given that no division with an offer has been dropped from the lists.
  claim if every id, _ in before.offers { lists.divisions.has(id.division) } {
    respects_dates(lists, before, result)
  }

  // A paused division makes no offer. In any other, no place stays empty while someone is
  // eligible.
  claim every id, _ in result.offers { before.offers.has(id) or not paused.has(id.division) }
  claim every name, _ in lists.divisions { paused.has(name) or is_exhausted(lists, result, name) }

  var drafts = Drafts.new(lists, before)
  loop {
    // The drafts keep the rules at every step, and not only once they've settled.
    invariant drafts.are_sound(lists, before)
    invariant every id, _ in drafts.ledger.offers {
      before.offers.has(id) or not paused.has(id.division)
    }

    var is_settled = true
    for name, _ in lists.divisions {
      invariant if is_settled {
        every done, _ in lists.divisions {
          _rest.has(done) or paused.has(done) or is_exhausted(lists, drafts.ledger, done)
        }
      }

      if paused.has(name) { continue }
      if drafts.fill(lists, name, proof_only(before)) { is_settled = false }
    }

    if is_settled {
      planned = drafts.added_to(before)
      proof order_makes_no_difference(lists, before, drafts.ledger, planned, drafts.round)
      return planned
    }
  }
}

// The rules don't depend on the order of a ledger's offers.
proof fn order_makes_no_difference(lists: Lists, before: Ledger, a: Ledger, b: Ledger, round: Int) {
  require every id: OfferId { b.offers.get(id) == a.offers.get(id) }
  require every name: Text { b.promised(name) == a.promised(name) }
  require b.latest_time == a.latest_time and is_fair_round(lists, before, a, round)
  claim is_fair_round(lists, before, b, round)
  claim every name: Text {
    if is_exhausted(lists, a, name) { is_exhausted(lists, b, name) }
  }

  prove every id: OfferId { is_eligible(lists, b, id) == is_eligible(lists, a, id) }
}

// A round that's being planned. With spare places, it can take many times more drafts than it has
// offers, so no draft may cost a pass over the offers or a ranking.
type Drafts {
  round: Int,
  ledger: Ledger,  // the earlier offers and the drafts that stand, in no order
  queues: Map<Text, Queue>,
  made: List<OfferId> = [],  // every draft so far, oldest first
}

// A division's free places, and how far down its ranking nobody is eligible any more.
data Queue { free: Int, passed: Size = 0 }

spec fn Drafts.are_sound(self, lists: Lists, before: Ledger) -> Bool {
  is_fair_round(lists, before, @ledger, @round)
    and (every id, _ in @ledger.offers { before.offers.has(id) or @made.has(id) })
    and every name, division in lists.divisions {
      @queues.get(name) is some(queue)
        and queue.free == division.places - @ledger.promised(name)
        and queue.passed <= division.ranking.size
        and every rank in 0..queue.passed {
          not is_eligible(lists, @ledger, OfferId {
            division: name,
            graduate: division.ranking[rank],
          })
        }
    }
}

fn Drafts.new(lists: Lists, before: Ledger) -> Drafts {
  claim result.are_sound(lists, before) and identical(result.ledger, before)

  var queues = Map<Text, Queue>()
  for name, division in lists.divisions {
    queues[name] = Queue { free: division.places - before.promised(name) }
  }

  Drafts { round: before.next_round(), ledger: before, queues }
}

// Drafts an offer for each of the division's free places, and returns whether it drafted any.
fn Drafts.fill(edit self, lists: Lists, name: Text, before: ProofOnly<Ledger>) -> Bool {
  require lists.divisions.has(name)
  proved require @are_sound(lists, before)
  claim @are_sound(lists, before)
  claim every id, _ in @ledger.offers { (old self).ledger.offers.has(id) or id.division == name }
  claim result or (identical(@ledger, (old self).ledger) and is_exhausted(lists, @ledger, name))

  ranking = lists.divisions[name].ranking
  var has_drafted = false
  while @queues[name].free > 0 and @queues[name].passed < ranking.size {
    id = OfferId { division: name, graduate: ranking[@queues[name].passed] }
    if obstacle(lists, @ledger, id) is none {
      @add(lists, id, before)
      has_drafted = true
    }

    @queues[name].passed += 1
  }

  has_drafted
}

// The graduate is eligible, so they prefer this draft to any that it replaces.
fn Drafts.add(edit self, lists: Lists, id: OfferId, before: ProofOnly<Ledger>) {
  proved require @are_sound(lists, before)
  proved require is_eligible(lists, @ledger, id) and passes_nobody_over(lists, @ledger, id)
  proved require @ledger.promised(id.division) < lists.divisions[id.division].places
  claim @ledger.offers.has(id)
  claim every other, _ in @ledger.offers { other == id or (old self).ledger.offers.has(other) }
  claim @queues.get(id.division)?.passed == (old self).queues.get(id.division)?.passed
  claim @are_sound(lists, before)

  if @held_by(lists, id.graduate) is some(replaced) {
    @ledger.offers.swap_remove(replaced)
    @queues[replaced.division].free += 1
  }

  prove every other, offer in @ledger.offers {
    other.graduate != id.graduate or offer.round < @round
  }

  prove every name, division in lists.divisions {
    @queues.get(name) is some(queue)
      and queue.free == division.places - @ledger.promised(name)
      and queue.passed == (old self).queues[name].passed
      and @ledger.promised(name) <= (old self).ledger.promised(name)
  }

  @ledger.offers[id] = Offer { round: @round, status: :uncertain }
  @queues[id.division].free -= 1
  @made.push(id)
  prove every name, division in lists.divisions {
    @queues.get(name) is some(queue)
      and queue.free == division.places - @ledger.promised(name)
      and queue.passed == (old self).queues[name].passed
  }

  prove every other: OfferId {
    if is_eligible(lists, @ledger, other) { is_eligible(lists, (old self).ledger, other) }
  }

  prove is_fair_round(lists, before, @ledger, @round)
}

// Returns the graduate's draft, if they have one.
fn Drafts.held_by(self, lists: Lists, graduate: Text) -> OfferId? {
  require lists.choices.has(graduate)
  claim if result is some(id) {
    id.graduate == graduate and @ledger.offers.get(id)?.round == @round
  } else {
    every division in lists.choices[graduate] {
      @ledger.offers.get(OfferId { division, graduate })?.round != @round
    }
  }

  for division in lists.choices[graduate] {
    id = OfferId { division, graduate }
    if @ledger.offers.get(id)?.round == @round { return id }
  }

  none
}

// Returns `before` with the drafts that stand, in the order that they were made. Reports, reasons
// and later runs' calls all follow that order.
fn Drafts.added_to(self, before: Ledger) -> Ledger {
  proved require every id, offer in before.offers { @ledger.offers.get(id) == offer }
  proved require every id, _ in @ledger.offers { before.offers.has(id) or @made.has(id) }
  claim every id: OfferId { result.offers.get(id) == @ledger.offers.get(id) }
  claim every name: Text { result.promised(name) == @ledger.promised(name) }
  claim result.latest_time == before.latest_time

  var planned = before
  for at, id in @made {
    invariant every other: OfferId {
      if before.offers.has(other) or @made[..at].has(other) {
        planned.offers.get(other) == @ledger.offers.get(other)
      } else {
        not planned.offers.has(other)
      }
    }

    if @ledger.offers.get(id) is some(offer) { planned.offers[id] = offer }
  }

  proof permutation_of_equal_maps(planned.offers, @ledger.offers)
  planned
}
