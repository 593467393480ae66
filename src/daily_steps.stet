// The steps of a daily run, in the order that it takes them.
part of daily

// Brings the ledger up to date with the service's list, and returns the time that the list gave.
fn Run.read_replies(
  edit self,
  service: Service,
  path: Path,
  lists: Lists,
  before: Ledger,
) -> Moment {
  proved require identical(@ledger, before)
  claim if succeeds { last Service.list returned listing and result == listing.now }
  claim if succeeds {
    is_current(@ledger, before) and has_current_time(@ledger, before)
  }

  claim if succeeds { keeps_acceptances(before, @ledger) }
  claim if succeeds {
    every id, _ in @ledger.offers { lists.divisions.has(id.division) }
  }

  listing = service.list()
  @ledger.note_time(listing.now)

  // A date has to stay passed even if this run is killed or refuses the list, and the clock then
  // slips back. But in a ledger that still lacks offers, it would make the wrong outcomes final.
  has_every_offer = listing.offers.all((id, _) => before.offers.has(id))
  if has_every_offer and passes_a_date(lists, before, @ledger) { folder.save(path, @ledger) }

  @ledger.catch_up(listing.offers)
  folder.check_still_listed(lists, @ledger)
  vacancies.note_replies(lists, before, edit @ledger)
  listing.now
}

fn passes_a_date(lists: Lists, before: Ledger, after: Ledger) -> Bool {
  var dates = lists.divisions.map((_, division) => division.closes)
  dates.push(lists.upgrades_until)
  dates.any(date => after.has_passed(date) and not before.has_passed(date))
}

// A withdrawal may find an acceptance that supersedes another offer. That's nearly always an older
// one, so the newest go first. A second pass covers rounds that a restored ledger put out of order.
fn Run.end_offers(edit self, service: Service, lists: Lists, now: Moment) {
  claim fails Contradiction or is_ended_from((old self).ledger, @ledger)
  claim keeps_time((old self).ledger, @ledger)
  claim every id: OfferId {
    match status_in((old self).ledger, id) {
      some(:accepted) => status_in(@ledger, id) is some(:accepted | :declined | :released)
      some(:declined | :released) => status_in(@ledger, id) == status_in((old self).ledger, id)
      else => true
    }
  }

  claim if @problems.is_empty() {
    Service.withdraw never failed and Service.release never failed
  }

  claim every id: OfferId {
    @in_doubt.has(id) == ((old self).in_doubt.has(id) or is_in_doubt(id))
  }

  claim if succeeds {
    every id: OfferId { @in_doubt.has(id) or not has_lapsed(lists, @ledger, id, now) }
  }

  // These let the run's claims, which go by its calls, follow from plan_round's.
  claim if succeeds and every id: OfferId { not (old self).in_doubt.has(id) } {
    every name: Text {
      not is_chosen_by_any(lists, name, @in_doubt) or is_chosen_in_doubt(lists, name)
    }
  }

  claim if succeeds {
    every planned: Ledger, real: Ledger {
      not may_really_be(planned, real) or differs_only_for(planned, real, @in_doubt)
    }
  }

  offers_to = @ledger.by_graduate()
  newest_first = @ledger.oldest_first().reversed()
  two_passes = newest_first + newest_first
  for at, id in two_passes {
    invariant every other: OfferId {
      if has_lapsed(lists, @ledger, other, now) {
        @in_doubt.has(other) or two_passes[at..].has(other)
      }
    }

    invariant is_ended_from((old self).ledger, @ledger)
    invariant if @problems.is_empty() {
      Service.withdraw never failed and Service.release never failed
    }

    invariant every other: OfferId {
      @in_doubt.has(other) == ((old self).in_doubt.has(other) or is_in_doubt(other))
    }

    spec at_start = @ledger
    spec doubted_at_start = @in_doubt
    if not @ledger.holds(id) or @in_doubt.has(id) { continue }
    candidate = Candidate(lists, id.graduate, offers_to[id.graduate])
    if endings.should_withdraw(lists, @ledger, candidate, id, now) {
      @withdraw(service, id, candidate)
    }

    if endings.should_release(@ledger, candidate, id) { @release(service, id) }

    // The proof is slow and unsteady without this step.
    prove every other: OfferId {
      if has_lapsed(lists, @ledger, other, now) and not @in_doubt.has(other) {
        other != id
          and has_lapsed(lists, at_start, other, now)
          and not doubted_at_start.has(other)
          and two_passes[at + 1..].has(other)
      }
    }
  }
}

// Adds this round's offers to the ledger as uncertain, each with its reason.
fn Run.plan_round(edit self, lists: Lists) {
  // No new offer passes anyone over, whatever really became of the offers of those in doubt.
  claim last rounds.plan(_, planned_from, _) returned planned and every real: Ledger {
    not differs_only_for(planned, real, @in_doubt) or every id, _ in planned.offers {
      planned_from.offers.has(id) or rounds.passes_nobody_over(lists, real, id)
    }
  }

  // Only a division that one of them chose may leave a place empty while someone is eligible.
  claim last rounds.plan returned planned and every name, _ in lists.divisions {
    is_chosen_by_any(lists, name, @in_doubt) or rounds.is_exhausted(lists, planned, name)
  }

  claim @ledger.latest_time == (old self).ledger.latest_time
  claim if @problems.is_empty() { (old self).problems.is_empty() }
  claim every id, offer in (old self).ledger.offers { @ledger.offers.get(id) == offer }
  claim if every id, _ in (old self).ledger.offers { lists.divisions.has(id.division) } {
    every rounds.plan(_, planned_from, _) returned planned {
      rounds.respects_dates(lists, planned_from, planned)
    }
  }

  claim last rounds.plan(_, planned_from, _) returned planned
    and identical(@ledger.offers, planned.offers)
    and every id, _ in planned.offers {
      planned_from.offers.has(id) or is_ready_to_send(lists, @ledger, id)
    }

  vacancies.note_endings(lists, edit @ledger)
  paused = @pause_divisions(lists)
  var planned = rounds.plan(lists, @ledger, paused)
  prove every id, _ in planned.offers {
    @ledger.offers.has(id) or not is_chosen_by_any(lists, id.division, @in_doubt)
  }

  prove every real: Ledger, id: OfferId {
    if differs_only_for(planned, real, @in_doubt)
        and not is_chosen_by_any(lists, id.division, @in_doubt)
        and rounds.passes_nobody_over(lists, planned, id) {
      rounds.passes_nobody_over(lists, real, id)
    }
  } by {
    rounds.others_make_no_difference(lists, planned, real, id)
  }

  reasons.explain(lists, @ledger, edit planned)
  @ledger = planned
}

// Returns the open divisions that make no new offers in this run, and says whom each waits for.
// Someone whose offer is in doubt would seem to hold it, and so be passed over by their other
// choices. Someone who has left can't be passed over.
fn Run.pause_divisions(edit self, lists: Lists) -> Set<Text> {
  claim identical(@ledger, (old self).ledger)
  claim if @problems.is_empty() { (old self).problems.is_empty() }
  claim every name, _ in lists.divisions {
    result.has(name)
      == (not rounds.has_closed(lists, @ledger, name)
        and any id in (old self).in_doubt { lists.still_wants(id.graduate, name) })
  }

  var paused = Set<Text>()
  for name, _ in lists.divisions {
    invariant every other in paused {
      not rounds.has_closed(lists, @ledger, other)
        and any id in @in_doubt { lists.still_wants(id.graduate, other) }
    }

    invariant every other, _ in lists.divisions {
      _rest.has(other)
        or paused.has(other)
        or rounds.has_closed(lists, @ledger, other)
        or every id in @in_doubt { not lists.still_wants(id.graduate, other) }
    }

    if rounds.has_closed(lists, @ledger, name) { continue }
    doubted = @in_doubt.keys().filter(id => lists.still_wants(id.graduate, name))
    if doubted.is_empty() { continue }
    paused.add(name)
    @problems.push(complaints.paused(name, doubted))
  }

  paused
}

// Sends the uncertain offers, from this round and any earlier one.
fn Run.send_offers(edit self, service: Service, lists: Lists) {
  claim before Service.send(_, id, _, _) {
    (old self).ledger.holds(id)
      and lists.divisions.get(id.division) is some(division)
      and (old self).ledger.promised(id.division) <= division.places
  }

  claim before Service.send(_, id, round, reply_days) {
    (old self).ledger.offers.get(id) == Offer { round, status: :uncertain }
      and lists.list_each_other(id.division, id.graduate)
      and not lists.left.has(id.graduate)
      and reply_days == lists.reply_days
  }

  claim fails Contradiction or is_sent_from((old self).ledger, @ledger)
  claim keeps_time((old self).ledger, @ledger)
  claim fails Contradiction or every id: OfferId {
    status_in((old self).ledger, id) == Status.uncertain
      or status_in(@ledger, id) == status_in((old self).ledger, id)
  }

  claim if succeeds and @problems.is_empty() {
    (old self).problems.is_empty() and every id: OfferId {
      @in_doubt.has(id) or not is_ready_to_send(lists, @ledger, id)
    }
  }

  claim if succeeds and @problems.is_empty() {
    every id: OfferId {
      if is_ready_to_send(lists, (old self).ledger, id) and not @in_doubt.has(id) {
        @ledger.offers.get(id) is some(offer) and offer.status is not :uncertain
      }
    }
  }

  spec saved = @ledger
  for name, division in lists.divisions {
    invariant if @problems.is_empty() {
      (old self).problems.is_empty() and every id: OfferId {
        if is_ready_to_send(lists, @ledger, id) and not @in_doubt.has(id) { _rest.has(id.division) }
      }
    }

    invariant is_sent_from(saved, @ledger)

    invariant every other, _ in lists.divisions {
      if _rest.has(other) { @ledger.promised(other) == saved.promised(other) }
    }

    // The places were cut after these offers were made, so sending one could promise too many.
    promised = @ledger.promised(name)
    if promised > division.places {
      @problems.push(complaints.over_places(name, division, promised))
      @problems.append(complaints.advice_on_cut(@ledger, name, division.ranking))
      continue
    }

    spec at_start = @ledger
    spec had_no_problems = @problems.is_empty()
    for rank, graduate in division.ranking {
      invariant if @problems.is_empty() {
        had_no_problems and every id: OfferId {
          if is_ready_to_send(lists, @ledger, id) and not @in_doubt.has(id) {
            is_ready_to_send(lists, at_start, id)
              and (id.division != name or division.ranking[rank..].has(id.graduate))
          }
        }
      }

      invariant is_sent_from(saved, @ledger)

      invariant every other: Text {
        other == name or @ledger.promised(other) == at_start.promised(other)
      }

      id = OfferId { division: name, graduate }
      some(Offer { status: :uncertain, .. }) = @ledger.offers.get(id) else continue
      if @in_doubt.has(id) or not lists.still_wants(graduate, name) {
        continue  // Its withdrawal has just failed.
      }

      @send(service, id, lists.reply_days)
    }
  }
}

fn Run.note_second_jobs(edit self, lists: Lists) {
  claim if @problems.is_empty() { (old self).problems.is_empty() }
  claim if @problems.is_empty() and every id: OfferId { not @in_doubt.has(id) } {
    has_one_job_each(@ledger)
  }

  @problems.append(complaints.second_jobs(lists, @ledger, @in_doubt))
}
