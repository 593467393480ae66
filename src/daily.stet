// The daily run, which reads the replies, ends the offers that are over and sends new ones.
import error
import ./candidates { Candidate }
import ./complaints { Outage }
import ./daily_spec {
  changes_only, describes, has_current_time, has_ending_answers, has_lapsed, has_one_job_each,
  is_chosen_in_doubt, is_current, is_ended_from, is_in_doubt, is_lower_choice, is_ready_to_send,
  is_sent_from, keeps_time, may_really_be, round_in, status_in, was_decided_as_better,
}
import ./endings
import ./folder
import ./ledger { Contradiction, Ledger, Offer, OfferId, Status, holds_place, keeps_acceptances }
import ./lists { Lists }
import ./preference
import ./reasons
import ./rounds
import ./service { Service }
import ./vacancies

part daily_calls

pub data Run {
  ledger: Ledger,
  problems: List<Text> = [],       // a line for each thing that was left undone
  in_doubt: Set<OfferId> = Set(),  // the offers whose withdrawal or release went unconfirmed
  timeouts: Int = 0,               // how many calls have ended for lack of a response in time
}

pub fn run(service: Service, path: Path, lists: Lists, before: Ledger) -> Run {
  // The claims below cover every call that can change something on the service.
  claim never uses network except [
    Service.list,
    Service.read_time,
    Service.send,
    Service.withdraw,
    Service.release,
  ]

  // An offer is only sent if the ledger on disk holds a place for it, within the division's limit.
  claim before Service.send(_, id, _, _) {
    last folder.save(_, saved) returned _
      and saved.holds(id)
      and lists.divisions.get(id.division) is some(division)
      and saved.promised(id.division) <= division.places
  }

  // No offer, new or uncertain, is sent to someone who has left.
  claim before Service.send(_, id, _, _) { not lists.left.has(id.graduate) }

  // An offer is only taken back if the rules for that have just said so, going by today's replies,
  // today's lists and the service's clock.
  claim before Service.withdraw(_, id, round) {
    last endings.should_withdraw(judged_by, asked, candidate, id, now) returned true
      and identical(judged_by, lists)
      and describes(candidate, id.graduate, lists, asked)
      and is_current(asked, before)
      and round_in(asked, id) == round
      and last Service.list returned listing
      and now == listing.now
  }

  claim before Service.release(_, id) {
    last endings.should_release(asked, candidate, id) returned true
      and describes(candidate, id.graduate, lists, asked)
      and is_current(asked, before)
  }

  // Nobody loses a job for one that they rank lower today, unless the ledger's own reasons show
  // that it was offered as the better of the two.
  claim before Service.release(_, id) {
    last endings.should_release(asked, candidate, id) returned _ and any kept: OfferId {
      kept.graduate == id.graduate
        and kept != id
        and asked.is_accepted(kept)
        and (not is_lower_choice(candidate.choices, kept.division, id.division)
          or was_decided_as_better(asked, kept, id))
    }
  }

  // Nobody loses an offer because someone else has left: it would have gone with no marks at all.
  claim before Service.withdraw(_, id, _) {
    lists.left.has(id.graduate)
      or (last endings.should_withdraw(_, asked, candidate, id, now) returned _
        and (endings.has_expired(asked, id, now)
          or endings.keeps_another_job(asked, candidate, id)
          or (status_in(asked, id) == Status.uncertain
            and not lists.list_each_other(id.division, id.graduate))))
  }

  // A round is planned from today's lists and replies, and only the divisions that have to pause
  // do.
  claim before rounds.plan(planned_for, planned_from, paused) {
    identical(planned_for, lists)
      and is_current(planned_from, before)
      and every name, _ in lists.divisions {
        paused.has(name)
          == (is_chosen_in_doubt(lists, name) and not rounds.has_closed(lists, planned_from, name))
      }
  }

  // By then, an offer that has expired, or is unanswered by someone who has left, only holds a
  // place if its withdrawal is in doubt.
  claim before rounds.plan(_, planned_from, _) {
    last Service.list returned listing and every id: OfferId {
      is_in_doubt(id) or not has_lapsed(lists, planned_from, id, listing.now)
    }
  }

  // No new offer passes anyone over, whatever really became of the offers of those in doubt.
  claim before folder.save(_, _) {
    rounds.plan never called
      or (last rounds.plan(_, planned_from, _) returned planned and every real: Ledger {
        not may_really_be(planned, real) or every id, _ in planned.offers {
          planned_from.offers.has(id) or rounds.passes_nobody_over(lists, real, id)
        }
      })
  }

  // A place only stays empty while someone is eligible if a graduate in doubt chose its division.
  claim before folder.save(_, _) {
    rounds.plan never called
      or (last rounds.plan returned planned and every name, _ in lists.divisions {
        is_chosen_in_doubt(lists, name) or rounds.is_exhausted(lists, planned, name)
      })
  }

  // What's saved is just the round that was planned, or before that, the offers as they were.
  claim before folder.save(_, saved) {
    (last rounds.plan returned planned and identical(saved.offers, planned.offers))
      or (rounds.plan never called and identical(saved.offers, before.offers))
  }

  // Nothing is sent until that round has been saved.
  claim before Service.send(_, _, _, _) {
    last folder.save(_, saved) returned _
      and last rounds.plan returned planned
      and identical(saved.offers, planned.offers)
  }

  // What's sent is an uncertain offer as it was saved, which is still on the lists.
  claim before Service.send(_, id, round, reply_days) {
    last folder.save(_, saved) returned _
      and saved.offers.get(id) == Offer { round, status: :uncertain }
      and lists.list_each_other(id.division, id.graduate)
      and reply_days == lists.reply_days
  }

  // Even after an outage, the result has the answer to every call, and no other change.
  claim if succeeds { has_ending_answers(result.ledger) }
  claim if succeeds {
    (last folder.save(_, saved) returned _
        and last rounds.plan returned planned
        and identical(saved.offers, planned.offers)
        and is_sent_from(saved, result.ledger))
      or (rounds.plan never called and is_current(result.ledger, before))
  }

  // Whatever the service says, a saved acceptance never turns into a withdrawal.
  claim if succeeds { keeps_acceptances(before, result.ledger) }
  claim before folder.save(_, saved) { keeps_acceptances(before, saved) }

  // The dates go by the latest time that has been read, so none passes early and none reopens.
  claim before rounds.plan(_, planned_from, _) { has_current_time(planned_from, before) }
  claim before folder.save(_, saved) { has_current_time(saved, before) }
  claim if succeeds { has_current_time(result.ledger, before) }

  // No new offer is for a closed division, or, once upgrades have ended, for someone with a job.
  claim every rounds.plan(_, planned_from, _) returned planned {
    rounds.respects_dates(lists, planned_from, planned)
  }

  // A run that reports no problem has planned a round, and had each of its offers confirmed.
  claim if succeeds and result.problems.is_empty() {
    last rounds.plan(_, planned_from, _) returned planned and every id, _ in planned.offers {
      planned_from.offers.has(id)
        or (result.ledger.offers.get(id) is some(offer) and offer.status is not :uncertain)
    }
  }

  // It has had each withdrawal and release confirmed too.
  claim if succeeds and result.problems.is_empty() {
    Service.withdraw never failed and Service.release never failed
  }

  // And it leaves nobody with two jobs.
  claim if succeeds and result.problems.is_empty() { has_one_job_each(result.ledger) }

  var today = Run { ledger: before }
  listing = service.list()
  today.ledger.note_time(listing.now)

  // A date has to stay passed even if this run is killed or refuses the list, and the clock then
  // slips back. But in a ledger that still lacks offers, it would make the wrong outcomes final.
  has_every_offer = listing.offers.all((id, _) => before.offers.has(id))
  if has_every_offer and passes_a_date(lists, before, today.ledger) {
    folder.save(path, today.ledger)
  }

  today.ledger.catch_up(listing.offers)
  folder.check_still_listed(lists, today.ledger)
  vacancies.note_replies(lists, before, edit today.ledger)
  {
    today.end_offers(service, lists, listing.now)
    vacancies.note_endings(lists, edit today.ledger)
    paused = today.pause_divisions(lists)
    var planned = rounds.plan(lists, today.ledger, paused)

    // The proof is slow and unsteady without this step.
    prove every name, _ in lists.divisions {
      is_chosen_in_doubt(lists, name) or rounds.is_exhausted(lists, planned, name)
    }

    prove every id, _ in planned.offers {
      today.ledger.offers.has(id) or not is_chosen_in_doubt(lists, id.division)
    }

    prove every real: Ledger, id: OfferId {
      if may_really_be(planned, real)
          and not is_chosen_in_doubt(lists, id.division)
          and rounds.passes_nobody_over(lists, planned, id) {
        rounds.passes_nobody_over(lists, real, id)
      }
    } by {
      rounds.others_make_no_difference(lists, planned, real, id)
    }

    reasons.explain(lists, today.ledger, edit planned)
    prove every id, _ in planned.offers {
      today.ledger.offers.has(id) or is_ready_to_send(lists, planned, id)
    }

    today.ledger = planned
    prove has_ending_answers(today.ledger)

    // The offers are saved before any is sent, so that each holds its place whatever happens next.
    folder.save(path, today.ledger)
    spec unsent = today.ledger
    today.send_offers(service, lists)
    prove if today.problems.is_empty() {
      every id: OfferId { not today.in_doubt.has(id) }
    }

    prove if today.problems.is_empty() {
      every id: OfferId {
        if is_ready_to_send(lists, unsent, id) {
          today.ledger.offers.get(id) is some(offer) and offer.status is not :uncertain
        }
      }
    }

    today.problems.append(complaints.second_jobs(lists, today.ledger, today.in_doubt))
  } catch Outage(outage) {
    today.problems.push(complaints.stopped_early(outage))
  }

  prove rounds.plan called or is_current(today.ledger, before)
  prove rounds.plan never called
    or (last folder.save(_, saved) returned _ and is_sent_from(saved, today.ledger))
  today
}

fn passes_a_date(lists: Lists, before: Ledger, after: Ledger) -> Bool {
  var dates = lists.divisions.map((_, division) => division.closes)
  dates.push(lists.upgrades_until)
  dates.any(date => after.has_passed(date) and not before.has_passed(date))
}

// Returns the open divisions that make no new offers in this run, and says whom each waits for.
// Someone whose offer is in doubt would seem to hold it, and so be passed over by their other
// choices. Someone who has left can't be passed over.
fn Run.pause_divisions(edit self, lists: Lists) -> Set<Text> {
  claim identical(@ledger, (old self).ledger)
  claim if @problems.is_empty() { (old self).problems.is_empty() }
  claim every name, _ in lists.divisions {
    result.has(name)
      == (not rounds.has_closed(lists, @ledger, name)
        and any id in (old self).in_doubt { lists.still_wants(id.graduate, name) })
  }

  var paused = Set<Text>()
  for name, _ in lists.divisions {
    invariant every other in paused {
      not rounds.has_closed(lists, @ledger, other)
        and any id in @in_doubt { lists.still_wants(id.graduate, other) }
    }

    invariant every other, _ in lists.divisions {
      _rest.has(other)
        or paused.has(other)
        or rounds.has_closed(lists, @ledger, other)
        or every id in @in_doubt { not lists.still_wants(id.graduate, other) }
    }

    if rounds.has_closed(lists, @ledger, name) { continue }
    doubted = @in_doubt.keys().filter(id => lists.still_wants(id.graduate, name))
    if doubted.is_empty() { continue }
    prove @in_doubt.has(doubted[0]) and lists.still_wants(doubted[0].graduate, name)
    paused.add(name)
    @problems.push(complaints.paused(name, doubted))
  }

  paused
}

// A withdrawal may find an acceptance that supersedes another offer. That's nearly always an older
// one, so the newest go first. A second pass covers rounds that a restored ledger put out of order.
fn Run.end_offers(edit self, service: Service, lists: Lists, now: Moment) {
  claim fails Contradiction or is_ended_from((old self).ledger, @ledger)
  claim keeps_time((old self).ledger, @ledger)
  claim every id: OfferId {
    match status_in((old self).ledger, id) {
      some(:accepted) => status_in(@ledger, id) is some(:accepted | :declined | :released)
      some(:declined | :released) => status_in(@ledger, id) == status_in((old self).ledger, id)
      else => true
    }
  }

  claim if @problems.is_empty() {
    Service.withdraw never failed and Service.release never failed
  }

  claim every id: OfferId {
    @in_doubt.has(id) == ((old self).in_doubt.has(id) or is_in_doubt(id))
  }

  claim if succeeds {
    every id: OfferId { @in_doubt.has(id) or not has_lapsed(lists, @ledger, id, now) }
  }

  offers_to = @ledger.by_graduate()
  newest_first = @ledger.oldest_first().reversed()
  two_passes = newest_first + newest_first
  for at, id in two_passes {
    invariant every other: OfferId {
      if has_lapsed(lists, @ledger, other, now) {
        @in_doubt.has(other) or two_passes[at..].has(other)
      }
    }

    invariant is_ended_from((old self).ledger, @ledger)
    invariant if @problems.is_empty() {
      Service.withdraw never failed and Service.release never failed
    }

    invariant every other: OfferId {
      @in_doubt.has(other) == ((old self).in_doubt.has(other) or is_in_doubt(other))
    }

    spec at_start = @ledger
    spec doubted_at_start = @in_doubt
    if not @ledger.holds(id) or @in_doubt.has(id) { continue }
    candidate = Candidate(lists, id.graduate, offers_to[id.graduate])
    if endings.should_withdraw(lists, @ledger, candidate, id, now) {
      @withdraw(service, id, candidate)
    }

    if endings.should_release(@ledger, candidate, id) { @release(service, id) }

    // The proof is slow and unsteady without this step.
    prove every other: OfferId {
      if has_lapsed(lists, @ledger, other, now) and not @in_doubt.has(other) {
        other != id
          and has_lapsed(lists, at_start, other, now)
          and not doubted_at_start.has(other)
          and two_passes[at + 1..].has(other)
      }
    }
  }
}

fn Run.send_offers(edit self, service: Service, lists: Lists) {
  claim before Service.send(_, id, _, _) {
    (old self).ledger.holds(id)
      and lists.divisions.get(id.division) is some(division)
      and (old self).ledger.promised(id.division) <= division.places
  }

  claim before Service.send(_, id, round, reply_days) {
    (old self).ledger.offers.get(id) == Offer { round, status: :uncertain }
      and lists.list_each_other(id.division, id.graduate)
      and not lists.left.has(id.graduate)
      and reply_days == lists.reply_days
  }

  claim fails Contradiction or is_sent_from((old self).ledger, @ledger)
  claim keeps_time((old self).ledger, @ledger)
  claim fails Contradiction or every id: OfferId {
    status_in((old self).ledger, id) == Status.uncertain
      or status_in(@ledger, id) == status_in((old self).ledger, id)
  }

  claim if succeeds and @problems.is_empty() {
    (old self).problems.is_empty() and every id: OfferId {
      @in_doubt.has(id) or not is_ready_to_send(lists, @ledger, id)
    }
  }

  spec saved = @ledger
  for name, division in lists.divisions {
    invariant if @problems.is_empty() {
      (old self).problems.is_empty() and every id: OfferId {
        if is_ready_to_send(lists, @ledger, id) and not @in_doubt.has(id) { _rest.has(id.division) }
      }
    }

    invariant is_sent_from(saved, @ledger)

    invariant every other, _ in lists.divisions {
      if _rest.has(other) { @ledger.promised(other) == saved.promised(other) }
    }

    // The places were cut after these offers were made, so sending one could promise too many.
    promised = @ledger.promised(name)
    if promised > division.places {
      @problems.push(complaints.over_places(name, division, promised))
      @problems.append(complaints.advice_on_cut(@ledger, name, division.ranking))
      continue
    }

    spec at_start = @ledger
    spec had_no_problems = @problems.is_empty()
    for rank, graduate in division.ranking {
      invariant if @problems.is_empty() {
        had_no_problems and every id: OfferId {
          if is_ready_to_send(lists, @ledger, id) and not @in_doubt.has(id) {
            is_ready_to_send(lists, at_start, id)
              and (id.division != name or division.ranking[rank..].has(id.graduate))
          }
        }
      }

      invariant is_sent_from(saved, @ledger)

      invariant every other: Text {
        other == name or @ledger.promised(other) == at_start.promised(other)
      }

      id = OfferId { division: name, graduate }
      some(Offer { status: :uncertain, .. }) = @ledger.offers.get(id) else continue
      if @in_doubt.has(id) or not lists.still_wants(graduate, name) {
        continue  // Its withdrawal has just failed.
      }

      @send(service, id, lists.reply_days)
    }
  }
}
