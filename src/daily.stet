// The daily run, which reads the replies, ends the offers that are over and sends new ones.
//
// This file has what's proved of a run, and then its steps in order. Each step is in
// daily_steps.stet, and daily_spec.stet defines the terms that the claims use.
import error
import ./candidates { Candidate }
import ./complaints { Outage }
import ./daily_spec {
  changes_only, describes, differs_only_for, has_current_time, has_ending_answers, has_lapsed,
  has_one_job_each, is_chosen_by_any, is_chosen_in_doubt, is_current, is_ended_from, is_in_doubt,
  is_lower_choice, is_ready_to_send, is_sent_from, keeps_time, may_really_be, round_in, status_in,
  was_decided_as_better,
}
import ./endings
import ./folder
import ./ledger { Contradiction, Ledger, Offer, OfferId, Status, holds_place, keeps_acceptances }
import ./lists { Lists }
import ./preference
import ./reasons
import ./rounds
import ./service { Service }
import ./vacancies

part daily_steps, daily_calls

pub data Run {
  ledger: Ledger,
  problems: List<Text> = [],       // a line for each thing that was left undone
  in_doubt: Set<OfferId> = Set(),  // the offers whose withdrawal or release went unconfirmed
  timeouts: Int = 0,               // how many calls have ended for lack of a response in time
}

pub fn run(service: Service, path: Path, lists: Lists, before: Ledger) -> Run {
  // The claims below cover every call that can change something on the service.
  claim never uses network except [
    Service.list,
    Service.read_time,
    Service.send,
    Service.withdraw,
    Service.release,
  ]

  // An offer is only sent if the ledger on disk holds a place for it, within the division's limit.
  claim before Service.send(_, id, _, _) {
    last folder.save(_, saved) returned _
      and saved.holds(id)
      and lists.divisions.get(id.division) is some(division)
      and saved.promised(id.division) <= division.places
  }

  // No offer, new or uncertain, is sent to someone who has left.
  claim before Service.send(_, id, _, _) { not lists.left.has(id.graduate) }

  // An offer is only taken back if the rules for that have just said so, going by today's replies,
  // today's lists and the service's clock.
  claim before Service.withdraw(_, id, round) {
    last endings.should_withdraw(judged_by, asked, candidate, id, now) returned true
      and identical(judged_by, lists)
      and describes(candidate, id.graduate, lists, asked)
      and is_current(asked, before)
      and round_in(asked, id) == round
      and last Service.list returned listing
      and now == listing.now
  }

  claim before Service.release(_, id) {
    last endings.should_release(asked, candidate, id) returned true
      and describes(candidate, id.graduate, lists, asked)
      and is_current(asked, before)
  }

  // Nobody loses a job for one that they rank lower today, unless the ledger's own reasons show
  // that it was offered as the better of the two.
  claim before Service.release(_, id) {
    last endings.should_release(asked, candidate, id) returned _ and any kept: OfferId {
      kept.graduate == id.graduate
        and kept != id
        and asked.is_accepted(kept)
        and (not is_lower_choice(candidate.choices, kept.division, id.division)
          or was_decided_as_better(asked, kept, id))
    }
  }

  // Nobody loses an offer because someone else has left: it would have gone with no marks at all.
  claim before Service.withdraw(_, id, _) {
    lists.left.has(id.graduate)
      or (last endings.should_withdraw(_, asked, candidate, id, now) returned _
        and (endings.has_expired(asked, id, now)
          or endings.keeps_another_job(asked, candidate, id)
          or (status_in(asked, id) == Status.uncertain
            and not lists.list_each_other(id.division, id.graduate))))
  }

  // A round is planned from today's lists and replies, and no division is paused needlessly.
  claim before rounds.plan(planned_for, planned_from, paused) {
    identical(planned_for, lists)
      and is_current(planned_from, before)
      and every name, _ in lists.divisions {
        paused.has(name)
          == (is_chosen_in_doubt(lists, name) and not rounds.has_closed(lists, planned_from, name))
      }
  }

  // By then, an offer that has expired, or is unanswered by someone who has left, only holds a
  // place if its withdrawal is in doubt.
  claim before rounds.plan(_, planned_from, _) {
    last Service.list returned listing and every id: OfferId {
      is_in_doubt(id) or not has_lapsed(lists, planned_from, id, listing.now)
    }
  }

  // No new offer passes anyone over, whatever really became of the offers of those in doubt.
  claim before folder.save(_, _) {
    rounds.plan never called
      or (last rounds.plan(_, planned_from, _) returned planned and every real: Ledger {
        not may_really_be(planned, real) or every id, _ in planned.offers {
          planned_from.offers.has(id) or rounds.passes_nobody_over(lists, real, id)
        }
      })
  }

  // A place only stays empty while someone is eligible if a graduate in doubt chose its division.
  claim before folder.save(_, _) {
    rounds.plan never called
      or (last rounds.plan returned planned and every name, _ in lists.divisions {
        is_chosen_in_doubt(lists, name) or rounds.is_exhausted(lists, planned, name)
      })
  }

  // What's saved is just the round that was planned, or before that, the offers as they were.
  claim before folder.save(_, saved) {
    (last rounds.plan returned planned and identical(saved.offers, planned.offers))
      or (rounds.plan never called and identical(saved.offers, before.offers))
  }

  // Nothing is sent until that round has been saved.
  claim before Service.send(_, _, _, _) {
    last folder.save(_, saved) returned _
      and last rounds.plan returned planned
      and identical(saved.offers, planned.offers)
  }

  // What's sent is an uncertain offer as it was saved, which is still on the lists.
  claim before Service.send(_, id, round, reply_days) {
    last folder.save(_, saved) returned _
      and saved.offers.get(id) == Offer { round, status: :uncertain }
      and lists.list_each_other(id.division, id.graduate)
      and reply_days == lists.reply_days
  }

  // Even after an outage, the result has the answer to every call, and no other change.
  claim if succeeds { has_ending_answers(result.ledger) }
  claim if succeeds {
    (last folder.save(_, saved) returned _
        and last rounds.plan returned planned
        and identical(saved.offers, planned.offers)
        and is_sent_from(saved, result.ledger))
      or (rounds.plan never called and is_current(result.ledger, before))
  }

  // Whatever the service says, a saved acceptance never turns into a withdrawal.
  claim if succeeds { keeps_acceptances(before, result.ledger) }
  claim before folder.save(_, saved) { keeps_acceptances(before, saved) }

  // The dates go by the latest time that has been read, so none passes early and none reopens.
  claim before rounds.plan(_, planned_from, _) { has_current_time(planned_from, before) }
  claim before folder.save(_, saved) { has_current_time(saved, before) }
  claim if succeeds { has_current_time(result.ledger, before) }

  // No new offer is for a closed division, or, once upgrades have ended, for someone with a job.
  claim every rounds.plan(_, planned_from, _) returned planned {
    rounds.respects_dates(lists, planned_from, planned)
  }

  // A run that reports no problem has planned a round, and had each of its offers confirmed.
  claim if succeeds and result.problems.is_empty() {
    last rounds.plan(_, planned_from, _) returned planned and every id, _ in planned.offers {
      planned_from.offers.has(id)
        or (result.ledger.offers.get(id) is some(offer) and offer.status is not :uncertain)
    }
  }

  // It has had each withdrawal and release confirmed too.
  claim if succeeds and result.problems.is_empty() {
    Service.withdraw never failed and Service.release never failed
  }

  // And it leaves nobody with two jobs.
  claim if succeeds and result.problems.is_empty() { has_one_job_each(result.ledger) }

  var today = Run { ledger: before }
  now = today.read_replies(service, path, lists, before)
  {
    today.end_offers(service, lists, now)
    today.plan_round(lists)

    // The offers are saved before any is sent, so that each holds its place whatever happens next.
    folder.save(path, today.ledger)
    today.send_offers(service, lists)
    today.note_second_jobs(lists)
  } catch Outage(outage) {
    today.problems.push(complaints.stopped_early(outage))
  }

  today
}
