// The daily run, which reads the replies, closes the offers that are over and sends new ones.
import error
import ./folder
import ./ledger { Ledger, Offer, OfferId, Status }
import ./lists { Lists }
import ./reasons
import ./rounds
import ./service { Service }

// `problems` has a line for each thing that was left undone.
pub data Run { ledger: Ledger, problems: List<Text> = [] }

data Outage {}

pub fn run(service: Service, path: Path, lists: Lists, before: Ledger) -> Run {
  // An offer is only sent if the ledger on disk holds a place for it, within the division's limit.
  claim before Service.send(_, id, _, _) {
    last folder.save(_, saved) returned _
      and saved.holds(id)
      and lists.divisions.get(id.division) is some(division)
      and saved.promised(id.division) <= division.places
  }

  // An offer is only taken back if the ledger's rules have just said so.
  claim before Service.withdraw(_, id, _) { last Ledger.should_withdraw(_, id, _, _) returned true }
  claim before Service.release(_, id) { last Ledger.should_release(_, id) returned true }

  var today = Run { ledger: before }
  listing = service.list()
  today.ledger.catch_up(listing.offers)
  folder.check_names(lists, today.ledger)
  {
    today.close_offers(service, lists, listing.now)

    // Someone whose offer is in doubt would seem to hold it, and so be passed over elsewhere.
    if today.problems.is_empty() {
      var planned = rounds.plan(lists, today.ledger)
      reasons.explain(lists, today.ledger, edit planned)
      today.ledger = planned
    } else {
      today.problems.push("no new offers are made until those calls are confirmed")
    }

    // The offers are saved before any is sent, so that each holds its place whatever happens next.
    folder.save(path, today.ledger)
    today.send_offers(service, lists)
  } catch Outage(_) {
    today.problems.push("the service has stopped responding, so the rest waits for the next run")
  }

  today
}

// The newest go first, because a withdrawal may find an acceptance that supersedes an older offer.
fn Run.close_offers(edit self, service: Service, lists: Lists, now: Moment) {
  for id in @ledger.oldest_first().reversed() {
    if @ledger.should_withdraw(id, now, lists.list_each_other(id.division, id.graduate)) {
      round = @ledger.offers[id].round
      @attempt(service, "withdraw", id, () => service.withdraw(id, round))
    }

    if @ledger.should_release(id) { @attempt(service, "release", id, () => service.release(id)) }
  }
}

fn Run.send_offers(edit self, service: Service, lists: Lists) {
  claim before Service.send(_, id, _, _) {
    (old self).ledger.holds(id)
      and lists.divisions.get(id.division) is some(division)
      and (old self).ledger.promised(id.division) <= division.places
  }

  spec saved = @ledger
  for name, division in lists.divisions {
    invariant every id: OfferId {
      if @ledger.holds(id) { saved.holds(id) }
    }

    invariant every other, _ in lists.divisions {
      if _rest.has(other) { @ledger.promised(other) == saved.promised(other) }
    }

    // The places were cut after these offers were made, so sending one could promise too many.
    promised = @ledger.promised(name)
    if promised > division.places {
      places = division.places.with_noun("place", "places")
      @problems.push("{name} has {places} but has promised {promised}, so it sends no offers")
      continue
    }

    spec at_start = @ledger
    for graduate in division.ranking {
      invariant every id: OfferId {
        if @ledger.holds(id) { saved.holds(id) }
      }

      invariant every other: Text {
        other == name or @ledger.promised(other) == at_start.promised(other)
      }

      id = OfferId { division: name, graduate }
      some(Offer { round, status: :uncertain }) = @ledger.offers.get(id) else continue
      if @ledger.is_superseded(id) or not lists.list_each_other(id.division, graduate) {
        continue  // Its withdrawal has just failed.
      }

      @attempt(service, "send", id, () => service.send(id, round, lists.reply_days))
    }
  }
}

// Makes a call about one offer, and records the answer. If there's none, the offer stays as it was
// and keeps its place, since the call may or may not have taken effect.
fn Run.attempt(
  edit self,
  service: Service,
  verb: Str,
  id: OfferId,
  call: fn() -> Status fails error.Error,
) {
  status = call() catch e {
    @problems.push("couldn't {verb} {id}: {e.operator_message()}")

    // One bad offer mustn't hold up the rest, but in an outage each would wait out its timeouts.
    _ = service.list() catch _ { fail Outage {} }
    return
  }

  @ledger.record(id, status)
}
