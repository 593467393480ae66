// A run's calls about one offer. Each records the answer. If there's none, the offer stays as it
// was and keeps its place, since the call may or may not have taken effect.
part of daily

const max_timeouts = 10

fn Run.withdraw(edit self, service: Service, id: OfferId, candidate: Candidate) {
  require @ledger.offers.has(id)
  proved require id.graduate == candidate.id
  claim changes_only(id, (old self).ledger, @ledger) and keeps_time((old self).ledger, @ledger)
  claim if Service.withdraw(_, id, _) returned :accepted and (old self).ledger.holds(id) {
    succeeds
  }

  claim Service.withdraw(_, id, _) returned _ or identical(@ledger.offers, (old self).ledger.offers)
  claim Service.withdraw(_, id, _) returned _ or (@in_doubt.has(id) and not @problems.is_empty())
  claim if @problems.is_empty() {
    (old self).problems.is_empty() and Service.withdraw never failed
  }

  claim every other: OfferId {
    @in_doubt.has(other) == ((old self).in_doubt.has(other) or is_in_doubt(other))
  }

  claim every Service.withdraw(_, asked, _) returned answer {
    asked == id
      and (answer is :accepted or not holds_place(answer))
      and (fails Contradiction or status_in(@ledger, id) == answer)
  }

  status = service.withdraw(id, @ledger.offers[id].round) catch e {
    @in_doubt.add(id)
    return @note_failure(service, "withdraw", id, e)
  }

  @ledger.record(id, status)
  if status is :withdrawn and preference.is_superseded(@ledger, candidate, id) {
    @ledger.withdrawn_for_better.add(id)
  }
}

fn Run.release(edit self, service: Service, id: OfferId) {
  require @ledger.offers.has(id) and @ledger.offers[id].status is :accepted
  claim changes_only(id, (old self).ledger, @ledger) and keeps_time((old self).ledger, @ledger)
  claim status_in(@ledger, id) is some(:accepted | :declined | :released)
  claim Service.release(_, id) returned _ or identical(@ledger.offers, (old self).ledger.offers)
  claim if @problems.is_empty() {
    (old self).problems.is_empty() and Service.release never failed
  }

  claim every other: OfferId {
    @in_doubt.has(other) == ((old self).in_doubt.has(other) or is_in_doubt(other))
  }

  claim every Service.release(_, asked) returned answer {
    asked == id
      and (fails Contradiction or (not holds_place(answer) and status_in(@ledger, id) == answer))
  }

  status = service.release(id) catch e {
    @in_doubt.add(id)
    return @note_failure(service, "release", id, e)
  }

  @ledger.record(id, status)
}

fn Run.send(edit self, service: Service, id: OfferId, reply_days: Int) {
  require @ledger.offers.has(id) and @ledger.offers[id].status is :uncertain
  claim changes_only(id, (old self).ledger, @ledger) and keeps_time((old self).ledger, @ledger)
  claim every division: Text {
    division == id.division or @ledger.promised(division) == (old self).ledger.promised(division)
  }

  claim if Service.send(_, id, _, _) returned :accepted { succeeds }
  claim Service.send(_, id, _, _) returned _ or identical(@ledger.offers, (old self).ledger.offers)
  claim Service.send(_, id, _, _) returned _ or not @problems.is_empty()
  claim if @problems.is_empty() { (old self).problems.is_empty() and Service.send never failed }
  claim every Service.send(_, asked, _, _) returned answer {
    asked == id
      and (fails Contradiction or (answer is not :uncertain and status_in(@ledger, id) == answer))
  }

  status = service.send(id, @ledger.offers[id].round, reply_days) catch e {
    return @note_failure(service, "send", id, e)
  }

  @ledger.record(id, status)
}

fn Run.note_failure(edit self, service: Service, verb: Str, id: OfferId, e: error.Error) {
  @problems.push(complaints.failed_call(verb, id, e))

  // One bad offer mustn't hold up the rest, but in an outage each would wait out its timeouts. So
  // would they if the service only hung on writes.
  if e.cause is :timed_out { @timeouts += 1 }
  if @timeouts >= max_timeouts { fail Outage.timeouts(@timeouts) }
  now = service.read_time() else fail Outage.no_list
  @ledger.note_time(now)
}
