// The daily run, which reads the replies, closes the offers that are over and sends new ones.
import error
import ./folder
import ./ledger { Ledger, OfferId, Status }
import ./lists { Lists }
import ./rounds
import ./service { Service }

// `problems` has a line for each thing that was left undone.
pub data Run { ledger: Ledger, problems: List<Text> = [] }

pub fn run(service: Service, path: Path, lists: Lists, before: Ledger) -> Run {
  var today = Run { ledger: before }
  listing = service.list()
  today.ledger.catch_up(listing.offers)
  folder.check_names(lists, today.ledger)
  today.close_offers(service, listing.now)

  // The offers are saved before any is sent, so that each holds its place whatever happens next.
  today.ledger = rounds.plan(lists, today.ledger)
  folder.save(path, today.ledger)
  today.send_offers(service, lists)
  today
}

// The newest go first, because a withdrawal may find an acceptance that supersedes an older offer.
fn Run.close_offers(edit self, service: Service, now: Moment) {
  for id in @ledger.oldest_first().reversed() {
    if @ledger.should_withdraw(id, now) { @attempt("withdraw", id, () => service.withdraw(id)) }
    if @ledger.should_release(id) { @attempt("release", id, () => service.release(id)) }
  }
}

fn Run.send_offers(edit self, service: Service, lists: Lists) {
  for id in @ledger.oldest_first() {
    offer = @ledger.offers[id]
    if offer.status is not :uncertain { continue }
    @attempt("send", id, () => service.send(id, offer.round, lists.reply_days))
  }
}

// Makes a call about one offer, and records the answer. If there's none, the offer stays as it was
// and keeps its place, since the call may or may not have taken effect.
fn Run.attempt(edit self, verb: Str, id: OfferId, call: fn() -> Status fails error.Error) {
  status = call() catch e {
    @problems.push("couldn't {verb} {id}: {e.operator_message()}")
    return
  }

  @ledger.record(id, status)
}
