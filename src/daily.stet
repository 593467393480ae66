// The daily run, which reads the replies and sends new offers.
import ./folder
import ./ledger { Ledger, OfferId }
import ./lists { Lists }
import ./rounds
import ./service { Service }

// `problems` has a line for each thing that was left undone.
pub data Run { ledger: Ledger, problems: List<Text> = [] }

pub fn run(service: Service, path: Path, lists: Lists, before: Ledger) -> Run {
  var today = Run { ledger: before }
  today.ledger.catch_up(service.list().offers)
  folder.check_names(lists, today.ledger)

  // The offers are saved before any is sent, so that each holds its place whatever happens next.
  today.ledger = rounds.plan(lists, today.ledger)
  folder.save(path, today.ledger)
  today.send_offers(service, lists)
  today
}

fn Run.send_offers(edit self, service: Service, lists: Lists) {
  for id in @ledger.oldest_first() {
    offer = @ledger.offers[id]
    if offer.status is not :uncertain { continue }
    status = service.send(id, offer.round, lists.reply_days) catch e {
      @problems.push("couldn't send {id}: {e.operator_message()}")
      continue
    }

    @ledger.record(id, status)
  }
}
