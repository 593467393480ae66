// Reads and changes the files in the intake's folder.
import json
import server/scenarios { Peers, read_file, write_file }
import /src/examples { json_of, words }
import /src/fake_service { FakeService }
import /src/ledger { Ledger, Offer, OfferId, Status }
import /src/lists { Lists }
import /src/reasons { Above, Reason }
import ./dates { moment }

with scenarios, Peers = FakeService {}

// ## The lists

// Every change to the lists comes through here, which keeps the fake service's checks in step.
pub fn write_lists(lists: Lists) {
  Peers.lists = lists
  write_file("intake/lists.json", json_of(lists))
}

pub fn edit_lists(change: fn(edit Lists)) {
  var lists = copy Peers.lists
  change(edit lists)
  write_lists(lists)
}

pub fn set_places(division: Str, places: Int) {
  edit_lists(lists => lists.divisions[division].places = places)
}

pub fn set_ranking(division: Str, ranking: Str) {
  edit_lists(lists => lists.divisions[division].ranking = words(ranking))
}

pub fn set_choices(graduate: Str, choices: Str) {
  edit_lists(lists => lists.choices[graduate] = words(choices))
}

pub fn end_upgrades(date: Str) { edit_lists(lists => lists.upgrades_until = moment(date)) }

pub fn close_division(division: Str, date: Str) {
  edit_lists(lists => lists.divisions[division].closes = moment(date))
}

pub fn mark(graduate: Str) { edit_lists(lists => _ = lists.left.add(graduate)) }
pub fn unmark(graduate: Str) { edit_lists(lists => expect lists.left.swap_remove(graduate)) }

// ## The ledger

// Returns ledger.json as it is, for a backup.
pub fn ledger_text() -> Text {
  read_file("intake/ledger.json") else panic("the ledger is missing")
}

pub fn saved_ledger() -> Ledger {
  saved = read_file("intake/ledger.json") else return Ledger {}
  json.decode_saved<Ledger>(saved) catch e { panic("the ledger can't be read: {e}") }
}

pub fn write_ledger(ledger: Ledger) { write_file("intake/ledger.json", json.encode(ledger)) }

pub fn edit_ledger(change: fn(edit Ledger)) {
  var ledger = saved_ledger()
  change(edit ledger)
  write_ledger(ledger)
}

// Writes a ledger of first choices from round 1. Each offer is (division, graduate, rank, status).
pub fn write_first_round(offers: [(Str, Str, Int, Status)]) {
  var ledger = Ledger {}
  for (division, graduate, rank, status) in offers {
    id = OfferId { division, graduate }
    ledger.offers[id] = Offer { round: 1, status }
    ledger.reasons[id] = Reason {
      rank,
      choice: 1,
      freed_by: none,
      upgrade_from: none,
      above: Above { already_offered: rank - 1 },
    }
  }

  write_ledger(ledger)
}
