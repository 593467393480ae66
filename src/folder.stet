// The files in an intake's folder.
import io
import json
import ./ledger { Ledger }
import ./lists { Lists }

pub data Unusable { message: Text }

pub fn read_lists(folder: Path) -> Lists {
  source = io.read("{folder}/lists.json")
  lists.parse(source) catch e { fail Unusable { message: "lists.json: {e.message}" } }
}

// Returns none if there's no ledger, which may mean a new intake or a lost file.
pub fn load(folder: Path) -> Ledger? {
  saved = io.read("{folder}/ledger.json") catch io.Error { reason: :missing, .. } { return none }
  ledger = json.decode_saved<Ledger>(saved) catch e {
    fail Unusable { message: "ledger.json: {e}" }
  }

  if ledger.damage() is some(damage) { fail Unusable { message: "ledger.json: {damage}" } }
  ledger
}

pub fn save(folder: Path, ledger: Ledger) {
  claim if succeeds {
    any io.save(_, bytes, is_durable) returned _ { json.spells(bytes, ledger) and is_durable }
  }

  io.save("{folder}/ledger.json", json.encode(ledger))
}

// Refuses lists that have dropped or renamed someone who has had an offer. A renamed division would
// give out all its places again, and a renamed graduate could get two jobs.
pub fn check_still_listed(lists: Lists, ledger: Ledger) {
  claim if succeeds {
    every id, _ in ledger.offers { lists.divisions.has(id.division) }
  }

  for id, _ in ledger.offers {
    if not lists.divisions.has(id.division) {
      fail Unusable { message: "lists.json: {id.division} has made offers, so it has to be listed" }
    }

    if not lists.choices.has(id.graduate) {
      fail Unusable { message: "lists.json: {id.graduate} has had an offer, so has to be listed" }
    }
  }
}
