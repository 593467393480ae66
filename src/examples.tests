// Builds lists and ledgers for the other tests.
import json
import ./ledger { Ledger, Offer, OfferId, Status }
import ./lists { Lists }

// Writes lists.json. A division is ("Markets", 2, "ann bob"), and a graduate ("ann", "Markets
// Risk").
pub fn lists_json(divisions: [(Str, Int, Str)], graduates: [(Str, Str)]) -> Text {
  division_objects = divisions.map(((name, places, ranking)) => {
    json.object().put("name", name).put("places", places).put("ranking", words(ranking)).finish()
  })

  graduate_objects = graduates.map(((id, choices)) => {
    json.object().put("id", id).put("choices", words(choices)).finish()
  })

  json.object()
    .put("reply_days", 7)
    .raw_list("divisions", division_objects)
    .raw_list("graduates", graduate_objects)
    .finish()
}

fn words(text: Str) -> List<Text> { text.words().map(word => "{word}") }

pub fn lists_of(divisions: [(Str, Int, Str)], graduates: [(Str, Str)]) -> Lists {
  lists.parse(lists_json(divisions, graduates)) catch e { panic("bad example: {e.message}") }
}

// Each offer is (division, graduate, status), and has a round of its own.
pub fn ledger_of(offers: [(Str, Str, Status)]) -> Ledger {
  var ledger = Ledger {}
  for index, (division, graduate, status) in offers {
    ledger.offers[OfferId { division, graduate }] = Offer { round: index + 1, status }
  }

  ledger
}

pub const deadline = Moment.from_ms(1_800_000_000_000)
