// Builds lists and ledgers for the other tests.
import json
import time
import ./ledger { Ledger, Offer, OfferId, Status }
import ./lists { Division, Lists }

// A division is ("Markets", 2, "ann bob"), and a graduate ("ann", "Markets Risk"). This doesn't go
// through the parser, since the model and the fake service judge the program by these lists.
pub fn lists_of(divisions: [(Str, Int, Str)], graduates: [(Str, Str)]) -> Lists {
  var lists = Lists {
    reply_days: 7,
    upgrades_until: none,
    divisions: Map(),
    choices: Map(),
    left: Set(),
  }

  for (name, places, ranking) in divisions {
    lists.divisions[name] = Division { places, ranking: words(ranking) }
  }

  for (id, choices) in graduates { lists.choices[id] = words(choices) }
  lists
}

pub fn words(text: Str) -> List<Text> { text.words().map(word => "{word}") }

// Returns the lists as lists.json would have them.
pub fn json_of(lists: Lists) -> Text {
  divisions = lists.divisions.map((name, division) => {
    entry = json.object()
      .put("name", name)
      .put("places", division.places)
      .put("ranking", division.ranking)
    with_date(entry, "closes", division.closes).finish()
  })

  graduates = lists.choices.map((id, choices) => {
    entry = json.object().put("id", id).put("choices", choices)
    if lists.left.has(id) { entry.put("left", true).finish() } else { entry.finish() }
  })

  with_date(json.object(), "upgrades_until", lists.upgrades_until)
    .put("reply_days", lists.reply_days)
    .raw_list("divisions", divisions)
    .raw_list("graduates", graduates)
    .finish()
}

fn with_date(take object: json.Writer, field: Str, date: Moment?) -> json.Writer {
  if date is some(given) { object.put(field, time.format(given)) } else { object }
}

// Each offer is (division, graduate, status), and has a round of its own.
pub fn ledger_of(offers: [(Str, Str, Status)]) -> Ledger {
  var ledger = Ledger {}
  for index, (division, graduate, status) in offers {
    ledger.offers[OfferId { division, graduate }] = Offer { round: index + 1, status }
  }

  ledger
}

pub const deadline = Moment.from_ms(1_800_000_000_000)
