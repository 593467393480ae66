// What the commands print.
import unicode
import ./ledger { Ledger, OfferId, Status }
import ./lists { Division, Lists }
import ./rounds

// Returns a table of each division's places. Waiting counts those who are eligible for an offer.
pub fn places(lists: Lists, ledger: Ledger) -> Text {
  var rows: List<List<Text>> = [
    ["Division", "Places", "Accepted", "Open", "Uncertain", "Free", "Waiting"],
  ]
  for division in lists.divisions {
    statuses =
      ledger.offers.filter((id, _) => id.division == division.name).map((_, offer) => offer.status)
    counts = [
      division.places,
      statuses.count(status => status is :accepted),
      statuses.count(status => status is :open(_)),
      statuses.count(status => status is :uncertain),
      division.places - ledger.promised(division.name),
      waiting(lists, ledger, division),
    ]
    var row: List<Text> = [division.name]
    for count in counts { row.push("{count}") }
    rows.push(row)
  }

  unicode.format_table(rows, [:left, :right, :right, :right, :right, :right, :right])
}

fn waiting(lists: Lists, ledger: Ledger, division: Division) -> Int {
  division.ranking.count(graduate => {
    rounds.obstacle(lists, ledger, OfferId { division: division.name, graduate }) is none
  })
}
