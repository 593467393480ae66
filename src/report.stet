// What the commands print.
import unicode
import ./ledger { Ledger, OfferId, Status }
import ./lists { Lists }
import ./reasons { Above }
import ./roster
import ./rounds

// Returns what a run has learned and done, and how the places stand.
pub fn of_run(lists: Lists, before: Ledger, after: Ledger) -> Text {
  var adopted = "", changes = "", sent = "", uncertain = ""
  for id in in_order(after) {
    if not before.offers.has(id) and not after.reasons.has(id) {
      adopted += status_line(after, id)
      continue
    }

    was = before.offers.get(id)?.status else :uncertain
    status = after.offers[id].status
    match (was, status) {
      (_, :uncertain) => uncertain += explained_line(after, id)
      // It may never have arrived. If it did, this is the last chance to say why it went out.
      (:uncertain, :withdrawn) => changes += explained_line(after, id)
      (:uncertain, _) => sent += explained_line(after, id)
      else => if status != was { changes += status_line(after, id) }
    }
  }

  section("Found on the service, but not in the ledger", adopted)
    + section("Replies and withdrawals", changes)
    + section("New offers", sent)
    + section("Uncertain offers, which keep their places", uncertain)
    + places(lists, after)
    + footer(lists, after)
}

// Returns every offer that has been made, and how the places stand.
pub fn of_status(lists: Lists, ledger: Ledger) -> Text {
  offers = in_order(ledger).map(id => explained_line(ledger, id)).join("")
  section("Offers", offers) + places(lists, ledger) + footer(lists, ledger)
}

fn in_order(ledger: Ledger) -> List<OfferId> {
  ledger.oldest_first().sorted_by(id => id.division[..])
}

fn section(title: Str, lines: Str) -> Text {
  if lines.is_empty() { "" } else { "{title}\n{lines}\n" }
}

fn status_line(ledger: Ledger, id: OfferId) -> Text {
  status = ledger.offers[id].status
  cause = if status is :released or ledger.withdrawn_for_better.has(id) {
    ", having accepted a division they prefer"
  } else {
    ""
  }

  "  {id.division}, {id.graduate}: {status.words()}{cause}\n"
}

fn explained_line(ledger: Ledger, id: OfferId) -> Text {
  var lines = status_line(ledger, id)
  for sentence in why(ledger, id) { lines += "    {sentence}\n" }
  lines
}

fn why(ledger: Ledger, id: OfferId) -> List<Text> {
  reason = ledger.reasons.get(id) else return ["Found on the service, with no reason on record."]
  source: Text = if reason.freed_by is some(graduate) {
    earlier = ledger.offers[OfferId { division: id.division, graduate }]
    "Takes the place freed when the offer to {graduate} was {earlier.status.words()}."
  } else {
    "Takes an unfilled place."
  }

  var sentences: List<Text> = ["Ranked {reason.rank}, and their choice {reason.choice}. {source}"]
  if reason.rank > 1 {
    sentences.push("Of those ranked higher, {causes(reason.above)}.")
  }

  if reason.upgrade_from is some(division) {
    sentences.push("An upgrade from {division}, whose place is freed only if they accept.")
  }

  sentences
}

fn causes(above: Above) -> Text {
  var parts = List<Text>()
  if above.already_offered > 0 { parts.push("{above.already_offered} had this offer") }
  if above.holds_better > 0 { parts.push("{above.holds_better} held one they prefer") }
  if above.not_chosen > 0 { parts.push("{above.not_chosen} didn't choose this division") }
  if above.accepted_elsewhere > 0 {
    parts.push("{above.accepted_elsewhere} had accepted elsewhere")
  }

  if above.left > 0 { parts.push("{above.left} had left") }
  parts.join(", ")
}

// Returns a table of each division's places. Waiting counts those who are eligible for an offer.
fn places(lists: Lists, ledger: Ledger) -> Text {
  var rows: List<List<Text>> = [
    ["Division", "Places", "Accepted", "Open", "Uncertain", "Free", "Waiting"],
  ]
  for name, division in lists.divisions {
    statuses = ledger.offers.filter((id, _) => id.division == name).map((_, offer) => offer.status)
    counts = [
      division.places,
      statuses.count(status => status is :accepted),
      statuses.count(status => status is :open(_)),
      statuses.count(status => status is :uncertain),
      division.places - ledger.promised(name),
      rounds.waiting_list(lists, ledger, name).size,
    ]
    var row: List<Text> = [name]
    for count in counts { row.push("{count}") }
    rows.push(row)
  }

  unicode.format_table(rows, [:left, :right, :right, :right, :right, :right, :right])
}

// Returns the lines that follow the table, after a blank one, or nothing if there are none.
fn footer(lists: Lists, ledger: Ledger) -> Text {
  lines = jobs_of_leavers(lists, ledger) + closing_lines(lists, ledger)
  if lines.is_empty() { "" } else { "\n{lines}" }
}

// A mark never ends an accepted job, so only the graduate can free its place.
fn jobs_of_leavers(lists: Lists, ledger: Ledger) -> Text {
  var lines = ""
  for graduate, _ in lists.choices {
    if lists.left.has(graduate) and roster.job_of(lists, ledger, graduate) is some(division) {
      lines += "{graduate} has left, but holds a job in {division} until they decline it.\n"
    }
  }

  lines
}

// Says how far the intake has wound down, if it has begun to.
fn closing_lines(lists: Lists, ledger: Ledger) -> Text {
  var lines = ""
  if ledger.has_passed(lists.upgrades_until) { lines += "Upgrades have ended.\n" }
  closed = lists.divisions.keys().filter(name => rounds.has_closed(lists, ledger, name))
  if not closed.is_empty() { lines += "Closed: {closed.join(", ")}\n" }
  if roster.is_complete(lists, ledger) { lines += "The intake is complete.\n" }
  lines
}
