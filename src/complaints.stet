// What a run says on standard error about the things that it left undone.
import error
import ./candidates { Candidate }
import ./daily_spec { has_one_job_each }
import ./ledger { Ledger, OfferId, Status }
import ./lists { Division, Lists }
import ./preference

pub fn failed_call(verb: Str, id: OfferId, e: error.Error) -> Text {
  "couldn't {verb} {id}: {e.operator_message()}"
}

// Why a run has to stop, and make no more calls.
pub type Outage = timeouts(count: Int) | no_list

pub fn stopped_early(outage: Outage) -> Text {
  cause: Text = match outage {
    :timeouts(count) => "{count} calls got no response in time"
    :no_list => "the service has stopped responding"
  }

  "{cause}, so the rest waits for the next run"
}

pub fn paused(division: Str, in_doubt: [OfferId]) -> Text {
  graduates = Set.of(in_doubt.map(id => id.graduate)).keys().sorted()
  "{division} makes no new offers, and waits for {graduates.join(", ")}"
}

pub fn over_places(name: Str, division: Division, promised: Int) -> Text {
  places = division.places.with_noun("place", "places")
  "{name} has {places} but has promised {promised}, so it sends no offers"
}

// Uncertain offers never expire, so a division that's over its places may be stuck until its lists
// are edited. The run withdraws none itself, since the cut may be a typing mistake.
pub fn advice_on_cut(ledger: Ledger, division: Str, ranking: [Text]) -> List<Text> {
  stranded = ranking.reversed().filter(graduate => {
    ledger.offers.get(OfferId { division, graduate })?.status == Status.uncertain
  })

  if stranded.is_empty() { return [] }
  [
    "{division}'s uncertain offers, lowest ranked first, are to {stranded.join(", ")}",
    "to let {division} go on, restore the places, or take someone off the ranking, "
      + "which withdraws their offer for good",
  ]
}

// Says why anyone still holds two jobs, unless a failed release has said so already.
pub fn second_jobs(lists: Lists, ledger: Ledger, in_doubt: Set<OfferId>) -> List<Text> {
  claim if result.is_empty() and every id: OfferId { not in_doubt.has(id) } {
    has_one_job_each(ledger)
  }

  var lines = List<Text>()
  offers_to = ledger.by_graduate()
  for graduate, offers in offers_to {
    invariant if lines.is_empty() and every id: OfferId { not in_doubt.has(id) } {
      every id: OfferId, other: OfferId {
        if id.graduate == other.graduate and ledger.is_accepted(id) and ledger.is_accepted(other) {
          id == other or _rest.has(id.graduate)
        }
      }
    }

    jobs = offers.filter(id => ledger.is_accepted(id))
    prove every id: OfferId {
      if id.graduate == graduate and ledger.is_accepted(id) { jobs.has(id) }
    }

    if jobs.size < 2 { continue }
    candidate = Candidate(lists, graduate, offers)
    kept = jobs.filter(id => not preference.is_superseded(ledger, candidate, id))
    if kept.size > 1 {
      lines.push(
        "{graduate} holds jobs in {divisions_of(kept)}, and the records can't tell which to keep, "
          + "so ask them to decline one"
      )
    } else if not jobs.any(id => in_doubt.has(id)) {
      // The answer to an offer that was sent again has shown that it's accepted.
      lines.push("{graduate} holds jobs in {divisions_of(jobs)}, so the next run releases one")
    }
  }

  lines
}

fn divisions_of(offers: [OfferId]) -> Text { offers.map(id => id.division).sorted().join(" and ") }
