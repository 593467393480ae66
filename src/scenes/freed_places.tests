// Whose place a reason says that its offer takes.
import random
import server/scenarios { Peers, day, remove_file, wait }
import /src/examples { lists_of }
import /src/fake_service { FakeService }
import /src/ledger { OfferId }
import ./helpers/chance { reply_to_some, shake_ledger }
import ./helpers/commands { offers_to, run_cleanly, run_cleanly_at, run_next_day }
import ./helpers/dates { january_15, january_7, january_8, long_ago, moment }
import ./helpers/edits { edit_ledger, ledger_text, saved_ledger, set_places, write_lists }
import ./helpers/intakes { with_intake }

with scenarios, Peers = FakeService {}

// Risk has offered its two places to ann and bob, and bob has declined.
fn with_bobs_place_free(story: fn()) {
  with_intake(
    [("Risk", 2, "ann bob cy di")],
    [("ann", "Risk"), ("bob", "Risk"), ("cy", "Risk"), ("di", "Risk")],
    () => {
      _ = run_cleanly_at(january_7)
      Peers.reply("bob", "declined", "Risk")
      story()
    },
  )
}

// Returns what each of the output's reasons says that its offer takes.
fn places_taken(output: Str) -> List<Text> {
  output.lines().filter_map(line => line.cut_text(". Takes ").1.map(place => "{place}"))
}

const anns_place = "the place freed when the offer to ann was withdrawn."
const unfilled = "an unfilled place."

test "a reason doesn't name a place that was cut" {
  with_bobs_place_free(() => {
    set_places("Risk", 1)
    if each(true, false) { expect places_taken(run_cleanly_at(january_8)).is_empty() }
    expect places_taken(run_cleanly_at(january_15)) == [anns_place]
    expect offers_to("cy") == "Risk open"
  })
}

test "a reason doesn't name a place that was cut and then restored" {
  with_bobs_place_free(() => {
    set_places("Risk", 1)
    _ = run_cleanly()
    set_places("Risk", 2)
    expect places_taken(run_cleanly()) == [unfilled]
  })
}

test "a reason doesn't name a place that was passed on in a lost ledger" {
  with_bobs_place_free(() => {
    _ = run_cleanly_at(january_8)
    Peers.reply("cy", "accepted", "Risk")
    remove_file("intake/ledger.json")
    if each(true, false) { _ = run_cleanly_at("2027-01-09T09:00:00Z") }
    expect places_taken(run_cleanly_at(january_15)) == [anns_place]
    expect offers_to("di") == "Risk open"
  })
}

test "a reason names nobody if either of two places may have been cut or passed on" {
  with_bobs_place_free(() => {
    if each(true, false) {
      set_places("Risk", 1)
    } else {
      _ = run_cleanly()
      remove_file("intake/ledger.json")
    }

    Peers.reply("ann", "declined", "Risk")
    expect places_taken(run_cleanly()) == [unfilled]
  })
}

test "a rebuilt ledger still names a place that no later offer can have taken" {
  with_bobs_place_free(() => {
    _ = run_cleanly()
    Peers.reply("cy", "declined", "Risk")
    remove_file("intake/ledger.json")
    expect places_taken(run_cleanly()) == ["the place freed when the offer to cy was declined."]
  })
}

test "a ledger that an older version rebuilt doesn't name a place that was passed on" {
  with_bobs_place_free(() => {
    _ = run_cleanly()
    remove_file("intake/ledger.json")
    _ = run_cleanly()
    edit_ledger(ledger => ledger.untraced = none)
    set_places("Risk", 3)
    expect places_taken(run_cleanly()) == [unfilled]
  })
}

// ## Generated seasons with changes in places

// A season leaves out one of these, since no record could show a cut that was then both undone and
// lost with the ledger.
type Upset = cuts | raises | losses

// These harms are judged by counting free places, with no rule for which one is cut or taken.
test "reasons never name a place twice, or more freed places than stayed free" (
  seed: u64,
  left_out: Upset,
) {
  set_time_limit(120s)
  ranking = "a b c d e f g h i j k l m n o p"
  graduates = ranking.words().map(graduate => (graduate, "Risk"[..]))
  with_intake([("Risk", 4, ranking)], graduates, () => {
    var rng = random.new(seed), lists = lists_of([("Risk", 4, ranking)], graduates)
    var backups = List<Text>(), is_undisturbed = true
    var named = Set<Text>()

    // For each run so far, whose offers had ended, and how many of its free places are unnamed.
    var history = List<(List<Text>, Int)>()
    for _ in 0..12 {
      reply_to_some(edit rng)
      match Upset.all.get(rng.below(6)) {
        some(upset) if upset == left_out => {}
        some(:cuts) => if lists.divisions["Risk"].places > 1 {
          lists.divisions["Risk"].places -= 1
          is_undisturbed = false
        }
        some(:raises) => lists.divisions["Risk"].places += 1
        some(:losses) => {
          shake_ledger(backups, edit rng)
          is_undisturbed = false
        }
        none => {}
      }

      // While it's closed, freed places pile up.
      lists.divisions["Risk"].closes = if rng.below(3) == 0 { moment(long_ago) } else { none }
      write_lists(lists)
      wait([0, 0, 7][rng.below(3)] * day)
      sent_before = Peers.offers.size
      expect run_next_day().exit_code <= 1
      backups.push(ledger_text())

      ended = Peers.offers.filter(offer => offer.status is "declined" | "withdrawn")
      for offer in copy Peers.offers[sent_before..] {
        id = OfferId { division: "Risk", graduate: offer.graduate }
        if saved_ledger().reasons[id].freed_by is some(graduate) {
          expect named.add(graduate) and ended.any(other => other.graduate == graduate)
          for edit earlier in history {
            if earlier.0.has(graduate) { earlier.1 -= 1 }
            expect earlier.1 >= 0
          }
        } else if is_undisturbed {
          expect named.size == ended.size
        }
      }

      free = lists.divisions["Risk"].places - (Peers.offers.size - ended.size)
      history.push((ended.map(offer => offer.graduate), max(free, 0)))
    }
  })
}
