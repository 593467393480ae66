// The service hangs, and a run stops at its tenth call with no response.
import random
import server/scenarios {
  Behavior, CommandResult, FakeResponse, Peers, checkpoint, day, run_command, set_peer_behavior,
  wait,
}
import /src/examples { lists_of }
import /src/fake_service { FakeOffer, FakeService }
import /src/ledger { OfferId }
import ./helpers/commands { labels_of, no_ledger_warning, no_response, run_cleanly, said_to_be_new }
import ./helpers/edits { saved_ledger, write_lists }
import ./helpers/intakes { with_intake }

with scenarios, Peers = FakeService {}

const too_many_timeouts =
  "offer-rounds: 10 calls got no response in time, so the rest waits for the next run\n"

fn numbered(count: Int) -> List<Text> { List.filled_by(count, at => "g{at + 1}") }

fn with_twelve_places(story: fn()) {
  graduates = numbered(12)
  with_intake([("Risk", 12, graduates.join(" "))], graduates.map(id => (id[..], "Risk")), story)
}

test "a run stops at its tenth call with no response, and the next one carries on" {
  with_twelve_places(() => {
    expect run_command("status intake") == CommandResult {
      stdout: """
        Division  Places  Accepted  Open  Uncertain  Free  Waiting
        Risk          12         0     0          0    12       12

        """,
      stderr: no_ledger_warning,
    }

    labels: List<Text> = numbered(12).map(id => "Risk, {id}")
    for label in labels { Peers.bad_responses[label] = no_response }

    // Each run counts from zero.
    for _ in 0..each(1, 2) {
      since = checkpoint()
      outcome = run_command("run intake")
      expect labels_of(since.outgoing_calls("POST")) == labels[..10]
      expect outcome.exit_code == 1 and outcome.stderr.ends_with(too_many_timeouts)
      expect outcome.stdout.count(": uncertain\n") == 12
      expect saved_ledger().offers.count((_, offer) => offer.status is :uncertain) == 12
    }

    Peers.bad_responses = Map()
    expect said_to_be_new(run_cleanly()) == Set.of(labels) and Peers.delivered == labels
  })
}

test "a response that starts and then stalls counts toward the ten timeouts" {
  with_twelve_places(() => {
    _ = run_cleanly()
    wait(8 * day)
    set_peer_behavior("offers", Behavior { path: "/withdrawals", send_duration: 1h })
    since = checkpoint()
    outcome = run_command("run intake")
    expect labels_of(since.outgoing_calls("POST")).size == 10
    expect outcome.exit_code == 1 and outcome.stderr.ends_with(too_many_timeouts)
  })
}

test "a refusal says what the service responded, however many there are" {
  with_twelve_places(() => {
    for id in numbered(12) {
      Peers.bad_responses["Risk, {id}"] = FakeResponse { status: 504 }
    }

    outcome = run_command("run intake")
    expect outcome.exit_code == 1
      and outcome.stderr
        == numbered(12)
          .map(id => {
            "offer-rounds: couldn't send Risk's offer to {id}: an earlier try may have done it: 504\n"
          })
          .join("")
  })
}

// Gives each graduate an offer to withdraw, a job to release or a place in Risk to be offered, and
// returns the labels of the calls that this takes, in the order that a run makes them.
fn prepare_calls(graduates: [Text], edit rng: random.Rng) -> List<Text> {
  var lists = lists_of([("Audit", 99, ""), ("Risk", 99, ""), ("Tech", 99, "")], [])
  var ending = List<Text>(), sending = List<Text>()
  for at, graduate in graduates {
    lists.choices[graduate] = []
    expires_at = Clock.now() - day
    offer = FakeOffer { division: "Audit", graduate, round: at + 1, status: "open", expires_at }
    match rng.below(4) {
      0 => Peers.offers.push(offer)
      1 => {
        Peers.offers.push(FakeOffer { ..offer, status: "accepted" })
        Peers.offers.push(FakeOffer { ..offer, division: "Tech", round: 99, status: "accepted" })
      }
      else => {
        lists.choices[graduate] = ["Risk"]
        lists.divisions["Risk"].ranking.push(graduate)
        sending.push("Risk, {graduate}")
        continue
      }
    }

    ending.push(offer.label())
  }

  write_lists(lists)
  ending.reversed() + sending
}

test "whichever calls hang or fail, a run makes them all, or none after the tenth hang" (
  seed: u64,
) {
  set_time_limit(120s)
  with_intake([], [], () => {
    var rng = random.new(seed), expected = List<Text>(), hangs = 0
    for label in prepare_calls(numbered(24), edit rng) {
      if hangs < 10 { expected.push(label) }
      match rng.below(10) {
        0..=3 => {
          Peers.bad_responses[label] = no_response
          hangs += 1
        }
        4..=7 => {
          // A status of 0 drops the connection, and a 200 here has no offer in it.
          status = [0, 200, 408, 422, 429, 500, 503, 504][rng.below(8)]
          Peers.bad_responses[label] = FakeResponse { status, delay_ms: rng.below(9000) }
        }
        else => {}
      }
    }

    since = checkpoint()
    outcome = run_command("run intake")
    expect labels_of(since.outgoing_calls("POST")) == expected
    expect outcome.stderr.ends_with(too_many_timeouts) == (hangs >= 10)
    if hangs >= 10 {
      expect since.outgoing_calls("").last()?.text.starts_with("POST") == true
    }

    // However it ended, it has printed and saved what it had, and the next run does the rest.
    expect outcome.exit_code == if Peers.bad_responses.is_empty() { 0 } else { 1 }
    expect said_to_be_new(outcome.stdout) == Set.of(Peers.delivered)
    saved = saved_ledger()
    for offer in Peers.offers {
      id = OfferId { division: offer.division, graduate: offer.graduate }
      expect saved.offers[id].status.words().starts_with(offer.status)
    }

    Peers.bad_responses = Map()
    _ = run_cleanly()
    expect saved_ledger().promised("Audit") == 0
    expect Peers.offers.count(offer => offer.status != "released") == 24
  })
}
