// Calls fail, the service breaks its promises, or runs overlap.
import json
import tasks
import server/scenarios {
  Behavior, CommandResult, Peers, checkpoint, day, read_file, run_command, set_peer,
  set_peer_behavior, start_command, wait,
}
import /src/fake_service { FakeOffer, FakeService }
import ./helpers/commands { run_cleanly }
import ./helpers/edits { set_choices, set_ranking }
import ./helpers/intakes { with_three_places, with_two_divisions, with_upgrade_offered }

with scenarios, Peers = FakeService {}

// ## An offer that can't be sent

test "an offer that's refused keeps its place, and doesn't hold up the others" {
  with_three_places(() => {
    Peers.unreachable = ["ann"]
    for _ in 0..2 {
      outcome = run_command("run intake")
      expect outcome.exit_code == 1 and outcome.stderr.contains("couldn't send Risk's offer to ann")
      expect Peers.summary() == "Risk bob open, Risk cy open"
    }

    Peers.unreachable = []
    _ = run_cleanly()
    expect Peers.summary() == "Risk ann open, Risk bob open, Risk cy open"
  })
}

test "taking an unreachable graduate off the lists passes their place down" {
  with_three_places(() => {
    Peers.unreachable = ["ann"]
    expect run_command("run intake").exit_code == 1
    if each(true, false) { set_ranking("Risk", "bob cy di") } else { set_choices("ann", "") }

    // Until the withdrawal is confirmed, the offer is neither sent nor passed down.
    Peers.unreachable = []
    set_peer_behavior("offers", Behavior { path: "/withdrawals", response: :status(500) })
    expect run_command("run intake").exit_code == 1
    expect Peers.summary() == "Risk bob open, Risk cy open"

    set_peer_behavior("offers", Behavior { path: "/withdrawals" })
    _ = run_cleanly()
    expect Peers.summary() == "Risk ann withdrawn, Risk bob open, Risk cy open, Risk di open"
  })
}

test "an uncertain offer isn't sent to someone who has since accepted a better one" {
  with_two_divisions(() => {
    Peers.unreachable = ["bob"]
    expect run_command("run intake").exit_code == 1
    Peers.reply("ann", "declined", "Tech")
    expect run_command("run intake").exit_code == 1

    // Of bob's two uncertain offers, only Tech's arrives.
    tech = FakeOffer { ..Peers.offers[0], graduate: "bob", round: 2, status: "accepted" }
    Peers.offers.push(tech)
    Peers.unreachable = []
    set_peer_behavior("offers", Behavior { path: "/withdrawals", response: :status(422) })
    expect run_command("run intake").exit_code == 1
    expect Peers.summary() == "Tech ann declined, Tech bob accepted"
  })
}

// This is the limit of rule 2 that NOTES.md gives.
test "an uncertain offer still goes out once someone higher is eligible, and they're next" {
  with_two_divisions(() => {
    Peers.unreachable = ["bob"]
    expect run_command("run intake").exit_code == 1
    Peers.unreachable = []
    Peers.reply("ann", "declined", "Tech")
    expect run_cleanly().contains("Of those ranked higher, 1 held one they prefer.")
    expect Peers.summary() == "Risk bob open, Tech ann declined, Tech bob open"

    Peers.reply("bob", "declined", "Risk")
    _ = run_cleanly()
    expect Peers.summary() == "Risk ann open, Risk bob declined, Tech ann declined, Tech bob open"
  })
}

// ## Outages

test "nothing is sent if the replies can't be read" {
  with_two_divisions(() => {
    set_peer("offers", :status(401))
    outcome = run_command("run intake")
    expect outcome.exit_code == 1 and outcome.stderr.contains("can't read the replies")
    expect read_file("intake/ledger.json") is none
  })
}

// This is the limit of rule 2 too, though the service has never been sent cy's offer.
test "a round that an outage cut short goes out as planned, even if the lists are reordered" {
  with_three_places(() => {
    Peers.fails_after = 1
    expect run_command("run intake").exit_code == 1
    Peers.fails_after = none
    set_ranking("Risk", "di ann bob cy")
    _ = run_cleanly()
    expect Peers.summary() == "Risk ann open, Risk bob open, Risk cy open"
  })
}

test "an outage ends the run, and the next one carries on" {
  with_three_places(() => {
    Peers.fails_after = 1
    since = checkpoint()
    outcome = run_command("run intake")
    expect outcome.exit_code == 1 and outcome.stderr.contains("has stopped responding")
    expect not since.outgoing_calls("POST").any(call => call.contains(`"cy"`))

    Peers.fails_after = none
    _ = run_cleanly()
    expect Peers.summary() == "Risk ann open, Risk bob open, Risk cy open"
  })
}

// The fake checks the rules at every call, including those that arrive late.
test "whatever fails in a run, the next one reaches the same offers" {
  with_two_divisions(() => {
    _ = simulate(() => run_command("run intake"))
    _ = run_cleanly()
    expect Peers.summary() == "Risk bob open, Tech ann open"
  })
}

// ## A service that breaks its promises

test "a service that has lost its offers gets no more" {
  with_three_places(() => {
    _ = run_cleanly()
    Peers.offers = []
    outcome = run_command("run intake")
    expect outcome.exit_code == 1 and outcome.stderr.contains("the service now doesn't have it")
    expect Peers.offers.is_empty()
  })
}

test "a response that's garbled, unchanged or about another offer frees no place" {
  with_three_places(() => {
    _ = run_cleanly()
    wait(8 * day)
    ann = Peers.offers[0]
    body: Text = each(
      "<html>",
      json.encode(ann),
      json.encode(FakeOffer { ..ann, graduate: "zed", status: "withdrawn" }),
      json.encode(FakeOffer { ..ann, division: "Tech", status: "withdrawn" }),
    )
    set_peer_behavior("offers", Behavior { path: "/withdrawals", body })
    since = checkpoint()
    outcome = run_command("run intake")
    expect outcome.exit_code == 1
      and outcome.stderr.contains("couldn't withdraw Risk's offer to ann")
    expect since.outgoing_calls("POST /offers").is_empty()
  })
}

test "a release that the service leaves accepted isn't confirmed, and is tried again" {
  with_upgrade_offered(() => {
    Peers.reply("bob", "accepted", "Tech")
    Peers.ignores_releases = true
    outcome = run_command("run intake")
    expect outcome.exit_code == 1
    expect outcome.stderr == """
      offer-rounds: couldn't release Risk's offer to bob: the service left it accepted
      offer-rounds: Risk makes no new offers, and waits for bob
      offer-rounds: Tech makes no new offers, and waits for bob

      """
    expect Peers.summary() == "Risk bob accepted, Tech ann declined, Tech bob accepted"

    Peers.ignores_releases = false
    _ = run_cleanly()
    expect Peers.summary()
      == "Risk ann open, Risk bob released, Tech ann declined, Tech bob accepted"
  })
}

test "a list that has one offer twice is refused, whichever entry comes last" {
  with_two_divisions(() => {
    _ = run_cleanly()
    saved = read_file("intake/ledger.json")
    again = FakeOffer { ..Peers.offers[0], status: each("open", "declined") }
    Peers.offers.insert(each(0, 2), again)
    since = checkpoint()
    expect run_command("run intake") == CommandResult {
      exit_code: 1,
      stderr: "offer-rounds: can't read the replies: the service listed an offer twice\n",
    }

    expect since.outgoing_calls("POST").is_empty() and read_file("intake/ledger.json") == saved
  })
}

test "a service that takes back an acceptance gets no more calls" {
  with_two_divisions(() => {
    _ = run_cleanly()
    Peers.reply("bob", "accepted", "Risk")
    _ = run_cleanly()
    saved = read_file("intake/ledger.json")
    Peers.offers[0].status = "withdrawn"
    since = checkpoint()
    expect run_command("run intake") == CommandResult {
      exit_code: 1,
      stderr: "offer-rounds: Risk's offer to bob was accepted, "
        + "but the service now says that it's withdrawn\n",
    }

    expect since.outgoing_calls("POST").is_empty() and read_file("intake/ledger.json") == saved
  })
}

// ## Runs that overlap

test "a run that starts during another stops and says so" {
  with_two_divisions(() => {
    set_peer("offers", :slow(2s))
    first = start_command("run intake")
    wait(1s)
    expect run_command("run intake")
      == CommandResult { exit_code: 1, stderr: "offer-rounds: another run is using this folder\n" }
    expect first.wait_for_exit(1m) == 0
  })
}

test "two runs at once send each offer once" {
  with_two_divisions(() => {
    since = checkpoint()
    _ = simulate(only: [], () => tasks.map_index(2, _ => run_command("run intake")))
    expect since.outgoing_calls("POST /offers").size == 2
    expect Peers.summary() == "Risk bob open, Tech ann open"
  })
}
