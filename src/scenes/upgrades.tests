// Someone with a job or an offer gets one that they prefer.
import server/scenarios { Behavior, Peers, day, remove_file, run_command, set_peer_behavior, wait }
import /src/fake_service { FakeService }
import ./helpers/commands { offers_to, run_cleanly }
import ./helpers/edits { set_choices }
import ./helpers/intakes { with_two_divisions, with_upgrade_offered }

with scenarios, Peers = FakeService {}

test "taking an upgrade frees the old place, for whoever ranks highest" {
  with_upgrade_offered(() => {
    Peers.reply("bob", "accepted", "Tech")
    _ = run_cleanly()
    expect Peers.summary()
      == "Risk ann open, Risk bob released, Tech ann declined, Tech bob accepted"
  })
}

test "taking an upgrade just ahead of its withdrawal frees the old place" {
  with_upgrade_offered(() => {
    wait(8 * day)
    Peers.accepts_at_last_moment = ["bob"]
    _ = run_cleanly()
    expect Peers.summary()
      == "Risk ann open, Risk bob released, Tech ann declined, Tech bob accepted"
  })
}

test "someone who declines or ignores an upgrade keeps their place" {
  with_upgrade_offered(() => {
    ending = each("declined", "withdrawn")
    if ending == "declined" { Peers.reply("bob", "declined", "Tech") } else { wait(8 * day) }
    _ = run_cleanly()
    expect Peers.summary()
      == "Risk bob accepted, Tech ann declined, Tech bob {ending}, Tech cy open"
  })
}

test "accepting a better offer ends an earlier one, even if that's accepted too" {
  with_two_divisions(() => {
    _ = run_cleanly()
    Peers.reply("ann", "declined", "Tech")
    _ = run_cleanly()
    Peers.reply("bob", "accepted", "Tech")
    ending = each("withdrawn", "released")
    if ending == "released" { Peers.accepts_at_last_moment = ["bob"] }
    _ = run_cleanly()
    expect Peers.summary()
      == "Risk ann open, Risk bob {ending}, Tech ann declined, Tech bob accepted"
  })
}

test "the old place stays taken until the service confirms its release" {
  with_upgrade_offered(() => {
    Peers.reply("bob", "accepted", "Tech")
    set_peer_behavior("offers", Behavior { path: "/releases", response: :status(500) })
    outcome = run_command("run intake")
    expect outcome.exit_code == 1
      and outcome.stderr.contains("couldn't release Risk's offer to bob")
    expect Peers.summary() == "Risk bob accepted, Tech ann declined, Tech bob accepted"
  })
}

test "someone who gives up their new job before a run keeps the old one" {
  with_upgrade_offered(() => {
    Peers.reply("bob", "accepted", "Tech")
    if each(false, true) {
      // A run has recorded the acceptance, but its release didn't take effect.
      set_peer_behavior("offers", Behavior { path: "/releases", response: :status(422) })
      expect run_command("run intake").exit_code == 1
      set_peer_behavior("offers", Behavior { path: "/releases" })
    }

    Peers.reply("bob", "declined", "Tech")
    _ = run_cleanly()
    expect Peers.summary()
      == "Risk bob accepted, Tech ann declined, Tech bob declined, Tech cy open"
  })
}

// This is the limit of rule 4 that NOTES.md gives. The service has no call that could prevent it.
test "someone who gives up their new job during a run has neither, and the next run shows that" {
  with_upgrade_offered(() => {
    Peers.reply("bob", "accepted", "Tech")
    Peers.gives_up_at_last_moment = ["bob"]
    expect run_cleanly().contains("Risk, bob: released")
    expect run_cleanly().contains("Tech, bob: declined")
    expect Peers.summary()
      == "Risk ann open, Risk bob released, Tech ann declined, Tech bob declined, Tech cy open"
  })
}

test "reordering someone's choices doesn't undo an upgrade that the ledger decided" {
  with_two_divisions(() => {
    _ = run_cleanly()
    Peers.reply("bob", "accepted", "Risk")
    Peers.reply("ann", "declined", "Tech")
    if each(false, true) { remove_file("intake/ledger.json") }
    Peers.unreachable = ["bob"]
    expect run_command("run intake").exit_code == 1
    Peers.unreachable = []

    set_choices("bob", "Risk Tech")
    _ = run_cleanly()
    Peers.reply("bob", "accepted", "Tech")
    _ = run_cleanly()
    expect offers_to("bob") == "Risk released, Tech accepted"
  })
}

test "whatever fails, a last-moment upgrade is honored and the old place is passed down once" {
  with_upgrade_offered(() => {
    wait(8 * day)
    Peers.accepts_at_last_moment = ["bob"]
    _ = simulate(() => run_command("run intake"))
    _ = run_cleanly()
    expect Peers.summary()
      == "Risk ann open, Risk bob released, Tech ann declined, Tech bob accepted"
  })
}
