// A withdrawal or release is stuck, which pauses the divisions that its graduate chose.
import server/scenarios {
  Behavior, CommandResult, Peers, day, run_command, set_peer_behavior, wait,
}
import /src/fake_service { FakeService }
import ./helpers/commands { run_cleanly }
import ./helpers/dates { long_ago }
import ./helpers/edits { close_division, mark, set_places }
import ./helpers/intakes { with_ann_stuck, with_intake, with_two_divisions }

with scenarios, Peers = FakeService {}

test "nobody is passed over for holding an offer whose withdrawal is in doubt" {
  with_two_divisions(() => {
    _ = run_cleanly()
    Peers.reply("bob", "declined", "Risk")
    wait(8 * day)
    set_peer_behavior("offers", Behavior { path: "/withdrawals", response: :late(20s) })
    expect run_command("run intake").exit_code == 1
    wait(1m)
    expect Peers.summary() == "Risk bob declined, Tech ann withdrawn"

    _ = run_cleanly()
    expect Peers.summary() == "Risk ann open, Risk bob declined, Tech ann withdrawn, Tech bob open"
  })
}

test "status shows a stuck offer as open, whatever the graduate's choices" {
  with_ann_stuck(each("Markets Risk", ""), () => {
    expect run_command("status intake") == CommandResult {
      stdout: """
        Offers
          Markets, ann: open until 2027-01-14T09:00:00.000Z
            Ranked 1, and their choice 1. Takes an unfilled place.
          Risk, cy: declined
            Ranked 1, and their choice 1. Takes an unfilled place.
          Tech, ed: declined
            Ranked 1, and their choice 1. Takes an unfilled place.

        Division  Places  Accepted  Open  Uncertain  Free  Waiting
        Markets        1         0     1          0     0        1
        Risk           1         0     0          0     1        1
        Tech           1         0     0          0     1        2

        """,
    }
  })
}

test "a refused withdrawal only pauses the divisions that its graduate chose" {
  with_ann_stuck("Markets Risk", () => {
    outcome = run_command("run intake")
    expect Peers.delivered == ["Tech, di"]
    expect outcome.exit_code == 1 and outcome.stderr == """
      offer-rounds: couldn't withdraw Markets's offer to ann: the peer refused it: 422
      offer-rounds: Markets makes no new offers, and waits for ann
      offer-rounds: Risk makes no new offers, and waits for ann

      """

    Peers.stuck = []
    _ = run_cleanly()
    expect Peers.summary()
      == "Markets ann withdrawn, Markets bob open, Risk ann open, Risk cy declined, "
        + "Tech di open, Tech ed declined"
  })
}

test "whatever else fails beside a stuck withdrawal, only the division that isn't paused offers" {
  with_ann_stuck("Markets Risk", () => {
    _ = simulate(() => run_command("run intake"))
    expect run_command("run intake").exit_code == 1
    expect Peers.delivered == ["Tech, di"]
  })
}

test "a stuck offer to someone with no choices keeps its place, but pauses no division" {
  with_ann_stuck("", () => {
    outcome = run_command("run intake")
    expect Peers.delivered == ["Risk, di", "Tech, flo"]
    expect outcome.exit_code == 1
    expect outcome.stderr
      == "offer-rounds: couldn't withdraw Markets's offer to ann: the peer refused it: 422\n"
  })
}

test "someone who took a lower choice while a division was paused is offered the upgrade" {
  with_ann_stuck("Markets Risk", () => {
    expect run_command("run intake").exit_code == 1
    Peers.reply("di", "accepted", "Tech")
    Peers.accepts_at_last_moment = ["ann"]
    Peers.stuck = []
    expect run_cleanly().contains("An upgrade from Tech")
    expect Peers.delivered == ["Tech, di", "Risk, di"]
  })
}

test "with several graduates stuck, all their choices pause, and uncertain offers still go" {
  with_intake(
    [("Audit", 1, "ann bob"), ("Risk", 2, "bob cy di"), ("Tech", 1, "ed flo")],
    [
      ("ann", "Audit"),
      ("bob", "Risk Audit"),
      ("cy", "Risk"),
      ("di", "Risk"),
      ("ed", "Tech"),
      ("flo", "Tech"),
    ],
    () => {
      Peers.unreachable = ["cy"]
      expect run_command("run intake").exit_code == 1
      Peers.unreachable = []
      set_places("Risk", 3)
      Peers.stuck = ["Audit, ann", "Risk, bob"]
      wait(8 * day)
      outcome = run_command("run intake")
      expect Peers.summary()
        == "Audit ann open, Risk bob open, Risk cy open, Tech ed withdrawn, Tech flo open"
      expect outcome.exit_code == 1
        and outcome.stderr.lines()[2..] == [
          "offer-rounds: Audit makes no new offers, and waits for ann, bob",
          "offer-rounds: Risk makes no new offers, and waits for bob",
        ]
    },
  )
}

test "a closed division isn't paused by a stuck call" {
  with_ann_stuck("Markets Risk", () => {
    close_division("Risk", long_ago)
    expect run_command("run intake").stderr == """
      offer-rounds: couldn't withdraw Markets's offer to ann: the peer refused it: 422
      offer-rounds: Markets makes no new offers, and waits for ann

      """
    expect Peers.delivered == ["Tech, di"]
  })
}

test "no division is paused for someone who has left, though their stuck offer keeps its place" {
  with_ann_stuck("Markets Risk", () => {
    mark("ann")
    outcome = run_command("run intake")
    expect Peers.delivered == ["Risk, di", "Tech, flo"]
    expect outcome.exit_code == 1
    expect outcome.stderr
      == "offer-rounds: couldn't withdraw Markets's offer to ann: the peer refused it: 422\n"
  })
}

test "a leaver's unconfirmed release keeps its place, and the division's other place goes out" {
  with_intake(
    [("Audit", 2, "cy di ann bob"), ("Risk", 1, "ed cy")],
    [("ann", "Audit"), ("bob", "Audit"), ("cy", "Risk Audit"), ("di", "Audit"), ("ed", "Risk")],
    () => {
      _ = run_cleanly()
      Peers.reply("cy", "accepted", "Audit")
      Peers.reply("ed", "declined", "Risk")
      _ = run_cleanly()
      Peers.reply("cy", "accepted", "Risk")
      Peers.reply("di", "declined", "Audit")
      mark("cy")
      set_peer_behavior("offers", Behavior { path: "/releases", response: :late(20s) })
      expect run_command("run intake").exit_code == 1
      wait(1m)
      expect Peers.summary()
        == "Audit ann open, Audit cy released, Audit di declined, "
          + "Risk cy accepted, Risk ed declined"
    },
  )
}
