// A division's places are cut below what it has promised.
import server/scenarios { CommandResult, Peers, checkpoint, day, run_command, wait }
import /src/fake_service { FakeService }
import ./helpers/commands { run_cleanly, two_ways_out }
import ./helpers/edits { set_places, set_ranking, write_first_round }
import ./helpers/intakes { with_intake, with_three_places }

with scenarios, Peers = FakeService {}

test "after a cut in places, nothing is sent until the division is back within them" {
  with_three_places(() => {
    Peers.unreachable = ["cy"]
    expect run_command("run intake").exit_code == 1
    Peers.unreachable = []
    set_places("Risk", 2)
    outcome = run_command("run intake")
    expect outcome.exit_code == 1
    expect outcome.stderr
      == "offer-rounds: Risk has 2 places but has promised 3, so it sends no offers\n"
        + "offer-rounds: Risk's uncertain offers, lowest ranked first, are to cy\n"
        + two_ways_out

    Peers.reply("ann", "declined", "Risk")
    _ = run_cleanly()
    expect Peers.summary() == "Risk ann declined, Risk bob open, Risk cy open"
  })
}

test "after a cut, uncertain offers wait until someone is taken off the lists" {
  with_three_places(() => {
    Peers.unreachable = ["ann", "bob", "cy"]
    expect run_command("run intake").exit_code == 1
    Peers.unreachable = []
    set_places("Risk", 2)
    wait(100 * day)
    expect run_command("run intake").exit_code == 1 and Peers.offers.is_empty()

    set_ranking("Risk", "ann bob di")
    _ = run_cleanly()
    expect Peers.summary() == "Risk ann open, Risk bob open, Risk cy withdrawn"
  })
}

test "a cut that strands uncertain offers names them and the two ways out, and both work" {
  with_intake(
    [("Risk", 2, "ann bob cy"), ("Tech", 1, "cy")],
    [("ann", "Risk"), ("bob", "Risk"), ("cy", "Risk Tech")],
    () => {
      write_first_round([
        ("Risk", "ann", 1, :uncertain),
        ("Risk", "bob", 2, :uncertain),
        ("Risk", "cy", 3, :uncertain),
      ])
      expect run_command("status intake") == CommandResult {
        stdout: """
          Offers
            Risk, ann: uncertain
              Ranked 1, and their choice 1. Takes an unfilled place.
            Risk, bob: uncertain
              Ranked 2, and their choice 1. Takes an unfilled place.
              Of those ranked higher, 1 had this offer.
            Risk, cy: uncertain
              Ranked 3, and their choice 1. Takes an unfilled place.
              Of those ranked higher, 2 had this offer.

          Division  Places  Accepted  Open  Uncertain  Free  Waiting
          Risk           2         0     0          3    -1        0
          Tech           1         0     0          0     1        0

          """,
      }

      since = checkpoint()
      outcome = run_command("run intake")
      expect outcome.exit_code == 1 and since.outgoing_calls("POST").is_empty()
      expect outcome.stderr
        == "offer-rounds: Risk has 2 places but has promised 3, so it sends no offers\n"
          + "offer-rounds: Risk's uncertain offers, lowest ranked first, are to cy, bob, ann\n"
          + two_ways_out

      if each(true, false) {
        set_ranking("Risk", "ann bob")
        _ = run_cleanly()
        expect Peers.summary() == "Risk ann open, Risk bob open, Risk cy withdrawn, Tech cy open"
      } else {
        set_places("Risk", 3)
        _ = run_cleanly()
        expect Peers.summary() == "Risk ann open, Risk bob open, Risk cy open"
      }
    },
  )
}

test "a cut with no uncertain offer to anyone still ranked names nobody" {
  with_three_places(() => {
    Peers.unreachable = ["cy"]
    expect run_command("run intake").exit_code == 1
    Peers.stuck = ["Risk, cy"]
    set_places("Risk", 2)
    set_ranking("Risk", "ann bob di")
    expect run_command("run intake").stderr == """
      offer-rounds: couldn't withdraw Risk's offer to cy: the peer refused it: 422
      offer-rounds: Risk makes no new offers, and waits for cy
      offer-rounds: Risk has 2 places but has promised 3, so it sends no offers

      """
  })
}
