// Offers, replies and deadlines, when nothing goes wrong.
import server/scenarios { Peers, day, run_command, wait }
import /src/fake_service { FakeService }
import ./helpers/commands { run_cleanly }
import ./helpers/edits { edit_lists }
import ./helpers/intakes { with_two_divisions }

with scenarios, Peers = FakeService {}

test "the first run fills the places, and a second sends nothing more" {
  with_two_divisions(() => {
    _ = run_cleanly()
    expect run_cleanly() == """
      Division  Places  Accepted  Open  Uncertain  Free  Waiting
      Risk           1         0     1          0     0        1
      Tech           1         0     1          0     0        2

      """
    expect Peers.summary() == "Risk bob open, Tech ann open"
  })
}

test "a declined place is passed down" {
  with_two_divisions(() => {
    _ = run_cleanly()
    Peers.reply("bob", "declined", "Risk")
    _ = run_cleanly()
    expect Peers.summary() == "Risk bob declined, Risk cy open, Tech ann open"
  })
}

test "an offer is withdrawn and passed down only once it has expired" {
  with_two_divisions(() => {
    _ = run_cleanly()
    Peers.reply("ann", "accepted", "Tech")
    wait(6 * day)
    _ = run_cleanly()
    expect Peers.summary() == "Risk bob open, Tech ann accepted"

    wait(2 * day)
    _ = run_cleanly()
    expect Peers.summary() == "Risk bob withdrawn, Risk cy open, Tech ann accepted"
  })
}

test "an acceptance after the deadline is honored, even just ahead of the withdrawal" {
  with_two_divisions(() => {
    _ = run_cleanly()
    wait(8 * day)
    Peers.reply("ann", "accepted", "Tech")
    Peers.accepts_at_last_moment = ["bob"]
    _ = run_cleanly()
    expect Peers.summary() == "Risk bob accepted, Tech ann accepted"
    expect run_command("status intake").stdout.contains("Risk, bob: accepted")
  })
}

test "the time to reply is judged by the service's clock, and not by this machine's" {
  with_two_divisions(() => {
    _ = run_cleanly()
    Peers.clock_offset = -2 * day
    wait(8 * day)
    _ = run_cleanly()
    expect Peers.summary() == "Risk bob open, Tech ann open"
  })
}

test "an offer expires by the service's clock, even if this machine's is behind" {
  with_two_divisions(() => {
    _ = run_cleanly()
    Peers.reply("ann", "accepted", "Tech")
    Peers.clock_offset = 8 * day
    _ = run_cleanly()
    expect Peers.summary() == "Risk bob withdrawn, Risk cy open, Tech ann accepted"
  })
}

test "the lists set the time to reply" {
  with_two_divisions(() => {
    edit_lists(lists => lists.reply_days = 10)
    expect run_cleanly().contains("Risk, bob: open until 2027-03-11T09:00")
  })
}

test "a deadline that the service has extended counts" {
  with_two_divisions(() => {
    _ = run_cleanly()
    Peers.reply("ann", "accepted", "Tech")
    Peers.offers[0].expires_at += 3 * day
    wait(8 * day)
    _ = run_cleanly()
    expect Peers.summary() == "Risk bob open, Tech ann accepted"
  })
}
