// What `run`, `status` and `roster` print.
import server/scenarios { Peers, day, run_command, set_peer, wait }
import /src/fake_service { FakeService }
import /src/main { with_program }
import ./helpers/commands { run_cleanly, shown_by, without_seconds }
import ./helpers/dates { long_ago }
import ./helpers/edits { end_upgrades, mark, set_choices, unmark }
import ./helpers/intakes { with_closing_intake, with_intake, with_two_divisions }

with scenarios, Peers = FakeService {}

// ## Runs and status

test "a run says what changed, and why each new offer went out" {
  with_two_divisions(() => {
    expect without_seconds(run_cleanly()) == """
      New offers
        Risk, bob: open until 2027-03-08T09:00
          Ranked 2, and their choice 2. Takes an unfilled place.
          Of those ranked higher, 1 held one they prefer.
        Tech, ann: open until 2027-03-08T09:00
          Ranked 1, and their choice 1. Takes an unfilled place.

      Division  Places  Accepted  Open  Uncertain  Free  Waiting
      Risk           1         0     1          0     0        1
      Tech           1         0     1          0     0        2
      """

    Peers.reply("bob", "accepted", "Risk")
    Peers.reply("ann", "declined", "Tech")
    expect without_seconds(run_cleanly()) == """
      Replies and withdrawals
        Risk, bob: accepted
        Tech, ann: declined

      New offers
        Tech, bob: open until 2027-03-08T09:00
          Ranked 2, and their choice 1. Takes the place freed when the offer to ann was declined.
          Of those ranked higher, 1 had this offer.
          An upgrade from Risk, whose place is freed only if they accept.

      Division  Places  Accepted  Open  Uncertain  Free  Waiting
      Risk           1         1     0          0     0        2
      Tech           1         0     1          0     0        1
      """

    Peers.reply("bob", "accepted", "Tech")
    Peers.unreachable = ["ann"]
    expect run_command("run intake").stdout == """
      Replies and withdrawals
        Risk, bob: released, having accepted a division they prefer
        Tech, bob: accepted

      Uncertain offers, which keep their places
        Risk, ann: uncertain
          Ranked 1, and their choice 2. Takes the place freed when the offer to bob was released.

      Division  Places  Accepted  Open  Uncertain  Free  Waiting
      Risk           1         0     0          1     0        1
      Tech           1         1     0          0     0        1

      """
  })
}

test "status has every offer's reason, and each freed place is passed on once" {
  with_intake(
    [("Risk", 1, "ann bob cy di")],
    [("ann", "Risk"), ("bob", ""), ("cy", "Risk"), ("di", "Risk")],
    () => {
      _ = run_cleanly()
      wait(8 * day)
      _ = run_cleanly()
      Peers.reply("cy", "declined", "Risk")
      _ = run_cleanly()
      set_peer("offers", :down, optional: true)
      expect without_seconds(run_command("status intake").stdout) == """
        Offers
          Risk, ann: withdrawn
            Ranked 1, and their choice 1. Takes an unfilled place.
          Risk, cy: declined
            Ranked 3, and their choice 1. Takes the place freed when the offer to ann was withdrawn.
            Of those ranked higher, 1 had this offer, 1 didn't choose this division.
          Risk, di: open until 2027-03-16T09:00
            Ranked 4, and their choice 1. Takes the place freed when the offer to cy was declined.
            Of those ranked higher, 2 had this offer, 1 didn't choose this division.

        Division  Places  Accepted  Open  Uncertain  Free  Waiting
        Risk           1         0     1          0     0        0
        """
    },
  )
}

test "an offer that expired isn't put down to a job that they took afterward" {
  with_intake([("Risk", 1, "ann"), ("Tech", 1, "ann")], [("ann", "Tech Risk")], () => {
    _ = run_cleanly()
    wait(8 * day)
    _ = run_cleanly()
    Peers.reply("ann", "accepted", "Risk")
    _ = run_cleanly()
    expect run_command("status intake").stdout.lines().has("  Tech, ann: withdrawn")
  })
}

test "an offer that gave way to a better job says so, even once that job is given up" {
  with_two_divisions(() => {
    _ = run_cleanly()
    Peers.reply("ann", "declined", "Tech")
    _ = run_cleanly()
    Peers.reply("bob", "accepted", "Tech")
    ending = each("withdrawn", "released")
    if ending == "released" { Peers.reply("bob", "accepted", "Risk") }
    line = "  Risk, bob: {ending}, having accepted a division they prefer\n"
    expect run_cleanly().contains(line)

    Peers.reply("bob", "declined", "Tech")
    _ = run_cleanly()
    expect run_command("status intake").stdout.contains(line)
  })
}

test "an offer that's withdrawn before it ever arrives isn't reported as new" {
  with_intake([("Risk", 1, "ann bob")], [("ann", "Risk"), ("bob", "Risk")], () => {
    Peers.unreachable = ["ann"]
    expect run_command("run intake").exit_code == 1
    set_choices("ann", "")
    expect without_seconds(run_cleanly()) == """
      Replies and withdrawals
        Risk, ann: withdrawn
          Ranked 1, and their choice 1. Takes an unfilled place.

      New offers
        Risk, bob: open until 2027-03-08T09:00
          Ranked 2, and their choice 1. Takes the place freed when the offer to ann was withdrawn.
          Of those ranked higher, 1 had this offer.

      Division  Places  Accepted  Open  Uncertain  Free  Waiting
      Risk           1         0     1          0     0        0
      """
  })
}

// ## Those who rank higher

test "a reason counts those who accepted elsewhere last, and only if that alone ruled them out" {
  with_intake(
    [("Risk", 3, "ann bob cy"), ("Tech", 1, "di ann bob cy ed")],
    [("ann", "Tech Risk"), ("bob", "Risk Tech"), ("cy", "Risk"), ("di", "Tech"), ("ed", "Tech")],
    () => {
      end_upgrades(long_ago)
      _ = run_cleanly()
      for graduate in ["ann", "bob", "cy"] { Peers.reply(graduate, "accepted", "Risk") }
      Peers.reply("di", "declined", "Tech")
      expect run_cleanly().contains(
        "Of those ranked higher, 1 had this offer, 1 held one they prefer, "
          + "1 didn't choose this division, 1 had accepted elsewhere."
      )
    },
  )
}

test "a reason counts those who have left last, and in no other count, unless they had the offer" {
  with_intake(
    [("Risk", 3, "ann bob cy"), ("Tech", 1, "di ann bob cy ed flo gus")],
    [
      ("ann", "Tech Risk"),
      ("bob", "Risk Tech"),
      ("cy", "Tech Risk"),
      ("di", "Tech"),
      ("ed", ""),
      ("flo", "Tech"),
      ("gus", "Tech"),
    ],
    () => {
      end_upgrades(long_ago)
      _ = run_cleanly()
      for graduate in ["ann", "bob", "cy"] { Peers.reply(graduate, "accepted", "Risk") }
      Peers.reply("di", "declined", "Tech")
      for graduate in ["bob", "cy", "di", "ed", "flo"] { mark(graduate) }
      counts = "Of those ranked higher, 1 had this offer, 1 had accepted elsewhere, 4 had left.\n"
      expect run_cleanly().contains(counts)

      unmark("flo")
      expect shown_by("status").contains(counts)
    },
  )
}

// ## The roster

test "the roster has each graduate's standing" {
  with_closing_intake(() => {
    expect shown_by("roster") == """
      graduate,standing,job,offers,waiting_for
      ann,hired,Markets,,
      bob,provisional,Risk,,Markets 1
      cy,waiting,,,Markets 2
      di,offered,,Risk,
      ed,waiting,,,Risk 1; Markets 3
      flo,unplaced,,,

      """
  })
}

test "the roster needs no ledger or settings, and quotes commas and double quotes" {
  source = `{"reply_days": 7, "divisions": [`
    + `{"name": "Risk, EMEA", "places": 1, "ranking": ["Lee, Jo", "Al \"Red\" Day", "zoë"]},`
    + `{"name": "Tech", "places": 0, "ranking": ["zoë"]}], "graduates": [`
    + `{"id": "zoë", "choices": ["Tech", "Risk, EMEA"]},`
    + `{"id": "Lee, Jo", "choices": ["Tech"]},`
    + `{"id": "Al \"Red\" Day", "choices": ["Risk, EMEA"]}]}`
  with_program([], [("intake/lists.json", source)], () => {
    expect shown_by("roster") == """
      graduate,standing,job,offers,waiting_for
      zoë,waiting,,,"Tech 1; Risk, EMEA 2"
      "Lee, Jo",unplaced,,,
      "Al ""Red"" Day",waiting,,,"Risk, EMEA 1"

      """
  })
}
