// What `status` and `roster` make of a folder. Each ledger is in the exact form that runs save.
import server/scenarios { Peers, run_command, write_file }
import /src/fake_service { FakeService }
import ./helpers/commands { shown_by }
import ./helpers/edits { end_upgrades, mark }
import ./helpers/intakes { with_intake }

with scenarios, Peers = FakeService {}

test "status shows upgrades, and the offers that were released or withdrawn for them" {
  saved = `{"offers":[`
    + `[{"division":"Markets","graduate":"ann"},{"round":1,"status":"declined"}],`
    + `[{"division":"Markets","graduate":"di"},{"round":1,"status":"declined"}],`
    + `[{"division":"Risk","graduate":"bob"},{"round":1,"status":"released"}],`
    + `[{"division":"Risk","graduate":"cy"},{"round":1,"status":"withdrawn"}],`
    + `[{"division":"Markets","graduate":"bob"},{"round":2,"status":"accepted"}],`
    + `[{"division":"Markets","graduate":"cy"},{"round":2,"status":"accepted"}],`
    + `[{"division":"Risk","graduate":"ann"},{"round":3,"status":{"open":"2027-01-16T09:00:00.000Z"}}]`
    + `],"reasons":[`
    + `[{"division":"Markets","graduate":"ann"},{"rank":1,"choice":1,"above":`
    + `{"already_offered":0,"holds_better":0,"not_chosen":0,"accepted_elsewhere":0,"left":0}}],`
    + `[{"division":"Markets","graduate":"di"},{"rank":2,"choice":1,"above":`
    + `{"already_offered":1,"holds_better":0,"not_chosen":0,"accepted_elsewhere":0,"left":0}}],`
    + `[{"division":"Risk","graduate":"bob"},{"rank":3,"choice":2,"above":`
    + `{"already_offered":0,"holds_better":1,"not_chosen":1,"accepted_elsewhere":0,"left":0}}],`
    + `[{"division":"Risk","graduate":"cy"},{"rank":4,"choice":2,"above":`
    + `{"already_offered":1,"holds_better":1,"not_chosen":1,"accepted_elsewhere":0,"left":0}}],`
    + `[{"division":"Markets","graduate":"bob"},{"rank":3,"choice":1,"freed_by":"ann",`
    + `"upgrade_from":"Risk","above":`
    + `{"already_offered":2,"holds_better":0,"not_chosen":0,"accepted_elsewhere":0,"left":0}}],`
    + `[{"division":"Markets","graduate":"cy"},{"rank":4,"choice":1,"freed_by":"di","above":`
    + `{"already_offered":3,"holds_better":0,"not_chosen":0,"accepted_elsewhere":0,"left":0}}],`
    + `[{"division":"Risk","graduate":"ann"},{"rank":1,"choice":2,"freed_by":"bob","above":`
    + `{"already_offered":0,"holds_better":0,"not_chosen":0,"accepted_elsewhere":0,"left":0}}]`
    + `],"withdrawn_for_better":[{"division":"Risk","graduate":"cy"}],"latest_time":"2027-01-09T09:00:00.000Z",`
    + `"untraced":[]}`
  with_intake(
    [("Markets", 2, "ann di bob cy"), ("Risk", 2, "ann di bob cy")],
    [("ann", "Markets Risk"), ("bob", "Markets Risk"), ("cy", "Markets Risk"), ("di", "Markets")],
    () => {
      write_file("intake/ledger.json", saved)
      expect shown_by("status") == """
        Offers
          Markets, ann: declined
            Ranked 1, and their choice 1. Takes an unfilled place.
          Markets, di: declined
            Ranked 2, and their choice 1. Takes an unfilled place.
            Of those ranked higher, 1 had this offer.
          Markets, bob: accepted
            Ranked 3, and their choice 1. Takes the place freed when the offer to ann was declined.
            Of those ranked higher, 2 had this offer.
            An upgrade from Risk, whose place is freed only if they accept.
          Markets, cy: accepted
            Ranked 4, and their choice 1. Takes the place freed when the offer to di was declined.
            Of those ranked higher, 3 had this offer.
          Risk, bob: released, having accepted a division they prefer
            Ranked 3, and their choice 2. Takes an unfilled place.
            Of those ranked higher, 1 held one they prefer, 1 didn't choose this division.
          Risk, cy: withdrawn, having accepted a division they prefer
            Ranked 4, and their choice 2. Takes an unfilled place.
            Of those ranked higher, 1 had this offer, 1 held one they prefer, 1 didn't choose this division.
          Risk, ann: open until 2027-01-16T09:00:00.000Z
            Ranked 1, and their choice 2. Takes the place freed when the offer to bob was released.

        Division  Places  Accepted  Open  Uncertain  Free  Waiting
        Markets        2         2     0          0     0        0
        Risk           2         0     1          0     1        0

        """
    },
  )
}

test "status shows adopted offers with no reason, beside one that a rebuilt ledger decided" {
  saved = `{"offers":[`
    + `[{"division":"Risk","graduate":"ann"},{"round":1,"status":"withdrawn"}],`
    + `[{"division":"Risk","graduate":"bob"},{"round":1,"status":"declined"}],`
    + `[{"division":"Risk","graduate":"cy"},{"round":2,"status":"accepted"}],`
    + `[{"division":"Risk","graduate":"di"},{"round":3,"status":{"open":"2027-01-22T09:00:00.000Z"}}]`
    + `],"reasons":[`
    + `[{"division":"Risk","graduate":"di"},{"rank":4,"choice":1,"freed_by":"ann","above":`
    + `{"already_offered":3,"holds_better":0,"not_chosen":0,"accepted_elsewhere":0,"left":0}}]`
    + `],"withdrawn_for_better":[],"latest_time":"2027-01-15T09:00:00.000Z",`
    + `"untraced":[{"division":"Risk","graduate":"bob"}]}`
  with_intake(
    [("Risk", 2, "ann bob cy di")],
    [("ann", "Risk"), ("bob", "Risk"), ("cy", "Risk"), ("di", "Risk")],
    () => {
      write_file("intake/ledger.json", saved)
      expect shown_by("status") == """
        Offers
          Risk, ann: withdrawn
            Found on the service, with no reason on record.
          Risk, bob: declined
            Found on the service, with no reason on record.
          Risk, cy: accepted
            Found on the service, with no reason on record.
          Risk, di: open until 2027-01-22T09:00:00.000Z
            Ranked 4, and their choice 1. Takes the place freed when the offer to ann was withdrawn.
            Of those ranked higher, 3 had this offer.

        Division  Places  Accepted  Open  Uncertain  Free  Waiting
        Risk           2         1     1          0     0        0

        """
    },
  )
}

test "status shows a reason that counts those who had accepted elsewhere or had left" {
  saved = `{"offers":[`
    + `[{"division":"Tech","graduate":"ann"},{"round":1,"status":"declined"}],`
    + `[{"division":"Risk","graduate":"bob"},{"round":1,"status":"accepted"}],`
    + `[{"division":"Tech","graduate":"di"},{"round":2,"status":{"open":"2027-01-15T09:00:00.000Z"}}]`
    + `],"reasons":[`
    + `[{"division":"Tech","graduate":"ann"},{"rank":1,"choice":1,"above":`
    + `{"already_offered":0,"holds_better":0,"not_chosen":0,"accepted_elsewhere":0,"left":0}}],`
    + `[{"division":"Risk","graduate":"bob"},{"rank":1,"choice":2,"above":`
    + `{"already_offered":0,"holds_better":0,"not_chosen":0,"accepted_elsewhere":0,"left":0}}],`
    + `[{"division":"Tech","graduate":"di"},{"rank":4,"choice":1,"freed_by":"ann","above":`
    + `{"already_offered":1,"holds_better":0,"not_chosen":0,"accepted_elsewhere":1,"left":1}}]`
    + `],"withdrawn_for_better":[],"latest_time":"2027-01-08T09:00:00.000Z","untraced":[]}`
  with_intake(
    [("Tech", 1, "ann bob cy di"), ("Risk", 1, "bob")],
    [("ann", "Tech"), ("bob", "Tech Risk"), ("cy", "Tech"), ("di", "Tech")],
    () => {
      end_upgrades("2027-01-08T09:00:00Z")
      mark("cy")
      write_file("intake/ledger.json", saved)
      expect shown_by("status") == """
        Offers
          Risk, bob: accepted
            Ranked 1, and their choice 2. Takes an unfilled place.
          Tech, ann: declined
            Ranked 1, and their choice 1. Takes an unfilled place.
          Tech, di: open until 2027-01-15T09:00:00.000Z
            Ranked 4, and their choice 1. Takes the place freed when the offer to ann was declined.
            Of those ranked higher, 1 had this offer, 1 had accepted elsewhere, 1 had left.

        Division  Places  Accepted  Open  Uncertain  Free  Waiting
        Tech           1         0     1          0     0        0
        Risk           1         1     0          0     0        0

        Upgrades have ended.

        """
    },
  )
}

test "of two jobs, the roster shows the later round's, or else the division that's listed first" {
  saved = `{"offers":[`
    + `[{"division":"Markets","graduate":"ann"},{"round":2,"status":"accepted"}],`
    + `[{"division":"Risk","graduate":"ann"},{"round":2,"status":"accepted"}],`
    + `[{"division":"Risk","graduate":"bob"},{"round":2,"status":"accepted"}],`
    + `[{"division":"Markets","graduate":"bob"},{"round":2,"status":"accepted"}],`
    + `[{"division":"Risk","graduate":"cy"},{"round":2,"status":"accepted"}],`
    + `[{"division":"Markets","graduate":"cy"},{"round":3,"status":"accepted"}]`
    + `],"reasons":[`
    + `],"withdrawn_for_better":[],"latest_time":"2027-01-12T09:00:00.000Z","untraced":[]}`
  with_intake(
    [("Risk", 3, "ann bob cy"), ("Markets", 3, "ann bob cy")],
    [("ann", "Markets Risk"), ("bob", "Markets Risk"), ("cy", "Risk Markets")],
    () => {
      write_file("intake/ledger.json", saved)
      expect shown_by("roster") == """
        graduate,standing,job,offers,waiting_for
        ann,provisional,Risk,Markets,
        bob,provisional,Risk,Markets,
        cy,provisional,Markets,Risk,

        """
    },
  )
}

test "status refuses a ledger whose reason names a missing offer" {
  saved = `{"offers":[`
    + `[{"division":"Risk","graduate":"bob"},{"round":2,"status":{"open":"2027-01-15T09:00:00.000Z"}}]`
    + `],"reasons":[`
    + `[{"division":"Risk","graduate":"bob"},{"rank":2,"choice":1,"freed_by":"ann","above":`
    + `{"already_offered":1,"holds_better":0,"not_chosen":0,"accepted_elsewhere":0,"left":0}}]`
    + `],"withdrawn_for_better":[],"latest_time":"2027-01-08T09:00:00.000Z","untraced":[]}`
  with_intake([("Risk", 1, "ann bob")], [("ann", "Risk"), ("bob", "Risk")], () => {
    write_file("intake/ledger.json", saved)
    outcome = run_command("status intake")
    expect outcome.exit_code == 2 and outcome.stdout == "" and outcome.stderr.contains("missing")
  })
}

test "roster refuses lists that have renamed a graduate with a job" {
  saved = `{"offers":[`
    + `[{"division":"Risk","graduate":"ann"},{"round":1,"status":"accepted"}]`
    + `],"reasons":[`
    + `[{"division":"Risk","graduate":"ann"},{"rank":1,"choice":1,"above":`
    + `{"already_offered":0,"holds_better":0,"not_chosen":0,"accepted_elsewhere":0,"left":0}}]`
    + `],"withdrawn_for_better":[],"latest_time":"2027-01-08T09:00:00.000Z","untraced":[]}`
  with_intake([("Risk", 1, "anne")], [("anne", "Risk")], () => {
    write_file("intake/ledger.json", saved)
    outcome = run_command("roster intake")
    expect outcome.exit_code == 2 and outcome.stdout == "" and outcome.stderr.contains("listed")
  })
}

test "status refuses a ranking with an unknown graduate" {
  with_intake([("Risk", 1, "ann zed")], [("ann", "Risk")], () => {
    outcome = run_command("status intake")
    expect outcome.exit_code == 2 and outcome.stdout == "" and outcome.stderr.contains("zed")
  })
}
