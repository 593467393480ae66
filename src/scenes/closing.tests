// The closing dates, and winding an intake down.
import server/scenarios { Peers, day, run_command, wait, write_file }
import /src/fake_service { FakeService }
import ./helpers/commands {
  kill_during_withdrawal, no_response, run_cleanly, run_cleanly_at, shown_by,
}
import ./helpers/dates { moment }
import ./helpers/edits { close_division, edit_lists, end_upgrades, saved_ledger }
import ./helpers/intakes {
  close_both_divisions, with_closing_intake, with_intake, with_two_divisions, with_upgrade_offered,
}

with scenarios, Peers = FakeService {}

// ## The end of upgrades

fn with_markets_given_up(story: fn()) {
  with_closing_intake(() => {
    Peers.reply("di", "accepted", "Risk")
    Peers.reply("ann", "declined", "Markets")
    story()
  })
}

test "a second before upgrades end, a freed place still goes out as an upgrade" {
  with_markets_given_up(() => {
    expect not run_cleanly_at("2027-02-01T08:59:59Z").contains("Upgrades have ended.")
    expect Peers.delivered == ["Markets, bob"]
  })
}

test "once upgrades end, a freed place goes to someone with no job, and those with one are hired" {
  with_markets_given_up(() => {
    output = run_cleanly_at("2027-02-01T09:00:00Z")
    expect Peers.delivered == ["Markets, cy"]
    expect output.contains("Of those ranked higher, 1 had this offer, 1 had accepted elsewhere.")
    expect output.ends_with("1\n\nUpgrades have ended.\n")
    expect shown_by("roster") == """
      graduate,standing,job,offers,waiting_for
      ann,unplaced,,,
      bob,hired,Risk,,
      cy,offered,,Markets,
      di,hired,Risk,,
      ed,waiting,,,Risk 1; Markets 1
      flo,unplaced,,,

      """
  })
}

// ## Closed divisions

// Risk has closed with a place free, and ed, who prefers it, has an open offer from Markets.
fn with_risk_closed(story: fn()) {
  with_markets_given_up(() => {
    _ = run_cleanly_at("2027-02-01T09:00:00Z")
    Peers.reply("di", "declined", "Risk")
    output = run_cleanly_at("2027-02-15T09:00:00Z")
    expect output.contains("Markets, cy: withdrawn")
    expect Peers.delivered == ["Markets, cy", "Markets, ed"]
    ending = """
      Risk           2         1     0          0     1        0

      Upgrades have ended.
      Closed: Risk

      """
    expect output.ends_with(ending)
    story()
  })
}

test "after closing, an uncertain upgrade is sent, gets its time to reply and can be taken" {
  with_two_divisions(() => {
    _ = run_cleanly()
    Peers.reply("bob", "accepted", "Risk")
    Peers.reply("ann", "declined", "Tech")
    Peers.unreachable = ["bob"]
    expect run_command("run intake").exit_code == 1
    Peers.unreachable = []
    close_both_divisions()
    for _ in 0..2 {
      _ = run_cleanly()
      expect Peers.summary() == "Risk bob accepted, Tech ann declined, Tech bob open"
      wait(6 * day)
    }

    Peers.accepts_at_last_moment = ["bob"]
    _ = run_cleanly()
    expect Peers.summary() == "Risk bob released, Tech ann declined, Tech bob accepted"
  })
}

test "the intake is complete once the last division has closed and the last offer is answered" {
  with_risk_closed(() => {
    Peers.accepts_at_last_moment = ["ed"]
    ending = "0\n\nUpgrades have ended.\nClosed: Markets, Risk\nThe intake is complete.\n"
    expect run_cleanly_at("2027-03-01T09:00:00Z").ends_with(ending)
    expect shown_by("status").ends_with(ending)
    expect shown_by("roster") == """
      graduate,standing,job,offers,waiting_for
      ann,unplaced,,,
      bob,hired,Risk,,
      cy,unplaced,,,
      di,unplaced,,,
      ed,hired,Markets,,
      flo,unplaced,,,

      """
  })
}

test "the intake isn't complete while an upgrade is unanswered, or the old job's release is stuck" {
  with_upgrade_offered(() => {
    close_both_divisions()
    expect run_cleanly().ends_with("Closed: Risk, Tech\n")
    Peers.reply("bob", "accepted", "Tech")
    Peers.stuck = ["Risk, bob"]
    expect run_command("run intake").stdout.ends_with("Closed: Risk, Tech\n")
    Peers.stuck = []
    expect run_cleanly().ends_with("The intake is complete.\n")
  })
}

test "whatever fails in the run that closes the intake, the next one completes it" {
  with_upgrade_offered(() => {
    close_both_divisions()
    wait(8 * day)
    Peers.accepts_at_last_moment = ["bob"]
    _ = simulate(() => run_command("run intake"))

    // This can't use shown_by, since a power cut may yet undo a save that was killed.
    shown = run_command("roster intake")
    expect shown.stderr == "" and shown.exit_code == 0
    expect not shown.stdout.contains("bob,hired,Risk")
    expect run_cleanly().ends_with("The intake is complete.\n")
    expect Peers.summary() == "Risk bob released, Tech ann declined, Tech bob accepted"
  })
}

// ## When a date has passed

test "a date passes at the time that its zone gives" {
  with_intake([], [], () => {
    source = `{"reply_days": 7, "graduates": [], "divisions": [`
      + `{"name": "Risk", "closes": "2027-03-01T10:00:00+01:00", "places": 1, "ranking": []}]}`
    write_file("intake/lists.json", source)
    expect not run_cleanly_at("2027-03-01T08:59:59Z").contains("Closed: Risk")
    expect run_cleanly_at("2027-03-01T09:00:00Z").contains("Closed: Risk")
  })
}

test "the ledger keeps the latest time that any run has read from the service" {
  with_two_divisions(() => {
    _ = run_cleanly_at("2027-01-08T09:00:00.000001Z")
    _ = run_cleanly_at("2027-01-07T09:00:00Z")
    expect saved_ledger().latest_time == moment("2027-01-08T09:00:00.000001Z")
  })
}

test "the ledger keeps a time that's read after a failed call" {
  with_two_divisions(() => {
    started = Clock.now()
    Peers.bad_responses["Risk, bob"] = no_response
    expect run_command("run intake").exit_code == 1
    expect saved_ledger().has_passed(started + 30s)
  })
}

test "a clock that slips back reopens nothing, but removing the date does" {
  with_risk_closed(() => {
    expect run_cleanly_at("2027-02-14T09:00:00Z").ends_with("Closed: Risk\n")
    expect Peers.delivered == ["Markets, cy", "Markets, ed"]

    edit_lists(lists => lists.divisions["Risk"].closes = none)
    expect not run_cleanly().contains("Closed")
    expect Peers.delivered == ["Markets, cy", "Markets, ed", "Risk, ed"]
    expect Peers.summary().contains("Markets ed open")
    expect shown_by("roster").lines().has("ed,offered,,Risk; Markets,")
  })
}

test "a date stays passed even if the run that read the time was killed, or refused the list" {
  with_two_divisions(() => {
    date = "2027-01-15T09:00:00Z"
    is_for_upgrades = each(true, false)
    if is_for_upgrades { end_upgrades(date) } else { close_division("Tech", date) }
    _ = run_cleanly_at("2027-01-07T09:00:00Z")
    Peers.reply("bob", "accepted", "Risk")
    Peers.stopped_at = moment(date)
    if each(true, false) {
      kill_during_withdrawal("Tech, ann")
    } else {
      offers = copy Peers.offers
      Peers.offers = []
      expect run_command("run intake").exit_code == 1
      Peers.offers = offers
    }

    expect run_cleanly_at("2027-01-15T08:00:00Z").contains("Risk, bob: accepted")
    expect Peers.delivered[2..].join("") == if is_for_upgrades { "Tech, cy" } else { "" }
  })
}
