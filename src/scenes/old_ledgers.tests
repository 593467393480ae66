// The ledger is from an older version, has been lost, or is a backup that was put back.
import file_details
import json
import random
import server/scenarios {
  CommandResult, FakeResponse, Peers, day, main_host, remove_file, run_command, wait, write_file,
}
import /src/examples { lists_of }
import /src/fake_service { FakeOffer, FakeService }
import /src/ledger { OfferId }
import /src/lists { Lists }
import ./helpers/chance { shake_ledger }
import ./helpers/commands {
  kill_during_withdrawal, no_ledger_warning, offers_to, roster_rows, run_cleanly, run_cleanly_at,
  run_next_day, shown_by, without_seconds,
}
import ./helpers/dates { january_7, january_8, long_ago }
import ./helpers/edits {
  close_division, edit_ledger, end_upgrades, ledger_text, mark, saved_ledger, set_ranking,
}
import ./helpers/intakes {
  close_both_divisions, with_closing_intake, with_intake, with_upgrade_offered,
}

with scenarios, Peers = FakeService {}

// ## From an older version

test "with an older ledger, no date has passed until the next run" {
  with_closing_intake(() => {
    end_upgrades(long_ago)
    for name in ["Markets", "Risk"] { close_division(name, long_ago) }

    expect shown_by("status") == """
      Offers
        Markets, ann: accepted
          Ranked 1, and their choice 1. Takes an unfilled place.
        Risk, bob: accepted
          Ranked 1, and their choice 2. Takes an unfilled place.
        Risk, di: open until 2027-01-14T09:00:00.000Z
          Ranked 2, and their choice 1. Takes an unfilled place.
          Of those ranked higher, 1 had this offer.

      Division  Places  Accepted  Open  Uncertain  Free  Waiting
      Markets        1         1     0          0     0        3
      Risk           2         1     1          0     0        1

      """
  })
}

test "a ledger that was saved before there were marks opens, and its time counts" {
  with_intake([("Risk", 1, "ann")], [("ann", "Risk")], () => {
    saved = `{"offers":[[{"division":"Risk","graduate":"ann"},{"round":1,"status":"uncertain"}]],`
      + `"reasons":[[{"division":"Risk","graduate":"ann"},`
      + `{"rank":1,"choice":1,"above":{"already_offered":0,"holds_better":0,"not_chosen":0}}]],`
      + `"withdrawn_for_better":[],"latest_time":"2027-01-08T09:00:00.000Z"}`
    write_file("intake/ledger.json", saved)
    close_division("Risk", january_8)
    expect shown_by("status").ends_with("\nClosed: Risk\n")

    mark("ann")
    expect run_cleanly_at(january_7).ends_with("\nClosed: Risk\nThe intake is complete.\n")
    expect Peers.summary() == "Risk ann withdrawn"
  })
}

// ## Lost

test "a lost ledger is rebuilt from the service" {
  with_upgrade_offered(() => {
    remove_file("intake/ledger.json")
    Peers.reply("bob", "accepted", "Tech")
    _ = run_cleanly()
    expect Peers.summary()
      == "Risk ann open, Risk bob released, Tech ann declined, Tech bob accepted"
  })
}

test "after the ledger is lost, earlier offers aren't reported as new" {
  with_upgrade_offered(() => {
    remove_file("intake/ledger.json")
    Peers.reply("bob", "accepted", "Tech")
    expect without_seconds(run_cleanly()) == """
      Found on the service, but not in the ledger
        Risk, bob: released, having accepted a division they prefer
        Tech, ann: declined
        Tech, bob: accepted

      New offers
        Risk, ann: open until 2027-03-08T09:00
          Ranked 1, and their choice 2. Takes the place freed when the offer to bob was released.

      Division  Places  Accepted  Open  Uncertain  Free  Waiting
      Risk           1         0     1          0     0        1
      Tech           1         1     0          0     0        1
      """
  })
}

test "roster and status say that the ledger is missing, or that a broken link is in its place" {
  with_intake([("Risk", 1, "ann bob")], [("ann", "Risk"), ("bob", "Risk")], () => {
    _ = run_cleanly()
    Peers.reply("ann", "accepted", "Risk")
    set_ranking("Risk", "bob")
    remove_file("intake/ledger.json")
    if each(false, true) {
      main_host().edit_disk(disk => with Fs, Disk, FileInfo, FileControl = edit disk {
        file_details.make_symlink("gone.json", "intake/ledger.json") catch e { panic("{e}") }
      })
    }

    expect run_command("roster intake") == CommandResult {
      stdout: "graduate,standing,job,offers,waiting_for\nann,unplaced,,,\nbob,waiting,,,Risk 1\n",
      stderr: no_ledger_warning,
    }

    expect run_command("status intake") == CommandResult {
      stdout: "Division  Places  Accepted  Open  Uncertain  Free  Waiting\n"
        + "Risk           1         0     0          0     1        1\n",
      stderr: no_ledger_warning,
    }
  })
}

test "a run that's killed before it has rebuilt a lost ledger calls nobody unplaced" {
  with_upgrade_offered(() => {
    close_both_divisions()
    remove_file("intake/ledger.json")
    wait(8 * day)
    kill_during_withdrawal("Tech, bob")
    expect not shown_by("roster").contains("unplaced")
  })
}

// ## Put back

// Risk's offer to ann is uncertain in a backup. The ledger is then lost, and she's offered Markets,
// which she prefers, in the same round. With an extra round, Markets's offer has the earlier one.
// The story starts with that offer open, and the backup put back.
fn with_backup_put_back(has_extra_round: Bool, story: fn()) {
  with_intake(
    [("Markets", 1, "bob ann"), ("Risk", 1, "cy ann"), ("Tech", 1, "di ed")],
    [("ann", "Markets Risk"), ("bob", "Markets"), ("cy", "Risk"), ("di", "Tech"), ("ed", "Tech")],
    () => {
      for name in ["Markets", "Risk", "Tech"] { close_division(name, "2027-04-01T00:00:00Z") }
      _ = run_cleanly()
      Peers.unreachable = ["ann", "ed"]
      if has_extra_round {
        Peers.reply("di", "declined", "Tech")
        expect run_next_day().exit_code == 1
      }

      Peers.reply("cy", "declined", "Risk")
      expect run_next_day().exit_code == 1
      backup = ledger_text()
      Peers.unreachable = []

      remove_file("intake/ledger.json")
      Peers.reply("bob", "declined", "Markets")
      expect run_next_day().exit_code == 0 and offers_to("ann") == "Markets open"
      write_file("intake/ledger.json", backup)
      story()
    },
  )
}

test "an old ledger's uncertain offer isn't sent to someone who has taken a better job since" {
  has_extra_round = each(false, true)
  with_backup_put_back(has_extra_round, () => {
    Peers.reply("ann", "accepted", "Markets")
    output = run_cleanly()
    expect offers_to("ann") == "Markets accepted, Risk withdrawn"
    expect not Peers.delivered.has("Risk, ann")
    expect output.contains("Risk           1         0     0          0     1        0\n")
    expect roster_rows().has("ann,hired,Markets,,")
    expect roster_rows().has("ed,offered,,Tech,") == has_extra_round

    expect run_cleanly_at("2027-04-02T09:00:00Z").ends_with("The intake is complete.\n")
    expect offers_to("ann") == "Markets accepted, Risk withdrawn"
  })
}

test "an old ledger's uncertain offer is sent to someone who has declined a better one since" {
  with_backup_put_back(each(false, true), () => {
    Peers.reply("ann", "declined", "Markets")
    _ = run_cleanly()
    expect offers_to("ann") == "Markets declined, Risk open"
  })
}

test "an old ledger's uncertain offer is sent while a better one is open, and the better job wins" {
  with_backup_put_back(each(false, true), () => {
    _ = run_cleanly()
    Peers.reply("ann", "accepted", "Risk")
    _ = run_cleanly()
    expect offers_to("ann") == "Markets open, Risk accepted"

    if each(true, false) {
      Peers.reply("ann", "accepted", "Markets")
    } else {
      wait(8 * day)
      Peers.accepts_at_last_moment = ["ann"]
    }

    _ = run_cleanly()
    expect offers_to("ann") == "Markets accepted, Risk released"
  })
}

test "a run that can't tell which of two jobs to keep releases neither, and says so" {
  with_backup_put_back(true, () => {
    _ = run_cleanly()
    for division in ["Markets", "Risk"] { Peers.reply("ann", "accepted", division) }

    // With no reasons left, this looks just like an upgrade to Risk and then a change of mind.
    remove_file("intake/ledger.json")
    for _ in 0..2 {
      outcome = run_next_day()
      expect offers_to("ann") == "Markets accepted, Risk accepted"
      expect outcome.exit_code == 1
        and outcome.stderr
          == "offer-rounds: ann holds jobs in Markets and Risk, and the records can't tell which "
            + "to keep, so ask them to decline one\n"
    }

    Peers.reply("ann", "declined", "Risk")
    _ = run_cleanly()
    expect roster_rows().has("ann,hired,Markets,,")
  })
}

test "a second job that only shows when its offer is sent again is reported, and then settled" {
  with_backup_put_back(true, () => {
    _ = run_cleanly()
    Peers.reply("ann", "accepted", "Risk")
    _ = run_cleanly()

    // Markets's offer arrives late, and is accepted, just after the run has read the list.
    at = Peers.offers.find_where(offer => offer.label() == "Markets, ann") else panic("it was made")
    late = FakeOffer { ..Peers.offers.remove(at), status: "accepted" }
    id = OfferId { division: "Markets", graduate: "ann" }
    edit_ledger(ledger => ledger.offers[id].status = :uncertain)
    Peers.bad_responses["Markets, ann"] = FakeResponse { body: json.encode(late) }
    outcome = run_next_day()
    expect outcome.exit_code == 1
      and outcome.stderr
        == "offer-rounds: ann holds jobs in Markets and Risk, so the next run releases one\n"

    Peers.offers.push(late)
    _ = run_cleanly()
    expect offers_to("ann") == "Markets accepted, Risk released"
  })
}

// ## Generated seasons with lost and restored ledgers

fn jobs_of(graduate: Str, offers: [FakeOffer]) -> List<Text> {
  offers
    .filter(offer => offer.graduate == graduate and offer.status == "accepted")
    .map(offer => offer.division)
}

fn has_better_job(lists: Lists, offer: FakeOffer, offers: [FakeOffer]) -> Bool {
  choices = lists.choices[offer.graduate]
  position = choices.find(offer.division) else panic("offers go to those who chose the division")
  jobs_of(offer.graduate, offers).any(job => choices[..position].has(job))
}

// Places open up to ann and bob in any order, as those above them decline. Tech's offers are just
// there to use up rounds.
const queued_divisions: [(Str, Int, Str)] = [
  ("Audit", 1, "cy ann bob"),
  ("Markets", 1, "di ann bob"),
  ("Risk", 1, "ed bob ann"),
  ("Tech", 3, "cy di ed flo gus hal"),
]

const queued_graduates: [(Str, Str)] = [
  ("ann", "Markets Risk Audit"),
  ("bob", "Audit Risk Markets"),
  ("cy", "Audit Tech"),
  ("di", "Markets Tech"),
  ("ed", "Risk Tech"),
  ("flo", "Tech"),
  ("gus", "Tech"),
  ("hal", "Tech"),
]

fn reply_in_queues(edit rng: random.Rng) {
  for offer in copy Peers.offers {
    if offer.status != "open" or rng.below(3) > 0 { continue }
    accepts = offer.graduate is "ann" | "bob" and rng.below(8) > 0
    Peers.reply(offer.graduate, if accepts { "accepted" } else { "declined" }, offer.division)
  }
}

// These harms are judged by the graduates' own choices, and never by rounds.
test "whichever ledger a run finds, nobody loses an offer for a worse job, or quietly keeps two" (
  seed: u64,
) {
  set_time_limit(120s)
  with_intake(queued_divisions, queued_graduates, () => {
    var rng = random.new(seed), backups = List<Text>()
    lists = lists_of(queued_divisions, queued_graduates)
    for _ in 0..14 {
      reply_in_queues(edit rng)
      shake_ledger(backups, edit rng)
      Peers.unreachable = lists.choices.keys().filter(_ => rng.below(2) == 0)
      Peers.accepts_at_last_moment = lists.choices.keys().filter(_ => rng.below(2) == 0)
      before = copy Peers.offers
      outcome = run_next_day()
      expect outcome.exit_code <= 1
      backups.push(ledger_text())

      for at, offer in Peers.offers {
        was = before.get(at)?.status else "uncertain"
        match (was[..], offer.status[..]) {
          ("uncertain", "open") => expect not has_better_job(lists, offer, before)
          ("open", "withdrawn") if offer.expires_at < Clock.now() => {}
          ("uncertain" | "open" | "accepted", "withdrawn" | "released") => {
            expect has_better_job(lists, offer, Peers.offers)
          }
          else => {}
        }
      }

      for graduate, _ in lists.choices {
        jobs = jobs_of(graduate, Peers.offers)
        if jobs.size < 2 { continue }
        expect outcome.exit_code == 1 and outcome.stderr.lines().any(line => {
          line.contains(graduate) and jobs.all(job => line.contains(job))
        })

        // Any reason of theirs would have shown that their choices still stand.
        expect saved_ledger().reasons.all((id, _) => id.graduate != graduate)
      }
    }
  })
}
