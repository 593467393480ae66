// A graduate is marked as having left.
import server/scenarios { Peers, checkpoint, run_command, write_file }
import /src/fake_service { FakeService }
import /src/ledger { OfferId, Status }
import ./helpers/commands { roster_rows, run_cleanly, run_cleanly_at, shown_by }
import ./helpers/dates { january_7, january_8, moment }
import ./helpers/edits { close_division, edit_ledger, end_upgrades, mark, set_ranking, unmark }
import ./helpers/intakes {
  with_intake, with_old_ledger, with_three_places, with_two_divisions, with_upgrade_offered,
}

with scenarios, Peers = FakeService {}

// Ann and bob have jobs. Cy, di and flo have left, and di's offer has the given status.
fn with_leavers(dis_status: Status, latest_time: Str, story: fn()) {
  with_old_ledger(() => {
    set_ranking("Risk", "bob di cy ed flo")
    for graduate in ["cy", "di", "flo"] { mark(graduate) }
    edit_ledger(ledger => {
      ledger.offers[OfferId { division: "Risk", graduate: "di" }].status = dis_status
      ledger.latest_time = moment(latest_time)
    })

    story()
  })
}

const still_open = Status.open(moment("2027-01-14T09:00:00Z"))

// ## Their unanswered offers

test "a leaver's offer is withdrawn before its deadline, and its place is passed down" {
  with_leavers(still_open, january_7, () => {
    expect run_cleanly_at(january_8) == """
      Replies and withdrawals
        Risk, di: withdrawn

      New offers
        Risk, ed: open until 2027-01-15T09:00:00.000Z
          Ranked 4, and their choice 1. Takes the place freed when the offer to di was withdrawn.
          Of those ranked higher, 2 had this offer, 1 had left.

      Division  Places  Accepted  Open  Uncertain  Free  Waiting
      Markets        1         1     0          0     0        1
      Risk           2         1     1          0     0        0

      """
    expect Peers.delivered == ["Risk, ed"]
    expect Set.of(roster_rows()).has_all(Set.of(["di,left,,,", "ed,offered,,Risk,"]))
  })
}

test "a leaver's uncertain offer is withdrawn, and in a closed division its place stays empty" {
  with_leavers(:uncertain, january_7, () => {
    Peers.offers.retain(offer => offer.graduate != "di")
    close_division("Risk", january_8)
    output = run_cleanly_at(january_8)
    expect output.starts_with("Replies and withdrawals\n  Risk, di: withdrawn\n")
    expect output.ends_with(
      "Risk           2         1     0          0     1        0\n\nClosed: Risk\n"
    )
    expect Peers.summary() == "Markets ann accepted, Risk bob accepted, Risk di withdrawn"
    expect Peers.delivered.is_empty()
  })
}

test "an uncertain offer to someone who has left isn't sent, even if its withdrawal fails" {
  with_three_places(() => {
    Peers.unreachable = ["ann"]
    expect run_command("run intake").exit_code == 1
    Peers.unreachable = []
    Peers.stuck = ["Risk, ann"]
    mark("ann")
    expect run_command("run intake").exit_code == 1
    expect Peers.summary() == "Risk bob open, Risk cy open"

    Peers.stuck = []
    _ = run_cleanly()
    expect Peers.summary() == "Risk ann withdrawn, Risk bob open, Risk cy open, Risk di open"
  })
}

test "whatever fails in the run after a mark, each of the leaver's places is passed down once" {
  with_two_divisions(() => {
    _ = run_cleanly()
    Peers.reply("ann", "declined", "Tech")
    _ = run_cleanly()
    mark("bob")
    _ = simulate(() => run_command("run intake"))
    _ = run_cleanly()
    expect Peers.summary()
      == "Risk ann open, Risk bob withdrawn, Tech ann declined, Tech bob withdrawn, Tech cy open"
  })
}

// ## Their jobs

test "someone who leaves loses an unanswered upgrade, but the job that they accepted stands" {
  with_upgrade_offered(() => {
    mark("bob")
    expect run_cleanly().contains("  Tech, bob: withdrawn\n")
    expect Peers.summary()
      == "Risk bob accepted, Tech ann declined, Tech bob withdrawn, Tech cy open"

    Peers.reply("bob", "declined", "Risk")
    _ = run_cleanly()
    expect Peers.delivered.last() == "Risk, ann"
  })
}

test "an upgrade that a leaver accepts just ahead of its withdrawal stands, and frees the old job" {
  with_upgrade_offered(() => {
    mark("bob")
    Peers.accepts_at_last_moment = ["bob"]
    expect run_cleanly().contains("  Tech, bob: accepted\n")
    expect Peers.summary()
      == "Risk ann open, Risk bob released, Tech ann declined, Tech bob accepted"
  })
}

test "run and status warn of a job that someone who has left holds, until they decline it" {
  with_intake([("Risk", 1, "ann bob")], [("ann", "Risk"), ("bob", "Risk")], () => {
    _ = run_cleanly_at(january_7)
    Peers.reply("ann", "accepted", "Risk")
    mark("ann")
    ending = """

      Division  Places  Accepted  Open  Uncertain  Free  Waiting
      Risk           1         1     0          0     0        1

      ann has left, but holds a job in Risk until they decline it.

      """
    expect run_cleanly_at(january_8) == "Replies and withdrawals\n  Risk, ann: accepted\n" + ending
    expect shown_by("status")
      == "Offers\n  Risk, ann: accepted\n"
        + "    Ranked 1, and their choice 1. Takes an unfilled place.\n"
        + ending

    Peers.reply("ann", "declined", "Risk")
    _ = run_cleanly_at("2027-01-09T09:00:00Z")
    expect shown_by("status") == """
      Offers
        Risk, ann: declined
          Ranked 1, and their choice 1. Takes an unfilled place.
        Risk, bob: open until 2027-01-16T09:00:00.000Z
          Ranked 2, and their choice 1. Takes the place freed when the offer to ann was declined.
          Of those ranked higher, 1 had this offer.

      Division  Places  Accepted  Open  Uncertain  Free  Waiting
      Risk           1         0     1          0     0        0

      """
  })
}

test "warnings of leavers' jobs are in the order of the lists, and come before the closing lines" {
  with_intake(
    [("Markets", 1, "ann cy"), ("Risk", 2, "di bob")],
    [("di", "Risk"), ("cy", "Markets"), ("bob", "Risk"), ("ann", "Markets")],
    () => {
      _ = run_cleanly_at(january_7)
      for offer in copy Peers.offers { Peers.reply(offer.graduate, "accepted", offer.division) }
      for graduate in ["ann", "cy", "di"] { mark(graduate) }
      for name in ["Markets", "Risk"] { close_division(name, january_8) }
      end_upgrades(january_8)
      ending = """
        Division  Places  Accepted  Open  Uncertain  Free  Waiting
        Markets        1         1     0          0     0        0
        Risk           2         2     0          0     0        0

        di has left, but holds a job in Risk until they decline it.
        ann has left, but holds a job in Markets until they decline it.
        Upgrades have ended.
        Closed: Markets, Risk
        The intake is complete.

        """
      expect run_cleanly_at(january_8).ends_with(ending)
      expect shown_by("status").ends_with(ending)
    },
  )
}

// ## Coming back

test "a mark of false counts as no mark" {
  with_intake([("Risk", 1, "ann")], [("ann", "Risk")], () => {
    source = `{"reply_days": 7, "divisions": [{"name": "Risk", "places": 1, "ranking": ["ann"]}], `
      + `"graduates": [{"id": "ann", "left": false, "choices": ["Risk"]}]}`
    write_file("intake/lists.json", source)
    _ = run_cleanly()
    expect roster_rows() == ["ann,offered,,Risk,"]
  })
}

test "a leaver who comes back has their own rank, and places that went out stay out" {
  with_intake(
    [("Risk", 1, "ann bob cy")],
    [("ann", "Risk"), ("bob", "Risk"), ("cy", "Risk")],
    () => {
      mark("ann")
      expect run_cleanly().contains("Of those ranked higher, 1 had left.")
      unmark("ann")
      _ = run_cleanly()
      expect Peers.summary() == "Risk bob open"

      Peers.reply("bob", "declined", "Risk")
      _ = run_cleanly()
      expect Peers.summary() == "Risk ann open, Risk bob declined"
    },
  )
}

test "a leaver who comes back after a withdrawal gets no second offer, and nobody loses theirs" {
  with_leavers(still_open, january_7, () => {
    _ = run_cleanly_at(january_8)
    for graduate in ["cy", "di"] { unmark(graduate) }
    since = checkpoint()
    _ = run_cleanly_at("2027-01-09T09:00:00Z")
    expect since.outgoing_calls("POST").is_empty()
    expect roster_rows()[2..5] == ["cy,waiting,,,Markets 2", "di,unplaced,,,", "ed,offered,,Risk,"]
  })
}

// ## What status and roster show

const offers_before_the_run = """
  Offers
    Markets, ann: accepted
      Ranked 1, and their choice 1. Takes an unfilled place.
    Risk, bob: accepted
      Ranked 1, and their choice 2. Takes an unfilled place.
    Risk, di: open until 2027-01-14T09:00:00.000Z
      Ranked 2, and their choice 1. Takes an unfilled place.
      Of those ranked higher, 1 had this offer.


  """

test "status doesn't count those who have left as waiting, and shows their offers until a run" {
  with_leavers(still_open, january_7, () => {
    table_text = """
      Division  Places  Accepted  Open  Uncertain  Free  Waiting
      Markets        1         1     0          0     0        2
      Risk           2         1     1          0     0        1

      """
    expect shown_by("status") == offers_before_the_run + table_text
  })
}

test "the roster says who has left, and counts them in nobody's position" {
  with_leavers(still_open, january_7, () => {
    expect shown_by("roster") == """
      graduate,standing,job,offers,waiting_for
      ann,hired,Markets,,
      bob,provisional,Risk,,Markets 1
      cy,left,,,
      di,left,,Risk,
      ed,waiting,,,Risk 1; Markets 2
      flo,left,,,

      """
  })
}

const table_once_closed = """
  Division  Places  Accepted  Open  Uncertain  Free  Waiting
  Markets        1         1     0          0     0        0

  """

test "the intake isn't complete while someone who has left still has an offer" {
  with_leavers(still_open, january_8, () => {
    for name in ["Markets", "Risk"] { close_division(name, january_8) }
    ending = """
      Risk           2         1     1          0     0        0

      Closed: Markets, Risk

      """
    expect shown_by("status") == offers_before_the_run + table_once_closed + ending
  })
}

test "the intake is complete once the offer to someone who has left has been withdrawn" {
  with_leavers(:withdrawn, january_8, () => {
    for name in ["Markets", "Risk"] { close_division(name, january_8) }
    offers = offers_before_the_run.replace("open until 2027-01-14T09:00:00.000Z", "withdrawn")
    ending = """
      Risk           2         1     0          0     1        0

      Closed: Markets, Risk
      The intake is complete.

      """
    expect shown_by("status") == offers + table_once_closed + ending
  })
}
