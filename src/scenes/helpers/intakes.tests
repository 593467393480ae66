// The intakes that scenes in several files start from.
import server/scenarios { Peers, peer_address, write_file }
import /src/examples { json_of, lists_of }
import /src/fake_service { FakeOffer, FakeService }
import /src/main { with_program }
import ./commands { run_cleanly }
import ./dates { long_ago, moment }
import ./edits { close_division, end_upgrades, write_first_round }

with scenarios, Peers = FakeService {}

pub fn with_intake(divisions: [(Str, Int, Str)], graduates: [(Str, Str)], story: fn()) {
  Peers.lists = lists_of(divisions, graduates)
  settings: [Str] = [
    "OFFER_SERVICE_URL={peer_address("offers")}",
    "OFFER_SERVICE_TOKEN=placeholder-token",
  ]
  with_program(settings, [("intake/lists.json", json_of(Peers.lists))], story)
}

// Both divisions have one place and rank the graduates alike. Only cy prefers Risk.
pub fn with_two_divisions(story: fn()) {
  with_intake(
    [("Risk", 1, "ann bob cy"), ("Tech", 1, "ann bob cy")],
    [("ann", "Tech Risk"), ("bob", "Tech Risk"), ("cy", "Risk Tech")],
    story,
  )
}

pub fn close_both_divisions() {
  end_upgrades(long_ago)
  for name in ["Risk", "Tech"] { close_division(name, long_ago) }
}

// Bob has accepted Risk, and has an open offer from Tech, which he prefers.
pub fn with_upgrade_offered(story: fn()) {
  with_two_divisions(() => {
    _ = run_cleanly()
    Peers.reply("bob", "accepted", "Risk")
    Peers.reply("ann", "declined", "Tech")
    _ = run_cleanly()
    expect Peers.summary() == "Risk bob accepted, Tech ann declined, Tech bob open"
    story()
  })
}

pub fn with_three_places(story: fn()) {
  with_intake(
    [("Risk", 3, "ann bob cy di")],
    [("ann", "Risk"), ("bob", "Risk"), ("cy", "Risk"), ("di", "Risk")],
    story,
  )
}

// Ann's Markets offer has expired, and the service refuses its withdrawal. Risk and Tech each have
// a place that was declined.
pub fn with_ann_stuck(anns_choices: Str, story: fn()) {
  with_intake(
    [("Markets", 1, "ann bob"), ("Risk", 1, "cy ann di"), ("Tech", 1, "ed di flo")],
    [
      ("ann", anns_choices),
      ("bob", "Markets"),
      ("cy", "Risk"),
      ("di", "Risk Tech"),
      ("ed", "Tech"),
      ("flo", "Tech"),
    ],
    () => {
      expires_at = moment("2027-01-14T09:00:00Z")
      write_first_round([
        ("Markets", "ann", 1, :open(expires_at)),
        ("Risk", "cy", 1, :declined),
        ("Tech", "ed", 1, :declined),
      ])
      Peers.offers = [
        FakeOffer { division: "Markets", graduate: "ann", round: 1, status: "open", expires_at },
        FakeOffer { division: "Risk", graduate: "cy", round: 1, status: "declined", expires_at },
        FakeOffer { division: "Tech", graduate: "ed", round: 1, status: "declined", expires_at },
      ]
      Peers.stuck = ["Markets, ann"]
      story()
    },
  )
}

// This was saved before there were closing dates.
const ledger_without_time = `{"offers":[`
  + `[{"division":"Markets","graduate":"ann"},{"round":1,"status":"accepted"}],`
  + `[{"division":"Risk","graduate":"bob"},{"round":1,"status":"accepted"}],`
  + `[{"division":"Risk","graduate":"di"},{"round":1,"status":{"open":"2027-01-14T09:00:00.000Z"}}]`
  + `],"reasons":[`
  + `[{"division":"Markets","graduate":"ann"},`
  + `{"rank":1,"choice":1,"above":{"already_offered":0,"holds_better":0,"not_chosen":0}}],`
  + `[{"division":"Risk","graduate":"bob"},`
  + `{"rank":1,"choice":2,"above":{"already_offered":0,"holds_better":0,"not_chosen":0}}],`
  + `[{"division":"Risk","graduate":"di"},`
  + `{"rank":2,"choice":1,"above":{"already_offered":1,"holds_better":0,"not_chosen":0}}]`
  + `],"withdrawn_for_better":[]}`

// Ann has accepted Markets, bob has accepted Risk but prefers Markets, and di's offer is open.
pub fn with_old_ledger(story: fn()) {
  with_intake(
    [("Markets", 1, "ann bob cy ed"), ("Risk", 2, "bob di ed flo")],
    [
      ("ann", "Markets"),
      ("bob", "Markets Risk"),
      ("cy", "Markets"),
      ("di", "Risk"),
      ("ed", "Risk Markets"),
      ("flo", ""),
    ],
    () => {
      write_file("intake/ledger.json", ledger_without_time)
      expires_at = moment("2027-01-14T09:00:00Z")
      di = FakeOffer { division: "Risk", graduate: "di", round: 1, status: "open", expires_at }
      Peers.offers = [
        FakeOffer { ..di, division: "Markets", graduate: "ann", status: "accepted" },
        FakeOffer { ..di, graduate: "bob", status: "accepted" },
        di,
      ]
      story()
    },
  )
}

// The same intake has closing dates, none of which has passed.
pub fn with_closing_intake(story: fn()) {
  with_old_ledger(() => {
    end_upgrades("2027-02-01T09:00:00Z")
    close_division("Risk", "2027-02-15T09:00:00Z")
    close_division("Markets", "2027-03-01T09:00:00Z")
    story()
  })
}
