// Whole seasons of generated replies, edits and failures.
import random
import server/scenarios {
  Peers, day, read_file, remove_file, run_command, set_peer, start_command, wait,
}
import /src/examples { lists_of }
import /src/fake_service { FakeOffer, FakeService }
import /src/ledger { OfferId }
import /src/lists { Lists }
import /src/model { Model, is_final }
import ./helpers/chance { Few, reply_to_some, season_divisions, season_graduates }
import ./helpers/commands {
  roster_rows, run_cleanly, said_to_be_new, said_to_give_way, two_ways_out,
}
import ./helpers/edits { saved_ledger, write_lists }
import ./helpers/intakes { with_intake }

with scenarios, Peers = FakeService {}

// ## With the lists unchanged

type Step = run | flaky_run | wait_days(Few) | accept(Few) | decline(Few)

// Replies to one of the open offers, if there are any, and returns it.
fn reply_to_one(pick: Few, status: Str) -> FakeOffer? {
  open = Peers.offers.filter(offer => offer.status == "open")
  if open.is_empty() { return none }
  offer = open[pick % open.size]
  Peers.reply(offer.graduate, status, offer.division)
  offer
}

type Season = List<Step> where it.size <= 16

test "after any season, each graduate has just the best job that they accepted" (steps: Season) {
  set_time_limit(120s)
  with_intake(season_divisions, season_graduates, () => {
    var accepted = List<(Text, Text)>()
    _ = run_cleanly()
    for step in steps {
      match step {
        :run => _ = run_cleanly()
        :flaky_run => {
          set_peer("offers", :flaky(60))
          expect run_command("run intake").exit_code <= 1
          set_peer("offers", :ok)
        }
        :wait_days(days) => wait(days * day)
        :accept(pick) => if reply_to_one(pick, "accepted") is some(offer) {
          accepted.push((offer.graduate, offer.division))
        }
        :decline(pick) => _ = reply_to_one(pick, "declined")
      }
    }

    _ = run_cleanly()
    for (graduate, choices) in season_graduates {
      best = choices.words()
        .filter(division => accepted.has(("{graduate}", "{division}")))
        .first_items(1)
        .join(" ")
      jobs = Peers.offers.filter(offer => offer.graduate == graduate and offer.status == "accepted")
      expect jobs.map(job => job.division).join(" ") == best
    }
  })
}

// ## What may happen in a day

// Returns the offers that the service has, and the saved ones that haven't reached it.
fn observe(lists: Lists) -> Model {
  var seen = Model { lists, offers: Peers.offers }
  if saved_ledger().latest_time is some(latest) { seen.times_read.push(latest) }
  for id, reason in saved_ledger().reasons { seen.reasons["{id.division}, {id.graduate}"] = reason }
  for id, offer in saved_ledger().offers {
    if seen.has(id.division, id.graduate) { continue }
    expect offer.status is :uncertain
    seen.offers.push(FakeOffer {
      division: id.division,
      graduate: id.graduate,
      round: offer.round,
      status: "uncertain",
      expires_at: Clock.now(),
    })
  }

  seen
}

// Moves a name to a random position in a list, or takes it off, or adds it.
fn shake(edit names: List<Text>, name: Str, edit rng: random.Rng) {
  names.retain(other => other != name)
  if rng.below(3) > 0 { names.insert(rng.below(names.size + 1), name) }
}

// Chooses which of the next run's calls are refused, or find an acceptance.
fn upset_some_calls(lists: Lists, edit rng: random.Rng) {
  Peers.unreachable = lists.choices.keys().filter(_ => rng.below(4) == 0)
  Peers.accepts_at_last_moment = lists.choices.keys().filter(_ => rng.below(4) == 0)
  Peers.stuck = observe(lists).offers.map(offer => offer.label()).filter(_ => rng.below(4) == 0)
}

// Does what graduates and recruiters may do between two runs.
fn pass_some_days(edit lists: Lists, edit rng: random.Rng) {
  reply_to_some(edit rng)
  for _ in 0..rng.below(4) {
    division = season_divisions[rng.below(season_divisions.size)].0
    graduate = season_graduates[rng.below(season_graduates.size)].0
    match rng.below(3) {
      0 => lists.divisions[division].places = rng.below(4)
      1 => shake(edit lists.divisions[division].ranking, graduate, edit rng)
      else => shake(edit lists.choices[graduate], division, edit rng)
    }
  }

  // Those edits seldom cut a division just when it has an uncertain offer.
  seen = observe(copy lists)
  for offer in seen.offers {
    if offer.status == "uncertain" and rng.below(4) == 0 {
      lists.divisions[offer.division].places = seen.promised(offer.division) - 1
    }
  }

  write_lists(lists)
  upset_some_calls(lists, edit rng)
  if rng.below(12) == 0 { remove_file("intake/ledger.json") }
  wait([1, 1, 4, 8][rng.below(4)] * day)
}

// Sets the service's clock for the next run, which may be a slip back, and returns its time.
fn let_clock_slip(edit rng: random.Rng) -> Moment {
  now = Clock.now() - [0, 0, 3, 9][rng.below(4)] * day
  Peers.stopped_at = now
  now
}

// Sets, moves or removes a few of the closing dates.
fn shake_dates(edit lists: Lists, now: Moment, edit rng: random.Rng) {
  for _ in 0..rng.below(3) {
    date: Moment? = if rng.below(3) == 0 { none } else { now + [-2, 0, 0, 5][rng.below(4)] * day }
    if season_divisions.get(rng.below(6)) is some((name, _, _)) {
      lists.divisions[name].closes = date
    } else {
      lists.upgrades_until = date
    }
  }

  write_lists(lists)
}

// Marks a few graduates as having left, and brings a few back.
fn shake_marks(edit lists: Lists, edit rng: random.Rng) {
  for (graduate, _) in season_graduates {
    match rng.below(6) {
      0 => lists.left.add(graduate)
      1 | 2 => _ = lists.left.swap_remove(graduate)
      else => {}
    }
  }

  write_lists(lists)
}

// Makes a run in which calls go wrong or the program is killed, and lets its late calls arrive.
// Returns its complaints, of which a killed run has none.
fn run_badly(edit rng: random.Rng) -> Text {
  var stderr = ""
  if rng.below(2) == 0 {
    set_peer("offers", :flaky(40), optional: true)
    outcome = run_command("run intake")
    expect outcome.exit_code <= 1
    stderr = outcome.stderr
  } else {
    set_peer("offers", :slow(1s), optional: true)
    process = start_command("run intake")
    wait(rng.below(12) * 500ms)
    process.signal(:kill)
  }

  wait(1m)
  set_peer("offers", :ok)
  stderr
}

// ## Against the model

// These harms are checked without the model's rules, and however the run went.
fn expect_no_harm(before: Model, after: Model) {
  for name, division in after.lists.divisions {
    expect after.promised(name) <= max(division.places, before.promised(name))
  }

  for graduate, _ in after.lists.choices {
    expect after.has_a_job(graduate) or not before.has_a_job(graduate)
  }

  // No offer is forgotten, and none goes out unrecorded.
  expect before.offers.all(offer => after.has(offer.division, offer.graduate))
  saved = saved_ledger()
  for offer in after.offers {
    expect before.has(offer.division, offer.graduate)
      or saved.offers.has(OfferId { division: offer.division, graduate: offer.graduate })
  }
}

// Returns the labels of the offers that have been ended for a better job since this was last
// called.
fn newly_given_way(before: Model) -> Set<Text> {
  pairs = Peers.ended_beside.filter(((ended, job)) => before.prefers(job, ended))
  Peers.ended_beside = []
  Set.of(pairs.map(((ended, _)) => ended.label()))
}

// Returns the names that follow `words` on their line, in order.
fn names_after(output: Str, words: Str) -> List<Text> {
  names = output.cut_text(words).1 else return []
  names.cut('\n').0.split(',').map(name => "{name.trim()}")
}

// Standard error says who holds up each division, and accounts for every offer that's still
// uncertain.
fn expect_explained(model: Model, stderr: Str) {
  for name, _ in model.lists.divisions {
    expect names_after(stderr, "{name} makes no new offers, and waits for ").sorted()
      == model.paused_by(name).keys().sorted()

    named = names_after(stderr, "{name}'s uncertain offers, lowest ranked first, are to ")
    for offer in model.offers {
      if offer.division != name or offer.status != "uncertain" { continue }
      expect named.has(offer.graduate) or stderr.contains("{name}'s offer to {offer.graduate}: ")
    }

    expect named == model.stranded(name)
    expect stderr.contains(two_ways_out.replace("Risk", name)) == not named.is_empty()
  }
}

fn expect_standings(model: Model, output: Str) {
  expect roster_rows() == model.lists.choices.keys().map(graduate => model.roster_row(graduate))
  from_table = output.cut_text("Division  Places").1 else panic("the table is missing")
  expect (from_table.cut_text("\n\n").1 else "").trim_end() == model.closing_lines().join("\n")
}

fn is_said_to_be_in_doubt(offer: FakeOffer, stderr: Str) -> Bool {
  ["withdraw", "release"].any(verb => {
    stderr.contains("couldn't {verb} {offer.division}'s offer to {offer.graduate}: ")
  })
}

// A seed gives busier seasons than a generated list of steps does.
fn play_against_model(seed: u64, has_dates: Bool, has_marks: Bool = false) {
  with_intake(season_divisions, season_graduates, () => {
    var rng = random.new(seed), lists = lists_of(season_divisions, season_graduates)
    var given_way = Set<Text>()  // the offers that were ended for a better job
    var on_record = Set<Text>()  // those that this ledger has seen give way
    var announced = Set<Text>()  // the offers that a run has reported as new
    for _ in 0..10 {
      pass_some_days(edit lists, edit rng)
      now = if has_dates { let_clock_slip(edit rng) } else { Clock.now() }
      if has_dates { shake_dates(edit lists, now, edit rng) }
      if has_marks { shake_marks(edit lists, edit rng) }
      if read_file("intake/ledger.json") is none { on_record = Set() }
      before = observe(lists)
      var model = copy before
      if rng.below(4) == 0 {
        // Bad luck can leave an offer in doubt, just as if it were stuck.
        stderr = run_badly(edit rng)
        in_doubt = before.offers.filter(offer => is_said_to_be_in_doubt(offer, stderr))
        stuck = Peers.stuck + in_doubt.map(offer => offer.label())
        model.run(now, Peers.accepts_at_last_moment, Peers.unreachable, stuck)

        // It saves the model's round whole, or saves no new offer.
        given_way.add_all(newly_given_way(before))
        offers = observe(lists).offers
        expect offers.size == before.offers.size or offers.size == model.offers.size
        expect offers.all(offer => model.has(offer.division, offer.graduate))
      } else {
        model.run(now, Peers.accepts_at_last_moment, Peers.unreachable, Peers.stuck)
        delivered_before = Peers.delivered.size
        outcome = run_command("run intake")
        expect observe(lists).summary() == model.summary()
        expect outcome.exit_code == if model.has_work_left() { 1 } else { 0 }
        expect_explained(model, outcome.stderr)
        expect_standings(model, outcome.stdout)

        // It says which offers gave way to a better job, and says that of no others.
        gave_way = newly_given_way(before)
        given_way.add_all(gave_way)
        expect said_to_give_way(outcome.stdout).has_all(gave_way)
        expect given_way.has_all(said_to_give_way(outcome.stdout))
        on_record.add_all(gave_way)

        // Each offer that goes out is reported as new just once, and no other offer ever is.
        new = said_to_be_new(outcome.stdout)
        expect new.has_all(Set.of(Peers.delivered[delivered_before..]))
        expect Set.of(Peers.delivered).has_all(new) and not announced.has_any(new)
        announced.add_all(new)

        // The saved ledger agrees with the service.
        saved = saved_ledger().offers.map((id, offer) => {
          "{id.division} {id.graduate} {offer.round} {offer.status.words().cut(' ').0}"
        })

        expect saved.sorted().join(", ") == model.summary()
        if has_dates { expect saved_ledger().latest_time == model.times_read.max() }
      }

      expect_no_harm(before, observe(lists))
      in_status = said_to_give_way(run_command("status intake").stdout)
      expect in_status.has_all(on_record) and given_way.has_all(in_status)
    }
  })
}

test "through edits, refusals, kills and jobs given up, each run matches the model" (seed: u64) {
  set_time_limit(120s)
  play_against_model(seed, has_dates: false)
}

test "each run matches the model while closing dates come and go, and the clock slips" (seed: u64) {
  set_time_limit(120s)
  play_against_model(seed, has_dates: true)
}

test "each run matches the model while graduates leave and come back" (seed: u64, has_dates: Bool) {
  set_time_limit(120s)
  play_against_model(seed, has_dates, has_marks: true)
}

// ## Final outcomes

// This harm is checked without the model. The lists stay as they are, but all else may go wrong.
test "someone who is hired or unplaced stays so, unless they give up the job" (seed: u64) {
  set_time_limit(120s)
  with_intake(season_divisions, season_graduates, () => {
    var rng = random.new(seed), lists = lists_of(season_divisions, season_graduates)
    lists.upgrades_until = Clock.now() + rng.below(20) * day
    for (name, _, _) in season_divisions {
      lists.divisions[name].closes = Clock.now() + rng.below(30) * day
    }

    write_lists(lists)
    for _ in 0..10 {
      final_rows = roster_rows().filter(row => is_final(row))
      before = observe(lists)
      reply_to_some(edit rng)
      upset_some_calls(lists, edit rng)
      wait([1, 1, 4, 8][rng.below(4)] * day)
      _ = let_clock_slip(edit rng)
      if rng.below(4) == 0 {
        _ = run_badly(edit rng)
      } else {
        expect run_command("run intake").exit_code <= 1
      }

      (after, rows) = (observe(lists), roster_rows())
      for row in final_rows {
        [graduate, _, job, ..] = row.split(',').list() else panic("a row has five fields")
        if job != "" and Peers.summary().contains("{job} {graduate} declined") { continue }
        expect rows.has(row)
        expect after.offers.filter(offer => offer.graduate == graduate)
          == before.offers.filter(offer => offer.graduate == graduate)
      }
    }
  })
}
