// Starts the real main for the scenes in scenes/, which has a file for each subject. They run
// against a fake offer service, on a simulated machine whose clock starts on 2027-03-01 at 09:00
// UTC.
import server/scenarios { CommandResult, Peers, checkpoint, read_file, run_command, write_file }
import ./examples { lists_of }
import ./fake_service { FakeService }
import ./ledger { OfferId }
import ./scenes/helpers/chance { Few }
import ./scenes/helpers/commands { run_cleanly, said_to_be_new }
import ./scenes/helpers/edits { edit_ledger, ledger_text, saved_ledger, write_ledger, write_lists }
import ./scenes/helpers/intakes { with_intake, with_two_divisions, with_upgrade_offered }

with scenarios, Peers = FakeService {}

// Plays the story on a machine that has the program, these settings and these files.
pub fn with_program(settings: [Str], files: [(Str, [u8])], story: fn()) {
  scenarios.run(main, autostart: false, settings: settings, files: files, story)
}

// ## Mistakes in the files and settings

test "lists that are missing or wrong are reported" {
  with_intake([("Risk", 1, "zed")], [], () => {
    expect run_command("run intake") == CommandResult {
      exit_code: 2,
      stderr: "offer-rounds: lists.json: zed, in the ranking of Risk, is unknown\n",
    }

    expect run_command("status nowhere") == CommandResult {
      exit_code: 2,
      stderr: "offer-rounds: nowhere/lists.json: no such file or folder\n",
    }
  })
}

test "a date that can't be read is refused before any call" {
  with_two_divisions(() => {
    source = `{"reply_days": 7, "graduates": [{"id": "ann", "choices": ["Risk"]}], "divisions": [`
      + `{"name": "Risk", "closes": "2027-03-01", "places": 1, "ranking": ["ann"]}]}`
    write_file("intake/lists.json", source)
    since = checkpoint()
    outcome = run_command(each("run intake", "status intake", "roster intake"))
    expect outcome.exit_code == 2 and outcome.stdout == "" and outcome.stderr.contains("closes")
    expect since.outgoing_calls("").is_empty()
  })
}

test "a mark that isn't true or false is refused before any call" {
  with_intake([("Risk", 1, "ann")], [("ann", "Risk")], () => {
    source = `{"reply_days": 7, "divisions": [{"name": "Risk", "places": 1, "ranking": ["ann"]}], `
      + `"graduates": [{"id": "ann", "left": "yes", "choices": ["Risk"]}]}`
    write_file("intake/lists.json", source)
    since = checkpoint()
    outcome = run_command(each("run intake", "status intake", "roster intake"))
    expect outcome.exit_code == 2 and outcome.stdout == "" and outcome.stderr.contains("left")
    expect since.outgoing_calls("").is_empty()
  })
}

test "a run without the service's settings is refused" {
  with_program([], [], () => {
    outcome = run_command("run intake")
    expect outcome.exit_code == 2 and outcome.stderr.contains("OFFER_SERVICE_URL")
  })
}

test "a division or graduate can't be renamed after an offer" {
  with_two_divisions(() => {
    _ = run_cleanly()
    without_risk = lists_of(
      [("Other", 1, "ann bob cy"), ("Tech", 1, "ann bob cy")],
      [("ann", "Tech Other"), ("bob", "Tech Other"), ("cy", "Other Tech")],
    )
    without_ann = lists_of(
      [("Risk", 1, "Other bob cy"), ("Tech", 1, "Other bob cy")],
      [("Other", "Tech Risk"), ("bob", "Tech Risk"), ("cy", "Risk Tech")],
    )
    (renamed, message) = each(
      (without_risk, "Risk has made offers, so it has to be listed"),
      (without_ann, "ann has had an offer, so has to be listed"),
    )
    write_lists(renamed)
    expect run_command(each("run intake", "status intake", "roster intake"))
      == CommandResult { exit_code: 2, stderr: "offer-rounds: lists.json: {message}\n" }
  })
}

test "a damaged ledger is left alone, and nothing is sent" {
  with_two_divisions(() => {
    write_file("intake/ledger.json", "nonsense")
    outcome = run_command("run intake")
    expect outcome.exit_code == 2 and outcome.stderr.starts_with("offer-rounds: ledger.json: ")
    expect read_file("intake/ledger.json") == "nonsense" and Peers.offers.is_empty()
  })
}

test "a ledger that's well formed but can't be right is refused and left alone" {
  with_upgrade_offered(() => {
    (freed_by, round, message) = each(
      ("cy", 2, "Tech's offer to cy is mentioned, but is missing"),
      ("ann", 4_294_967_295, "Tech's offer to bob has an impossible round"),
      ("ann", Int.max_value(), "Tech's offer to bob has an impossible round"),
    )
    upgrade = OfferId { division: "Tech", graduate: "bob" }
    edit_ledger(ledger => {
      ledger.reasons[upgrade].freed_by = freed_by
      ledger.offers[upgrade].round = round
    })

    damaged = ledger_text()
    expect run_command(each("run intake", "status intake", "roster intake"))
      == CommandResult { exit_code: 2, stderr: "offer-rounds: ledger.json: {message}\n" }
    expect read_file("intake/ledger.json") == damaged
  })
}

type Damage = lose_offer(Few) | lose_reason(Few) | set_round(Few, Int) | set_freed_by(Few, Text)

test "any damaged ledger is either refused before a call, or gives a report" (damage: Damage) {
  with_upgrade_offered(() => {
    var ledger = saved_ledger()
    ids = ledger.offers.keys()
    match damage {
      :lose_offer(pick) => _ = ledger.offers.swap_remove(ids[pick % ids.size])
      :lose_reason(pick) => _ = ledger.reasons.swap_remove(ids[pick % ids.size])
      :set_round(pick, round) => ledger.offers[ids[pick % ids.size]].round = round
      :set_freed_by(pick, graduate) => ledger.reasons[ids[pick % ids.size]].freed_by = graduate
    }

    write_ledger(ledger)
    since = checkpoint()
    for command in ["status intake", "run intake"] {
      outcome = run_command(command)
      if outcome.exit_code == 2 {
        expect outcome.stderr.starts_with("offer-rounds: ledger.json: ")
        expect since.outgoing_calls("POST").is_empty() and saved_ledger() == ledger
      } else {
        expect outcome.exit_code == 0 and outcome.stdout.contains("Division  Places")
        expect said_to_be_new(outcome.stdout).size == since.outgoing_calls("POST /offers").size
      }
    }
  })
}
