// Runs the commands, and reads what they print and call. An offer's label is its name as the
// program prints it, such as "Risk, ann".
import json
import server/scenarios {
  CommandResult, FakeResponse, OutgoingCall, Peers, checkpoint, day, read_file, run_command,
  start_command, wait,
}
import /src/fake_service { FakeService }
import /src/ledger { OfferId }
import ./dates { moment }

with scenarios, Peers = FakeService {}

// ## Running

// Makes a run that has to finish with no problems, and returns what it printed.
pub fn run_cleanly() -> Text {
  outcome = run_command("run intake")
  expect outcome.stderr == "" and outcome.exit_code == 0
  outcome.stdout
}

pub fn run_cleanly_at(service_time: Str) -> Text {
  Peers.stopped_at = moment(service_time)
  run_cleanly()
}

pub fn run_next_day() -> CommandResult {
  wait(day)
  run_command("run intake")
}

pub const no_ledger_warning = "offer-rounds: there's no ledger.json, so this shows no offers. "
  + "If any have gone out, run first\n"

// Returns what `status` or `roster` prints, which has to come with no call and no change, and with
// a warning just when there's no ledger.
pub fn shown_by(command: Str) -> Text {
  (since, saved) = (checkpoint(), read_file("intake/ledger.json"))
  outcome = run_command("{command} intake")
  expect outcome.exit_code == 0
  expect outcome.stderr == if saved is none { no_ledger_warning } else { "" }
  expect since.outgoing_calls("").is_empty() and read_file("intake/ledger.json") == saved
  outcome.stdout
}

pub fn roster_rows() -> List<Text> { shown_by("roster").lines()[1..].map(row => "{row}") }

pub const no_response = FakeResponse { delay_ms: 3_600_000 }

// Makes a run that reads the replies, and is killed as it tries to withdraw that offer.
pub fn kill_during_withdrawal(label: Str) {
  Peers.bad_responses[label] = no_response
  since = checkpoint()
  process = start_command("run intake")
  wait(5s)
  process.signal(:kill)
  expect labels_of(since.outgoing_calls("POST")) == [label]
  Peers.bad_responses = Map()
}

// ## What was printed

pub const two_ways_out = "offer-rounds: to let Risk go on, restore the places, "
  + "or take someone off the ranking, which withdraws their offer for good\n"

// Deadlines depend on how long the simulated calls take, so this leaves out their seconds.
pub fn without_seconds(output: Str) -> Text {
  output.lines()
    .map(line => if line.contains("open until") { "{line.cut_last(':').0}" } else { "{line}" })
    .join("\n")
}

fn labels_in(lines: [Str]) -> Set<Text> { Set.of(lines.map(line => "{line.cut(':').0.trim()}")) }

// Returns the labels of the offers under "New offers".
pub fn said_to_be_new(output: Str) -> Set<Text> {
  section = (output.cut_text("New offers\n").1 else "").cut_text("\n\n").0
  labels_in(section.lines().filter(line => not line.starts_with("    ")))
}

// Returns the labels of the offers that the output puts down to a better job.
pub fn said_to_give_way(output: Str) -> Set<Text> {
  labels_in(output.lines().filter(line => line.ends_with("having accepted a division they prefer")))
}

// ## What reached the service

// Returns the label of each offer that the calls are about, in order and without the retries.
pub fn labels_of(writes: [OutgoingCall]) -> List<Text> {
  var labels = List<Text>()
  for call in writes {
    id = json.decode<OfferId>(call.body) catch e { panic("a write names its offer: {e}") }
    _ = labels.push_unique("{id.division}, {id.graduate}")
  }

  labels
}

// Returns the graduate's offers as the service has them.
pub fn offers_to(graduate: Str) -> Text {
  Peers.offers
    .filter(offer => offer.graduate == graduate)
    .map(offer => "{offer.division} {offer.status}")
    .sorted()
    .join(", ")
}
