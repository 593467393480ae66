// offer-rounds run FOLDER
// offer-rounds status FOLDER
// offer-rounds roster FOLDER
//
// Issues a bank's graduate job offers from the ranked lists in FOLDER/lists.json, through the
// service at OFFER_SERVICE_URL, and keeps its record of them in FOLDER/ledger.json.
import cli
import client
import error
import io
import system
import ./daily
import ./folder
import ./ledger { Ledger }
import ./lists { Lists }
import ./report
import ./roster
import ./service

// Issues graduate job offers from the ranked lists in FOLDER/lists.json. To run, it needs
// OFFER_SERVICE_URL and OFFER_SERVICE_TOKEN.
data Options { command: Command }

type Command =
  | run(folder: cli.File)     // read the replies, withdraw expired offers and send new ones
  | status(folder: cli.File)  // show the offers and places as the last run left them
  | roster(folder: cli.File)  // print where each graduate stands, as CSV

Options is cli.Cli { command as "COMMAND" }

// The claims on daily.run cover every call to the service.
claim never uses network except [daily.run]

// Nothing is written but the ledger, and only by a run.
claim never uses files except [files.read, io.lock, folder.save]
claim never uses folder.save except [run]

const exit_unfinished: u8 = 1
const exit_unusable: u8 = 2

fn run(path: Path) -> u8 {
  // The day's work starts from this folder's files, and they're read once the lock is taken.
  claim before folder.load(from) { from == path and io.lock returned _ }
  claim before daily.run(_, worked_in, given_lists, given_ledger) {
    worked_in == path
      and last folder.read_lists(from) returned read
      and from == path
      and identical(given_lists, read)
      and last folder.load returned loaded
      and identical(given_ledger, loaded else Ledger {})
  }

  // The ledger that it ends with is saved there, unless the command fails, and nothing else is.
  claim before folder.save(to, saved) {
    to == path
      and (daily.run never called
        or (last daily.run returned done and identical(saved, done.ledger)))
  }

  claim if succeeds {
    after daily.run returned _ { folder.save returned _ }
  }

  offer_service = service.from_env() catch e { return give_up(exit_unusable, "{e}") }
  _lock = io.lock("{path}/", 0s) catch io.Error { reason: :busy, .. } {
    return give_up(exit_unfinished, "another run is using this folder")
  }

  lists = folder.read_lists(path)
  before = folder.load(path) else Ledger {}
  today = with Http = client.new_pool(quiet: true) { daily.run(offer_service, path, lists, before) }
  for problem in today.problems { complain(problem) }

  // Printing comes first, so that if it fails the next run reports these offers as new.
  io.write_stdout(report.of_run(lists, before, today.ledger))
  folder.save(path, today.ledger)
  if today.problems.is_empty() { 0 } else { exit_unfinished }
}

// Prints a report on today's lists and the saved ledger.
fn show(path: Path, describe: fn(Lists, Ledger) -> Text) -> u8 {
  lists = folder.read_lists(path)
  loaded = folder.load(path)
  if loaded is none {
    complain("there's no ledger.json, so this shows no offers. If any have gone out, run first")
  }

  saved = loaded else Ledger {}
  folder.check_still_listed(lists, saved)
  io.write_stdout(describe(lists, saved))
  0
}

fn complain(message: Str) { Log.line("offer-rounds: {system.unquoted_line(message)}") }

// Says why the command can't go on, and returns its exit code.
fn give_up(exit_code: u8, message: Str) -> u8 {
  complain(message)
  exit_code
}

fn main() -> u8 {
  options = cli.read<Options>("offer-rounds") catch e { return cli.report(e) }
  match options.command {
    :run(named) => run(named.path())
    :status(named) => show(named.path(), report.of_status)
    :roster(named) => show(named.path(), roster.as_csv)
  } catch failure {
    match failure {
      folder.Unusable(e) => give_up(exit_unusable, e.message)
      io.Error(e) => give_up(exit_unusable, e.unquoted())
      ledger.Contradiction(e) => give_up(exit_unfinished, e.message())
      error.Error(e) => give_up(exit_unfinished, "can't read the replies: {e.operator_message()}")
    }
  }
}
