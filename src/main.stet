// offer-rounds status FOLDER
//
// Issues a bank's graduate job offers from the ranked lists in FOLDER/lists.json.
import cli
import io
import system
import ./lists { Lists }

// Issues graduate job offers from the ranked lists in FOLDER/lists.json.
data Options { command: Command }

type Command =
  | status(folder: cli.File)  // show the places

Options is cli.Cli { command as "COMMAND" }

fn read_lists(folder: Path) -> Lists { lists.parse(io.read("{folder}/lists.json")) }

fn status(folder: Path) -> u8 {
  for division in read_lists(folder).divisions {
    Console.print("{division.name}: {division.places.with_noun("place", "places")}")
  }

  0
}

fn complain(exit_code: u8, message: Str) -> u8 {
  io.report(exit_code, "offer-rounds: {system.unquoted_line(message)}")
}

fn main() -> u8 {
  options = cli.read<Options>("offer-rounds") catch e { return cli.report(e) }
  match options.command {
    :status(folder) => status(folder.path())
  } catch failure {
    match failure {
      lists.Mistake(mistake) => complain(2, "lists.json: {mistake.message}")
      io.Error(e) => complain(2, e.unquoted())
    }
  }
}
