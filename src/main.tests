// These tests run the real main on a simulated machine.
import server/scenarios { CommandResult, run_command }
import ./examples { lists_json }

with scenarios

fn with_lists(source: Str, story: fn()) {
  scenarios.run(main, autostart: false, files: [("intake/lists.json", source)], story)
}

test "status shows each division's places" {
  with_lists(lists_json([("Risk", 2, "")], []), () => {
    expect run_command("status intake") == CommandResult { stdout: "Risk: 2 places\n" }
  })
}

test "lists that are missing or wrong are reported" {
  with_lists(lists_json([("Risk", 1, "zed")], []), () => {
    expect run_command("status intake") == CommandResult {
      exit_code: 2,
      stderr: "offer-rounds: lists.json: zed, in the ranking of Risk, is unknown\n",
    }

    expect run_command("status nowhere") == CommandResult {
      exit_code: 2,
      stderr: "offer-rounds: nowhere/lists.json: no such file or folder\n",
    }
  })
}
