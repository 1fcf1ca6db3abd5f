// These tests run the real main on a simulated machine that has the example's files.
import server/scenarios { CommandResult, run_command, start_command, write_file }

const example = embed "../example/"
const example_criteria: Str = embed "../example/criteria.json"
const sites_output: Str = embed "../test/sites.out"
const visits_output: Str = embed "../test/visits.out"
const sites_json: Str = embed "../test/sites_json.out"
const visits_json: Str = embed "../test/visits_json.out"

fn with_example(scene: fn()) {
  scenarios.run(main, autostart: false, () => {
    for (name, bytes) in example { write_file("net/{name}", bytes) }
    scene()
  })
}

test "the example's sites and visits" with scenarios {
  with_example(() => {
    expect run_command("net") == CommandResult { stdout: sites_output }
    expect run_command("net --visits") == CommandResult { stdout: visits_output }
    expect run_command("net --json") == CommandResult { stdout: sites_json }
    expect run_command("net --visits --json") == CommandResult { stdout: visits_json }
  })
}

test "the example's criteria are the defaults" {
  expect json.decode_strict<Criteria>(example_criteria) == Criteria {}
}

test "the operator's criteria change the grade" with scenarios {
  with_example(() => {
    write_file("easy.json", `{"troubled_weight_percent": 0, "grades": {"c": 80, "d": 60}}`)
    expect run_command("net --criteria easy.json").stdout.contains("C to D  80.00 to 60.00")
  })
}

test "bad records or criteria exit with 1, and a missing file with 2" with scenarios {
  with_example(() => {
    write_file("odd.json", `{"grades": {"a": 50}}`)
    refused = run_command("net --criteria odd.json")
    expect refused.exit_code == 1 and refused.stderr.contains("can't need a lower score")

    write_file("net/power.csv", "attempt\n")
    expect run_command("net")
      == CommandResult { exit_code: 1, stderr: "verdicts: power.csv: no at column\n" }
    expect run_command("x") == CommandResult {
      exit_code: 2,
      stderr: "verdicts: \"x/connectors.csv\": no such file or folder\n",
    }
  })
}

test "a reader that goes away ends the tool with 141" with scenarios {
  with_example(() => {
    process = start_command("net")
    process.close_output()
    expect process.wait_for_exit(1m) == 141
  })
}
