// Runs the real main on a simulated machine. The tests here are of the example, the files' form
// and the exit codes. Those in command/ have a file for each subject.
import server/scenarios { CommandResult, run_command, start_command, write_file }

const example = embed "../example/"
const example_criteria: Str = embed "../example/criteria.json"
const sites_output: Str = embed "../test/sites.out"
const visits_output: Str = embed "../test/visits.out"
const budgets_output: Str = embed "../test/sites_budgets.out"
const sites_json: Str = embed "../test/sites_json.out"
const visits_json: Str = embed "../test/visits_json.out"

// The rows of each table, without its header. There's no budgets.csv unless `budgets` is given.
pub data Records {
  connectors: Text,
  attempts: Text,
  power: Text = "",
  error_codes: Text = "",
  vehicles: Text = "",
  restrictions: Text = "",
  budgets: Text? = none,
}

// Runs the scene with these records, and no others, in the folder `net`.
pub fn with_records(records: Records, scene: fn()) {
  scenarios.run(main, autostart: false, () => {
    write_table(:connectors, records.connectors)
    write_table(:attempts, records.attempts)
    write_table(:power, records.power)
    write_table(:error_codes, records.error_codes)
    write_table(:vehicles, records.vehicles)
    write_table(:restrictions, records.restrictions)
    if records.budgets is some(rows) { write_table(:budgets, rows) }
    scene()
  })
}

fn write_table(source: input.Table, rows: Str) {
  write_file("net/{source.name}.csv", "{header(source)}\n{rows}\n")
}

table header(source: input.Table) -> Str {
  :connectors   => "site,connector,current,rated_kw"
  :attempts     => "attempt,site,connector,began,ended,ending,card,car,model,error_codes"
  :power        => "attempt,at,kw,battery_percent,requested_kw"
  :error_codes  => "code,party,explains,meaning"
  :vehicles     => "model,current,from_percent,max_kw"
  :restrictions => "site,from,until,max_kw"
  :budgets      => "budget,site,connectors,from,until,max_kw,party"
}

// Runs the scene with the example's files in the folder `net`.
pub fn with_example(scene: fn()) {
  scenarios.run(main, autostart: false, () => {
    for (name, bytes) in example { write_file("net/{name}", bytes) }
    scene()
  })
}

pub fn printed(lines: Str) -> CommandResult { CommandResult { stdout: "{lines}\n" } }

test "the example's sites and visits" with scenarios {
  with_example(() => {
    expect run_command("net") == CommandResult { stdout: sites_output }
    expect run_command("net --visits") == CommandResult { stdout: visits_output }
    expect run_command("net --json") == CommandResult { stdout: sites_json }
    expect run_command("net --visits --json") == CommandResult { stdout: visits_json }
  })
}

test "the example's budgets clear Delft of its slow charges" with scenarios {
  with_example(() => {
    expect run_command("net --budgets net/budgets.csv") == CommandResult { stdout: budgets_output }
  })
}

test "the example's criteria are the defaults" {
  expect json.decode_strict<Criteria>(example_criteria) == Criteria {}
}

test "the operator's criteria change the grade" with scenarios {
  with_example(() => {
    write_file("easy.json", `{"troubled_weight_percent": 0, "grades": {"c": 80, "d": 60}}`)
    expect run_command("net --criteria easy.json").stdout.contains("C to D  80.00 to 60.00")
  })
}

test "the operator's criteria decide the visits too" with scenarios {
  with_example(() => {
    write_file("strict.json", `{"retry_window": 60, "max_start_wait": 15}`)
    listed = run_command("net --visits --criteria strict.json").stdout
    expect listed.contains("2027-01-04T07:04:00Z  Breda Hazeldonk  failed (site)\n  b2")
    expect listed.contains("b5  connector 4  24.550 kWh  started late: no known cause")
  })
}

fn write_dutch_table(source: input.Table, rows: Str) {
  lines = "{header(source).replace(",", ";")}\n{rows}"
  write_file("net/{source.name}.csv", lines.replace("\n", "\r\n"))
}

test "a Dutch spreadsheet's export is judged across the end of summer time" with scenarios {
  times = "2026-10-25T02:30:00+02:00;2026-10-25T02:30:00+01:00"
  power = """
    night;2026-10-25T02:00:00+01:00;3,1;;
    night;2026-10-25T02:30:00+02:00;3,7;;
    night;2026-10-25T00:30:00Z;3,7;;
    """
  scenarios.run(main, autostart: false, () => {
    write_dutch_table(:connectors, "Den Haag, Centrum;1;ac;7,4\n")
    write_dutch_table(:attempts, "night;Den Haag, Centrum;1;{times};vehicle;anna;;Leaf;\n")
    write_dutch_table(:power, "{power}\n")
    write_dutch_table(:error_codes, "")
    write_dutch_table(:vehicles, "Leaf;ac;0;3,7\n")
    write_dutch_table(:restrictions, "")
    expect run_command("net --visits") == printed("""
      2026-10-25T00:30:00Z  Den Haag, Centrum  smooth
        night  connector 1  3.400 kWh  ok; speed limited by the car
      """)
  })
}

test "a misspelled setting exits with 1, and is named" with scenarios {
  with_example(() => {
    write_file("typo.json", `{"retry_windows": 600}`)
    refused = run_command("net --criteria typo.json")
    expect refused.exit_code == 1 and refused.stdout == ""
    expect refused.stderr.contains("retry_windows")
  })
}

test "bad records or criteria exit with 1, and a missing file with 2" with scenarios {
  with_example(() => {
    write_file("odd.json", `{"grades": {"a": 50}}`)
    refused = run_command("net --criteria odd.json")
    expect refused.exit_code == 1 and refused.stderr.contains("can't need a lower score")

    write_file("net/power.csv", "attempt\n")
    expect run_command("net")
      == CommandResult { exit_code: 1, stderr: "verdicts: power.csv: no at column\n" }
    expect run_command("x") == CommandResult {
      exit_code: 2,
      stderr: "verdicts: \"x/connectors.csv\": no such file or folder\n",
    }
  })
}

test "a reader that goes away ends the tool with 141" with scenarios {
  with_example(() => {
    process = start_command("net")
    process.close_output()
    expect process.wait_for_exit(1m) == 141
  })
}
