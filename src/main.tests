// Runs the real main on a simulated machine. The tests here are of the example and the exit codes.
// Those in command/ have a file for each subject, and give their own records.
import server/scenarios { CommandResult, run_command, start_command, write_file }

const example = embed "../example/"
const example_criteria: Str = embed "../example/criteria.json"
const sites_output: Str = embed "../test/sites.out"
const visits_output: Str = embed "../test/visits.out"
const sites_json: Str = embed "../test/sites_json.out"
const visits_json: Str = embed "../test/visits_json.out"

// The rows of each table, without its header. There's no budgets.csv unless `budgets` is given.
pub data Records {
  connectors: Text,
  attempts: Text,
  power: Text = "",
  error_codes: Text = "",
  vehicles: Text = "",
  restrictions: Text = "",
  budgets: Text? = none,
}

// Runs the scene with these records, and no others, in the folder `net`.
pub fn with_records(records: Records, scene: fn()) {
  scenarios.run(main, autostart: false, () => {
    write_table(:connectors, records.connectors)
    write_table(:attempts, records.attempts)
    write_table(:power, records.power)
    write_table(:error_codes, records.error_codes)
    write_table(:vehicles, records.vehicles)
    write_table(:restrictions, records.restrictions)
    if records.budgets is some(rows) { write_table(:budgets, rows) }
    scene()
  })
}

fn write_table(source: input.Table, rows: Str) {
  write_file("net/{source.name}.csv", "{header(source)}\n{rows}\n")
}

table header(source: input.Table) -> Str {
  :connectors   => "site,connector,current,rated_kw"
  :attempts     => "attempt,site,connector,began,ended,ending,card,car,model,error_codes"
  :power        => "attempt,at,kw,battery_percent,requested_kw"
  :error_codes  => "code,party,explains,meaning"
  :vehicles     => "model,current,from_percent,max_kw"
  :restrictions => "site,from,until,max_kw"
  :budgets      => "budget,site,connectors,from,until,max_kw,party"
}

// Runs the scene with the example's files in the folder `net`.
pub fn with_example(scene: fn()) {
  scenarios.run(main, autostart: false, () => {
    for (name, bytes) in example { write_file("net/{name}", bytes) }
    scene()
  })
}

pub fn printed(lines: Str) -> CommandResult { CommandResult { stdout: "{lines}\n" } }

test "the example's sites and visits" with scenarios {
  with_example(() => {
    expect run_command("net") == CommandResult { stdout: sites_output }
    expect run_command("net --visits") == CommandResult { stdout: visits_output }
    expect run_command("net --json") == CommandResult { stdout: sites_json }
    expect run_command("net --visits --json") == CommandResult { stdout: visits_json }
  })
}

test "the example's criteria are the defaults" {
  expect json.decode_strict<Criteria>(example_criteria) == Criteria {}
}

test "the operator's criteria change the grade" with scenarios {
  with_example(() => {
    write_file("easy.json", `{"troubled_weight_percent": 0, "grades": {"c": 80, "d": 60}}`)
    expect run_command("net --criteria easy.json").stdout.contains("C to D  80.00 to 60.00")
  })
}

test "the operator's criteria decide the visits too" with scenarios {
  with_example(() => {
    write_file("strict.json", `{"retry_window": 60, "max_start_wait": 15}`)
    listed = run_command("net --visits --criteria strict.json").stdout
    expect listed.contains("2027-01-04T07:04:00Z  Breda Hazeldonk  failed (site)\n  b2")
    expect listed.contains("b5  connector 4  24.550 kWh  started late: no known cause")
  })
}

test "bad records or criteria exit with 1, and a missing file with 2" with scenarios {
  with_example(() => {
    write_file("odd.json", `{"grades": {"a": 50}}`)
    refused = run_command("net --criteria odd.json")
    expect refused.exit_code == 1 and refused.stderr.contains("can't need a lower score")

    write_file("net/power.csv", "attempt\n")
    expect run_command("net")
      == CommandResult { exit_code: 1, stderr: "verdicts: power.csv: no at column\n" }
    expect run_command("x") == CommandResult {
      exit_code: 2,
      stderr: "verdicts: \"x/connectors.csv\": no such file or folder\n",
    }
  })
}

test "a reader that goes away ends the tool with 141" with scenarios {
  with_example(() => {
    process = start_command("net")
    process.close_output()
    expect process.wait_for_exit(1m) == 141
  })
}

// A site with three connectors of 50 kW. `attempts` and `power` are rows of their files.
fn with_gouda(attempts: Str, power: Str, scene: fn()) {
  scenarios.run(main, autostart: false, () => {
    write_file(
      "net/connectors.csv",
      "site,connector,current,rated_kw\nGouda,1,dc,50\nGouda,2,dc,50\nGouda,3,dc,50\n",
    )
    write_file(
      "net/attempts.csv",
      "attempt,site,connector,began,ended,ending,card,car,model,error_codes\n{attempts}\n",
    )
    write_file("net/power.csv", "attempt,at,kw,battery_percent,requested_kw\n{power}\n")
    write_file(
      "net/error_codes.csv",
      """
        code,party,explains,meaning
        Lock,site,start,plug didn't lock
        Derated,site,speed,power module out
        Cold,vehicle,speed,cold battery
        Stop,driver,completion,stop button
        """,
    )
    write_file("net/vehicles.csv", "model,current,from_percent,max_kw\n")
    write_file("net/restrictions.csv", "site,from,until,max_kw\n")
    scene()
  })
}

// Breda, Gouda and Zwolle. `attempts` and `power` are rows of their files.
fn with_three_sites(attempts: Str, power: Str, scene: fn()) {
  with_gouda(attempts, power, () => {
    write_file(
      "net/connectors.csv",
      """
        site,connector,current,rated_kw
        Breda,1,dc,50.000
        Breda,2,dc,50.000
        Gouda,1,ac,11.000
        Gouda,2,ac,11.000
        Zwolle,1,dc,50.000
        """,
    )
    write_file(
      "net/error_codes.csv",
      """
        code,party,explains,meaning
        lock,site,start,plug didn't lock
        card,provider,start,card declined
        hot,site,speed|completion,overheated
        """,
    )
    scene()
  })
}

fn with_three_months(scene: fn()) {
  attempts = """
    n1,Breda,1,2026-11-10T08:00:00Z,2026-11-10T08:01:00Z,fault,cn1,,,lock
    n2,Breda,1,2026-11-12T08:00:00Z,2026-11-12T08:01:00Z,fault,cn2,,,lock
    n3,Zwolle,1,2026-11-20T08:00:00Z,2026-11-20T08:30:00Z,driver,cn3,,,
    d1,Breda,1,2026-12-03T08:00:00Z,2026-12-03T08:30:00Z,driver,cd1,,,
    d2,Breda,2,2026-12-08T08:00:00Z,2026-12-08T08:01:00Z,fault,cd2,,,card
    d3,Gouda,1,2026-12-15T08:00:00Z,2026-12-15T08:01:00Z,fault,anna,,,lock
    d4,Gouda,2,2026-12-15T08:02:00Z,2026-12-15T08:32:00Z,driver,anna,,,
    d5,Gouda,1,2026-12-20T08:00:00Z,2026-12-20T08:30:00Z,driver,cd5,,,
    j1,Gouda,1,2027-01-02T08:00:00Z,2027-01-02T08:01:00Z,fault,cj1,,,lock
    """
  power = """
    n3,2026-11-20T08:00:00Z,50.000,,
    d1,2026-12-03T08:00:00Z,50.000,,
    d4,2026-12-15T08:02:00Z,11.000,,
    d5,2026-12-20T08:00:00Z,11.000,,
    """
  with_three_sites(attempts, power, scene)
}

const december = "--from 2026-12-01T00:00:00+01:00 --until 2027-01-01T00:00:00+01:00"

test "a fault in November doesn't lower December's grade" with scenarios {
  with_three_months(() => {
    expect run_command("net {december}") == printed("""
      Site    Grade  Score      Smooth  Troubled  Failed  With unexplained
      Breda   A      100.00          1         0       1                 0
      Gouda   E      75.00           1         1       0                 0
      Zwolle  -      no visits       0         0       0                 0

      Breda: lost visits by cause
        1  card declined (card) [provider]

      Breda: lost visits that tried each connector
        1  connector 2: card declined (card)
      """)
    expect run_command("net --until 2026-12-01T00:00:00+01:00") == printed("""
      Site    Grade  Score      Smooth  Troubled  Failed  With unexplained
      Breda   E      0.00            0         0       2                 0
      Gouda   -      no visits       0         0       0                 0
      Zwolle  A      100.00          1         0       0                 0

      Breda: lost visits by cause
        2  plug didn't lock (lock) [site]

      Breda: lost visits that tried each connector
        2  connector 1: plug didn't lock (lock)
      """)
  })
}

test "a month runs from its first second to its last, at the offset given" with scenarios {
  attempts = """
    before,Breda,1,2026-11-30T22:59:59Z,2026-11-30T23:29:59Z,driver,cbefore,,,
    first,Zwolle,1,2026-11-30T23:00:00Z,2026-11-30T23:30:00Z,driver,cfirst,,,
    last,Breda,1,2026-12-31T22:59:59Z,2026-12-31T23:29:59Z,driver,clast,,,
    after,Zwolle,1,2026-12-31T23:00:00Z,2026-12-31T23:30:00Z,driver,cafter,,,
    """
  power = """
    before,2026-11-30T22:59:59Z,50.000,,
    first,2026-11-30T23:00:00Z,50.000,,
    last,2026-12-31T22:59:59Z,50.000,,
    after,2026-12-31T23:00:00Z,50.000,,
    """
  with_three_sites(attempts, power, () => {
    expect run_command("net {december} --visits") == printed("""
      2026-11-30T23:00:00Z  Zwolle  smooth
        first  connector 1  25.000 kWh  ok
      2026-12-31T22:59:59Z  Breda  smooth
        last  connector 1  25.000 kWh  ok
      """)
  })
}

test "a charge is judged whole, in the month in which it began" with scenarios {
  attempts = """
    early,Gouda,1,2026-11-30T21:00:00Z,2026-12-01T01:00:00Z,driver,cearly,,,
    late,Gouda,1,2026-12-31T21:00:00Z,2027-01-01T00:00:00Z,fault,clate,,,hot
    """
  power = """
    early,2026-11-30T21:00:00Z,11.000,,
    late,2026-12-31T21:00:00Z,11.000,,
    """
  fault = `{"connector":"1","problem":"interrupted",`
    + `"cause":{"responsibility":"site","description":"overheated (hot)"}}`
  visit = `{"site":"Gouda","began":"2026-12-31T21:00:00Z","verdict":"troubled","main_fault":`
    + fault
    + `,"attempts":[{"id":"late","connector":"1","kwh":33.000,"car_limited":false,"faults":[`
    + fault
    + "]}]}"
  with_three_sites(attempts, power, () => {
    expect run_command("net {december} --visits --json") == printed(visit)
  })
}

test "a budget is listed with just the period's visits" with scenarios {
  attempts = """
    n1,Gouda,1,2026-11-10T17:00:00Z,2026-11-10T18:00:00Z,driver,cn1,,,
    n2,Gouda,2,2026-11-10T17:00:00Z,2026-11-10T18:00:00Z,driver,cn2,,,
    j1,Gouda,1,2027-01-05T17:00:00Z,2027-01-05T18:00:00Z,driver,cj1,,,
    j2,Gouda,2,2027-01-05T17:00:00Z,2027-01-05T18:00:00Z,driver,cj2,,,
    d,Gouda,1,2026-12-10T17:00:00Z,2026-12-10T17:30:00Z,driver,cd,,,
    """
  power = """
    n1,2026-11-10T17:00:00Z,5.500,,11.000
    n2,2026-11-10T17:00:00Z,5.500,,11.000
    j1,2027-01-05T17:00:00Z,5.500,,11.000
    j2,2027-01-05T17:00:00Z,5.500,,11.000
    d,2026-12-10T17:00:00Z,11.000,,
    """
  no_visits = `"smooth":0,"troubled":0,"failed":0,"with_unexplained":0,"causes":[],"connectors":[]}`
  gouda = `{"site":"Gouda","smooth":1,"troubled":2,"failed":0,"with_unexplained":0,`
    + `"at_best":{"letter":"e","score":66.66},"at_worst":{"letter":"e","score":66.66},`
    + `"causes":[],"connectors":[],"budgets":[`
    + `{"cause":{"responsibility":"site","description":"shared power (pole)"},"visits":2}]}`
  lines: List<Text> = [`{"site":"Breda",` + no_visits, gouda, `{"site":"Zwolle",` + no_visits]
  with_three_sites(attempts, power, () => {
    write_file(
      "net/budgets.csv",
      "budget,site,connectors,from,until,max_kw,party\npole,Gouda,,,,11.000,site\n",
    )
    expect run_command("net --budgets net/budgets.csv --from 2026-12-01T00:00:00+01:00 --json")
      == printed(lines.join("\n"))
  })
}

test "a period that covers the records changes nothing" with scenarios {
  period = "--from 2027-01-04T08:00:00+01:00 --until 2027-01-04T20:30:00+01:00"
  options = each("", "--visits", "--json", "--visits --json", "--criteria strict.json")
  with_example(() => {
    write_file("strict.json", `{"retry_window": 60}`)
    expect run_command("net {period} {options}")
      == CommandResult { stdout: run_command("net {options}").stdout }
  })
}

test "an empty period lists every site, and no visit" with scenarios {
  period = "--from 2026-12-03T09:00:00+01:00 --until 2026-12-03T08:00:00Z"
  with_three_months(() => {
    expect run_command("net {period} --visits") == CommandResult {}
    expect run_command("net {period}") == printed("""
      Site    Grade  Score      Smooth  Troubled  Failed  With unexplained
      Breda   -      no visits       0         0       0                 0
      Gouda   -      no visits       0         0       0                 0
      Zwolle  -      no visits       0         0       0                 0
      """)
  })
}

test "a time that can't be read exits with 2, and names its option" with scenarios {
  option = each("--from", "--until")
  written = each("2026-12-01", "2026-12-01T00:00:00", "2026-11-31T00:00:00Z")
  with_three_months(() => {
    refused = run_command("net {option} {written}")
    expect refused.exit_code == 2 and refused.stdout == "" and refused.stderr.contains(option)
  })
}

test "a period that ends before it begins exits with 2" with scenarios {
  period = each(
    "--from 2027-01-01T00:00:00+01:00 --until 2026-12-01T00:00:00+01:00",
    "--from 2026-12-01T00:00:00Z --until 2026-12-01T00:30:00+01:00",
    "--from 2026-12-01T00:00:00.000000002Z --until 2026-12-01T00:00:00.000000001Z",
  )
  with_three_months(() => {
    refused = run_command("net {period}")
    expect refused.exit_code == 2 and refused.stdout == ""
    expect refused.stderr.contains("--until is before --from")
  })
}

test "a bad record outside the period is still refused" with scenarios {
  attempts = """
    n1,Breda,9,2026-11-10T08:00:00Z,2026-11-10T08:30:00Z,driver,cn1,,,
    d1,Breda,1,2026-12-03T08:00:00Z,2026-12-03T08:30:00Z,driver,cd1,,,
    """
  power = """
    n1,2026-11-10T08:00:00Z,50.000,,
    d1,2026-12-03T08:00:00Z,50.000,,
    """
  with_three_sites(attempts, power, () => {
    expect run_command("net {december}") == CommandResult {
      exit_code: 1,
      stderr: "verdicts: attempts.csv: line 2: connector 9 of Breda isn't in connectors.csv\n",
    }
  })
}
