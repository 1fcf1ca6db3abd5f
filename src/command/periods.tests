// Reports on one period, with --from and --until.
import server/scenarios { CommandResult, run_command, write_file }
import ../main { Records, printed, with_example, with_records }

const december = "--from 2026-12-01T00:00:00+01:00 --until 2027-01-01T00:00:00+01:00"

const three_sites = """
  Breda,1,dc,50.000
  Breda,2,dc,50.000
  Gouda,1,ac,11.000
  Gouda,2,ac,11.000
  Zwolle,1,dc,50.000
  """

const three_months = Records {
  connectors: three_sites,
  attempts: """
    n1,Breda,1,2026-11-10T08:00:00Z,2026-11-10T08:01:00Z,fault,cn1,,,lock
    n2,Breda,1,2026-11-12T08:00:00Z,2026-11-12T08:01:00Z,fault,cn2,,,lock
    n3,Zwolle,1,2026-11-20T08:00:00Z,2026-11-20T08:30:00Z,driver,cn3,,,
    d1,Breda,1,2026-12-03T08:00:00Z,2026-12-03T08:30:00Z,driver,cd1,,,
    d2,Breda,2,2026-12-08T08:00:00Z,2026-12-08T08:01:00Z,fault,cd2,,,card
    d3,Gouda,1,2026-12-15T08:00:00Z,2026-12-15T08:01:00Z,fault,anna,,,lock
    d4,Gouda,2,2026-12-15T08:02:00Z,2026-12-15T08:32:00Z,driver,anna,,,
    d5,Gouda,1,2026-12-20T08:00:00Z,2026-12-20T08:30:00Z,driver,cd5,,,
    j1,Gouda,1,2027-01-02T08:00:00Z,2027-01-02T08:01:00Z,fault,cj1,,,lock
    """,
  power: """
    n3,2026-11-20T08:00:00Z,50.000,,
    d1,2026-12-03T08:00:00Z,50.000,,
    d4,2026-12-15T08:02:00Z,11.000,,
    d5,2026-12-20T08:00:00Z,11.000,,
    """,
  error_codes: """
    lock,site,start,plug didn't lock
    card,provider,start,card declined
    """,
}

test "a fault in November doesn't lower December's grade" with scenarios {
  with_records(three_months, () => {
    expect run_command("net {december}") == printed("""
      Site    Grade  Score      Smooth  Troubled  Failed  With unexplained
      Breda   A      100.00          1         0       1                 0
      Gouda   E      75.00           1         1       0                 0
      Zwolle  -      no visits       0         0       0                 0

      Breda: lost visits by cause
        1  card declined (card) [provider]

      Breda: lost visits that tried each connector
        1  connector 2: card declined (card)
      """)
    expect run_command("net --until 2026-12-01T00:00:00+01:00") == printed("""
      Site    Grade  Score      Smooth  Troubled  Failed  With unexplained
      Breda   E      0.00            0         0       2                 0
      Gouda   -      no visits       0         0       0                 0
      Zwolle  A      100.00          1         0       0                 0

      Breda: lost visits by cause
        2  plug didn't lock (lock) [site]

      Breda: lost visits that tried each connector
        2  connector 1: plug didn't lock (lock)
      """)
  })
}

test "a month runs from its first second to its last, at the offset given" with scenarios {
  records = Records {
    connectors: three_sites,
    attempts: """
      before,Breda,1,2026-11-30T22:59:59Z,2026-11-30T23:29:59Z,driver,cbefore,,,
      first,Zwolle,1,2026-11-30T23:00:00Z,2026-11-30T23:30:00Z,driver,cfirst,,,
      last,Breda,1,2026-12-31T22:59:59Z,2026-12-31T23:29:59Z,driver,clast,,,
      after,Zwolle,1,2026-12-31T23:00:00Z,2026-12-31T23:30:00Z,driver,cafter,,,
      """,
    power: """
      before,2026-11-30T22:59:59Z,50.000,,
      first,2026-11-30T23:00:00Z,50.000,,
      last,2026-12-31T22:59:59Z,50.000,,
      after,2026-12-31T23:00:00Z,50.000,,
      """,
  }

  with_records(records, () => {
    expect run_command("net {december} --visits") == printed("""
      2026-11-30T23:00:00Z  Zwolle  smooth
        first  connector 1  25.000 kWh  ok
      2026-12-31T22:59:59Z  Breda  smooth
        last  connector 1  25.000 kWh  ok
      """)
  })
}

test "a charge is judged whole, in the month in which it began" with scenarios {
  records = Records {
    connectors: three_sites,
    attempts: """
      early,Gouda,1,2026-11-30T21:00:00Z,2026-12-01T01:00:00Z,driver,cearly,,,
      late,Gouda,1,2026-12-31T21:00:00Z,2027-01-01T00:00:00Z,fault,clate,,,hot
      """,
    power: """
      early,2026-11-30T21:00:00Z,11.000,,
      late,2026-12-31T21:00:00Z,11.000,,
      """,
    error_codes: "hot,site,speed|completion,overheated",
  }

  fault = `{"connector":"1","problem":"interrupted",`
    + `"cause":{"responsibility":"site","description":"overheated (hot)"}}`
  visit = `{"site":"Gouda","began":"2026-12-31T21:00:00Z","verdict":"troubled","main_fault":`
    + fault
    + `,"attempts":[{"id":"late","connector":"1","kwh":33.000,"car_limited":false,"faults":[`
    + fault
    + "]}]}"
  with_records(records, () => {
    expect run_command("net {december} --visits --json") == printed(visit)
  })
}

test "a budget is listed with just the period's visits" with scenarios {
  records = Records {
    connectors: three_sites,
    attempts: """
      n1,Gouda,1,2026-11-10T17:00:00Z,2026-11-10T18:00:00Z,driver,cn1,,,
      n2,Gouda,2,2026-11-10T17:00:00Z,2026-11-10T18:00:00Z,driver,cn2,,,
      j1,Gouda,1,2027-01-05T17:00:00Z,2027-01-05T18:00:00Z,driver,cj1,,,
      j2,Gouda,2,2027-01-05T17:00:00Z,2027-01-05T18:00:00Z,driver,cj2,,,
      d,Gouda,1,2026-12-10T17:00:00Z,2026-12-10T17:30:00Z,driver,cd,,,
      """,
    power: """
      n1,2026-11-10T17:00:00Z,5.500,,11.000
      n2,2026-11-10T17:00:00Z,5.500,,11.000
      j1,2027-01-05T17:00:00Z,5.500,,11.000
      j2,2027-01-05T17:00:00Z,5.500,,11.000
      d,2026-12-10T17:00:00Z,11.000,,
      """,
    budgets: "pole,Gouda,,,,11.000,site",
  }

  no_visits = `"smooth":0,"troubled":0,"failed":0,"with_unexplained":0,"causes":[],"connectors":[]}`
  gouda = `{"site":"Gouda","smooth":1,"troubled":2,"failed":0,"with_unexplained":0,`
    + `"at_best":{"letter":"e","score":66.66},"at_worst":{"letter":"e","score":66.66},`
    + `"causes":[],"connectors":[],"budgets":[`
    + `{"cause":{"responsibility":"site","description":"shared power (pole)"},"visits":2}]}`
  lines: List<Text> = [`{"site":"Breda",` + no_visits, gouda, `{"site":"Zwolle",` + no_visits]
  with_records(records, () => {
    expect run_command("net --budgets net/budgets.csv --from 2026-12-01T00:00:00+01:00 --json")
      == printed(lines.join("\n"))
  })
}

test "a period that covers the records changes nothing" with scenarios {
  period = "--from 2027-01-04T08:00:00+01:00 --until 2027-01-04T20:30:00+01:00"
  options = each("", "--visits", "--json", "--visits --json", "--criteria strict.json")
  with_example(() => {
    write_file("strict.json", `{"retry_window": 60}`)
    expect run_command("net {period} {options}")
      == CommandResult { stdout: run_command("net {options}").stdout }
  })
}

test "an empty period lists every site, and no visit" with scenarios {
  period = "--from 2026-12-03T09:00:00+01:00 --until 2026-12-03T08:00:00Z"
  with_records(three_months, () => {
    expect run_command("net {period} --visits") == CommandResult {}
    expect run_command("net {period}") == printed("""
      Site    Grade  Score      Smooth  Troubled  Failed  With unexplained
      Breda   -      no visits       0         0       0                 0
      Gouda   -      no visits       0         0       0                 0
      Zwolle  -      no visits       0         0       0                 0
      """)
  })
}

test "a time that can't be read exits with 2, and names its option" with scenarios {
  option = each("--from", "--until")
  written = each("2026-12-01", "2026-12-01T00:00:00", "2026-11-31T00:00:00Z")
  with_records(three_months, () => {
    refused = run_command("net {option} {written}")
    expect refused.exit_code == 2 and refused.stdout == "" and refused.stderr.contains(option)
  })
}

test "a period that ends before it begins exits with 2" with scenarios {
  period = each(
    "--from 2027-01-01T00:00:00+01:00 --until 2026-12-01T00:00:00+01:00",
    "--from 2026-12-01T00:00:00Z --until 2026-12-01T00:30:00+01:00",
    "--from 2026-12-01T00:00:00.000000002Z --until 2026-12-01T00:00:00.000000001Z",
  )
  with_records(three_months, () => {
    refused = run_command("net {period}")
    expect refused.exit_code == 2 and refused.stdout == ""
    expect refused.stderr.contains("--until is before --from")
  })
}

test "a bad record outside the period is still refused" with scenarios {
  records = Records {
    connectors: three_sites,
    attempts: """
      n1,Breda,9,2026-11-10T08:00:00Z,2026-11-10T08:30:00Z,driver,cn1,,,
      d1,Breda,1,2026-12-03T08:00:00Z,2026-12-03T08:30:00Z,driver,cd1,,,
      """,
    power: """
      n1,2026-11-10T08:00:00Z,50.000,,
      d1,2026-12-03T08:00:00Z,50.000,,
      """,
  }

  with_records(records, () => {
    expect run_command("net {december}") == CommandResult {
      exit_code: 1,
      stderr: "verdicts: attempts.csv: line 2: connector 9 of Breda isn't in connectors.csv\n",
    }
  })
}
