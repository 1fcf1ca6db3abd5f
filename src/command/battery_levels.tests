// A battery level picks the step of the model's curve, and holds while later readings have none.
import server/scenarios { run_command }
import ../main { Records, printed, with_records }

const id4_curve = """
  ID.4,dc,0,135
  ID.4,dc,60,70
  ID.4,dc,80,35
  """

test "a nearly full car isn't slow where its battery level is blank" with scenarios {
  records = Records {
    connectors: "Ede,1,dc,150",
    attempts: "a,Ede,1,2027-01-04T08:00:00Z,2027-01-04T08:20:00Z,driver,card-a,,ID.4,Hot",
    power: """
      a,2027-01-04T08:00:00Z,35,82,
      a,2027-01-04T08:05:00Z,35,,
      a,2027-01-04T08:10:00Z,35,,
      a,2027-01-04T08:15:00Z,35,93,
      """,
    error_codes: "Hot,site,speed|completion,charger overheated",
    vehicles: id4_curve,
  }

  with_records(records, () => {
    expect run_command("net --visits") == printed("""
      2027-01-04T08:00:00Z  Ede  smooth
        a  connector 1  11.666 kWh  ok; speed limited by the car
      """)
    expect run_command("net") == printed("""
      Site  Grade  Score   Smooth  Troubled  Failed  With unexplained
      Ede   A      100.00       1         0       0                 0
      """)
  })
}

test "a held level excuses no more than the curve allows at that level" with scenarios {
  records = Records {
    connectors: "Ede,1,dc,150",
    attempts: """
      edge,Ede,1,2027-01-04T08:00:00Z,2027-01-04T08:30:00Z,driver,card-edge,,ID.4,Hot
      under,Ede,1,2027-01-04T09:00:00Z,2027-01-04T09:30:00Z,driver,card-under,,ID.4,Hot
      low,Ede,1,2027-01-04T10:00:00Z,2027-01-04T10:30:00Z,driver,card-low,,ID.4,Hot
      """,
    power: """
      edge,2027-01-04T08:00:00Z,28,80,
      edge,2027-01-04T08:05:00Z,28,,
      under,2027-01-04T09:00:00Z,27.999,80,
      under,2027-01-04T09:05:00Z,27.999,,
      low,2027-01-04T10:00:00Z,35,30,
      low,2027-01-04T10:05:00Z,35,,
      """,
    error_codes: "Hot,site,speed|completion,charger overheated",
    vehicles: id4_curve,
  }

  with_records(records, () => {
    expect run_command("net --visits") == printed("""
      2027-01-04T08:00:00Z  Ede  smooth
        edge  connector 1  14.000 kWh  ok; speed limited by the car
      2027-01-04T09:00:00Z  Ede  troubled (site)
        under  connector 1  13.999 kWh  charged slowly: charger overheated (Hot) [site]
      2027-01-04T10:00:00Z  Ede  troubled (site)
        low  connector 1  17.500 kWh  charged slowly: charger overheated (Hot) [site]
      """)
  })
}

test "a level holds until the next one in time, even a lower one" with scenarios {
  records = Records {
    connectors: "Ede,1,dc,150",
    attempts: """
      shuffled,Ede,1,2027-01-04T08:00:00Z,2027-01-04T08:30:00Z,driver,card-shuffled,,ID.4,Hot
      falls,Ede,1,2027-01-04T09:00:00Z,2027-01-04T09:30:00Z,driver,card-falls,,ID.4,Hot
      """,
    power: """
      shuffled,2027-01-04T08:20:00Z,35,,
      shuffled,2027-01-04T08:00:00Z,70,65,
      shuffled,2027-01-04T08:10:00Z,35,81,
      shuffled,2027-01-04T08:05:00Z,70,,
      falls,2027-01-04T09:00:00Z,35,80,
      falls,2027-01-04T09:05:00Z,35,79,
      falls,2027-01-04T09:10:00Z,35,,
      """,
    error_codes: "Hot,site,speed|completion,charger overheated",
    vehicles: id4_curve,
  }

  with_records(records, () => {
    expect run_command("net --visits") == printed("""
      2027-01-04T08:00:00Z  Ede  smooth
        shuffled  connector 1  23.333 kWh  ok; speed limited by the car
      2027-01-04T09:00:00Z  Ede  troubled (site)
        falls  connector 1  17.500 kWh  charged slowly: charger overheated (Hot) [site]
      """)
  })
}

test "a level doesn't pass to the visit's next attempt" with scenarios {
  records = Records {
    connectors: "Ede,1,dc,150",
    attempts: """
      first,Ede,1,2027-01-04T08:00:00Z,2027-01-04T08:10:00Z,driver,anna,,ID.4,Hot
      second,Ede,1,2027-01-04T08:12:00Z,2027-01-04T08:32:00Z,driver,anna,,ID.4,
      """,
    power: """
      first,2027-01-04T08:00:00Z,35,82,
      first,2027-01-04T08:02:00Z,35,,
      second,2027-01-04T08:12:00Z,35,,
      second,2027-01-04T08:27:00Z,35,95,
      """,
    error_codes: "Hot,site,speed|completion,charger overheated",
    vehicles: id4_curve,
  }

  with_records(records, () => {
    expect run_command("net --visits") == printed("""
      2027-01-04T08:00:00Z  Ede  troubled (unexplained)
        first   connector 1   5.833 kWh  ok; speed limited by the car
        second  connector 1  11.666 kWh  charged slowly: no known cause [unexplained]
      """)
  })
}

test "a level holds through a blank, but a request doesn't" with scenarios {
  records = Records {
    connectors: "Ede,1,dc,150",
    attempts: """
      stale,Ede,1,2027-01-04T08:00:00Z,2027-01-04T08:30:00Z,driver,card-stale,,ID.4,
      asks,Ede,1,2027-01-04T09:00:00Z,2027-01-04T09:30:00Z,driver,card-asks,,ID.4,
      """,
    power: """
      stale,2027-01-04T08:00:00Z,20,30,20
      stale,2027-01-04T08:05:00Z,20,,
      asks,2027-01-04T09:00:00Z,35,82,100
      asks,2027-01-04T09:05:00Z,35,,100
      """,
    vehicles: id4_curve,
  }

  with_records(records, () => {
    expect run_command("net --visits") == printed("""
      2027-01-04T08:00:00Z  Ede  troubled (unexplained)
        stale  connector 1  10.000 kWh  charged slowly: no known cause [unexplained]
      2027-01-04T09:00:00Z  Ede  smooth
        asks  connector 1  17.500 kWh  ok; speed limited by the car
      """)
  })
}

test "the grid is blamed only for a restriction below the held level's limit" with scenarios {
  records = Records {
    connectors: "Ede,1,dc,150",
    attempts: """
      unfelt,Ede,1,2027-01-04T08:00:00Z,2027-01-04T08:30:00Z,driver,card-unfelt,,ID.4,Hot
      felt,Ede,1,2027-01-04T09:00:00Z,2027-01-04T09:30:00Z,driver,card-felt,,ID.4,Hot
      """,
    power: """
      unfelt,2027-01-04T08:00:00Z,35,82,
      unfelt,2027-01-04T08:05:00Z,35,,
      felt,2027-01-04T09:00:00Z,20,82,
      felt,2027-01-04T09:05:00Z,20,,
      """,
    error_codes: "Hot,site,speed|completion,charger overheated",
    vehicles: id4_curve,
    restrictions: """
      Ede,2027-01-04T08:10:00Z,2027-01-04T08:50:00Z,40
      Ede,2027-01-04T09:00:00Z,2027-01-04T10:00:00Z,20
      """,
  }

  with_records(records, () => {
    expect run_command("net --visits") == printed("""
      2027-01-04T08:00:00Z  Ede  smooth
        unfelt  connector 1  17.500 kWh  ok; speed limited by the car
      2027-01-04T09:00:00Z  Ede  troubled (grid)
        felt  connector 1  10.000 kWh  charged slowly: grid restriction [grid]
      """)
  })
}

test "a held level explains a charge that's too small" with scenarios {
  records = Records {
    connectors: "Ede,1,dc,150",
    attempts: "tiny,Ede,1,2027-01-04T08:00:00Z,2027-01-04T08:01:00Z,driver,card-tiny,,ID.4,Hot",
    power: """
      tiny,2027-01-04T08:00:00Z,29,99,
      tiny,2027-01-04T08:00:15Z,29,,
      """,
    error_codes: "Hot,site,speed|completion,charger overheated",
    vehicles: id4_curve,
  }

  fault = `{"connector":"1","problem":"too_little",`
    + `"cause":{"responsibility":"vehicle","description":"the car's own limit"}}`
  visit = `{"site":"Ede","began":"2027-01-04T08:00:00Z","verdict":"failed","main_fault":`
    + fault
    + `,"attempts":[{"id":"tiny","connector":"1","kwh":0.483,"car_limited":true,"faults":[`
    + fault
    + "]}]}"
  with_records(records, () => { expect run_command("net --visits --json") == printed(visit) })
}
