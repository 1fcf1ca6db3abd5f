// Supplies that connectors share: the budget that's blamed, and how it's reported.
import server/scenarios { CommandResult, run_command }
import ../main { Records, printed, with_records }

const delft = """
  Delft,1,ac,11.000
  Delft,2,ac,11.000
  Delft,3,ac,11.000
  Delft,4,ac,11.000
  """

test "a weak charger stands out among cars that share a pole" with scenarios {
  records = Records {
    connectors: delft,
    attempts: """
      anna,Delft,1,2027-01-04T08:00:00Z,2027-01-04T11:00:00Z,driver,NL-anna,,,
      bram,Delft,2,2027-01-04T08:30:00Z,2027-01-04T10:30:00Z,driver,NL-bram,,,
      cees,Delft,3,2027-01-04T12:00:00Z,2027-01-04T14:00:00Z,driver,NL-cees,,,
      daan,Delft,4,2027-01-04T12:00:00Z,2027-01-04T14:00:00Z,driver,NL-daan,,,
      """,
    power: """
      anna,2027-01-04T08:00:00Z,11.000,,11.000
      anna,2027-01-04T08:30:00Z,5.500,,11.000
      anna,2027-01-04T10:30:00Z,11.000,,11.000
      bram,2027-01-04T08:30:00Z,5.500,,
      cees,2027-01-04T12:00:00Z,5.500,,11.000
      daan,2027-01-04T12:00:00Z,2.000,,11.000
      """,
    budgets: """
      Pole A,Delft,1|2,,,11.000,site
      Pole B,Delft,3|4,,,11.000,site
      """,
  }

  with_records(records, () => {
    expect run_command("net --budgets net/budgets.csv --visits") == printed("""
      2027-01-04T08:00:00Z  Delft  troubled (site)
        anna  connector 1  22.000 kWh  charged slowly: shared power (Pole A) [site]
      2027-01-04T08:30:00Z  Delft  troubled (site)
        bram  connector 2  11.000 kWh  charged slowly: shared power (Pole A) [site]
      2027-01-04T12:00:00Z  Delft  troubled (site)
        cees  connector 3  11.000 kWh  charged slowly: shared power (Pole B) [site]
      2027-01-04T12:00:00Z  Delft  troubled (site)
        daan  connector 4  4.000 kWh  charged slowly: less power than the car asked for [site]
      """)
  })
}

test "a slow car leaves more for the others, and a parked one has no share" with scenarios {
  records = Records {
    connectors: delft,
    attempts: """
      parked,Delft,4,2027-01-04T06:00:00Z,2027-01-04T10:00:00Z,driver,NL-parked,,,
      leaf,Delft,1,2027-01-04T08:00:00Z,2027-01-04T09:00:00Z,driver,NL-leaf,,Leaf,
      edge,Delft,2,2027-01-04T08:00:00Z,2027-01-04T09:00:00Z,driver,NL-edge,,,
      under,Delft,3,2027-01-04T08:00:00Z,2027-01-04T09:00:00Z,driver,NL-under,,,
      """,
    power: """
      parked,2027-01-04T06:00:00Z,11.000,,11.000
      parked,2027-01-04T07:00:00Z,0.000,,0.000
      leaf,2027-01-04T08:00:00Z,3.700,,
      edge,2027-01-04T08:00:00Z,7.320,,11.000
      under,2027-01-04T08:00:00Z,7.319,,11.000
      """,
    vehicles: "Leaf,ac,0,3.700",
    budgets: "Connection,Delft,,,,22.000,grid",
  }

  with_records(records, () => {
    expect run_command("net --budgets net/budgets.csv --visits") == printed("""
      2027-01-04T06:00:00Z  Delft  smooth
        parked  connector 4  11.000 kWh  ok
      2027-01-04T08:00:00Z  Delft  troubled (grid)
        edge  connector 2  7.320 kWh  charged slowly: shared power (Connection) [grid]
      2027-01-04T08:00:00Z  Delft  smooth
        leaf  connector 1  3.700 kWh  ok; speed limited by the car
      2027-01-04T08:00:00Z  Delft  troubled (site)
        under  connector 3  7.319 kWh  charged slowly: less power than the car asked for [site]
      """)
  })
}

test "shared power comes after restrictions and before codes, and explains only speed"
    with scenarios {
  records = Records {
    connectors: delft,
    attempts: """
      a1,Delft,1,2027-01-04T08:00:00Z,2027-01-04T09:00:00Z,driver,NL-a1,,,
      a2,Delft,2,2027-01-04T08:00:00Z,2027-01-04T09:00:00Z,driver,NL-a2,,,
      b1,Delft,1,2027-01-04T10:00:00Z,2027-01-04T11:00:00Z,driver,NL-b1,,,Derated
      b2,Delft,2,2027-01-04T10:00:00Z,2027-01-04T11:00:00Z,fault,NL-b2,,,
      c1,Delft,1,2027-01-04T12:00:00Z,2027-01-04T13:00:00Z,driver,NL-c1,,,
      c2,Delft,2,2027-01-04T12:00:00Z,2027-01-04T13:00:00Z,driver,NL-c2,,,
      """,
    power: """
      a1,2027-01-04T08:00:00Z,5.000,,11.000
      a2,2027-01-04T08:00:00Z,5.000,,11.000
      b1,2027-01-04T10:00:00Z,5.000,,11.000
      b2,2027-01-04T10:00:00Z,5.000,,11.000
      c1,2027-01-04T12:00:00Z,5.000,,11.000
      c2,2027-01-04T12:00:00Z,0.000,,11.000
      """,
    error_codes: "Derated,site,speed,power module out",
    restrictions: "Delft,2027-01-04T08:00:00Z,2027-01-04T09:00:00Z,6.000",
    budgets: "Pole A,Delft,1|2,,,10.000,site",
  }

  with_records(records, () => {
    expect run_command("net --budgets net/budgets.csv --visits") == printed("""
      2027-01-04T08:00:00Z  Delft  troubled (grid)
        a1  connector 1  5.000 kWh  charged slowly: grid restriction [grid]
      2027-01-04T08:00:00Z  Delft  troubled (grid)
        a2  connector 2  5.000 kWh  charged slowly: grid restriction [grid]
      2027-01-04T10:00:00Z  Delft  troubled (site)
        b1  connector 1  5.000 kWh  charged slowly: shared power (Pole A) [site]
      2027-01-04T10:00:00Z  Delft  failed (unexplained)
        b2  connector 2  5.000 kWh  charged slowly: shared power (Pole A) [site]; didn't end normally: no known cause [unexplained]
      2027-01-04T12:00:00Z  Delft  troubled (site)
        c1  connector 1  5.000 kWh  charged slowly: shared power (Pole A) [site]
      2027-01-04T12:00:00Z  Delft  failed (unexplained)
        c2  connector 2  0.000 kWh  didn't start: no known cause [unexplained]
      """)
  })
}

test "a share that the car charged straight through, or that has ended, explains nothing"
    with scenarios {
  records = Records {
    connectors: delft,
    attempts: """
      anna,Delft,1,2027-01-04T08:00:00Z,2027-01-04T11:00:00Z,driver,NL-anna,,,
      bram,Delft,2,2027-01-04T08:00:00Z,2027-01-04T10:00:00Z,driver,NL-bram,,,
      cees,Delft,3,2027-01-04T12:00:00Z,2027-01-04T13:00:00Z,driver,NL-cees,,,
      daan,Delft,4,2027-01-04T12:00:00Z,2027-01-04T13:00:00Z,driver,NL-daan,,,
      """,
    power: """
      anna,2027-01-04T08:00:00Z,11.000,,11.000
      anna,2027-01-04T10:00:00Z,2.000,,11.000
      bram,2027-01-04T08:00:00Z,11.000,,11.000
      cees,2027-01-04T12:00:00Z,5.500,,11.000
      daan,2027-01-04T12:00:00Z,5.500,,
      """,
    budgets: "Morning,Delft,,,2027-01-04T12:00:00Z,11.000,grid",
  }

  with_records(records, () => {
    expect run_command("net --budgets net/budgets.csv --visits") == printed("""
      2027-01-04T08:00:00Z  Delft  smooth
        bram  connector 2  22.000 kWh  ok
      2027-01-04T08:00:00Z  Delft  troubled (site)
        anna  connector 1  24.000 kWh  charged slowly: less power than the car asked for [site]
      2027-01-04T12:00:00Z  Delft  troubled (site)
        cees  connector 3  5.500 kWh  charged slowly: less power than the car asked for [site]
      2027-01-04T12:00:00Z  Delft  troubled (unexplained)
        daan  connector 4  5.500 kWh  charged slowly: no known cause [unexplained]
      """)
  })
}

test "the budget that cost the most energy is blamed, though another held for longer"
    with scenarios {
  records = Records {
    connectors: "Gouda,1,ac,11.000",
    attempts: "a,Gouda,1,2027-01-04T08:00:00Z,2027-01-04T16:01:00Z,driver,anna,,,",
    power: """
      a,2027-01-04T08:00:00Z,2.000,,11.000
      a,2027-01-04T12:00:00Z,10.900,,11.000
      """,
    budgets: """
      Pole,Gouda,,2027-01-04T08:00:00Z,2027-01-04T12:00:00Z,2.000,site
      Peak,Gouda,,2027-01-04T12:00:00Z,,10.900,grid
      """,
  }

  with_records(records, () => {
    expect run_command("net --budgets net/budgets.csv") == printed("""
      Site   Grade  Score  Smooth  Troubled  Failed  With unexplained
      Gouda  E      50.00       0         1       0                 0

      Gouda: visits held back by each budget
        1  shared power (Pole) [site]
      """)
  })
}

test "a budget's cost goes by the car's request and the restrictions, and may tie" with scenarios {
  records = Records {
    connectors: "Gouda,1,ac,11.000",
    attempts: """
      tie,Gouda,1,2027-01-04T08:00:00Z,2027-01-04T11:00:00Z,driver,anna,,,
      request,Gouda,1,2027-01-05T08:00:00Z,2027-01-05T11:00:00Z,driver,bram,,,
      restricted,Gouda,1,2027-01-06T08:00:00Z,2027-01-06T11:00:00Z,driver,cees,,,
      """,
    power: """
      tie,2027-01-04T08:00:00Z,7.000,,11.000
      tie,2027-01-04T10:00:00Z,3.000,,11.000
      request,2027-01-05T08:00:00Z,5.000,,11.000
      request,2027-01-05T09:00:00Z,2.000,,4.000
      restricted,2027-01-06T08:00:00Z,5.000,,11.000
      restricted,2027-01-06T09:00:00Z,2.000,,11.000
      """,
    restrictions: "Gouda,2027-01-06T09:00:00Z,2027-01-06T11:00:00Z,4.000",
    budgets: """
      Pole,Gouda,,2027-01-04T08:00:00Z,2027-01-04T10:00:00Z,7.000,site
      Peak,Gouda,,2027-01-04T10:00:00Z,2027-01-04T11:00:00Z,3.000,grid
      Pole,Gouda,,2027-01-05T08:00:00Z,2027-01-05T09:00:00Z,5.000,site
      Peak,Gouda,,2027-01-05T09:00:00Z,2027-01-05T11:00:00Z,2.000,grid
      Pole,Gouda,,2027-01-06T08:00:00Z,2027-01-06T09:00:00Z,5.000,site
      Peak,Gouda,,2027-01-06T09:00:00Z,2027-01-06T11:00:00Z,2.000,grid
      """,
  }

  with_records(records, () => {
    expect run_command("net --budgets net/budgets.csv --visits") == printed("""
      2027-01-04T08:00:00Z  Gouda  troubled (grid)
        tie  connector 1  17.000 kWh  charged slowly: shared power (Peak) [grid]
      2027-01-05T08:00:00Z  Gouda  troubled (site)
        request  connector 1  9.000 kWh  charged slowly: shared power (Pole) [site]
      2027-01-06T08:00:00Z  Gouda  troubled (site)
        restricted  connector 1  9.000 kWh  charged slowly: shared power (Pole) [site]
      """)
  })
}

test "a site's last section has the visits that each budget held back" with scenarios {
  records = Records {
    connectors: "{delft}\nGouda,1,ac,11.000",
    attempts: """
      anna,Delft,1,2027-01-04T08:00:00Z,2027-01-04T10:00:00Z,driver,NL-anna,,,
      bram,Delft,2,2027-01-04T08:00:00Z,2027-01-04T10:00:00Z,driver,NL-bram,,,
      cees,Delft,3,2027-01-04T08:00:00Z,2027-01-04T10:00:00Z,driver,NL-cees,,,
      daan,Delft,1,2027-01-04T17:00:00Z,2027-01-04T19:00:00Z,driver,NL-daan,,,
      eva,Delft,2,2027-01-04T17:00:00Z,2027-01-04T19:00:00Z,driver,NL-eva,,,
      femke,Delft,3,2027-01-04T17:00:00Z,2027-01-04T19:00:00Z,driver,NL-femke,,,
      gijs,Delft,4,2027-01-04T18:00:00Z,2027-01-04T18:05:00Z,driver,NL-gijs,,,
      hanna,Gouda,1,2027-01-04T08:00:00Z,2027-01-04T09:00:00Z,driver,NL-hanna,,,
      """,
    power: """
      anna,2027-01-04T08:00:00Z,5.500,,11.000
      bram,2027-01-04T08:00:00Z,5.500,,11.000
      cees,2027-01-04T08:00:00Z,11.000,,11.000
      daan,2027-01-04T17:00:00Z,4.000,,11.000
      eva,2027-01-04T17:00:00Z,4.000,,11.000
      femke,2027-01-04T17:00:00Z,4.000,,11.000
      gijs,2027-01-04T18:00:00Z,3.000,,11.000
      hanna,2027-01-04T08:00:00Z,11.000,,11.000
      """,
    budgets: """
      Pole A,Delft,1|2,,,11.000,site
      Connection,Delft,,,,25.000,grid
      Connection,Delft,,2027-01-04T16:00:00Z,2027-01-04T21:00:00Z,12.000,grid
      Connection,Gouda,,,,25.000,site
      """,
  }

  with_records(records, () => {
    expect run_command("net --budgets net/budgets.csv") == printed("""
      Site   Grade  Score   Smooth  Troubled  Failed  With unexplained
      Delft  D      85.71        1         5       1                 0
      Gouda  A      100.00       1         0       0                 0

      Delft: lost visits by cause
        1  shared power (Connection) [grid]

      Delft: lost visits that tried each connector
        1  connector 4: shared power (Connection)

      Delft: visits held back by each budget
        4  shared power (Connection) [grid]
        2  shared power (Pole A) [site]
      """)
  })
}

test "in JSON the budgets are a site's last key, even if it lost no visit" with scenarios {
  records = Records {
    connectors: delft,
    attempts: """
      anna,Delft,1,2027-01-04T08:00:00Z,2027-01-04T11:00:00Z,driver,NL-anna,,,
      bram,Delft,2,2027-01-04T08:00:00Z,2027-01-04T11:00:00Z,driver,NL-bram,,,
      cees,Delft,1,2027-01-04T17:00:00Z,2027-01-04T18:00:00Z,driver,NL-cees,,,
      daan,Delft,2,2027-01-04T17:00:00Z,2027-01-04T18:00:00Z,driver,NL-daan,,,
      eva,Delft,3,2027-01-04T20:00:00Z,2027-01-04T21:00:00Z,driver,NL-eva,,,
      """,
    power: """
      anna,2027-01-04T08:00:00Z,5.500,,11.000
      anna,2027-01-04T10:00:00Z,4.000,,11.000
      bram,2027-01-04T08:00:00Z,5.500,,11.000
      bram,2027-01-04T10:00:00Z,4.000,,11.000
      cees,2027-01-04T17:00:00Z,5.500,,11.000
      daan,2027-01-04T17:00:00Z,5.500,,11.000
      eva,2027-01-04T20:00:00Z,11.000,,11.000
      """,
    budgets: """
      A pole,Delft,1|2,,,11.000,site
      Morning,Delft,,2027-01-04T10:00:00Z,2027-01-04T11:00:00Z,8.000,grid
      Peak,Delft,,2027-01-04T17:00:00Z,2027-01-04T18:00:00Z,11.000,grid
      Evening,Delft,,2027-01-04T17:00:00Z,2027-01-04T19:00:00Z,11.000,grid
      """,
  }

  with_records(records, () => {
    expected: List<Text> = [
      `{"site":"Delft","smooth":1,"troubled":4,"failed":0,"with_unexplained":0,`,
      `"at_best":{"letter":"d","score":80.00},"at_worst":{"letter":"d","score":80.00},`,
      `"causes":[],"connectors":[],"budgets":[`,
      `{"cause":{"responsibility":"site","description":"shared power (A pole)"},"visits":2},`,
      `{"cause":{"responsibility":"grid","description":"shared power (Evening)"},"visits":2}]}`,
    ]
    expect run_command("net --budgets net/budgets.csv --json") == printed(expected.join(""))
    expect run_command("net --budgets net/budgets.csv") == printed("""
      Site   Grade  Score  Smooth  Troubled  Failed  With unexplained
      Delft  D      80.00       1         4       0                 0

      Delft: visits held back by each budget
        2  shared power (A pole) [site]
        2  shared power (Evening) [grid]
      """)
  })
}

test "bad budgets exit with 1 and name the line, and a missing file with 2" with scenarios {
  unknown_connector = """
    Pole A,Delft,1|2,,,11.000,site
    Pole B,Delft,3|5,,,11.000,site
    """
  two_parties = """
    Connection,Delft,,,,25.000,site
    Pole A,Delft,1|2,,,11.000,site
    Connection,Delft,,2027-01-04T16:00:00Z,2027-01-04T21:00:00Z,12.000,grid
    """
  (budgets, message) = each(
    (unknown_connector, "line 3: connector 5 of Delft isn't in connectors.csv"),
    (two_parties, "line 4: budget Connection of Delft has two parties"),
  )
  records = Records {
    connectors: delft,
    attempts: "anna,Delft,1,2027-01-04T08:00:00Z,2027-01-04T09:00:00Z,driver,NL-anna,,,",
    power: "anna,2027-01-04T08:00:00Z,11.000,,11.000",
    budgets,
  }

  with_records(records, () => {
    expect run_command("net --budgets net/budgets.csv")
      == CommandResult { exit_code: 1, stderr: "verdicts: the budgets: {message}\n" }
    expect run_command("net --budgets x.csv")
      == CommandResult { exit_code: 2, stderr: "verdicts: \"x.csv\": no such file or folder\n" }

    // Without the option, a budgets.csv in the folder isn't read.
    expect run_command("net").exit_code == 0
  })
}
