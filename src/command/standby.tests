// A reading, a request or a curve's step below 0.05 kW counts as 0.
import server/scenarios { run_command }
import ../main { Records, printed, with_records }

test "a standby draw is no start, and doesn't turn parking into charging" with scenarios {
  records = Records {
    connectors: """
      Gouda,1,ac,11.000
      Gouda,2,ac,11.000
      Gouda,3,ac,11.000
      """,
    attempts: """
      declined,Gouda,1,2027-01-04T08:00:00Z,2027-01-04T08:05:00Z,driver,anna,,,card
      late,Gouda,2,2027-01-04T08:01:00Z,2027-01-04T16:01:00Z,driver,bram,,,
      parked,Gouda,3,2027-01-04T08:02:00Z,2027-01-04T18:02:00Z,driver,cees,,,
      """,
    power: """
      declined,2027-01-04T08:00:00Z,0.004,,11.000
      late,2027-01-04T08:01:00Z,0.004,,
      late,2027-01-04T09:31:00Z,11.000,,
      parked,2027-01-04T08:02:00Z,11.000,,
      parked,2027-01-04T09:02:00Z,0.004,,
      """,
    error_codes: "card,provider,start,card declined",
  }

  with_records(records, () => {
    expect run_command("net --visits") == printed("""
      2027-01-04T08:00:00Z  Gouda  failed (provider)
        declined  connector 1  0.000 kWh  didn't start: card declined (card) [provider]
      2027-01-04T08:01:00Z  Gouda  troubled (unexplained)
        late  connector 2  71.500 kWh  started late: no known cause [unexplained]
      2027-01-04T08:02:00Z  Gouda  smooth
        parked  connector 3  11.000 kWh  ok
      """)
  })
}

test "a standby draw takes no share, but exactly 0.05 kW is power" with scenarios {
  records = Records {
    connectors: """
      Breda,1,ac,11.000
      Gouda,1,ac,11.000
      Gouda,2,ac,11.000
      """,
    attempts: """
      under,Gouda,1,2027-01-04T08:00:00Z,2027-01-04T18:00:00Z,driver,anna,,,
      weak,Gouda,2,2027-01-04T10:00:00Z,2027-01-04T11:00:00Z,driver,bram,,,
      at,Breda,1,2027-01-04T08:01:00Z,2027-01-04T19:01:00Z,driver,cees,,,
      """,
    power: """
      under,2027-01-04T08:00:00Z,11.000,,
      under,2027-01-04T09:00:00Z,0.049,,
      weak,2027-01-04T10:00:00Z,5.000,,11.000
      at,2027-01-04T08:01:00Z,11.000,,
      at,2027-01-04T09:01:00Z,0.050,,
      """,
    budgets: "Peak,Gouda,,,,11.000,grid",
  }

  with_records(records, () => {
    expect run_command("net --budgets net/budgets.csv --visits") == printed("""
      2027-01-04T08:00:00Z  Gouda  smooth
        under  connector 1  11.000 kWh  ok
      2027-01-04T08:01:00Z  Breda  troubled (unexplained)
        at  connector 1  11.500 kWh  charged slowly: no known cause [unexplained]
      2027-01-04T10:00:00Z  Gouda  troubled (site)
        weak  connector 2  5.000 kWh  charged slowly: less power than the car asked for [site]
      """)
  })
}

test "a car that gets the trickle it asks for costs the site nothing" with scenarios {
  records = Records {
    connectors: "Gouda,1,ac,11.000",
    attempts: "anna,Gouda,1,2027-01-04T08:00:00Z,2027-01-04T21:10:00Z,driver,anna,,,",
    power: """
      anna,2027-01-04T08:00:00Z,11.000,,11.000
      anna,2027-01-04T08:10:00Z,0.040,,0.040
      """,
  }

  with_records(records, () => {
    expect run_command("net") == printed("""
      Site   Grade  Score   Smooth  Troubled  Failed  With unexplained
      Gouda  A      100.00       1         0       0                 0
      """)
  })
}

test "a request below 0.05 kW counts as 0, but one of exactly 0.05 kW doesn't" with scenarios {
  records = Records {
    connectors: """
      Gouda,1,ac,11.000
      Gouda,2,ac,11.000
      Gouda,3,ac,11.000
      Gouda,4,ac,11.000
      """,
    attempts: """
      under,Gouda,1,2027-01-04T08:00:00Z,2027-01-04T21:10:00Z,driver,under,,,
      at,Gouda,2,2027-01-04T08:01:00Z,2027-01-04T21:11:00Z,driver,at,,,
      short,Gouda,3,2027-01-04T08:02:00Z,2027-01-04T21:12:00Z,driver,short,,,
      stalled,Gouda,4,2027-01-04T08:03:00Z,2027-01-04T21:13:00Z,driver,stalled,,,
      """,
    power: """
      under,2027-01-04T08:00:00Z,11.000,,11.000
      under,2027-01-04T08:10:00Z,0.049,,0.049
      at,2027-01-04T08:01:00Z,11.000,,11.000
      at,2027-01-04T08:11:00Z,0.050,,0.050
      short,2027-01-04T08:02:00Z,11.000,,11.000
      short,2027-01-04T08:12:00Z,0.040,,0.050
      stalled,2027-01-04T08:03:00Z,11.000,,11.000
      stalled,2027-01-04T08:13:00Z,0.040,,11.000
      """,
  }

  with_records(records, () => {
    expect run_command("net --visits") == printed("""
      2027-01-04T08:00:00Z  Gouda  smooth
        under  connector 1  1.833 kWh  ok
      2027-01-04T08:01:00Z  Gouda  smooth
        at  connector 2  2.483 kWh  ok; speed limited by the car
      2027-01-04T08:02:00Z  Gouda  troubled (site)
        short  connector 3  1.833 kWh  charged slowly: less power than the car asked for [site]
      2027-01-04T08:03:00Z  Gouda  troubled (site)
        stalled  connector 4  1.833 kWh  charged slowly: less power than the car asked for [site]
      """)
  })
}

test "a car whose curve drops to a trickle isn't slow" with scenarios {
  records = Records {
    connectors: "Gouda,1,ac,11.000",
    attempts: "full,Gouda,1,2027-01-04T08:00:00Z,2027-01-04T21:10:00Z,driver,full,,Zoe,hot",
    power: """
      full,2027-01-04T08:00:00Z,11.000,97,11.000
      full,2027-01-04T08:10:00Z,0.040,100,11.000
      """,
    error_codes: "hot,site,speed|completion,overheated",
    vehicles: """
      Zoe,ac,0,11.000
      Zoe,ac,100,0.040
      """,
  }

  with_records(records, () => {
    expect run_command("net --visits") == printed("""
      2027-01-04T08:00:00Z  Gouda  smooth
        full  connector 1  1.833 kWh  ok; speed limited by the car
      """)
  })
}

test "a car that asks for a trickle until its timer starts isn't late" with scenarios {
  records = Records {
    connectors: """
      Gouda,1,ac,11.000
      Gouda,2,ac,11.000
      """,
    attempts: """
      timer,Gouda,1,2027-01-04T08:00:00Z,2027-01-04T11:00:00Z,driver,timer,,,lock
      kept,Gouda,2,2027-01-04T08:01:00Z,2027-01-04T11:01:00Z,driver,kept,,,lock
      """,
    power: """
      timer,2027-01-04T08:00:00Z,0.040,,0.040
      timer,2027-01-04T10:00:00Z,11.000,,11.000
      kept,2027-01-04T08:01:00Z,0.040,,0.050
      kept,2027-01-04T10:01:00Z,11.000,,11.000
      """,
    error_codes: "lock,site,start,plug didn't lock",
  }

  with_records(records, () => {
    expect run_command("net --visits") == printed("""
      2027-01-04T08:00:00Z  Gouda  smooth
        timer  connector 1  11.000 kWh  ok
      2027-01-04T08:01:00Z  Gouda  troubled (site)
        kept  connector 2  11.000 kWh  started late: plug didn't lock (lock) [site]
      """)
  })
}

test "a small charge that ends in a trickle is the car's, and a trickle alone is no start"
    with scenarios {
  records = Records {
    connectors: """
      Gouda,1,ac,11.000
      Gouda,2,ac,11.000
      """,
    attempts: """
      sated,Gouda,1,2027-01-04T08:00:00Z,2027-01-04T16:01:00Z,driver,sated,,,
      never,Gouda,2,2027-01-04T08:01:00Z,2027-01-04T16:01:00Z,driver,never,,,
      """,
    power: """
      sated,2027-01-04T08:00:00Z,11.000,,11.000
      sated,2027-01-04T08:01:00Z,0.040,,0.040
      never,2027-01-04T08:01:00Z,0.040,,0.040
      """,
  }

  with_records(records, () => {
    expect run_command("net --visits") == printed("""
      2027-01-04T08:00:00Z  Gouda  failed (vehicle)
        sated  connector 1  0.183 kWh  delivered too little: the car's own limit [vehicle]
      2027-01-04T08:01:00Z  Gouda  failed (unexplained)
        never  connector 2  0.000 kWh  didn't start: no known cause [unexplained]
      """)
  })
}

test "a request for a trickle takes no share, and a restriction to one isn't an outage"
    with scenarios {
  records = Records {
    connectors: """
      Gouda,1,ac,11.000
      Gouda,2,ac,11.000
      """,
    attempts: """
      parked,Gouda,1,2027-01-04T08:00:00Z,2027-01-04T12:00:00Z,driver,parked,,,
      weak,Gouda,2,2027-01-04T10:00:00Z,2027-01-04T11:00:00Z,driver,weak,,,
      dud,Gouda,2,2027-01-04T14:00:00Z,2027-01-04T14:01:00Z,fault,dud,,,lock
      """,
    power: """
      parked,2027-01-04T08:00:00Z,11.000,,11.000
      parked,2027-01-04T09:00:00Z,0.040,,0.040
      weak,2027-01-04T10:00:00Z,8.790,,11.000
      """,
    error_codes: "lock,site,start,plug didn't lock",
    restrictions: "Gouda,2027-01-04T13:00:00Z,2027-01-04T15:00:00Z,0.040",
    budgets: "Peak,Gouda,,,,11.000,grid",
  }

  with_records(records, () => {
    expect run_command("net --budgets net/budgets.csv --visits") == printed("""
      2027-01-04T08:00:00Z  Gouda  smooth
        parked  connector 1  11.000 kWh  ok
      2027-01-04T10:00:00Z  Gouda  troubled (site)
        weak  connector 2  8.790 kWh  charged slowly: less power than the car asked for [site]
      2027-01-04T14:00:00Z  Gouda  failed (site)
        dud  connector 2  0.000 kWh  didn't start: plug didn't lock (lock) [site]
      """)
  })
}
