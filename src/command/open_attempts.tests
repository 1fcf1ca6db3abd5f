// An attempt that was left open ends when its connector is used again.
import server/scenarios { run_command }
import ../main { Records, printed, with_records }

test "an attempt that was left open doesn't swallow its driver's later tries" with scenarios {
  records = Records {
    connectors: """
      Gouda,1,ac,11.000
      Gouda,2,ac,11.000
      """,
    attempts: """
      open,Gouda,1,2027-01-04T08:00:00Z,2027-01-09T00:00:00Z,unknown,anna,,,
      b,Gouda,1,2027-01-04T12:00:00Z,2027-01-04T13:00:00Z,driver,bram,,,
      a1,Gouda,1,2027-01-05T08:00:00Z,2027-01-05T08:01:00Z,fault,anna,,,lock
      a2,Gouda,2,2027-01-06T08:00:00Z,2027-01-06T08:01:00Z,fault,anna,,,lock
      """,
    power: """
      open,2027-01-04T08:00:00Z,11.000,,
      open,2027-01-04T10:00:00Z,0.000,,
      b,2027-01-04T12:00:00Z,11.000,,
      """,
    error_codes: "lock,site,start,plug didn't lock",
  }

  with_records(records, () => {
    expect run_command("net --visits") == printed("""
      2027-01-04T08:00:00Z  Gouda  troubled (unexplained)
        open  connector 1  22.000 kWh  didn't end normally: no known cause [unexplained]
      2027-01-04T12:00:00Z  Gouda  smooth
        b  connector 1  11.000 kWh  ok
      2027-01-05T08:00:00Z  Gouda  failed (site)
        a1  connector 1  0.000 kWh  didn't start: plug didn't lock (lock) [site]
      2027-01-06T08:00:00Z  Gouda  failed (site)
        a2  connector 2  0.000 kWh  didn't start: plug didn't lock (lock) [site]
      """)
  })
}

test "an attempt that was left open loses its share, and other overlaps stay" with scenarios {
  records = Records {
    connectors: """
      Breda,1,ac,11.000
      Breda,2,ac,11.000
      Gouda,1,ac,11.000
      """,
    attempts: """
      open,Gouda,1,2027-01-04T08:00:00Z,2027-01-07T00:00:00Z,unknown,anna,,,
      weak,Gouda,1,2027-01-04T11:00:00Z,2027-01-04T12:00:00Z,driver,bram,,,
      fault,Breda,1,2027-01-04T08:01:00Z,2027-01-04T11:01:00Z,fault,cees,,,
      next,Breda,1,2027-01-04T09:00:00Z,2027-01-04T10:00:00Z,driver,daan,,,
      last,Breda,2,2027-01-04T08:02:00Z,2027-01-04T11:02:00Z,unknown,eva,,,
      """,
    power: """
      open,2027-01-04T08:00:00Z,11.000,,
      open,2027-01-04T13:00:00Z,7.000,,
      weak,2027-01-04T11:00:00Z,5.000,,11.000
      fault,2027-01-04T08:01:00Z,11.000,,
      next,2027-01-04T09:00:00Z,11.000,,
      last,2027-01-04T08:02:00Z,11.000,,
      """,
    budgets: "Peak,Gouda,,,,11.000,grid",
  }

  with_records(records, () => {
    expect run_command("net --budgets net/budgets.csv --visits") == printed("""
      2027-01-04T08:00:00Z  Gouda  troubled (unexplained)
        open  connector 1  33.000 kWh  didn't end normally: no known cause [unexplained]
      2027-01-04T08:01:00Z  Breda  troubled (unexplained)
        fault  connector 1  33.000 kWh  didn't end normally: no known cause [unexplained]
      2027-01-04T08:02:00Z  Breda  troubled (unexplained)
        last  connector 2  33.000 kWh  didn't end normally: no known cause [unexplained]
      2027-01-04T09:00:00Z  Breda  smooth
        next  connector 1  11.000 kWh  ok
      2027-01-04T11:00:00Z  Gouda  troubled (site)
        weak  connector 1  5.000 kWh  charged slowly: less power than the car asked for [site]
      """)
  })
}
