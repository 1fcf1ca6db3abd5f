// Answers that follow the rules but can mislead. README.md warns of each, among its limits.
import server/scenarios { run_command }
import ../main { Records, printed, with_records }

test "missing readings, a late outage, a full car, a meter's clock and an id's case all mislead"
    with scenarios {
  records = Records {
    connectors: """
      Gouda,1,ac,11.000
      Breda,1,ac,11.000
      Gouda,2,ac,11.000
      Gouda,3,ac,11.000
      Gouda,4,ac,11.000
      """,
    attempts: """
      unread,Gouda,1,2027-01-04T08:00:00Z,2027-01-04T16:00:00Z,vehicle,unread,,,
      stopped,Breda,1,2027-01-04T08:01:00Z,2027-01-04T18:00:00Z,fault,stopped,,,hot
      full,Gouda,2,2027-01-04T08:02:00Z,2027-01-04T18:02:00Z,driver,full,,,
      clocked,Gouda,3,2027-01-04T08:03:00Z,2027-01-04T09:15:00Z,driver,clocked,,,
      lower,Gouda,4,2027-01-04T08:04:00Z,2027-01-04T08:05:00Z,fault,04a1,,,lock
      upper,Gouda,4,2027-01-04T08:06:00Z,2027-01-04T08:07:00Z,fault,04A1,,,lock
      """,
    power: """
      stopped,2027-01-04T08:01:00Z,11.000,,
      stopped,2027-01-04T08:31:00Z,0.000,,
      full,2027-01-04T08:02:00Z,11.000,60,11.000
      full,2027-01-04T10:02:00Z,0.000,100,11.000
      clocked,2027-01-04T08:15:00Z,11.000,,
      """,
    error_codes: """
      lock,site,start,plug didn't lock
      hot,site,speed|completion,overheated
      """,
    restrictions: "Breda,2027-01-04T17:59:00Z,2027-01-04T19:00:00Z,0.000",
  }

  with_records(records, () => {
    expect run_command("net --visits") == printed("""
      2027-01-04T08:00:00Z  Gouda  failed (unexplained)
        unread  connector 1  0.000 kWh  didn't start: no known cause [unexplained]
      2027-01-04T08:01:00Z  Breda  failed (grid)
        stopped  connector 1  5.500 kWh  didn't end normally: grid restriction [grid]
      2027-01-04T08:02:00Z  Gouda  troubled (site)
        full  connector 2  22.000 kWh  charged slowly: less power than the car asked for [site]
      2027-01-04T08:03:00Z  Gouda  troubled (unexplained)
        clocked  connector 3  11.000 kWh  started late: no known cause [unexplained]
      2027-01-04T08:04:00Z  Gouda  failed (site)
        lower  connector 4  0.000 kWh  didn't start: plug didn't lock (lock) [site]
      2027-01-04T08:06:00Z  Gouda  failed (site)
        upper  connector 4  0.000 kWh  didn't start: plug didn't lock (lock) [site]
      """)
  })
}

test "a neighbour with a blank request takes a full share, which hides a weak charger"
    with scenarios {
  records = Records {
    connectors: """
      Gouda,1,ac,11.000
      Gouda,2,ac,11.000
      """,
    attempts: """
      blank,Gouda,1,2027-01-04T08:00:00Z,2027-01-04T09:00:00Z,driver,blank,,,
      weak,Gouda,2,2027-01-04T08:00:00Z,2027-01-04T09:00:00Z,driver,weak,,,
      asks,Gouda,1,2027-01-04T10:00:00Z,2027-01-04T11:00:00Z,driver,asks,,,
      weak2,Gouda,2,2027-01-04T10:00:00Z,2027-01-04T11:00:00Z,driver,weak2,,,
      """,
    power: """
      blank,2027-01-04T08:00:00Z,3.700,,
      weak,2027-01-04T08:00:00Z,5.500,,11.000
      asks,2027-01-04T10:00:00Z,3.700,,3.700
      weak2,2027-01-04T10:00:00Z,5.500,,11.000
      """,
    budgets: "Peak,Gouda,,,,11.000,grid",
  }

  with_records(records, () => {
    expect run_command("net --budgets net/budgets.csv --visits") == printed("""
      2027-01-04T08:00:00Z  Gouda  troubled (unexplained)
        blank  connector 1  3.700 kWh  charged slowly: no known cause [unexplained]
      2027-01-04T08:00:00Z  Gouda  troubled (grid)
        weak  connector 2  5.500 kWh  charged slowly: shared power (Peak) [grid]
      2027-01-04T10:00:00Z  Gouda  smooth
        asks  connector 1  3.700 kWh  ok; speed limited by the car
      2027-01-04T10:00:00Z  Gouda  troubled (site)
        weak2  connector 2  5.500 kWh  charged slowly: less power than the car asked for [site]
      """)
  })
}

test "the attempt that cuts an open one short can hide a lost visit, days later" with scenarios {
  records = Records {
    connectors: """
      Gouda,1,ac,11.000
      Gouda,2,ac,11.000
      """,
    attempts: """
      lost,Gouda,1,2027-01-04T08:00:00Z,2027-01-09T00:00:00Z,unknown,anna,,,lock
      stranger,Gouda,1,2027-01-07T08:00:00Z,2027-01-07T09:00:00Z,driver,,,,
      charged,Gouda,2,2027-01-04T09:00:00Z,2027-01-09T00:00:00Z,unknown,bram,,,
      again,Gouda,2,2027-01-07T09:00:00Z,2027-01-07T09:01:00Z,fault,bram,,,lock
      """,
    power: """
      stranger,2027-01-07T08:00:00Z,11.000,,
      charged,2027-01-04T09:00:00Z,11.000,,
      charged,2027-01-04T11:00:00Z,0.000,,
      """,
    error_codes: "lock,site,start,plug didn't lock",
  }

  with_records(records, () => {
    expect run_command("net --visits") == printed("""
      2027-01-04T08:00:00Z  Gouda  troubled (site)
        lost      connector 1   0.000 kWh  didn't start: plug didn't lock (lock) [site]
        stranger  connector 1  11.000 kWh  ok
      2027-01-04T09:00:00Z  Gouda  troubled (site)
        charged  connector 2  22.000 kWh  didn't end normally: no known cause [unexplained]
        again    connector 2   0.000 kWh  didn't start: plug didn't lock (lock) [site]
      """)
  })
}
