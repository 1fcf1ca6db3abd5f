// Whether a visit is lost, whose fault that is, and the grade that it leaves.
import server/scenarios { run_command, write_file }
import ../main { Records, printed, with_records }

test "an outage explains a failed start, a late one or a broken-off charge, to the second"
    with scenarios {
  records = Records {
    connectors: """
      Gouda,1,ac,11.000
      Gouda,2,ac,11.000
      Gouda,3,ac,11.000
      Gouda,4,ac,11.000
      Gouda,5,ac,11.000
      """,
    attempts: """
      dark,Gouda,1,2027-01-04T08:10:00Z,2027-01-04T08:11:00Z,fault,dark,,,lock
      almost,Gouda,2,2027-01-04T07:59:59Z,2027-01-04T08:01:00Z,fault,almost,,,lock
      waited,Gouda,3,2027-01-04T08:50:00Z,2027-01-04T10:01:00Z,driver,waited,,,
      longer,Gouda,4,2027-01-04T08:51:00Z,2027-01-04T10:01:01Z,driver,longer,,,
      cut,Gouda,5,2027-01-04T07:00:00Z,2027-01-04T08:00:00Z,fault,cut,,,hot
      """,
    power: """
      waited,2027-01-04T09:01:00Z,11.000,,
      longer,2027-01-04T09:01:01Z,11.000,,
      cut,2027-01-04T07:00:00Z,11.000,,
      """,
    error_codes: """
      lock,site,start,plug didn't lock
      hot,site,speed|completion,overheated
      """,
    restrictions: "Gouda,2027-01-04T08:00:00Z,2027-01-04T09:00:00Z,0.000",
  }

  with_records(records, () => {
    expect run_command("net --visits") == printed("""
      2027-01-04T07:00:00Z  Gouda  failed (grid)
        cut  connector 5  11.000 kWh  didn't end normally: grid restriction [grid]
      2027-01-04T07:59:59Z  Gouda  failed (site)
        almost  connector 2  0.000 kWh  didn't start: plug didn't lock (lock) [site]
      2027-01-04T08:10:00Z  Gouda  failed (grid)
        dark  connector 1  0.000 kWh  didn't start: grid restriction [grid]
      2027-01-04T08:50:00Z  Gouda  troubled (grid)
        waited  connector 3  11.000 kWh  started late: grid restriction [grid]
      2027-01-04T08:51:00Z  Gouda  troubled (unexplained)
        longer  connector 4  11.000 kWh  started late: no known cause [unexplained]
      """)
  })
}

test "broken-off charges that add up to exactly enough aren't a lost visit" with scenarios {
  records = Records {
    connectors: """
      Gouda,1,ac,11.000
      Gouda,2,ac,11.000
      """,
    attempts: """
      a1,Gouda,1,2027-01-04T08:00:00Z,2027-01-04T09:00:00Z,fault,anna,,,hot
      a2,Gouda,1,2027-01-04T09:05:00Z,2027-01-04T10:05:00Z,fault,anna,,,bms
      b1,Gouda,2,2027-01-04T08:01:00Z,2027-01-04T09:01:00Z,fault,bram,,,zz|E7|zz
      b2,Gouda,2,2027-01-04T09:06:00Z,2027-01-04T10:06:00Z,fault,bram,,,lock|bms|hot
      """,
    power: """
      a1,2027-01-04T08:00:00Z,10.000,,
      a2,2027-01-04T09:05:00Z,10.000,,
      b1,2027-01-04T08:01:00Z,10.000,,
      b2,2027-01-04T09:06:00Z,9.999,,
      """,
    error_codes: """
      lock,site,start,plug didn't lock
      hot,site,speed|completion,overheated
      bms,vehicle,completion,battery fault
      """,
  }

  with_records(records, () => {
    expect run_command("net --visits") == printed("""
      2027-01-04T08:00:00Z  Gouda  troubled (site)
        a1  connector 1  10.000 kWh  didn't end normally: overheated (hot) [site]
        a2  connector 1  10.000 kWh  didn't end normally: battery fault (bms) [vehicle]
      2027-01-04T08:01:00Z  Gouda  failed (unexplained)
        b1  connector 2  10.000 kWh  didn't end normally: no known cause (logged E7, zz) [unexplained]
        b2  connector 2   9.999 kWh  didn't end normally: battery fault (bms) [vehicle]
      """)
  })
}

test "the operator's weight and floors give the grades at best and at worst" with scenarios {
  records = Records {
    connectors: """
      Gouda,1,ac,11.000
      Gouda,2,ac,11.000
      """,
    attempts: """
      ok0,Gouda,1,2027-01-04T08:00:00Z,2027-01-04T09:00:00Z,driver,ok0,,,
      ok1,Gouda,1,2027-01-04T10:00:00Z,2027-01-04T11:00:00Z,driver,ok1,,,
      ok2,Gouda,1,2027-01-04T12:00:00Z,2027-01-04T13:00:00Z,driver,ok2,,,
      slow,Gouda,2,2027-01-04T08:00:00Z,2027-01-04T09:00:00Z,driver,slow,,,
      odd,Gouda,2,2027-01-04T10:00:00Z,2027-01-04T10:01:00Z,fault,odd,,,E7
      declined,Gouda,2,2027-01-04T12:00:00Z,2027-01-04T12:01:00Z,fault,declined,,,card
      """,
    power: """
      ok0,2027-01-04T08:00:00Z,11.000,,
      ok1,2027-01-04T10:00:00Z,11.000,,
      ok2,2027-01-04T12:00:00Z,11.000,,
      slow,2027-01-04T08:00:00Z,5.000,,11.000
      """,
    error_codes: "card,provider,start,card declined",
  }

  with_records(records, () => {
    write_file(
      "criteria.json",
      `{"troubled_weight_percent": 25, "grades": {"a": 95.83, "b": 80, "c": 79.17, "d": 79.16}}`,
    )
    expect run_command("net --criteria criteria.json") == printed("""
      Site   Grade   Score           Smooth  Troubled  Failed  With unexplained
      Gouda  A to D  95.83 to 79.16       3         1       2                 1

      Gouda: lost visits by cause
        1  no known cause (logged E7) [unexplained]
        1  card declined (card) [provider]

      Gouda: lost visits that tried each connector
        2  connector 2: no known cause (logged E7); card declined (card)
      """)
  })
}
