// Which attempts make one visit.
import server/scenarios { run_command, write_file }
import ../main { Records, printed, with_records }

test "a driver is followed by card and by car, at one site and within the window" with scenarios {
  records = Records {
    connectors: """
      Gouda,1,ac,11.000
      Gouda,2,ac,11.000
      Gouda,3,ac,11.000
      Breda,1,ac,11.000
      """,
    attempts: """
      a1,Gouda,1,2027-01-04T08:00:00Z,2027-01-04T08:01:00Z,fault,anna,red,,card
      a2,Gouda,2,2027-01-04T08:16:00Z,2027-01-04T08:17:00Z,fault,work,red,,lock
      a3,Gouda,3,2027-01-04T08:32:00Z,2027-01-04T09:33:00Z,driver,work,,,
      b1,Gouda,1,2027-01-04T10:00:00Z,2027-01-04T10:01:00Z,fault,bram,,,lock
      b2,Gouda,2,2027-01-04T10:16:01Z,2027-01-04T11:17:02Z,driver,bram,,,
      b3,Breda,1,2027-01-04T11:20:00Z,2027-01-04T11:21:00Z,fault,bram,,,card
      """,
    power: """
      a3,2027-01-04T08:33:00Z,11.000,,
      b2,2027-01-04T10:17:02Z,11.000,,
      """,
    error_codes: """
      lock,site,start,plug didn't lock
      card,provider,start,card declined
      """,
  }

  with_records(records, () => {
    expect run_command("net --visits") == printed("""
      2027-01-04T08:00:00Z  Gouda  troubled (site)
        a1  connector 1   0.000 kWh  didn't start: card declined (card) [provider]
        a2  connector 2   0.000 kWh  didn't start: plug didn't lock (lock) [site]
        a3  connector 3  11.000 kWh  ok
      2027-01-04T10:00:00Z  Gouda  failed (site)
        b1  connector 1  0.000 kWh  didn't start: plug didn't lock (lock) [site]
      2027-01-04T10:16:01Z  Gouda  troubled (unexplained)
        b2  connector 2  11.000 kWh  started late: no known cause [unexplained]
      2027-01-04T11:20:00Z  Breda  failed (provider)
        b3  connector 1  0.000 kWh  didn't start: card declined (card) [provider]
      """)
  })
}

test "an anonymous try doesn't hide a lost visit behind the next driver's charge" with scenarios {
  records = Records {
    connectors: """
      Gouda,1,dc,50
      Gouda,2,dc,50
      Gouda,3,dc,50
      """,
    attempts: """
      anna,Gouda,1,2027-01-04T08:00:00Z,2027-01-04T08:01:00Z,fault,NL-anna,,,Lock
      nameless,Gouda,1,2027-01-04T08:02:00Z,2027-01-04T08:03:00Z,fault,,,,Lock
      bram,Gouda,1,2027-01-04T08:04:00Z,2027-01-04T08:34:00Z,driver,NL-bram,,,
      """,
    power: "bram,2027-01-04T08:04:00Z,48,,",
    error_codes: "Lock,site,start,plug didn't lock",
  }

  with_records(records, () => {
    expect run_command("net --visits") == printed("""
      2027-01-04T08:00:00Z  Gouda  failed (site)
        anna      connector 1  0.000 kWh  didn't start: plug didn't lock (Lock) [site]
        nameless  connector 1  0.000 kWh  didn't start: plug didn't lock (Lock) [site]
      2027-01-04T08:04:00Z  Gouda  smooth
        bram  connector 1  24.000 kWh  ok
      """)
    expect run_command("net") == printed("""
      Site   Grade  Score  Smooth  Troubled  Failed  With unexplained
      Gouda  E      50.00       1         0       1                 0

      Gouda: lost visits by cause
        1  plug didn't lock (Lock) [site]

      Gouda: lost visits that tried each connector
        1  connector 1: plug didn't lock (Lock)
      """)
  })
}

test "anonymous tries lead on to the same driver, or to anyone if they follow none" with scenarios {
  records = Records {
    connectors: """
      Gouda,1,dc,50
      Gouda,2,dc,50
      Gouda,3,dc,50
      """,
    attempts: """
      a1,Gouda,1,2027-01-04T08:00:00Z,2027-01-04T08:01:00Z,fault,NL-anna,,,Lock
      a2,Gouda,1,2027-01-04T08:02:00Z,2027-01-04T08:03:00Z,fault,,,,Lock
      a3,Gouda,1,2027-01-04T08:04:00Z,2027-01-04T08:05:00Z,fault,,,,Lock
      a4,Gouda,1,2027-01-04T08:06:00Z,2027-01-04T08:36:00Z,driver,NL-anna,,,
      b1,Gouda,2,2027-01-04T09:00:00Z,2027-01-04T09:01:00Z,fault,NL-bram,,,Lock
      b2,Gouda,2,2027-01-04T09:02:00Z,2027-01-04T09:03:00Z,fault,,,,Lock
      b3,Gouda,2,2027-01-04T09:04:00Z,2027-01-04T09:05:00Z,fault,,,,Lock
      b4,Gouda,2,2027-01-04T09:06:00Z,2027-01-04T09:36:00Z,driver,,car-7,,
      c1,Gouda,3,2027-01-04T10:00:00Z,2027-01-04T10:30:00Z,driver,NL-cees,,,
      c2,Gouda,3,2027-01-04T10:31:00Z,2027-01-04T10:32:00Z,fault,,,,Lock
      c3,Gouda,3,2027-01-04T10:33:00Z,2027-01-04T11:03:00Z,driver,NL-daan,,,
      """,
    power: """
      a4,2027-01-04T08:06:00Z,48,,
      b4,2027-01-04T09:06:00Z,48,,
      c1,2027-01-04T10:00:00Z,48,,
      c3,2027-01-04T10:33:00Z,48,,
      """,
    error_codes: "Lock,site,start,plug didn't lock",
  }

  with_records(records, () => {
    write_file("criteria.json", `{"retry_window": 120}`)
    expect run_command("net --criteria criteria.json --visits") == printed("""
      2027-01-04T08:00:00Z  Gouda  troubled (site)
        a1  connector 1   0.000 kWh  didn't start: plug didn't lock (Lock) [site]
        a2  connector 1   0.000 kWh  didn't start: plug didn't lock (Lock) [site]
        a3  connector 1   0.000 kWh  didn't start: plug didn't lock (Lock) [site]
        a4  connector 1  24.000 kWh  ok
      2027-01-04T09:00:00Z  Gouda  failed (site)
        b1  connector 2  0.000 kWh  didn't start: plug didn't lock (Lock) [site]
        b2  connector 2  0.000 kWh  didn't start: plug didn't lock (Lock) [site]
        b3  connector 2  0.000 kWh  didn't start: plug didn't lock (Lock) [site]
      2027-01-04T09:06:00Z  Gouda  smooth
        b4  connector 2  24.000 kWh  ok
      2027-01-04T10:00:00Z  Gouda  smooth
        c1  connector 3  24.000 kWh  ok
      2027-01-04T10:31:00Z  Gouda  troubled (site)
        c2  connector 3   0.000 kWh  didn't start: plug didn't lock (Lock) [site]
        c3  connector 3  24.000 kWh  ok
      """)
  })
}

test "vans that share a card lose their own visits" with scenarios {
  records = Records {
    connectors: """
      Gouda,1,ac,11.000
      Gouda,2,ac,11.000
      """,
    attempts: """
      v0,Gouda,1,2027-01-04T00:00:00Z,2027-01-04T08:00:00Z,driver,fleet,van0,,
      v1,Gouda,2,2027-01-04T06:00:00Z,2027-01-04T14:00:00Z,driver,fleet,van1,,
      v2,Gouda,1,2027-01-04T12:00:00Z,2027-01-04T20:00:00Z,driver,fleet,van2,,
      v3,Gouda,2,2027-01-04T18:00:00Z,2027-01-05T02:00:00Z,driver,fleet,van3,,
      v4,Gouda,1,2027-01-05T00:00:00Z,2027-01-05T08:00:00Z,fault,fleet,van0,,lock
      v5,Gouda,2,2027-01-05T06:00:00Z,2027-01-05T14:00:00Z,fault,fleet,van1,,lock
      v6,Gouda,1,2027-01-05T12:00:00Z,2027-01-05T20:00:00Z,fault,fleet,van2,,lock
      v7,Gouda,2,2027-01-05T18:00:00Z,2027-01-06T02:00:00Z,fault,fleet,van3,,lock
      """,
    power: """
      v0,2027-01-04T00:00:00Z,11.000,,
      v1,2027-01-04T06:00:00Z,11.000,,
      v2,2027-01-04T12:00:00Z,11.000,,
      v3,2027-01-04T18:00:00Z,11.000,,
      """,
    error_codes: "lock,site,start,plug didn't lock",
  }

  with_records(records, () => {
    expect run_command("net --from 2027-01-05T00:00:00Z") == printed("""
      Site   Grade  Score  Smooth  Troubled  Failed  With unexplained
      Gouda  E      0.00        0         0       4                 0

      Gouda: lost visits by cause
        4  plug didn't lock (lock) [site]

      Gouda: lost visits that tried each connector
        2  connector 1: plug didn't lock (lock)
        2  connector 2: plug didn't lock (lock)
      """)
  })
}

test "a shared card joins different cars only through a try with no car" with scenarios {
  records = Records {
    connectors: """
      Gouda,1,ac,11.000
      Gouda,2,ac,11.000
      Gouda,3,ac,11.000
      """,
    attempts: """
      a1,Gouda,1,2027-01-04T08:00:00Z,2027-01-04T08:01:00Z,fault,fleet,van1,,lock
      b1,Gouda,2,2027-01-04T08:01:00Z,2027-01-04T09:01:00Z,driver,fleet,van2,,
      a2,Gouda,3,2027-01-04T08:03:00Z,2027-01-04T09:03:00Z,driver,spare,van1,,
      c1,Gouda,1,2027-01-04T10:00:00Z,2027-01-04T10:01:00Z,fault,fleet,van3,,lock
      c2,Gouda,1,2027-01-04T10:02:00Z,2027-01-04T10:03:00Z,fault,,,,lock
      d1,Gouda,1,2027-01-04T10:04:00Z,2027-01-04T11:04:00Z,driver,fleet,van4,,
      e1,Gouda,1,2027-01-04T12:00:00Z,2027-01-04T13:00:00Z,driver,fleet,van5,,
      e2,Gouda,2,2027-01-04T12:01:00Z,2027-01-04T13:01:00Z,driver,fleet,van6,,
      e3,Gouda,3,2027-01-04T12:30:00Z,2027-01-04T12:31:00Z,fault,fleet,,,lock
      """,
    power: """
      b1,2027-01-04T08:01:00Z,11.000,,
      a2,2027-01-04T08:03:00Z,11.000,,
      d1,2027-01-04T10:04:00Z,11.000,,
      e1,2027-01-04T12:00:00Z,11.000,,
      e2,2027-01-04T12:01:00Z,11.000,,
      """,
    error_codes: "lock,site,start,plug didn't lock",
  }

  with_records(records, () => {
    expect run_command("net --visits") == printed("""
      2027-01-04T08:00:00Z  Gouda  troubled (site)
        a1  connector 1   0.000 kWh  didn't start: plug didn't lock (lock) [site]
        a2  connector 3  11.000 kWh  ok
      2027-01-04T08:01:00Z  Gouda  smooth
        b1  connector 2  11.000 kWh  ok
      2027-01-04T10:00:00Z  Gouda  failed (site)
        c1  connector 1  0.000 kWh  didn't start: plug didn't lock (lock) [site]
        c2  connector 1  0.000 kWh  didn't start: plug didn't lock (lock) [site]
      2027-01-04T10:04:00Z  Gouda  smooth
        d1  connector 1  11.000 kWh  ok
      2027-01-04T12:00:00Z  Gouda  troubled (site)
        e1  connector 1  11.000 kWh  ok
        e2  connector 2  11.000 kWh  ok
        e3  connector 3   0.000 kWh  didn't start: plug didn't lock (lock) [site]
      """)
  })
}
