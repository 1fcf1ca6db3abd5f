// When a slow or small charge is put down to the site's low output, and when it isn't.
import server/scenarios { run_command }
import ../main { Records, printed, with_records }

test "a blank request neither clears a weak charger nor blames a good one" with scenarios {
  records = Records {
    connectors: """
      Gouda,1,dc,50
      Gouda,2,dc,50
      Gouda,3,dc,50
      """,
    attempts: """
      a,Gouda,1,2027-01-04T08:00:00Z,2027-01-04T08:30:00Z,driver,a,,,
      b,Gouda,1,2027-01-04T09:00:00Z,2027-01-04T09:30:00Z,driver,b,,,
      """,
    power: """
      a,2027-01-04T08:00:00Z,20,,50
      a,2027-01-04T08:10:00Z,20,,
      a,2027-01-04T08:11:00Z,20,,50
      b,2027-01-04T09:00:00Z,48,,50
      b,2027-01-04T09:10:00Z,20,,
      """,
  }

  with_records(records, () => {
    expect run_command("net --visits") == printed("""
      2027-01-04T08:00:00Z  Gouda  troubled (site)
        a  connector 1  10.000 kWh  charged slowly: less power than the car asked for [site]
      2027-01-04T09:00:00Z  Gouda  troubled (unexplained)
        b  connector 1  14.666 kWh  charged slowly: no known cause [unexplained]
      """)
  })
}

test "exactly the required percentage of the shown demand isn't low output" with scenarios {
  records = Records {
    connectors: """
      Gouda,1,dc,50
      Gouda,2,dc,50
      Gouda,3,dc,50
      """,
    attempts: """
      exact,Gouda,1,2027-01-04T08:00:00Z,2027-01-04T08:30:00Z,driver,a,,,
      under,Gouda,1,2027-01-04T09:00:00Z,2027-01-04T09:30:00Z,driver,b,,,
      capped,Gouda,1,2027-01-04T10:00:00Z,2027-01-04T10:30:00Z,driver,c,,,
      """,
    power: """
      exact,2027-01-04T08:00:00Z,30,,50
      exact,2027-01-04T08:10:00Z,25,,
      under,2027-01-04T09:00:00Z,29.9,,50
      under,2027-01-04T09:10:00Z,25,,
      capped,2027-01-04T10:00:00Z,20,,50
      capped,2027-01-04T10:10:00Z,10,,
      """,
    restrictions: "Gouda,2027-01-04T10:00:00Z,2027-01-04T10:10:00Z,20",
  }

  with_records(records, () => {
    expect run_command("net --visits") == printed("""
      2027-01-04T08:00:00Z  Gouda  troubled (unexplained)
        exact  connector 1  13.333 kWh  charged slowly: no known cause [unexplained]
      2027-01-04T09:00:00Z  Gouda  troubled (site)
        under  connector 1  13.316 kWh  charged slowly: less power than the car asked for [site]
      2027-01-04T10:00:00Z  Gouda  troubled (unexplained)
        capped  connector 1  6.666 kWh  charged slowly: no known cause [unexplained]
      """)
  })
}

test "a restriction that the car charged through doesn't excuse the site" with scenarios {
  records = Records {
    connectors: "Ede,1,dc,150",
    attempts: "a,Ede,1,2027-01-04T08:00:00Z,2027-01-04T08:30:00Z,driver,card-a,,ID.4,",
    power: """
      a,2027-01-04T08:00:00Z,135,20,135
      a,2027-01-04T08:10:00Z,70,,135
      """,
    vehicles: """
      ID.4,dc,0,135
      ID.4,dc,60,70
      ID.4,dc,80,35
      """,
    restrictions: "Ede,2027-01-04T08:00:00Z,2027-01-04T08:10:00Z,20",
  }

  with_records(records, () => {
    expect run_command("net --visits") == printed("""
      2027-01-04T08:00:00Z  Ede  troubled (site)
        a  connector 1  45.833 kWh  charged slowly: less power than the car asked for [site]
      """)
  })
}

test "a charger that barely works loses the site a visit" with scenarios {
  records = Records {
    connectors: """
      Gouda,1,dc,50
      Gouda,2,dc,50
      Gouda,3,dc,50
      """,
    attempts: "a,Gouda,1,2027-01-04T08:00:00Z,2027-01-04T08:20:00Z,driver,a,,,",
    power: "a,2027-01-04T08:00:00Z,1,,50",
  }

  with_records(records, () => {
    expect run_command("net") == printed("""
      Site   Grade  Score  Smooth  Troubled  Failed  With unexplained
      Gouda  E      0.00        0         0       1                 0

      Gouda: lost visits by cause
        1  less power than the car asked for [site]

      Gouda: lost visits that tried each connector
        1  connector 1: less power than the car asked for
      """)
  })
}

test "a small charge is low output only with enough demand and no other cause" with scenarios {
  records = Records {
    connectors: """
      Gouda,1,dc,50
      Gouda,2,dc,50
      Gouda,3,dc,50
      """,
    attempts: """
      a,Gouda,1,2027-01-04T08:00:00Z,2027-01-04T08:00:35Z,driver,a,,,
      b,Gouda,1,2027-01-04T09:00:00Z,2027-01-04T09:00:36Z,driver,b,,,
      c,Gouda,1,2027-01-04T10:00:00Z,2027-01-04T10:20:00Z,driver,c,,,Derated
      d,Gouda,1,2027-01-04T11:00:00Z,2027-01-04T11:20:00Z,driver,d,,,Cold
      e,Gouda,1,2027-01-04T12:00:00Z,2027-01-04T12:20:00Z,driver,e,,,Stop
      """,
    power: """
      a,2027-01-04T08:00:00Z,10,,50
      b,2027-01-04T09:00:00Z,10,,50
      c,2027-01-04T10:00:00Z,1,,50
      d,2027-01-04T11:00:00Z,1,,50
      e,2027-01-04T12:00:00Z,1,,50
      """,
    error_codes: """
      Derated,site,speed,power module out
      Cold,vehicle,speed,cold battery
      Stop,driver,completion,stop button
      """,
  }

  low = "less power than the car asked for [site]"
  slow = "charged slowly:"
  small = "delivered too little:"
  with_records(records, () => {
    expect run_command("net --visits") == printed("""
      2027-01-04T08:00:00Z  Gouda  failed (unexplained)
        a  connector 1  0.097 kWh  {slow} {low}; {small} no known cause [unexplained]
      2027-01-04T09:00:00Z  Gouda  failed (site)
        b  connector 1  0.100 kWh  {slow} {low}; {small} {low}
      2027-01-04T10:00:00Z  Gouda  failed (site)
        c  connector 1  0.333 kWh  {slow} power module out (Derated) [site]; {small} {low}
      2027-01-04T11:00:00Z  Gouda  failed (unexplained)
        d  connector 1  0.333 kWh  {slow} cold battery (Cold) [vehicle]; {small} no known cause (logged Cold) [unexplained]
      2027-01-04T12:00:00Z  Gouda  failed (driver)
        e  connector 1  0.333 kWh  {slow} {low}; {small} stop button (Stop) [driver]
      """)
  })
}

test "a car that's full at once doesn't cost the site its grade" with scenarios {
  codes = each("", "Hot")
  records = Records {
    connectors: "Ede,1,dc,150",
    attempts: "a,Ede,1,2027-01-04T08:00:00Z,2027-01-04T08:30:00Z,driver,card-a,,ID.4,{codes}",
    power: """
      a,2027-01-04T08:00:00Z,35,99,35
      a,2027-01-04T08:00:10Z,0,100,0
      """,
    error_codes: "Hot,site,speed|completion,charger overheated",
    vehicles: """
      ID.4,dc,0,135
      ID.4,dc,60,70
      ID.4,dc,80,35
      """,
  }

  with_records(records, () => {
    expect run_command("net").stdout.contains("Ede   A      100.00 ")
  })
}
