2027-01-04T07:00:00Z  Breda Hazeldonk  troubled (site)
  b1  connector 1   0.000 kWh  didn't start: plug didn't lock (ConnectorLockFailure) [site]
  b2  connector 2   0.000 kWh  didn't start: plug didn't lock (ConnectorLockFailure) [site]
  b3  connector 3   0.000 kWh  didn't start: no known cause [unexplained]
  b4  connector 4  47.758 kWh  ok
2027-01-04T08:00:00Z  Breda Hazeldonk  smooth
  b5  connector 4  24.550 kWh  ok; speed limited by the car
2027-01-04T08:00:00Z  Utrecht Lombok  smooth
  u1  connector 1  32.669 kWh  ok
2027-01-04T09:00:00Z  Breda Hazeldonk  failed (site)
  b6  connector 1  0.000 kWh  didn't start: plug didn't lock (ConnectorLockFailure) [site]
  b7  connector 1  0.000 kWh  didn't start: plug didn't lock (ConnectorLockFailure) [site]
  b8  connector 2  0.000 kWh  didn't start: plug didn't lock (ConnectorLockFailure) [site]
2027-01-04T11:00:00Z  Breda Hazeldonk  failed (unexplained)
  b9  connector 3  0.000 kWh  didn't start: no known cause (logged E4711) [unexplained]
2027-01-04T13:00:00Z  Breda Hazeldonk  troubled (provider)
  b10  connector 4   0.000 kWh  didn't start: card declined (Blocked) [provider]
  b11  connector 4  36.206 kWh  ok
2027-01-04T16:00:00Z  Utrecht Lombok  troubled (grid)
  u2  connector 1  11.988 kWh  charged slowly: grid restriction [grid]
2027-01-04T16:30:00Z  Utrecht Lombok  smooth
  u3  connector 2  10.790 kWh  ok; speed limited by the car
2027-01-04T17:00:00Z  Delft Markt  troubled (site)
  d1  connector 1  10.984 kWh  charged slowly: less power than the car asked for [site]
2027-01-04T17:00:00Z  Delft Markt  troubled (site)
  d2  connector 2  10.984 kWh  charged slowly: less power than the car asked for [site]
