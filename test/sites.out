Site             Grade  Score           Smooth  Troubled  Failed  With unexplained
Breda Hazeldonk  E      70.00 to 50.00       1         2       2                 2
Delft Markt      E      50.00                0         2       0                 0
Utrecht Lombok   A      100.00               2         1       0                 0
Zwolle Noord     -      no visits            0         0       0                 0

Breda Hazeldonk: lost visits by cause
  1  plug didn't lock (ConnectorLockFailure) [site]
  1  no known cause (logged E4711) [unexplained]

Breda Hazeldonk: lost visits that tried each connector
  1  connector 1: plug didn't lock (ConnectorLockFailure)
  1  connector 2: plug didn't lock (ConnectorLockFailure)
  1  connector 3: no known cause (logged E4711)
