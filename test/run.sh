#!/bin/sh
# Runs the built program, $PROGRAM, on a large network whose verdicts are known.
set -e
. "$(dirname "$0")/tables.sh"

empty_tables net
cd net
printf 'Ede,1,dc,100\nEde,2,dc,100\nEpe,1,ac,11\nErp,1,dc,100\n' >> connectors.csv
echo 'lock,site,start,no lock' >> error_codes.csv
printf 'Leaf,dc,0,46\nLeaf,dc,80,20\n' >> vehicles.csv

awk '
  function at(s) { return sprintf("2027-01-04T%02d:%02d:%02dZ", s / 3600, s / 60 % 60, s % 60) }
  function attempt(id, where, from, to, rest) { print id, where, at(from), at(to), rest >> "attempts.csv" }
  BEGIN {
    OFS = ","

    # A third of these drivers charge at once, a third after a failed try, and a third never do.
    for (i = 0; i < 60000; i++) {
      if (i % 3 > 0) attempt("a" i, "Ede,1", i, i + 30, "fault,card" i ",,Leaf,lock")
      attempt("b" i, "Ede,2", i + 60, i + 900, "driver,card" i ",,Leaf,")
      if (i % 3 < 2) print "b" i, at(i + 70), "45,," >> "power.csv"
    }

    # One long charge has a reading and a restriction for each second, newest first.
    attempt("long", "Epe,1", 0, 80000, "driver,,,,")
    for (s = 79999; s >= 0; s--) {
      print "long", at(s), "4,," >> "power.csv"
      print "Epe", at(s), at(s + 1), 4 >> "restrictions.csv"
    }

    # Another reports its battery level only in the first of its readings, which is the last row.
    attempt("full", "Erp,1", 0, 80000, "driver,,,Leaf,")
    for (s = 79999; s >= 0; s--) print "full", at(s), 20, (s == 0 ? 85 : ""), "" >> "power.csv"
  }'
cd ..

"$PROGRAM" net > out
diff - out <<'END'
Site  Grade  Score   Smooth  Troubled  Failed  With unexplained
Ede   E      50.00    20000     20000   20000             20000
Epe   A      100.00       0         1       0                 0
Erp   A      100.00       1         0       0                 0

Ede: lost visits by cause
  20000  no lock (lock) [site]

Ede: lost visits that tried each connector
  20000  connector 1: no lock (lock)
  20000  connector 2: no known cause
END

# Every attempt is listed once.
"$PROGRAM" net --visits > out
awk '/^ / { print $1 }' out | sort > listed
tail -n +2 net/attempts.csv | cut -d, -f1 | sort | cmp - listed

# Cutting the day in two, between many drivers' tries, neither splits a visit nor repeats one.
noon=2027-01-04T13:00:00+01:00
"$PROGRAM" net --visits --until $noon > halves
"$PROGRAM" net --visits --from $noon >> halves
cmp out halves

"$PROGRAM" net --from $noon > out
diff - out <<'END'
Site  Grade  Score      Smooth  Troubled  Failed  With unexplained
Ede   E      50.05        5620      5600    5600              5600
Epe   -      no visits       0         0       0                 0
Erp   -      no visits       0         0       0                 0

Ede: lost visits by cause
  5600  no lock (lock) [site]

Ede: lost visits that tried each connector
  5600  connector 1: no lock (lock)
  5600  connector 2: no known cause
END
