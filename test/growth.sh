#!/bin/sh
# Runs the built program, $PROGRAM, on records that would take minutes if its time grew with the
# square of their number. Each run takes about a second.
set -e
. "$(dirname "$0")/tables.sh"

# Makes a folder with one connector, and no other rows.
network() {
  empty_tables "$1"
  echo 'Ede,1,dc,100' >> "$1/connectors.csv"
}

# Every failure logs a code of its own, and the connector's line lists each of them once.
network codes
awk 'BEGIN {
  for (i = 0; i < 200000; i++)
    print "a" i ",Ede,1,2027-01-04T08:00:00Z,2027-01-04T08:01:00Z,fault,card" i ",,,E" i
}' >> codes/attempts.csv
timeout 30 "$PROGRAM" codes > out
test "$(grep '200000  connector 1' out | tr ';' '\n' | wc -l)" -eq 200000

# A new restriction begins each second, and none of them ends. The last one is an outage.
network limits
awk 'BEGIN {
  for (s = 0; s < 500000; s++)
    printf "Ede,2027-01-%02dT%02d:%02d:%02dZ,2099-01-01T00:00:00Z,%d\n",
      1 + s / 86400, s / 3600 % 24, s / 60 % 60, s % 60, s < 499999 ? 20 + s % 7 : 0
}' >> limits/restrictions.csv
echo 'a,Ede,1,2027-01-05T08:00:00Z,2027-01-05T08:01:00Z,fault,,,,' >> limits/attempts.csv
echo 'b,Ede,1,2027-02-05T08:00:00Z,2027-02-05T08:01:00Z,fault,,,,' >> limits/attempts.csv
timeout 30 "$PROGRAM" limits --visits > out
test "$(grep -o 'failed (.*)' out | tr '\n' ' ')" = 'failed (unexplained) failed (grid) '

# Anna fails, a very long row of anonymous tries stays with her, and then Bram comes. His meter
# drops every other request, and his weak charge is still the site's.
network row
awk 'function at(s) {
  return sprintf("2027-01-%02dT%02d:%02d:%02dZ", 1 + s / 86400, s / 3600 % 24, s / 60 % 60, s % 60)
}
BEGIN {
  for (s = 0; s < 200000; s++)
    print "a" s ",Ede,1," at(s) "," at(s + 1) ",fault," (s == 0 ? "anna" : "") ",,,"
  print "b,Ede,1," at(200000) "," at(400000) ",driver,bram,,,"
  for (s = 200000; s < 400000; s++)
    print "b," at(s) "," (s % 10 ? 0 : 0.05) ",," (s % 2 ? 50 : "") >> "row/power.csv"
}' >> row/attempts.csv
timeout 30 "$PROGRAM" row --visits > out
test "$(grep -o 'failed (.*)' out | tr '\n' ' ')" = 'failed (unexplained) failed (site) '

# Very many vans fail at once on one card. Then as many tries with that card and no car chain them.
network fleet
awk 'BEGIN {
  for (i = 0; i < 200000; i++)
    print "a" i ",Ede,1,2027-01-04T08:00:00Z,2027-01-04T08:01:00Z,fault,fleet,van" i ",,"
}' >> fleet/attempts.csv
timeout 30 "$PROGRAM" fleet --json | grep -q '"failed":200000,'
awk 'BEGIN {
  for (i = 0; i < 200000; i++)
    print "b" i ",Ede,1,2027-01-04T08:02:00Z,2027-01-04T08:03:00Z,fault,fleet,,,"
}' >> fleet/attempts.csv
timeout 30 "$PROGRAM" fleet --json | grep -q '"failed":1,'

# Every attempt on the plug was left open until the export. Each has 10 kWh before the next begins.
network open
awk 'function at(m) {
  return sprintf("%d-01-%02dT%02d:%02d:00Z", 2000 + m / 43200, 1 + m / 1440 % 30, m / 60 % 24, m % 60)
}
BEGIN {
  for (i = 0; i < 200000; i++) {
    print "a" i ",Ede,1," at(6 * i) ",2099-01-01T00:00:00Z,unknown,card" i ",,,"
    print "a" i "," at(6 * i) ",100,," >> "open/power.csv"
  }
}' >> open/attempts.csv
timeout 30 "$PROGRAM" open --visits > out
test "$(grep -c ' 10.000 kWh' out)" -eq 199972  # The others are the last of each of 28 years.

at='function at(s) {
  return sprintf("2027-01-%02dT%02d:%02d:%02dZ", 1 + s / 86400, s / 3600 % 24, s / 60 % 60, s % 60)
}'

# Each second has a budget of its own. It holds one very long charge, and a car that comes just then.
network seconds
awk "$at"'
BEGIN {
  print "long,Ede,1," at(0) "," at(100000) ",driver,anna,,,"
  print "long," at(0) ",20,," >> "seconds/power.csv"
  for (s = 0; s < 100000; s++) {
    print "a" s ",Ede,1," at(s) "," at(s + 1) ",driver,card" s ",,,"
    print "a" s "," at(s) ",20,," >> "seconds/power.csv"
    print "B" s ",Ede,," at(s) "," at(s + 1) "," 40 + s % 2 ",grid" >> "seconds/budgets.csv"
  }
}' >> seconds/attempts.csv
timeout 30 "$PROGRAM" seconds --budgets seconds/budgets.csv > out
test "$(grep -c '^  1  shared power (B[0-9]*) \[grid\]$' out)" -eq 99999
grep -q '^  2  shared power (B0) \[grid\]$' out

# Very many rows pile up while the site is empty. They end just as very many cars come at once.
network crowd
awk "$at"'
BEGIN {
  for (s = 0; s < 200000; s++) print "Old,Ede,1," at(s) "," at(200000) ",1,grid" >> "crowd/budgets.csv"
  print "Main,Ede,,,,10000,site" >> "crowd/budgets.csv"
  for (i = 0; i < 100000; i++) {
    print "a" i ",Ede,1," at(200000) "," at(230000) ",driver,card" i ",,,"
    print "a" i "," at(200000) ",0.1,," 1 + i / 1000 >> "crowd/power.csv"
  }
}' >> crowd/attempts.csv
timeout 30 "$PROGRAM" crowd --budgets crowd/budgets.csv > out
test "$(tail -n 1 out)" = '  100000  shared power (Main) [site]'

# A garage has 200 poles of two plugs, and a car comes and goes every minute. Each pole is full at
# a level of its own.
network garage
awk "$at"'
BEGIN {
  for (p = 0; p < 400; p++) print "Ede,p" p ",ac,22" >> "garage/connectors.csv"
  for (p = 0; p < 400; p += 2)
    print "Pole " p ",Ede,p" p "|p" p + 1 ",,," 11 + p / 1000 ",site" >> "garage/budgets.csv"
  for (i = 0; i < 4000; i++) {
    print "a" i ",Ede,p" i % 400 "," at(60 * i) "," at(60 * i + 24000) ",driver,card" i ",,,"
    print "a" i "," at(60 * i) ",5.5,,22" >> "garage/power.csv"
  }
}' >> garage/attempts.csv
timeout 30 "$PROGRAM" garage --budgets garage/budgets.csv > out
test "$(grep -c '^  20  shared power (Pole [0-9]*) \[site\]$' out)" -eq 200
