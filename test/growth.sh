#!/bin/sh
# Runs the built program, $PROGRAM, on records that would take minutes if its time grew with the
# square of their number. Each run takes about a second.
set -e

# Makes a folder with one connector, and no other rows.
network() {
  mkdir "$1"
  printf 'site,connector,current,rated_kw\nEde,1,dc,100\n' > "$1/connectors.csv"
  echo 'attempt,site,connector,began,ended,ending,card,car,model,error_codes' > "$1/attempts.csv"
  echo 'attempt,at,kw,battery_percent,requested_kw' > "$1/power.csv"
  echo 'code,party,explains,meaning' > "$1/error_codes.csv"
  echo 'model,current,from_percent,max_kw' > "$1/vehicles.csv"
  echo 'site,from,until,max_kw' > "$1/restrictions.csv"
}

# Every failure logs a code of its own, and the connector's line lists each of them once.
network codes
awk 'BEGIN {
  for (i = 0; i < 200000; i++)
    print "a" i ",Ede,1,2027-01-04T08:00:00Z,2027-01-04T08:01:00Z,fault,card" i ",,,E" i
}' >> codes/attempts.csv
timeout 30 "$PROGRAM" codes > out
test "$(grep '200000  connector 1' out | tr ';' '\n' | wc -l)" -eq 200000

# A new restriction begins each second, and none of them ends. The last one is an outage.
network limits
awk 'BEGIN {
  for (s = 0; s < 500000; s++)
    printf "Ede,2027-01-%02dT%02d:%02d:%02dZ,2099-01-01T00:00:00Z,%d\n",
      1 + s / 86400, s / 3600 % 24, s / 60 % 60, s % 60, s < 499999 ? 20 + s % 7 : 0
}' >> limits/restrictions.csv
echo 'a,Ede,1,2027-01-05T08:00:00Z,2027-01-05T08:01:00Z,fault,,,,' >> limits/attempts.csv
echo 'b,Ede,1,2027-02-05T08:00:00Z,2027-02-05T08:01:00Z,fault,,,,' >> limits/attempts.csv
timeout 30 "$PROGRAM" limits --visits > out
test "$(grep -o 'failed (.*)' out | tr '\n' ' ')" = 'failed (unexplained) failed (grid) '

# Anna fails, a very long row of anonymous tries stays with her, and then Bram comes. His meter
# drops every other request, and his weak charge is still the site's.
network row
awk 'function at(s) {
  return sprintf("2027-01-%02dT%02d:%02d:%02dZ", 1 + s / 86400, s / 3600 % 24, s / 60 % 60, s % 60)
}
BEGIN {
  for (s = 0; s < 200000; s++)
    print "a" s ",Ede,1," at(s) "," at(s + 1) ",fault," (s == 0 ? "anna" : "") ",,,"
  print "b,Ede,1," at(200000) "," at(400000) ",driver,bram,,,"
  for (s = 200000; s < 400000; s++) print "b," at(s) ",0.001,," (s % 2 ? 50 : "") >> "row/power.csv"
}' >> row/attempts.csv
timeout 30 "$PROGRAM" row --visits > out
test "$(grep -o 'failed (.*)' out | tr '\n' ' ')" = 'failed (unexplained) failed (site) '
