#!/bin/sh
# Runs the built program, $PROGRAM, on large garages whose poles have two plugs and a budget each.
# Poles that share no row must take about as long at one site as when each is a site of its own.
set -e
. "$(dirname "$0")/tables.sh"

# Makes the folder `together` or `apart`, with this many plugs. The awk code adds the rows for plug
# p, at site g.
garage() {
  empty_tables "$1"
  (cd "$1" && awk -v layout="$1" -v plugs="$2" '
    function at(d, s) {
      return sprintf("2026-%02d-%02dT%02d:%02d:%02dZ", 1 + d / 28, 1 + d % 28, s / 3600, s / 60 % 60, s % 60)
    }
    BEGIN { for (p = 0; p < plugs; p++) {
      g = layout == "apart" ? "G" int(p / 2) : "G"
      print g "," p ",ac,22" >> "connectors.csv"
      if (p % 2) print "Pole " p "," g "," p - 1 "|" p ",,,11,site" >> "budgets.csv"
      '"$3"'
    } }')
}

# Lists a folder's visits without the sites' names, and prints how many seconds that took.
seconds_for() {
  began=$(date +%s)
  timeout 60 "$PROGRAM" "$1" --budgets "$1/budgets.csv" --visits > listed || exit
  echo $(($(date +%s) - began))
  sed 's/  G[0-9]*  /  /' listed > "$1.out"
}

# Lists the garage's visits in `out`. The margin is for a busy machine.
judge() {
  garage apart "$1" "$2"
  garage together "$1" "$2"
  apart=$(seconds_for apart)
  together=$(seconds_for together)
  echo "$1 plugs took $together s together, and $apart s apart"
  test "$together" -le $((3 * apart + 4))
  cmp apart.out together.out
  mv together.out out
  rm -r apart together
}

# The cars stay for a week, and each pole's limit changes every quarter of an hour, at its own time.
judge 400 '
  print p "," g "," p "," at(0, 0) "," at(7, 0) ",driver," p ",,," >> "attempts.csv"
  print p "," at(0, 0) ",3,,11" >> "power.csv"
  if (p % 2) for (d = 0; d < 7; d++) for (s = p; s < 85000; s += 900)
    print "Peak," g "," p - 1 "|" p "," at(d, s) "," at(d, s + 900) "," 6 + s % 7 / 10 ",grid" >> "budgets.csv"'
test "$(grep -c 'shared power (Peak)' out)" -eq 400

# Each plug has a car a day for 30 days, with a reading each minute. One in four varies its request.
judge 400 '
  for (d = 0; d < 30; d++) {
    a = d "-" p; b = 25200 + 17 * p
    print a "," g "," p "," at(d, b) "," at(d, b + 28800) ",driver," a ",,," >> "attempts.csv"
    for (m = 0; m < 480; m++)
      print a "," at(d, b + 60 * m) "," (p % 4 ? "5.5,,11" : "3.5,," 3.6 + (p + m) % 7 / 100) >> "power.csv"
  }'
test "$(grep -c 'shared power' out)" -eq 6000

# Each plug has two cars a day for 48 weeks. One attempt in 100 was left open until the export.
judge 200 '
  for (d = 0; d < 336; d++) for (b = 21600 + 17 * p; b < 60000; b += 28800) {
    end = ++a % 100 ? at(d, b + 25200) ",driver" : "2027-01-01T00:00:00Z,unknown"
    print a "," g "," p "," at(d, b) "," end "," a ",,," >> "attempts.csv"
    print a "," at(d, b) ",5.5,,11" >> "power.csv"
  }'
test "$(grep -c "didn't end normally" out)" -eq 1344
