#!/bin/sh
# Runs the built program, $PROGRAM, on large garages whose poles have two plugs and a budget each.
set -e

# Makes a garage with this many plugs. The awk code adds the rows for plug p, at site g.
garage() {
  mkdir "$1"
  echo 'site,connector,current,rated_kw' > "$1/connectors.csv"
  echo 'attempt,site,connector,began,ended,ending,card,car,model,error_codes' > "$1/attempts.csv"
  echo 'attempt,at,kw,battery_percent,requested_kw' > "$1/power.csv"
  echo 'code,party,explains,meaning' > "$1/error_codes.csv"
  echo 'model,current,from_percent,max_kw' > "$1/vehicles.csv"
  echo 'site,from,until,max_kw' > "$1/restrictions.csv"
  echo 'budget,site,connectors,from,until,max_kw,party' > "$1/budgets.csv"
  (cd "$1" && awk -v plugs="$2" '
    function at(d, s) {
      return sprintf("2026-%02d-%02dT%02d:%02d:%02dZ", 1 + d / 28, 1 + d % 28, s / 3600, s / 60 % 60, s % 60)
    }
    BEGIN { for (p = 0; p < plugs; p++) {
      g = "G"
      print g "," p ",ac,22" >> "connectors.csv"
      if (p % 2) print "Pole " p "," g "," p - 1 "|" p ",,,11,site" >> "budgets.csv"
      '"$3"'
    } }')
}

# Lists the garage's visits in `out`.
judge() {
  garage site "$1" "$2"
  timeout 30 "$PROGRAM" site --budgets site/budgets.csv --visits > out
  rm -r site
}

# Each plug has a car a day for 30 days, with a reading each minute. One in four varies its request.
judge 400 '
  for (d = 0; d < 30; d++) {
    a = d "-" p; b = 25200 + 17 * p
    print a "," g "," p "," at(d, b) "," at(d, b + 28800) ",driver," a ",,," >> "attempts.csv"
    for (m = 0; m < 480; m++)
      print a "," at(d, b + 60 * m) "," (p % 4 ? "5.5,,11" : "3.5,," 3.6 + (p + m) % 7 / 100) >> "power.csv"
  }'
test "$(grep -c 'shared power' out)" -eq 6000

# Each plug has two cars a day for 48 weeks. One attempt in 100 was left open until the export.
judge 200 '
  for (d = 0; d < 336; d++) for (b = 21600 + 17 * p; b < 60000; b += 28800) {
    end = ++a % 100 ? at(d, b + 25200) ",driver" : "2027-01-01T00:00:00Z,unknown"
    print a "," g "," p "," at(d, b) "," end "," a ",,," >> "attempts.csv"
    print a "," at(d, b) ",5.5,,11" >> "power.csv"
  }'
test "$(grep -c "didn't end normally" out)" -eq 1344
