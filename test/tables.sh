# The scripts here source this file. It has no #! line, so it isn't run as a test.

# Makes a folder in which each table has its header, and no rows.
empty_tables() {
  mkdir "$1"
  echo 'site,connector,current,rated_kw' > "$1/connectors.csv"
  echo 'attempt,site,connector,began,ended,ending,card,car,model,error_codes' > "$1/attempts.csv"
  echo 'attempt,at,kw,battery_percent,requested_kw' > "$1/power.csv"
  echo 'code,party,explains,meaning' > "$1/error_codes.csv"
  echo 'model,current,from_percent,max_kw' > "$1/vehicles.csv"
  echo 'site,from,until,max_kw' > "$1/restrictions.csv"
  echo 'budget,site,connectors,from,until,max_kw,party' > "$1/budgets.csv"
}
