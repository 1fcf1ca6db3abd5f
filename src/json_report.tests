import ./samples { busy_site }

test "each part of a site's report is printed under its own name" {
  grid = `{"responsibility":"grid","description":"grid restriction"}`
  unexplained = `{"responsibility":"unexplained","description":"no known cause (logged E1, E2)"}`
  expected: List<Text> = [
    `{"site":"Ede","smooth":80,"troubled":11,"failed":9,"with_unexplained":7,`,
    `"at_best":{"letter":"b","score":96.00},"at_worst":{"letter":"d","score":89.50},`,
    `"causes":[{"cause":` + unexplained + `,"lost_visits":6},`,
    `{"cause":` + grid + `,"lost_visits":3}],`,
    `"connectors":[{"connector":"left","lost_visits":8,"causes":[` + "{grid},{unexplained}]},",
    `{"connector":"right","lost_visits":2,"causes":[` + grid + "]}]}\n",
  ]
  expect of_sites([busy_site()]) == expected.join("")
}
