import ./budgets { Car }

fn pole(connectors: [Text]) -> Budget {
  Budget { name: "Pole", connectors, max_kw: 11, party: :site }
}

// The connectors from 1 to 5 that are in one circuit with connector 1.
fn with_first(rows: [Budget]) -> Text {
  labels = label_connectors(rows)
  ["1", "2", "3", "4", "5"].filter(name => labels.get(name) == labels.get("1")).join(" ")
}

test "a chain of rows makes a circuit, and a budget's name doesn't" {
  expect with_first([pole(["1", "2"]), pole(["3", "4"])]) == "1 2"
  expect with_first([pole(["1", "2"]), pole(["3", "4"]), pole(["4", "2"])]) == "1 2 3 4"
}

test "a row over the whole site makes it one circuit" {
  expect with_first([pole(["1", "2"]), pole([])]) == "1 2 3 4 5"
}
