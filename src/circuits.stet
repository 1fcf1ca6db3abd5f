// Splits a site into circuits that share no budget's row, and divides each by itself. Otherwise
// every change at one pole of a garage would mean dividing all the others again.
part proofs/circuits

import ./budgets { Budget }
import ./division { Division, is_under, rows_at }
import ./facts { Site }
import ./groups { Groups }
import ./supply { Supply, Want, cars_at, division_at }

// Connectors are in one circuit if they have the same label, or if neither has one.
type Labels = Map<Str, Int>

pub type Circuits { labels: Labels, supplies: Map<Int?, Supply> }

// Every connector has the supply that the whole site's attempts and budgets give it.
pub spec fn Circuits.divides(self, site: Site) -> Bool {
  every connector: Text {
    if @supplies.get(@labels.get(connector)) is some(supply) {
      supply.divides(site, connector)
    } else {
      every row in site.budgets { not is_under(connector, row) }
    }
  }
}

// `site` is only for the claims, which say what the wants stand for.
pub fn Circuits.new(wants: [Want], rows: [Budget], site: ProofOnly<Site>) -> Circuits {
  from rows
  proved require identical(site.budgets, rows)
  proved require every instant: Int {
    identical(division_at(wants, rows, instant), site.division(instant))
  }

  claim result.divides(site)

  labels = label_connectors(rows)
  own_wants = wants.group_by(want => labels.get(want.car.connector))
  var supplies = Map<Int?, Supply>()
  own_rows = rows_by_circuit(rows, labels)
  for circuit, its_rows in own_rows {
    invariant every label, supply in supplies { is_supply_of(supply, label, labels, wants, rows) }
    invariant every label, _ in own_rows { _rest.has(label) or supplies.has(label) }

    prove identical(own_wants.get(circuit) else [], wants_in(circuit, wants, labels))
    prove identical(its_rows, rows_in(circuit, rows, labels))
    supply = Supply(own_wants.get(circuit) else [], its_rows)
    prove is_supply_of(supply, circuit, labels, wants, rows)
    supplies[circuit] = supply
  }

  prove every connector: Text {
    if supplies.get(labels.get(connector)) is some(supply) { supply.divides(site, connector) }
  } by {
    if supplies.get(labels.get(connector)) is some(supply) {
      circuit_is_enough(supply, connector, labels, wants, rows, site)
    }
  }

  Circuits { labels, supplies }
}

// Returns none if the connector is under no row.
pub fn Circuits.supply_of(self, connector: Str) -> read Supply? {
  @supplies.get(@labels.get(connector))
}

// A row over the whole site makes it one circuit, so then no connector has a label.
fn label_connectors(rows: [Budget]) -> Labels {
  claim splits_no_row(result, rows)

  if rows.any(row => row.connectors.is_empty()) { return Map() }

  numbers = number_connectors(rows)
  var groups = Groups(numbers.size)
  for index, row in rows {
    invariant groups.labels.size == numbers.size
    invariant every i in 0..index { is_merged(rows[i].connectors, numbers, groups) }

    merge_all(edit groups, row.connectors, numbers)
  }

  var labels = Labels()
  for connector, number in numbers { labels[connector] = groups.labels[number] }
  labels
}

fn number_connectors(rows: [Budget]) -> Map<Str, Int> {
  claim every _, number in result { 0 <= number < result.size }
  claim every row in rows {
    every connector in row.connectors { result.has(connector) }
  }

  var numbers = Map<Str, Int>()
  for row in rows {
    for connector in row.connectors { _ = numbers.get_or_insert(connector, numbers.size) }
  }

  numbers
}

fn merge_all(edit groups: Groups, connectors: [Text], numbers: Map<Str, Int>) {
  claim groups.keeps_together(old groups) and is_merged(connectors, numbers, groups)

  for connector in connectors { groups.merge(numbers[connectors[0]], numbers[connector]) }
}

fn circuit_of(row: Budget, labels: Labels) -> Int? { labels.get(try row.connectors.first()) }

fn rows_by_circuit(rows: [Budget], labels: Labels) -> Map<Int?, List<read Budget>> {
  from rows
  claim every circuit: Int? {
    identical(result.get(circuit) else [], rows_in(circuit, rows, labels))
  }

  var found = Map<Int?, List<read Budget>>()
  for index, row in rows {
    invariant every circuit: Int? {
      identical(found.get(circuit) else [], rows_in(circuit, rows[..index], labels))
    }

    found.get_or_insert(circuit_of(row, labels), []).push(row)
  }

  found
}
