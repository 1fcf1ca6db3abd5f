// Reads a network's records from CSV. Records that contradict each other are refused, since
// skipping one would silently change a verdict.
import csv
import time { Timestamp }
import ./attempts { Attempt, Connector, Current, Ending, Reading }
import ./budgets { Budget }
import ./faults { Criterion, ErrorCode, Party, Supplier }
import ./grid { Restriction, Schedule }
import ./network { Network }
import ./units { Percent, Power }
import ./vehicles { Step }

pub type Table = connectors | attempts | power | error_codes | vehicles | restrictions | budgets

pub data BadInput { source: Table, message: Text }

pub BadInput is Shown {
  // The budgets' file may have any name.
  fn text(self) -> Text {
    if @source is :budgets { "the budgets: {@message}" } else { "{@source.name}.csv: {@message}" }
  }
}

// `text_of` supplies each table, with its header row. It's asked for the budgets only if
// `has_budgets` is true.
pub fn parse<E>(text_of: fn(Table) -> Text fails E, has_budgets: Bool = false) -> Network {
  connectors = parse_connectors(text_of(:connectors))
  sites = Set.of(connectors.map((_, connector) => connector.site))
  var by_id = parse_attempts(text_of(:attempts), connectors)
  add_readings(edit by_id, text_of(:power))
  Network {
    attempts: by_id.values(),
    sites: sites.keys(),
    error_codes: parse_error_codes(text_of(:error_codes)),
    curves: parse_curves(text_of(:vehicles)),
    restrictions: parse_restrictions(text_of(:restrictions), sites),
    budgets: if has_budgets { parse_budgets(text_of(:budgets), sites, connectors) } else { Map() },
  }
}

data ConnectorRow is csv.Csv { site: Name, connector: Name, current: Current, rated_kw: Power }

fn parse_connectors(text: Str) -> Map<(Text, Text), Connector> {
  var connectors = Map<(Text, Text), Connector>()
  each_row<ConnectorRow>(:connectors, text, row => {
    ConnectorRow { site, connector: name, current, rated_kw } = row
    if rated_kw == 0 { fail bad_row("rated_kw must be more than 0") }
    if connectors.has((site, name)) { fail bad_row("connector {name} of {site} is listed twice") }
    connectors[(site, name)] = Connector { site, name, current, rated_kw }
  })

  connectors
}

data AttemptRow is csv.Csv {
  attempt: Name,
  site: Name,
  connector: Name,
  began: Timestamp,
  ended: Timestamp,
  ending: Ending,
  card: Text?,
  car: Text?,
  model: Text?,
  error_codes: Text,
}

fn parse_attempts(text: Str, connectors: Map<(Text, Text), Connector>) -> Map<Text, Attempt> {
  var by_id = Map<Text, Attempt>()
  each_row<AttemptRow>(:attempts, text, row => {
    connector = connectors.get((row.site, row.connector))
      else fail bad_row("connector {row.connector} of {row.site} isn't in connectors.csv")
    began = row.began.moment()
    ended = row.ended.moment()
    if ended < began { fail bad_row("attempt {row.attempt} ends before it begins") }
    if by_id.has(row.attempt) { fail bad_row("attempt {row.attempt} is listed twice") }

    by_id[row.attempt] = Attempt {
      id: row.attempt,
      connector,
      began,
      ended,
      ending: row.ending,
      card: row.card,
      car: row.car,
      model: row.model,
      error_codes: split_list(row.error_codes),
    }
  })

  by_id
}

data PowerRow is csv.Csv {
  attempt: Name,
  at: Timestamp,
  kw: Power,
  battery_percent: Percent?,
  requested_kw: Power?,
}

fn add_readings(edit by_id: Map<Text, Attempt>, text: Str) {
  var by_attempt = Map<Text, List<Reading>>()
  each_row<PowerRow>(:power, text, row => {
    PowerRow { attempt: id, kw, battery_percent, requested_kw, .. } = row
    at = row.at.moment()
    attempt = by_id.get(id) else fail bad_row("attempt {id} isn't in attempts.csv")
    if not (attempt.began <= at <= attempt.ended) {
      fail bad_row("the reading isn't during attempt {id}")
    }

    by_attempt.get_or_insert(id, []).push(Reading { at, kw, battery_percent, requested_kw })
  })

  for id, edit readings in by_attempt {
    // allow(slow-guard): the order is checked just once for each attempt.
    by_id[id].readings = put_in_order(id, replace(edit readings, []))
  }
}

// Chargers resend readings, so they may be out of order or repeated.
fn put_in_order(id: Str, take readings: List<Reading>) -> List<Reading> {
  readings.sort_by(reading => reading.at)
  readings.dedup()
  for i in 1..readings.size {
    if readings[i - 1].at != readings[i].at { continue }
    message = "attempt {id} has two different readings at {Timestamp.of(readings[i].at)}"
    fail BadInput { source: :power, message }
  }

  readings
}

data ErrorCodeRow is csv.Csv { code: Name, party: Party, explains: Text, meaning: Name }

fn parse_error_codes(text: Str) -> Map<Text, ErrorCode> {
  var known = Map<Text, ErrorCode>()
  each_row<ErrorCodeRow>(:error_codes, text, row => {
    explains = split_list(row.explains).map(word => {
      Criterion.from_name(word) else fail bad_row("{word} isn't start, speed or completion")
    })

    if known.has(row.code) { fail bad_row("code {row.code} is listed twice") }
    known[row.code] = ErrorCode { party: row.party, explains, meaning: row.meaning }
  })

  known
}

data VehicleRow is csv.Csv { model: Name, current: Current, from_percent: Percent, max_kw: Power }

fn parse_curves(text: Str) -> Map<Text, List<Step>> {
  var curves = Map<Text, List<Step>>()
  each_row<VehicleRow>(:vehicles, text, row => {
    VehicleRow { model, current, from_percent, max_kw } = row
    edit curve = curves.get_or_insert(model, [])
    if curve.any(step => step.current == current and step.from_percent == from_percent) {
      fail bad_row("{model} has two {current} limits from {from_percent}%")
    }

    curve.push(Step { current, from_percent, max_kw })
  })

  curves
}

data RestrictionRow is csv.Csv { site: Name, from: Timestamp, until: Timestamp, max_kw: Power }

fn parse_restrictions(text: Str, sites: Set<Text>) -> Map<Text, Schedule> {
  var by_site = Map<Text, List<Restriction>>()
  each_row<RestrictionRow>(:restrictions, text, row => {
    if not sites.has(row.site) { fail bad_row("site {row.site} isn't in connectors.csv") }
    if row.until < row.from { fail bad_row("the restriction ends before it begins") }
    period = Restriction { from: row.from.moment(), until: row.until.moment(), max_kw: row.max_kw }
    by_site.get_or_insert(row.site, []).push(period)
  })

  Map.of_pairs(by_site.map((site, periods) => (site, Schedule(periods))))
}

data BudgetRow is csv.Csv {
  budget: Name,
  site: Name,
  connectors: Text,
  from: Timestamp?,
  until: Timestamp?,
  max_kw: Power,
  party: Supplier,
}

fn parse_budgets(
  text: Str,
  sites: Set<Text>,
  known: Map<(Text, Text), Connector>,
) -> Map<Text, List<Budget>> {
  var by_site = Map<Text, List<Budget>>(), parties = Map<(Text, Text), Supplier>()
  each_row<BudgetRow>(:budgets, text, row => {
    BudgetRow { budget: name, site, max_kw, party, .. } = row
    if not sites.has(site) { fail bad_row("site {site} isn't in connectors.csv") }

    connectors = split_list(row.connectors)
    if connectors.is_empty() and not row.connectors.is_blank() {
      fail bad_row("connectors must name a connector, or be blank")
    }

    if connectors.first_where(connector => not known.has((site, connector))) is some(unknown) {
      fail bad_row("connector {unknown} of {site} isn't in connectors.csv")
    }

    if max_kw == 0 { fail bad_row("max_kw must be more than 0") }
    if row.from is some(from) and row.until is some(until) and until < from {
      fail bad_row("the budget ends before it begins")
    }

    if parties.get_or_insert((site, name), party) != party {
      fail bad_row("budget {name} of {site} has two parties")
    }

    from = row.from?.moment()
    until = row.until?.moment()
    by_site.get_or_insert(site, []).push(Budget { name, connectors, from, until, max_kw, party })
  })

  by_site
}

type Name = Text where not it.is_empty(), "can't be blank"
type BadRow { message: Text }

fn bad_row(take message: Text) -> BadRow { BadRow { message } }

fn split_list(cell: Str) -> List<Text> {
  cell.split('|').filter(item => not item.is_blank()).map(item => Text(item.trim()))
}

fn each_row<Row: csv.Csv + Owned>(source: Table, text: Str, handle: fn(Row) fails BadRow) {
  read_rows<Row>(text, handle) catch e {
    message = match e {
      BadRow(bad) => bad.message
      csv.ParseError(error) => "{error}"
      csv.RecordError(error) => "{error}"
    }

    fail BadInput { source, message }
  }
}

fn read_rows<Row: csv.Csv + Owned>(text: Str, handle: fn(Row) fails BadRow) {
  // A Dutch spreadsheet puts semicolons between cells, and writes a decimal comma.
  is_dutch = text.cut('\n').0.has(';')
  options = csv.RecordOptions {
    trim_cells: true,
    decimal_mark: if is_dutch { :comma } else { :point },
  }

  var reader = csv.named_reader(text, if is_dutch { ';' } else { ',' })
  for column in csv.column_names<Row>() {
    if not reader.names.any(name => name.trim() == column) { fail bad_row("no {column} column") }
  }

  while reader.next() {
    row = reader.decode<Row>(options)
    handle(row) catch e { fail bad_row("line {reader.line}: {e.message}") }
  }
}
