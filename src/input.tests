import ./criteria { Criteria }
import ./samples { at }
import ./units { Kilowatts }

table valid(source: Table) -> Str {
  :connectors   => "site,connector,current,rated_kw\nEde,1,ac,11\n"
  :attempts     => """
    attempt,site,connector,began,ended,ending,card,car,model,error_codes
    a,Ede,1,2026-10-25T02:30:00+02:00,2026-10-25T02:30:00+01:00,driver,anna, ,Zoe,E1 | E2

    """
  :power        => "attempt,at,kw,battery_percent,requested_kw\na,2026-10-25T01:00:00Z,7.4,50,\n"
  :error_codes  => "code,party,explains,meaning\nE1,site,start|speed,broken\n"
  :vehicles     => "model,current,from_percent,max_kw\nZoe,ac,0,22\n"
  :restrictions => "site,from,until,max_kw\n"
  :budgets      => "budget,site,connectors,from,until,max_kw,party\nPole,Ede,1,,,3.7,site\n"
}

fn parse_with(changed: Table, text: Str) -> Network {
  parse(source => if source == changed { text } else { valid(source) }, has_budgets: true)
}

fn refusal(source: Table, added_row: Str) -> Text {
  _ = parse_with(source, "{valid(source)}{added_row}") catch e { return e.message }
  "accepted"
}

const early = "2026-10-25T00:30:00Z"
const late = "2026-10-25T01:00:00Z"

test "an attempt is read across the end of summer time" {
  attempt = parse(source => valid(source)).attempts[0]
  expect attempt.ended - attempt.began == 1h
  expect attempt.card == "anna" and attempt.car is none
  expect attempt.error_codes == ["E1", "E2"]
  expect units.to_kwh(attempt.energy()) == 3.7
}

test "readings may be out of order or repeated" {
  records = parse_with(:power, "{valid(:power)}a,{early},11,,\na,{late},7.4,50,\n")
  expect records.attempts[0].readings.map(reading => reading.kw) == [11, 7.4]
}

test "a Dutch spreadsheet's export is read" {
  records = parse_with(:connectors, "\u{feff}site;connector;current;rated_kw\r\nEde;1;ac;7,4\r\n")
  expect records.attempts[0].connector.rated_kw == 7.4
  expect parse_with(
    :connectors,
    "site;connector;current;rated_kw\nEde;1;dc;1.000\n",
  ) fails BadInput { source: :connectors, .. }
}

test "an empty file isn't taken for a table without rows" {
  expect parse_with(each(Table.all), "") fails BadInput { .. }
}

test "records that contradict each other are refused, with their line" {
  expect refusal(:connectors, "Ede,1,dc,50") == "line 3: connector 1 of Ede is listed twice"
  expect refusal(:attempts, "a,Ede,1,{early},{late},fault,,,,")
    == "line 3: attempt a is listed twice"
  expect refusal(:attempts, "b,Ede,1,{late},{early},fault,,,,")
    == "line 3: attempt b ends before it begins"
  expect refusal(:attempts, "b,Ede,2,{early},{late},fault,,,,")
    == "line 3: connector 2 of Ede isn't in connectors.csv"
  expect refusal(:power, "b,{late},1,,") == "line 3: attempt b isn't in attempts.csv"
  expect refusal(:power, "a,{late},1,,") == "attempt a has two different readings at {late}"
  expect refusal(:power, "a,2026-10-25T01:30:01Z,1,,")
    == "line 3: the reading isn't during attempt a"
  expect refusal(:error_codes, "E1,grid,start,x") == "line 3: code E1 is listed twice"
  expect refusal(:vehicles, "Zoe,ac,0,11") == "line 3: Zoe has two ac limits from 0%"
  expect refusal(:restrictions, "Epe,{early},{late},4")
    == "line 2: site Epe isn't in connectors.csv"
  expect refusal(:restrictions, "Ede,{late},{early},4")
    == "line 2: the restriction ends before it begins"
}

test "readings at one moment contradict each other if they differ as written" {
  rows = each("a,{early},0.04,,\na,{early},0,,", "a,{early},0,,0.04\na,{early},0,,0")
  expect refusal(:power, rows) == "attempt a has two different readings at {early}"
}

test "values that make no sense are refused" {
  expect refusal(:connectors, "Ede,2,dc,0") == "line 3: rated_kw must be more than 0"
  expect refusal(:error_codes, "E2,site,sped,x") == "line 3: sped isn't start, speed or completion"
  expect refusal(:connectors, ",2,dc,50").contains("blank")
  expect refusal(:power, "a,{early},{each(-1, 11000)},,").contains("kw")
  expect refusal(:power, "a,{early},1,101,").contains("battery_percent")
  expect refusal(:attempts, "b,Ede,1,2026-10-25T00:30:00,{late},fault,,,,").contains("began")
}

test "damaged input is judged or refused, and never panics" (source: Table, at: u8, byte: u8) {
  var bytes = copy valid(source).bytes
  bytes[Int(at) % bytes.size] = byte
  records = parse_with(source, bytes.utf8_lossy()) catch _ { return }
  expect records.visits(Criteria {}).size == 1
}

// The proofs begin with a `Network`, so these check that one holds just what the files say.
type Site = ede | epe
type Word = x | y
type Minute = Int where 0 <= it <= 9
type Watts = Int where 0 <= it <= 10_000_000

data Metered { watts: Watts, battery_percent: Percent?, requested: Watts?, is_resent: Bool }

data Sketch {
  site: Site,
  connector: Current,
  from: Minute,
  ending: Ending,
  card: Word?,
  car: Word?,
  model: Word?,
  codes: List<Word>,
  readings: List<Metered>,
}

fn kw(watts: Watts) -> Power { Kilowatts.units(watts) }

fn plug(site: Site, current: Current) -> Connector {
  Connector { site: site.name, name: current.name, current, rated_kw: kw(7400 * (Int(site) + 1)) }
}

fn Sketch.attempt(self, id: Str) -> Attempt {
  Attempt {
    id,
    connector: plug(@site, @connector),
    began: at(@from * 1m),
    ended: at((@from + @readings.size) * 1m),
    ending: @ending,
    card: @card?.name,
    car: @car?.name,
    model: @model?.name,
    error_codes: @codes.map(code => Text(code.name)),
    readings: List.filled_by(@readings.size, i => Reading {
      at: at((@from + i) * 1m),
      kw: kw(@readings[i].watts),
      battery_percent: @readings[i].battery_percent,
      requested_kw: @readings[i].requested.map(watts => kw(watts)),
    }),
  }
}

// Reads the valid tables' headers with other rows below them, which are written with commas.
fn parse_rows(rows: Map<Table, List<Text>>, is_dutch: Bool) -> Network {
  parse(source => {
    var lines: List<Text> = [valid(source).lines()[0]]
    if rows.get(source) is some(given) { lines.extend(given) }
    if source is :connectors {
      for site in Site.all {
        for current in Current.all {
          lines.push("{site},{current},{current},{plug(site, current).rated_kw}")
        }
      }
    }

    text = lines.join("\n")
    if is_dutch { text.replace(",", ";").replace(".", ",") } else { text }
  }, has_budgets: true)
}

fn cell(moment: Moment) -> Text { "{Timestamp.of(moment)}" }

test "attempts and their readings are read as they were written" (
  sketches: List<Sketch>,
  is_dutch: Bool,
) {
  written = List.filled_by(sketches.size, i => sketches[i].attempt("a{i}"))
  var rows = Map<Table, List<Text>>(), power = List<(Moment, Text)>()
  for i, a in written {
    place = "{a.connector.site},{a.connector.name}"
    who = "{a.card else ""},{a.car else ""},{a.model else ""}"
    rows.get_or_insert(:attempts, []).push(
      "{a.id},{place},{cell(a.began)},{cell(a.ended)},{a.ending},{who},{a.error_codes.join("|")}"
    )
    for k, reading in a.readings {
      level = reading.battery_percent.map(percent => "{percent}") else ""
      asked = reading.requested_kw.map(most => "{most}") else ""
      row = "{a.id},{cell(reading.at)},{reading.kw},{level},{asked}"
      power.push((reading.at, row))
      if sketches[i].readings[k].is_resent { power.push((at(1h), row)) }
    }
  }

  // Newest first, which also mixes the attempts.
  rows[:power] = power.sorted_by(row => row.0).reversed().map(row => row.1)
  records = parse_rows(rows, is_dutch)
  expect records.attempts == written
  expect records.sites == ["ede", "epe"]
}

test "each site gets its own restrictions" (
  periods: List<(Site, Minute, Minute, Watts)>,
  is_dutch: Bool,
) {
  rows = periods.map(
    ((
      site,
      from,
      length,
      watts,
    )) => "{site},{cell(at(from * 1m))},{cell(at((from + length) * 1m))},{kw(watts)}"
  )
  records = parse_rows(Map.of_pairs([(Table.restrictions, rows)]), is_dutch)
  for site in Site.all {
    for minute in 0..20 {
      in_force = periods.filter(
        ((place, from, length, _)) => place == site and from <= minute < from + length
      )
      limit = records.restrictions.get(site.name)?.limit_at(at(minute * 1m))
      expect limit == in_force.map(period => kw(period.3)).min()
    }
  }
}

test "each model gets its own curve, and each code its own entry" {
  var rows = Map<Table, List<Text>>()
  rows[:vehicles] = ["Zoe,ac,0,22", "Leaf,dc,80,20.5", "Zoe,dc,0,46"]
  rows[:error_codes] = ["E1,site,start|speed,broken", "E2,driver,,pressed stop"]
  records = parse_rows(rows, is_dutch: each(false, true))
  expect records.curves["Zoe"] == [
    Step { current: :ac, from_percent: 0, max_kw: 22 },
    Step { current: :dc, from_percent: 0, max_kw: 46 },
  ]
  expect records.curves["Leaf"] == [Step { current: :dc, from_percent: 80, max_kw: 20.5 }]
  expect records.error_codes["E1"]
    == ErrorCode { party: :site, explains: [:start, :speed], meaning: "broken" }
  expect records.error_codes["E2"]
    == ErrorCode { party: :driver, explains: [], meaning: "pressed stop" }
}

test "the budgets aren't read unless they're asked for" {
  expect parse(source => if source is :budgets { "" } else { valid(source) }).budgets.is_empty()
}

test "each site gets its own budgets, and a name may have another party at another site" {
  var rows = Map<Table, List<Text>>()
  rows[:budgets] = [
    "Main,ede,,,,25,grid",
    "Main,epe,dc | ac,{cell(at(1m))},,7.4,site",
    "Main,ede,ac,{cell(at(2m))},{cell(at(2m))},0.001,grid",
    "Pole,ede,,,{cell(at(3m))},11,site",
  ]
  records = parse_rows(rows, is_dutch: each(false, true))
  expect records.budgets["ede"] == [
    Budget { name: "Main", max_kw: 25, party: :grid },
    Budget {
      name: "Main",
      connectors: ["ac"],
      from: at(2m),
      until: at(2m),
      max_kw: 0.001,
      party: :grid,
    },
    Budget { name: "Pole", until: at(3m), max_kw: 11, party: :site },
  ]
  expect records.budgets["epe"]
    == [Budget { name: "Main", connectors: ["dc", "ac"], from: at(1m), max_kw: 7.4, party: :site }]
}

test "a bad budget is refused, with its line" {
  expect refusal(:budgets, "B,Epe,,,,4,site") == "line 3: site Epe isn't in connectors.csv"
  expect refusal(:budgets, "B,Ede,1|2,,,4,site")
    == "line 3: connector 2 of Ede isn't in connectors.csv"
  expect refusal(:budgets, "B,Ede,|,,,4,site")
    == "line 3: connectors must name a connector, or be blank"
  expect refusal(:budgets, "B,Ede,,,,0,site") == "line 3: max_kw must be more than 0"
  expect refusal(:budgets, "B,Ede,,{late},{early},4,site")
    == "line 3: the budget ends before it begins"
  expect refusal(:budgets, "Pole,Ede,,,,4,grid") == "line 3: budget Pole of Ede has two parties"

  bad_cell = each(
    ",Ede,,,,4,site",
    "B,Ede,,noon,,4,site",
    "B,Ede,,,,,site",
    "B,Ede,,,,-1,site",
    "B,Ede,,,,11000,site",
    "B,Ede,,,,4,vehicle",
    "B,Ede,,,,4,",
    "B,Ede,,,,4",
  )
  expect refusal(:budgets, bad_cell).contains("line 3")
}
