import ./samples { at, borrowed }
import ./units { Kilowatts }

fn want(connector: Str, from: Duration, until: Duration) -> Want {
  Want { car: Car { connector, max_kw: 11 }, from: at(from), until: at(until) }
}

fn levels(supply: Supply, offset: Duration) -> List<Power> {
  supply.ceilings_at(at(offset)).map(ceiling => ceiling.kw)
}

test "a neighbour counts from when it comes until just before it goes" {
  rows = [Budget { name: "Pole", max_kw: 11, party: :site }]
  supply = Supply([want("2", 30m, 1h), want("1", 0m, 2h)], borrowed(rows))
  expect levels(supply, each(-1h, 0m, 30m - 1us, 1h, 3h)) == []
  expect levels(supply, each(30m, 1h - 1us)) == [5.5]
  expect supply.ceilings.changes_in(at(0m), at(2h)) == [at(30m), at(1h)]
}

test "a row applies from its first moment until just before its last" {
  rows = [
    Budget { name: "Late", from: at(90m), max_kw: 6, party: :grid },
    Budget { name: "Never", from: at(1h), until: at(1h), max_kw: 1, party: :grid },
    Budget { name: "Early", until: at(30m), max_kw: 4, party: :grid },
  ]
  supply = Supply([want("1", 0m, 2h)], borrowed(rows))
  expect levels(supply, each(0m, 30m - 1us)) == [4]
  expect levels(supply, each(30m, 1h, 90m - 1us)) == []
  expect levels(supply, 90m) == [6]
}

type Minute = Int where 0 <= it < 8
type Plug = a | b | c
type Kw = Int where 1 <= it <= 12

test "each minute is divided among just the cars and the rows of that minute" (
  stays: List<(Plug, Kw, Minute, Minute)>,
  supplies: List<(List<Plug>, Kw, Minute?, Minute?)>,
) {
  wants = stays.map(((plug, kw, from, until)) => {
    Want {
      car: Car { connector: plug.name, max_kw: Kilowatts(kw) },
      from: at(from * 1m),
      until: at(until * 1m),
    }
  })

  rows = supplies.map(((under, kw, from, until)) => Budget {
    name: "Pole",
    connectors: under.map(plug => Text(plug.name)),
    from: from.map(minute => at(minute * 1m)),
    until: until.map(minute => at(minute * 1m)),
    max_kw: Kilowatts(kw),
    party: :site,
  })

  supply = Supply(wants, borrowed(rows))
  for minute in 0..9 {
    now = at(minute * 1m)
    cars = wants.filter(want => want.from <= now < want.until).map(want => want.car)
    var in_force = List<read Budget>()
    for row in rows {
      if (row.from else now) <= now < (row.until else at(1h)) { in_force.push(row) }
    }

    expected = budgets.divide(cars, in_force)
    found = supply.ceilings_at(now)
    expect found.map(ceiling => ceiling.kw) == expected.map(ceiling => ceiling.kw)
    expect expected.all(ceiling => found.has(ceiling))
  }
}
