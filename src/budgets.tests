import ./samples { borrowed }

// A share in watts, and the positions of the rows that hold it.
pub data Share { watts: Int, held_by: List<Int> = [] }

// A plain model of dividing budgets: the shares rise together, a watt at a time.
pub fn model_shares(cars: [Car], rows: [Budget]) -> List<Share> {
  var shares = cars.map(_ => Share { watts: 0 })
  var rising = List.filled_by(cars.size, i => i)
  while not rising.is_empty() {
    rising.retain(i => shares[i].watts < cars[i].max_kw.units)
    for at, row in rows {
      under = List
        .filled_by(cars.size, i => i)
        .filter(i => row.connectors.is_empty() or row.connectors.has(Text(cars[i].connector)))
      stepping = under.filter(i => rising.has(i))
      if under.sum(i => shares[i].watts) + stepping.size <= row.max_kw.units { continue }
      for i in stepping { shares[i].held_by.push(at) }
    }

    rising.retain(i => shares[i].held_by.is_empty())
    for i in rising { shares[i].watts += 1 }
  }

  shares
}

fn shares(cars: [Car], rows: [Budget]) -> List<Share> {
  ceilings = divide(cars, borrowed(rows))
  cars.map(car => {
    kw = min(car.max_kw, lowest_over(ceilings, car.connector) else car.max_kw)
    held_by = List.filled_by(rows.size, at => at).filter(at => {
      kw < car.max_kw
        and rows[at].is_over(car.connector)
        and ceilings.any(ceiling => ceiling.row == rows[at] and ceiling.kw == kw)
    })

    Share { watts: kw.units, held_by }
  })
}

const plugs = ["1", "2", "3", "4"]

fn cars_taking(limits: [Power]) -> List<Car> {
  List.filled_by(limits.size, i => Car { connector: plugs[i], max_kw: limits[i] })
}

fn row(max_kw: Power, connectors: [Text] = []) -> Budget {
  Budget { name: "Pole", connectors, max_kw, party: :site }
}

test "what a slow car leaves goes to the others" {
  expect shares(cars_taking([3.7, 11, 11]), [row(22)]) == [
    Share { watts: 3700 },
    Share { watts: 9150, held_by: [0] },
    Share { watts: 9150, held_by: [0] },
  ]
}

test "a row with just enough room holds nobody" {
  expect shares(cars_taking([11, 11]), [row(22)])
    == [Share { watts: 11_000 }, Share { watts: 11_000 }]
  expect shares(cars_taking([11, 11]), [row(21.999)]).map(share => share.watts) == [10_999, 10_999]
}

test "what a pole's cars can't use goes to the rest of the site" {
  expect shares(cars_taking([11, 11, 22]), [row(25), row(11, ["1", "2"])]) == [
    Share { watts: 5500, held_by: [1] },
    Share { watts: 5500, held_by: [1] },
    Share { watts: 14_000, held_by: [0] },
  ]
}

test "rows that have no room for the same step all hold their cars" {
  expect shares(cars_taking([11, 11, 11]), [row(11, ["1", "2"]), row(16.502)]) == [
    Share { watts: 5500, held_by: [0, 1] },
    Share { watts: 5500, held_by: [0, 1] },
    Share { watts: 5500, held_by: [1] },
  ]
}

test "the largest and the smallest powers are divided" {
  expect shares(cars_taking([10_000, 10_000, 0]), [row(10_000)]).map(share => share.watts)
    == [5_000_000, 5_000_000, 0]
  expect shares(cars_taking([11, 11]), [row(0.001)])
    == [Share { watts: 0, held_by: [0] }, Share { watts: 0, held_by: [0] }]
}

type Plug = Int where 0 <= it < 4
type Watts = Int where 0 <= it <= 40

test "shares agree with a model that rises a watt at a time" (
  wanted: List<(Plug, Watts)>,
  supplies: List<(List<Plug>, Watts)>,
) {
  cars =
    wanted.map(((plug, watts)) => Car { connector: plugs[plug], max_kw: Kilowatts.units(watts) })
  rows = supplies.map(((under, watts)) => {
    row(Kilowatts.units(watts + 1), under.map(plug => Text(plugs[plug])))
  })

  expect shares(cars, rows) == model_shares(cars, rows)
}
