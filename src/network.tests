// These follow generated charges from the records to the verdict.
import ./attempts { Reading }
import ./grades
import ./grid { Restriction }
import ./samples { at, charge, known_codes }
import ./units { Kilowatts, Percent }

type Minute = Int where 0 <= it < 30
type Kw = Int where 1 <= it <= 120

// A charge of half an hour on a connector of 100 kW, whose charger logs that it overheated. The
// battery reaches 80% at minute `taper`, where the car's limit and the power both change.
data Story {
  taper: Minute,
  car: (Kw, Kw),
  delivered: (Kw, Kw),
  restrictions: List<(Minute, Minute, Kw)>,
}

fn Story.visit(self, criteria: Criteria) -> Visit {
  var readings = List<Reading>()
  if @taper > 0 {
    readings.push(Reading { at: at(0m), kw: Kilowatts(@delivered.0), battery_percent: 20 })
  }

  readings.push(Reading { at: at(@taper * 1m), kw: Kilowatts(@delivered.1), battery_percent: 80 })
  var records = Network {
    attempts: [Attempt { ..charge("a"), model: "Kona", readings, error_codes: ["hot"] }],
    error_codes: known_codes,
  }

  records.curves["Kona"] = [
    vehicles.Step { current: :dc, from_percent: 0, max_kw: Kilowatts(@car.0) },
    vehicles.Step { current: :dc, from_percent: 80, max_kw: Kilowatts(@car.1) },
  ]
  records.restrictions["Utrecht"] = Schedule(@restrictions.map(((from, until, kw)) => {
    Restriction { from: at(from * 1m), until: at(until * 1m), max_kw: Kilowatts(kw) }
  }))

  records.visits(criteria)[0]
}

// Adds up the energy a minute at a time.
fn Story.model_blame(self, share: Percent) -> Text {
  var delivered = 0, car_allows = 0, both_allow = 0
  for minute in 0..30 {
    delivered += if minute < @taper { @delivered.0 } else { @delivered.1 }
    var limit: Int = min(100, if minute < @taper { @car.0 } else { @car.1 })
    car_allows += limit
    for (from, until, kw) in @restrictions {
      if from <= minute < until { limit = min(limit, kw) }
    }

    both_allow += limit
  }

  if 100 * delivered >= share * car_allows { return "nobody" }
  if 100 * delivered >= share * both_allow { "grid" } else { "site" }
}

test "the blame for speed agrees with a plain model" (story: Story, share: Percent) {
  verdict = story.visit(Criteria { min_speed_percent: share }).verdict
  expect (verdict.fault()?.cause.responsibility() else "nobody") == story.model_blame(share)
}

test "a car that follows its own curve costs the site nothing" (story: Story, share: Percent) {
  criteria = Criteria { min_speed_percent: share, min_kwh: each(0.5, 50) }
  visit = Story { ..story, delivered: story.car }.visit(criteria)
  expect grades.grade([visit], :at_worst, criteria)?.score == 100
}
