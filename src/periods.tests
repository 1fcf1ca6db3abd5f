import ./budgets { Budget }
import ./criteria { Criteria }
import ./network { Network }
import ./samples { at, charge, dud }

const second_hour = Period { from: at(1h), until: at(2h) }

fn ids(visit: Visit) -> Text { visit.tries.map(tried => tried.attempt.id).join("+") }

fn listed(period: Period, attempts: [Attempt]) -> Text {
  selected = period.select(Network { attempts }.visits(Criteria {}))
  selected.map(visit => "{ids(visit)} {visit.verdict.word()}").join(", ")
}

test "a period has its first moment, and not its last" {
  expect listed(second_hour, [charge("a", each(1h, 2h - 1us))]) == "a smooth"
  expect listed(second_hour, [charge("a", each(1h - 1us, 2h))]) == ""
}

test "an end without a time is open" {
  attempts = [charge("a", -100_000h), charge("b", 1h), charge("c", 100_000h)]
  expect listed(Period { from: at(1h) }, attempts) == "b smooth, c smooth"
  expect listed(Period { until: at(1h) }, attempts) == "a smooth"
  expect listed(Period {}, attempts) == "a smooth, b smooth, c smooth"
}

test "a period that ends as it begins is empty" {
  instant = Attempt { ..dud("a", 1h), ended: at(1h) }
  expect listed(Period { from: at(1h), until: at(1h) }, [each(instant, charge("a", 50m))]) == ""
}

test "a driver's tries across a period's end are one visit, in the period of the first" {
  (retry, expected) = each(
    (dud("b", 61m, "2"), "a+b failed"),
    (charge("b", 61m, "2"), "a+b troubled"),
    (Attempt { ..dud("b", 61m), card: none }, "a+b failed"),
  )
  attempts = [retry, dud("a", 58m)]
  expect listed(Period { until: at(1h) }, attempts) == expected
  expect listed(second_hour, attempts) == ""
}

test "a car from outside the period still takes its share of a budget" {
  neighbour = Attempt { ..charge("b", each(59m, 61m), "2", kw: 50), card: "bram" }
  var records = Network { attempts: [charge("a", 1h, kw: 50), neighbour] }
  records.budgets["Utrecht"] = [Budget { name: "Pole", max_kw: 100, party: :grid }]

  selected = Period { from: at(1h), until: at(61m) }.select(records.visits(Criteria {}))
  expect selected.map(ids) == ["a"]
  expect selected[0].faults().map(fault => fault.cause.words()) == ["shared power (Pole)"]
}

test "a fleet's month of failures isn't hidden in the month before" {
  attempts = List.filled_by(224, i => {
    stay = if i < 112 { charge("{i}", i * 6h, "{i % 2}") } else { dud("{i}", i * 6h, "{i % 2}") }
    Attempt { ..stay, ended: stay.began + 8h, card: "fleet", car: "van {i % 8}" }
  })

  second_month = Period { from: at(112 * 6h) }.select(Network { attempts }.visits(Criteria {}))
  expect second_month.map(visit => visit.verdict.word()) == List.filled(112, Text("failed"))
}

// There are few drivers and times, so that visits often lie across a period's end.
type Driver = anna | bram
type Minute = Int where 0 <= it <= 90

test "periods that follow each other list each visit once, unchanged and in order" (
  tries: List<(Driver?, Minute, Bool)>,
  cuts: (Minute, Minute),
) {
  attempts = List.filled_by(tries.size, i => {
    (driver, minute, works) = tries[i]
    attempt = if works { charge("{i}", minute * 1m) } else { dud("{i}", minute * 1m) }
    Attempt { ..attempt, card: driver?.name }
  })

  all = Network { attempts }.visits(Criteria {})
  from = at(min(cuts.0, cuts.1) * 1m)
  until = at(max(cuts.0, cuts.1) * 1m)
  during = Period { from, until }.select(all)
  expect Period { until: from }.select(all) + during + Period { from: until }.select(all) == all
  for visit in during {
    expect visit.tries.all(tried => from <= tried.attempt.began)
    expect visit.tries.any(tried => tried.attempt.began < until)
  }
}
