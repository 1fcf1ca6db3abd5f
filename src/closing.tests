import ./attempts { Reading }
import ./samples { at, charge, dud, plug }

// It's read every ten minutes, and seems to last for half an hour.
fn left_open() -> Attempt {
  readings = List.filled_by(4, i => Reading { at: at(i * 10m), kw: 100 })
  Attempt { ..charge("open"), ending: :unknown, readings }
}

test "the first later attempt on its connector ends it, and its readings from then on" {
  (next, kept) = each((1us, 1), (10m, 1), (10m + 1us, 2), (30m - 1us, 3))
  others: List<Attempt> = [dud("last", 30m - 1us), dud("next", next), dud("before", -1m)]
  cut = Attempt { ..left_open(), ended: at(next), readings: left_open().readings[..kept] }
  expect close([left_open()] + others) == [cut] + others
}

test "one that begins with it, as it ends or elsewhere doesn't" {
  other = each(dud("with"), dud("after", 30m), dud("beside", 10m, on: "2"), Attempt {
    ..dud("away", 10m),
    connector: plug("1", "Breda"),
  })

  expect close([left_open(), other]) == [left_open(), other]
}

test "an attempt with a known ending is never cut short" {
  attempts = [Attempt { ..left_open(), ending: each(:driver, :vehicle, :fault) }, dud("next", 10m)]
  expect close(attempts) == attempts
}
