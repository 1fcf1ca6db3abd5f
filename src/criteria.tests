import ./samples { charge }

test "a completed charge has a normal end and at least the least energy" {
  criteria = Criteria {}
  expect criteria.is_completed(charge("a", kw: 1))
  expect not criteria.is_completed(charge("a", kw: 0.999))
  expect criteria.is_completed(Attempt { ..charge("a"), ending: :vehicle })
  expect not criteria.is_completed(Attempt { ..charge("a"), ending: each(:fault, :unknown) })
}

test "criteria are read from JSON, with times in seconds" {
  expect json.decode_strict<Criteria>(`{"retry_window": 60}`) == Criteria { retry_window: 1m }
  wrong = each(`{"retry_window": -1}`, `{"min_kwh": 0}`, `{"retry_windo": 1}`)
  expect json.decode_strict<Criteria>(wrong) fails json.Error { .. }
}
