import ./attempts { Attempt, Reading }
import ./network { Network }
import ./samples { at, charge, dud, known_codes }
import ./units { Power }

// The scores at best and at worst, after adding one smooth visit.
fn scores(attempts: [Attempt], criteria: Criteria = Criteria {}) -> List<Score> {
  records = Network { attempts: attempts + [charge("smooth", 24h)], error_codes: known_codes }
  Outlook.all.filter_map(outlook => grade(records.visits(criteria), outlook, criteria)?.score)
}

test "a failed visit costs the same however many tries it had" {
  expect scores([dud("a", codes: ["lock"])]) == [50, 50]
  expect scores([dud("a", codes: ["lock"]), dud("b", 2m, "2", ["lock"])]) == [50, 50]
}

test "a troubled visit costs the operator's weight" {
  troubled = [dud("a", codes: ["lock"]), charge("b", 2m)]
  expect scores(troubled) == [75, 75]
  expect scores(troubled, Criteria { troubled_weight_percent: 20 }) == [90, 90]
}

test "an unexplained failure counts only at worst" { expect scores([dud("a")]) == [100, 50] }

test "other parties' faults and slow cars cost nothing" {
  expect scores([dud("a", codes: ["card"])]) == [100, 100]
  kw: Power = each(0.1, 7.4)
  slow_car = Attempt { ..charge("a"), readings: [Reading { at: at(0s), kw, requested_kw: kw }] }
  expect scores([slow_car]) == [100, 100]
}

test "a car's failure doesn't erase the site's late start" {
  attempt = Attempt {
    ..charge("a"),
    ending: :fault,
    error_codes: ["lock", "bms"],
    readings: [Reading { at: at(29m), kw: 100 }],
  }

  expect scores([attempt]) == [75, 75]
}

test "a charge that the site breaks off is lost if a slow car hadn't got enough yet" {
  kw: Power = each(30, 40)
  readings: List<Reading> = [Reading { at: at(0s), kw, requested_kw: kw }]
  cut = Attempt { ..charge("a"), ending: :fault, error_codes: ["hot"], readings }
  expect scores([cut]) == if kw == 30 { [50, 50] } else { [75, 75] }
}

test "a score is rounded down" { expect scores([dud("a"), charge("b", 1h)]) == [100, 66.66] }

test "a grade begins at its floor" {
  edges: List<Score> = [98, 97.99, 95, 94.99, 90, 89.99, 80, 79.99]
  expect edges.map(score => letter_for(score, GradeFloors {})) == [:a, :b, :b, :c, :c, :d, :d, :e]
}

test "no visits give no grade" { expect grade([], :at_best, Criteria {}) is none }
