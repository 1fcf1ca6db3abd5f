import ./attempts { Attempt, Reading }
import ./network { Network }
import ./samples { at, charge, dud, known_codes }

fn verdict(attempts: [Attempt]) -> Verdict {
  [visit] = Network { attempts, error_codes: known_codes }.visits(Criteria {})
    else panic("these attempts are one visit")
  visit.verdict
}

fn lock_fault(connector: Str) -> Fault {
  Fault { connector, problem: :no_start, cause: :error("lock", :site, "the plug didn't lock") }
}

test "a visit without faults is smooth" {
  expect verdict([charge("a")]) == :smooth
  expect verdict([charge("a"), charge("b", 35m)]) == :smooth
}

test "three plugs before one works is a troubled visit, and without it one failed visit" {
  tries: List<Attempt> = [
    dud("a", 0m, "1", ["lock"]),
    dud("b", 2m, "2", ["lock"]),
    dud("c", 4m, "3", ["lock"]),
  ]
  expect verdict(tries + [charge("d", 6m, "4")]) == :troubled(lock_fault("3"))
  expect verdict(tries) == :failed(lock_fault("3"))
}

test "the site's fault comes before an unexplained one, and that before anyone else's" {
  site = dud("a", 0m, "1", ["lock"])
  mystery = dud("b", 2m, "2", ["E99", "E1", "E99"])
  card = dud("c", 4m, "3", ["card"])
  expect verdict([site, mystery, card]) == :failed(lock_fault("1"))
  expect verdict([mystery, card])
    == :failed(Fault { connector: "2", problem: :no_start, cause: :unexplained(["E1", "E99"]) })
}

test "a lost visit is put down to what lost it, and not to a late start" {
  attempt = Attempt {
    ..charge("a"),
    ending: :fault,
    error_codes: ["lock", "bms"],
    readings: [Reading { at: at(29m), kw: 100 }],
  }

  expect verdict([attempt]) is :failed(fault) and fault.cause.party() == :vehicle
}

test "interrupted charges that add up to enough aren't a lost visit" {
  first = Attempt { ..charge("a"), ended: at(6m), ending: :fault }
  second = Attempt { ..charge("b", 10m), ended: at(16m), ending: :fault }
  expect verdict([first, second]) is :troubled(_)
  expect verdict([first, Attempt { ..second, ended: at(16m - 1s) }]) is :failed(_)
}
