import ./attempts { Attempt }
import ./budgets { Budget }
import ./network { Network }
import ./samples { at, charge, dud, known_codes, plug }

fn reports(attempts: [Attempt], names: [Text] = []) -> List<SiteReport> {
  report(names, Network { attempts, error_codes: known_codes }.visits(Criteria {}), Criteria {})
}

const lock: Cause = :error("lock", :site, "the plug didn't lock")

test "a lost visit counts under one cause, and once for each connector that it tried" {
  summary = reports([
    dud("a1", 0m, "1", ["lock"]),
    dud("a2", 2m, "1", ["lock"]),
    dud("a3", 4m, "2"),
    dud("b", 1h, "2", ["lock"]),
    dud("c", 2h, "2", ["E99"]),
    dud("d1", 3h, "3", ["lock"]),
    charge("d2", 3h + 2m, "4"),
    charge("e", 5h),
  ])[0]

  expect (summary.smooth, summary.troubled, summary.failed, summary.unexplained) == (1, 1, 3, 2)
  expect summary.causes == [
    CauseLosses { cause: lock, lost_visits: 2 },
    CauseLosses { cause: :unexplained(["E99"]), lost_visits: 1 },
  ]
  expect summary.connectors == [
    ConnectorLosses {
      connector: "2",
      lost_visits: 3,
      causes: Set.of<Cause>([:unexplained([]), lock, :unexplained(["E99"])]),
    },
    ConnectorLosses { connector: "1", lost_visits: 1, causes: Set.of([lock]) },
  ]
  expect summary.connectors[0].causes.keys() == [:unexplained([]), lock, :unexplained(["E99"])]
}

test "each site is graded on its own visits, and one without any is still listed" {
  elsewhere = Attempt { ..dud("b", codes: ["lock"]), connector: plug("1", "Breda") }
  summaries = reports([charge("a"), elsewhere], names: ["Utrecht", "Delft"])
  expect summaries.map(summary => "{summary.site} {summary.at_best?.letter.name else "-"}")
    == ["Breda e", "Delft -", "Utrecht a"]
}

test "a visit counts once under each budget that held it back, and the most come first" {
  var records = Network {
    attempts: [
      charge("a1", 0m, kw: 20),
      charge("a2", 30m, kw: 20),
      charge("a3", 1h, kw: 20),
      Attempt { ..charge("b", 3h, kw: 20), ended: at(3h + 1m) },
      charge("c", 5h, kw: 20),
    ],
  }

  records.budgets["Utrecht"] = [
    Budget { name: "Pole 2", until: at(1h), max_kw: 20, party: :grid },
    Budget { name: "Street", from: at(1h), until: at(4h), max_kw: 20, party: :grid },
    Budget { name: "Pole", from: at(4h), max_kw: 20, party: :site },
  ]
  summary = report([], records.visits(Criteria {}), Criteria {})[0]
  expect (summary.troubled, summary.failed) == (2, 1)
  expect summary.budgets.map(held => "{held.budget.name}: {held.visits}")
    == ["Street: 2", "Pole: 1", "Pole 2: 1"]
}

test "a period's report counts only its visits, and lists a site that was visited outside it" {
  elsewhere = Attempt { ..dud("b", codes: ["lock"]), connector: plug("1", "Breda") }
  during: List<Attempt> = [dud("c", 1h, "2", ["E99"]), charge("d", 2h)]
  attempts = during + [dud("a", 0m, "1", ["lock"]), elsewhere, dud("e", 3h, "3")]
  visits = Network { attempts, error_codes: known_codes }.visits(Criteria {})

  expect report(["Delft"], visits, Criteria {}, Period { from: at(1h), until: at(3h) })
    == reports(during, names: ["Breda", "Delft"])
  expect report([], visits, Criteria {}, Period { from: at(0m), until: at(3h + 1us) })
    == reports(attempts)
}
