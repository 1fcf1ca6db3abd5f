// Attempts for the tests to start from. Times are counted from the start of a test's day.
import ./attempts { Attempt, Connector, Reading }
import ./budgets { Budget }
import ./faults { Cause, ErrorCode }
import ./grades { Grade }
import ./sites { CauseLosses, ConnectorLosses, SiteReport }
import ./units { Power }

pub fn at(offset: Duration) -> Moment { Moment.epoch() + offset }

pub fn plug(name: Str, site: Str = "Utrecht") -> Connector {
  Connector { site, name, current: :dc, rated_kw: 100 }
}

// A try of one minute that delivers nothing.
pub fn dud(id: Str, from: Duration = 0s, on: Str = "1", codes: [Text] = []) -> Attempt {
  Attempt {
    id,
    connector: plug(on),
    began: at(from),
    ended: at(from + 1m),
    ending: :fault,
    card: "anna",
    error_codes: codes,
  }
}

// Half an hour at a steady power, which the driver ends.
pub fn charge(id: Str, from: Duration = 0s, on: Str = "1", kw: Power = 100) -> Attempt {
  Attempt {
    ..dud(id, from, on),
    ended: at(from + 30m),
    ending: :driver,
    readings: [Reading { at: at(from), kw }],
  }
}

pub const known_codes: Map<Text, ErrorCode> = Map.of_pairs([
  ("lock", ErrorCode { party: :site, explains: [:start], meaning: "the plug didn't lock" }),
  ("hot", ErrorCode { party: :site, explains: [:speed, :completion], meaning: "overheated" }),
  ("fan", ErrorCode { party: :site, explains: [:speed], meaning: "a fan has stopped" }),
  ("cold", ErrorCode { party: :vehicle, explains: [:speed], meaning: "cold battery" }),
  ("card", ErrorCode { party: :provider, explains: [:start], meaning: "card declined" }),
  ("bms", ErrorCode { party: :vehicle, explains: [:completion], meaning: "battery fault" }),
])

// No two of its counts are equal, so none can be printed in another's place.
pub fn busy_site() -> SiteReport {
  SiteReport {
    site: "Ede",
    smooth: 80,
    troubled: 11,
    failed: 9,
    unexplained: 7,
    at_best: Grade { letter: :b, score: 96 },
    at_worst: Grade { letter: :d, score: 89.5 },
    causes: [
      CauseLosses { cause: :unexplained(["E1", "E2"]), lost_visits: 6 },
      CauseLosses { cause: :grid_restriction, lost_visits: 3 },
    ],
    connectors: [
      ConnectorLosses {
        connector: "left",
        lost_visits: 8,
        causes: Set.of<Cause>([:grid_restriction, :unexplained(["E1", "E2"])]),
      },
      ConnectorLosses {
        connector: "right",
        lost_visits: 2,
        causes: Set.of([Cause.grid_restriction]),
      },
    ],
  }
}

pub fn borrowed(rows: [Budget]) -> List<read Budget> {
  var found = List<read Budget>()
  for row in rows { found.push(row) }
  found
}
