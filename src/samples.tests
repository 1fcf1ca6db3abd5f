// Attempts for the tests to start from. Times are counted from the start of a test's day.
import ./attempts { Attempt, Connector, Reading }
import ./faults { ErrorCode }
import ./units { Power }

pub fn at(offset: Duration) -> Moment { Moment.epoch() + offset }

pub fn plug(name: Str, site: Str = "Utrecht") -> Connector {
  Connector { site, name, current: :dc, rated_kw: 100 }
}

// A try of one minute that delivers nothing.
pub fn dud(id: Str, from: Duration = 0s, on: Str = "1", codes: [Text] = []) -> Attempt {
  Attempt {
    id,
    connector: plug(on),
    began: at(from),
    ended: at(from + 1m),
    ending: :fault,
    card: "anna",
    error_codes: codes,
  }
}

// Half an hour at a steady power, which the driver ends.
pub fn charge(id: Str, from: Duration = 0s, on: Str = "1", kw: Power = 100) -> Attempt {
  Attempt {
    ..dud(id, from, on),
    ended: at(from + 30m),
    ending: :driver,
    readings: [Reading { at: at(from), kw }],
  }
}

pub const known_codes: Map<Text, ErrorCode> = Map.of_pairs([
  ("lock", ErrorCode { party: :site, explains: [:start], meaning: "the plug didn't lock" }),
  ("hot", ErrorCode { party: :site, explains: [:speed, :completion], meaning: "overheated" }),
  ("card", ErrorCode { party: :provider, explains: [:start], meaning: "card declined" }),
  ("bms", ErrorCode { party: :vehicle, explains: [:completion], meaning: "battery fault" }),
])
