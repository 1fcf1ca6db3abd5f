// What can go wrong in an attempt, why, and who answers for it.

pub type Criterion = start | speed | completion

// A fatal problem leaves the driver without a completed charge.
pub table Problem | criterion: Criterion | is_fatal: Bool | words: Str {
  no_start        | :start               | true           | "didn't start"
  late_start      | :start               | false          | "started late"
  slow            | :speed               | false          | "charged slowly"
  interrupted     | :completion          | true           | "didn't end normally"
  too_little      | :completion          | true           | "delivered too little"
}

// `provider` is whoever issues the charge card or takes the payment.
pub type Party = site | vehicle | driver | grid | provider

// Who answers for a supply that connectors share.
pub type Supplier = site | grid

// A budget that holds a car's share down.
pub data Holder { name: Text, party: Supplier }

// What the operator says about an error code. It's evidence only for the criteria in `explains`, so
// a declined card can't be the reason that charging was slow.
pub data ErrorCode { party: Party, explains: List<Criterion>, meaning: Text }

pub type Cause =
  | error(code: Text, party: Party, meaning: Text)
  | grid_restriction
  | car_limit
  | shared_power(Holder)
  | low_output  // The car asked for more, and the grid and its share allowed it.
  | unexplained(codes: List<Text>)  // These were logged, but explain nothing.

// Returns none if nobody can be blamed.
pub fn Cause.party(self) -> Party? {
  claim (result is none) == (self is :unexplained(_))
  claim (result == :site)
    == (self is :low_output | :error(_, :site, _) | :shared_power(Holder { party: :site, .. }))

  match self {
    :error(_, party, _) => party
    :grid_restriction => :grid
    :car_limit => :vehicle
    :shared_power(holder) => if holder.party is :site { :site } else { :grid }
    :low_output => :site
    :unexplained(_) => none
  }
}

pub fn Cause.responsibility(self) -> Text { @party()?.name else "unexplained" }

pub fn Cause.words(self) -> Text {
  match self {
    :error(code, _, meaning) => "{meaning} ({code})"
    :grid_restriction => "grid restriction"
    :car_limit => "the car's own limit"
    :shared_power(holder) => "shared power ({holder.name})"
    :low_output => "less power than the car asked for"
    :unexplained(codes) if codes.is_empty() => "no known cause"
    :unexplained(codes) => "no known cause (logged {codes.join(", ")})"
  }
}

pub data Fault { connector: Text, problem: Problem, cause: Cause }

pub fn Fault.is_sites(self) -> Bool { @cause.party() == :site }
pub fn Fault.is_unexplained(self) -> Bool { @cause is :unexplained(_) }

// The first code that explains the criterion wins, since later errors tend to follow from it.
pub fn logged_cause(codes: [Text], known: Map<Text, ErrorCode>, criterion: Criterion) -> Cause? {
  spec first =
    codes.first_where(code => known.get(code) is some(entry) and entry.explains.has(criterion))
  claim (result is none) == (first is none)
  claim if first is some(code) {
    known.get(code) is some(entry) and result == :error(code, entry.party, entry.meaning)
  }

  for code in codes {
    entry = known.get(code) else continue
    if entry.explains.has(criterion) { return :error(code, entry.party, entry.meaning) }
  }

  none
}
