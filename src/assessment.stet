// Tests one attempt against the criteria, and looks for the cause of each problem.
part proofs/assessment

import ./attempts { Attempt }
import ./blame
import ./criteria { Criteria }
import ./facts { Facts, is_enough }
import ./faults { Cause, ErrorCode, Fault, Holder, Problem }
import ./holders
import ./speed { Speed }
import ./supply { Supply }
import ./timeline {
  Stretch, Timeline, adds_up, charging_adds_up, over_time, parking_adds_up, same_instants,
  waiting_adds_up,
}
import ./units { Energy, Power }

pub type Assessment {
  pub readonly attempt: Attempt,
  pub readonly faults: List<Fault>,
  pub readonly is_car_limited: Bool,  // It was slow only because of the car, which isn't a fault.
}

// It has a fault on the attempt's connector for each criterion that was missed, and no others. Each
// has the cause that the rules give it, and nobody is blamed without evidence.
pub spec fn Assessment.follows(
  self,
  facts: Facts,
  known: Map<Text, ErrorCode>,
  criteria: Criteria,
) -> Bool {
  @is_car_limited == facts.is_slowed_by_car(criteria)
    and (every fault in @faults { is_justified(fault, facts, known, criteria) })
    and @faults.map(fault => fault.problem) == facts.problems(criteria)
    and owns_small_charges(@faults, facts, criteria)
}

// Low output is blamed for a small charge only beside slow charging that's the site's, by a code or
// by low output. Such a charge is never unexplained if the shown demand was enough, and the car
// didn't keep up with it.
spec fn owns_small_charges(found: [Fault], facts: Facts, criteria: Criteria) -> Bool {
  opaque
  shown = facts.shown_demand(criteria)
  is_starved = is_enough(shown, criteria)
    and not facts.keeps_up_with(shown, criteria)
    and any slow in found {
      slow.problem is :slow and slow.cause is :low_output | :error(_, :site, _)
    }

  every fault in found {
    if fault.problem is :too_little and fault.cause is :low_output | :unexplained(_) {
      (fault.cause is :low_output) == is_starved
    }
  }
}

pub spec fn is_justified(
  fault: Fault,
  facts: Facts,
  known: Map<Text, ErrorCode>,
  criteria: Criteria,
) -> Bool {
  opaque
  fault.connector == facts.attempt.connector.name
    and facts.has_problem(fault.problem, criteria)
    and blame.is_cause(fault.cause, fault.problem, facts, known, criteria)
    and blame.has_evidence(fault, facts, known, criteria)
    and blame.blames_outages(fault, facts)
}

pub fn assess(
  take attempt: Attempt,
  timeline: Timeline,
  known: Map<Text, ErrorCode>,
  criteria: Criteria,
  supply: Supply = Supply.unshared(),
) -> Assessment {
  proved require timeline.facts.attempt == attempt
    and supply.divides(timeline.facts.site, attempt.connector.name)
  claim result.attempt == old attempt
  claim result.follows(timeline.facts, known, criteria)
  claim result.faults.any(fault => fault.problem.is_fatal) == not criteria.is_completed(old attempt)

  // A car at its own limit is never found slow, whatever else was logged.
  claim if speed.at_cars_limit(
    timeline.charging(),
    (old attempt).connector.rated_kw,
    criteria.min_speed_percent,
  ) {
    every fault in result.faults { fault.problem != :slow }
  }

  pace = speed.judge(timeline.charging(), attempt.connector.rated_kw, criteria.min_speed_percent)
  prove is_pace_of(pace, timeline.facts, criteria) by {
    pace_adds_up(timeline, pace, attempt.connector.rated_kw, criteria)
  }

  evidence = Evidence { attempt, timeline, supply, pace, criteria }
  found = evidence.problems().map(problem => evidence.fault(problem, known))
  proof small_charges_are_owned(found, timeline.facts, known, criteria)
  Assessment { attempt, faults: found, is_car_limited: pace is :car_limited }
}

type Evidence {
  attempt: read Attempt,
  timeline: read Timeline,
  supply: read Supply,
  pace: Speed,
  criteria: Criteria,
}
  claim @timeline.facts.attempt == @attempt
    and @supply.divides(@timeline.facts.site, @attempt.connector.name)
  claim is_pace_of(@pace, @timeline.facts, @criteria)

spec fn is_pace_of(pace: Speed, facts: Facts, criteria: Criteria) -> Bool {
  (pace is :full) == facts.keeps_up_with(facts.at_rated(), criteria)
    and (pace is :full | :car_limited) == facts.keeps_up_with(facts.at_car_limit(), criteria)
    and (pace is :grid_limited) == facts.is_slowed_by_grid(criteria)
}

fn Evidence.problems(self) -> List<Problem> {
  claim if result.has(:slow) { @pace is :grid_limited | :slow }
  claim result == @timeline.facts.problems(@criteria)

  proof waiting_adds_up(@timeline)
  spec facts = @timeline.facts
  prove @attempt.energy() == facts.delivered()
  prove @criteria.is_completed(@attempt)
    == (@attempt.ending is :driver | :vehicle and is_enough(facts.delivered(), @criteria))
  if @attempt.energy() == 0 { return [:no_start] }

  var problems = List<Problem>()
  if @waited_too_long(stretch => stretch.is_car_paused()) { problems.push(:late_start) }
  prove problems.has(:late_start) == (facts.wait() > @criteria.max_start_wait.micros())
  if @pace is :grid_limited | :slow { problems.push(:slow) }
  if not @criteria.is_completed(@attempt) {
    problems.push(if @attempt.ending.is_normal { :too_little } else { :interrupted })
  }

  problems
}

fn Evidence.waited_too_long(self, is_excused: fn(Stretch) -> Bool) -> Bool {
  wait = @timeline.waiting()
    .sum(stretch => if is_excused(stretch) { 0 } else { stretch.length.micros() })
  wait > @criteria.max_start_wait.micros()
}

fn Evidence.fault(self, problem: Problem, known: Map<Text, ErrorCode>) -> Fault {
  proved require @timeline.facts.has_problem(problem, @criteria)
  claim result.problem == problem and is_justified(result, @timeline.facts, known, @criteria)

  fault = Fault { connector: @attempt.connector.name, problem, cause: @cause(problem, known) }
  proof blame.cause_has_evidence(fault, @timeline.facts, known, @criteria)
  fault
}

// A limit that accounts for the whole problem comes before the error codes, because a charger that
// is starved of power logs errors of its own.
fn Evidence.cause(self, problem: Problem, known: Map<Text, ErrorCode>) -> Cause {
  proved require @timeline.facts.has_problem(problem, @criteria)
  claim blame.is_cause(result, problem, @timeline.facts, known, @criteria)

  if @limit_behind(problem) is some(cause) { return cause }
  if faults.logged_cause(@attempt.error_codes, known, problem.criterion) is some(cause) {
    return cause
  }

  if @is_low_output(problem, known) { return :low_output }

  var codes = @attempt.error_codes.sorted()
  codes.dedup()
  :unexplained(codes)
}

fn Evidence.limit_behind(self, problem: Problem) -> Cause? {
  claim result == blame.limit_behind(problem, @timeline.facts, @criteria)

  match problem {
    :no_start if @timeline.is_grid_off_throughout() => :grid_restriction
    :late_start if @waited_for_grid() => :grid_restriction
    :slow if @pace is :grid_limited => :grid_restriction
    :slow if @is_slowed_by_shares() => @shared_power()
    :interrupted if @timeline.ends_with_grid_off() => :grid_restriction
    :too_little => @limit_behind_small_charge()
    else => none
  }
}

// A late start would have been in time, but for an outage.
fn Evidence.waited_for_grid(self) -> Bool {
  claim result == (@timeline.facts.wait_with_grid_on() <= @criteria.max_start_wait.micros())

  proof waiting_adds_up(@timeline)
  not @waited_too_long(stretch => stretch.is_car_paused() or stretch.is_grid_off())
}

// A limit is the reason only if the connector's full power would have been enough in that time. For
// a car that kept up with its own limit, that includes the time in which it wanted no more.
fn Evidence.limit_behind_small_charge(self) -> Cause? {
  claim result == blame.limit_behind_small_charge(@timeline.facts, @criteria)

  rated = @attempt.connector.rated_kw
  spec facts = @timeline.facts
  spec charging = @timeline.charging()
  proof charging_adds_up(@timeline)
  prove rated == facts.attempt.connector.rated_kw
  prove over_time(charging, _ => rated.units) == facts.at_rated()
  prove over_time(charging, stretch => speed.car_allows(stretch, rated).units)
    == facts.at_car_limit()

  is_short_for_car = @falls_short_at(stretch => speed.car_allows(stretch, rated))
  prove is_short_for_car == not is_enough(facts.at_car_limit(), @criteria)
  on_offer = @on_offer()
  if @pace is :full | :car_limited and on_offer >= units.from_kwh(@criteria.min_kwh) {
    if is_short_for_car or not @is_fast_enough_for(on_offer) { return :car_limit }
  }

  if @falls_short_at(_ => rated) { return none }
  if is_short_for_car { return :car_limit }
  if @pace is :grid_limited { return :grid_restriction }

  if @at_felt_limits() < units.from_kwh(@criteria.min_kwh) { return :grid_restriction }

  is_kept_short_by_shares = @at_felt_shares() < units.from_kwh(@criteria.min_kwh)
  if @is_slowed_by_shares() or is_kept_short_by_shares { @shared_power() } else { none }
}

// The charge was too slow for the car and the grid, but fast enough for the shares that it felt.
fn Evidence.is_slowed_by_shares(self) -> Bool {
  claim result == @timeline.facts.is_slowed_by_shares(@criteria)

  if @pace is not :slow { return false }

  // This spares the sums for a car that was never held, as at any site without budgets.
  if @timeline.stretches.all(stretch => stretch.held_share is none) {
    proof felt_limits_add_up(@timeline, @criteria)
    proof felt_shares_add_up(@timeline, @criteria)
    return false
  }

  @is_fast_enough_for(@at_felt_shares())
}

fn Evidence.is_fast_enough_for(self, possible: Energy) -> Bool {
  claim result == @timeline.facts.keeps_up_with(possible, @criteria)

  speed.is_fast_enough(@attempt.energy(), possible, @criteria.min_speed_percent)
}

fn Evidence.at_felt_limits(self) -> Energy {
  claim result == @timeline.facts.at_felt_limits(@criteria)

  proof felt_limits_add_up(@timeline, @criteria)
  speed.at_felt_limits(
    @timeline.charging(),
    @attempt.connector.rated_kw,
    @criteria.min_speed_percent,
  )
}

fn Evidence.at_felt_shares(self) -> Energy {
  claim result == @timeline.facts.at_felt_shares(@criteria)

  proof felt_shares_add_up(@timeline, @criteria)
  speed.at_felt_shares(
    @timeline.charging(),
    @attempt.connector.rated_kw,
    @criteria.min_speed_percent,
  )
}

fn Evidence.shared_power(self) -> Cause {
  claim blame.shared_power(@timeline.facts, @criteria) == result

  proof shares_are_held_down(@timeline)
  proof costs_add_up(@timeline, @supply, @criteria)
  holder = holders.costliest(
    @timeline.charging(),
    @attempt.connector,
    @supply,
    @criteria.min_speed_percent,
  )
  named = holder else panic("shares account for a fault only if the car felt one")
  proof blame.costliest_is_named(named, @timeline.facts, @criteria)
  :shared_power(named)
}

// What the connector had for the car while it charged, and afterward while it wanted no more. A
// pause before the first power doesn't count, since that may be the handshake.
fn Evidence.on_offer(self) -> Energy {
  claim result == @timeline.facts.on_offer()

  proof charging_adds_up(@timeline)
  proof parking_adds_up(@timeline)
  rated = @attempt.connector.rated_kw
  charging = speed.energy_at(@timeline.charging(), _ => rated)
  declined =
    speed.energy_at(@timeline.parking(), stretch => if stretch.is_car_paused() { rated } else { 0 })
  prove charging == @timeline.facts.at_rated()
  charging + declined
}

fn Evidence.falls_short_at(self, power: fn(Stretch) -> Power) -> Bool {
  claim result
    == not is_enough(over_time(@timeline.charging(), stretch => power(stretch).units), @criteria)

  speed.energy_at(@timeline.charging(), power) < units.from_kwh(@criteria.min_kwh)
}

fn Evidence.is_low_output(self, problem: Problem, known: Map<Text, ErrorCode>) -> Bool {
  proved require @timeline.facts.has_problem(problem, @criteria)
  claim result == blame.is_low_output(problem, @timeline.facts, known, @criteria)

  if problem is not :slow | :too_little { return false }

  proof blame.some_budget_is_named(@timeline.facts, @criteria)
  demand = @shown_demand()
  if @is_fast_enough_for(demand) { return false }
  if problem is :slow { return true }

  // A small charge is the site's only if its slowness is, and the car wanted enough for a charge.
  why_slow = faults.logged_cause(@attempt.error_codes, known, :speed) else :low_output
  @pace is :slow
    and not @is_slowed_by_shares()
    and why_slow.party() == :site
    and demand >= units.from_kwh(@criteria.min_kwh)
}

fn Evidence.shown_demand(self) -> Energy {
  claim result == @timeline.facts.shown_demand(@criteria)

  proof felt_shares_add_up(@timeline, @criteria)
  speed.shown_demand(@timeline.charging(), @attempt.connector.rated_kw, @criteria.min_speed_percent)
}
