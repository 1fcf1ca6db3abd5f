// What the records say about one attempt, a microsecond at a time. Only claims use this. It's
// kept apart from the timeline's working, so that one slip can't change both.
import ./attempts { Attempt }
import ./budgets { Budget, Car }
import ./criteria { Criteria }
import ./division { Division, is_under, rows_at }
import ./faults { Holder, Problem }
import ./grid { Schedule }
import ./units { Kilowatts, Percent, Power }
import ./vehicles { Step }

pub spec data Facts {
  attempt: Attempt,
  curve: List<Step>,
  schedule: Schedule,
  site: Site = Site {},
}

// All the attempts at a site, each by its own records alone, and the budgets that they share.
pub spec data Site { attempts: List<Facts> = [], budgets: List<Budget> = [] }

pub spec fn Facts.began(self) -> Int { @attempt.began.micros() }
pub spec fn Facts.ended(self) -> Int { @attempt.ended.micros() }

// The moment at which an attempt ends takes no time, so its time runs out in the instant before.
pub spec fn Facts.last_instant(self) -> Int { max(@began(), @ended() - 1) }

pub spec fn Facts.watts(self, instant: Int) -> Int { @attempt.watts_at(instant) }

// A request lasts only as long as its reading.
pub spec fn Facts.request(self, instant: Int) -> Power? {
  as_counted(@attempt.latest_reading(instant)?.requested_kw)
}

// A battery level lasts until the next one that's reported.
pub spec fn Facts.level(self, instant: Int) -> Percent? {
  @attempt.readings.last_where(reading => {
    reading.at.micros() <= instant and reading.battery_percent is not none
  })?.battery_percent
}

pub spec fn Facts.model_limit(self, instant: Int) -> Power? {
  as_counted(vehicles.step_in_force(@curve, @attempt.connector.current, @level(instant))?.max_kw)
}

// A request or a curve's step below 50 watts counts as 0. One that isn't known stays unknown.
pub spec fn as_counted(limit: Power?) -> Power? {
  if limit is some(most) and most.units < 50 { 0 } else { limit }
}

pub spec fn Facts.grid_limit(self, instant: Int) -> Power? { @schedule.limit_in_force(instant) }
pub spec fn Facts.grid_since(self, instant: Int) -> Moment? { @schedule.in_force_since(instant) }
pub spec fn Facts.is_grid_off(self, instant: Int) -> Bool { @grid_limit(instant) == 0 }

// No power has flowed yet.
pub spec fn Facts.is_waiting(self, instant: Int) -> Bool {
  every earlier in @began()..instant + 1 { @watts(earlier) == 0 }
}

// The car takes power, or asks for some.
pub spec fn Facts.is_active(self, instant: Int) -> Bool {
  @watts(instant) > 0 or (@request(instant) is some(asked) and asked > 0)
}

// Power has begun, and the car is active now or later, or else the grid has been off since it was.
// Any other time after the wait is parking.
pub spec fn Facts.is_charging(self, instant: Int) -> Bool {
  not @is_waiting(instant) and any active in @began()..@ended() + 1 {
    @is_active(active) and every since in active + 1..instant + 1 { @is_grid_off(since) }
  }
}

pub spec fn Facts.is_parked(self, instant: Int) -> Bool {
  not @is_waiting(instant) and not @is_charging(instant)
}

// The most that the connector, and then the car too, and then the grid too, allow. All are in
// watts.
pub spec fn Facts.rated(self) -> Int { @attempt.connector.rated_kw.units }

pub spec fn Facts.car_allows(self, instant: Int) -> Int {
  capped(capped(@rated(), @request(instant)), @model_limit(instant))
}

pub spec fn Facts.all_allow(self, instant: Int) -> Int {
  capped(@car_allows(instant), @grid_limit(instant))
}

spec fn capped(watts: Int, limit: Power?) -> Int {
  if limit is some(most) and most.units < watts { most.units } else { watts }
}

pub spec fn Facts.is_car_paused(self, instant: Int) -> Bool {
  @request(instant) == 0 or @model_limit(instant) == 0
}

// Adds something up over the instants that `is_in` picks.
pub spec fn Facts.total(self, is_in: fn(Int) -> Bool, amount: fn(Int) -> Int) -> Int {
  @attempt.instants().sum(instant => if is_in(instant) { amount(instant) } else { 0 })
}

// The energy that was delivered, and that each limit would have allowed while the car was charging.
// All are in microjoules.
pub spec fn Facts.delivered(self) -> Int { @attempt.delivered() }

pub spec fn Facts.at_rated(self) -> Int { @total(instant => @is_charging(instant), _ => @rated()) }

pub spec fn Facts.at_car_limit(self) -> Int {
  @total(instant => @is_charging(instant), instant => @car_allows(instant))
}

pub spec fn Facts.at_felt_limits(self, criteria: Criteria) -> Int {
  @total(instant => @is_charging(instant), instant => @felt_limits_allow(instant, criteria))
}

pub spec fn Facts.at_felt_shares(self, criteria: Criteria) -> Int {
  @total(instant => @is_charging(instant), instant => @felt_shares_allow(instant, criteria))
}

// The energy that the car is known to have wanted. Where its request is blank, that's what it got.
pub spec fn Facts.shown_demand(self, criteria: Criteria) -> Int {
  @total(instant => @is_charging(instant), instant => @demand(instant, criteria))
}

pub spec fn Facts.demand(self, instant: Int, criteria: Criteria) -> Int {
  if @request(instant) is none { @watts(instant) } else { @felt_shares_allow(instant, criteria) }
}

// What the connector had for the car while it charged, and afterward while it wanted no more.
pub spec fn Facts.on_offer(self) -> Int {
  @at_rated() + @total(
    instant => @is_parked(instant),
    instant => if @is_car_paused(instant) { @rated() } else { 0 },
  )
}

// The car got at least the required percentage of the energy that was possible.
pub spec fn Facts.keeps_up_with(self, possible: Int, criteria: Criteria) -> Bool {
  100 * @delivered() >= criteria.min_speed_percent * possible
}

// The charge was too slow for the connector, but fast enough for the car.
pub spec fn Facts.is_slowed_by_car(self, criteria: Criteria) -> Bool {
  not @keeps_up_with(@at_rated(), criteria) and @keeps_up_with(@at_car_limit(), criteria)
}

// At some instant of the charge, a restriction was below what the car could take, and the car was
// kept to it or was slow.
pub spec fn Facts.felt_grid(self, criteria: Criteria) -> Bool {
  any instant in @began()..@ended() { @feels_grid(instant, criteria) }
}

pub spec fn Facts.feels_grid(self, instant: Int, criteria: Criteria) -> Bool {
  is_slow = 100 * @watts(instant) < criteria.min_speed_percent * @car_allows(instant)
  @is_charging(instant)
    and @all_allow(instant) < @car_allows(instant)
    and (@watts(instant) <= @all_allow(instant) or is_slow)
}

// A restriction counts for as long as it lasts, if the car felt it at some instant.
pub spec fn Facts.felt_limits_allow(self, instant: Int, criteria: Criteria) -> Int {
  if @is_restriction_felt(@grid_since(instant), criteria) {
    @all_allow(instant)
  } else {
    @car_allows(instant)
  }
}

pub spec fn Facts.is_restriction_felt(self, since: Moment?, criteria: Criteria) -> Bool {
  any instant in @began()..@ended() {
    @grid_since(instant) == since and @feels_grid(instant, criteria)
  }
}

// The charge was too slow for the car, but fast enough for the restrictions that the car felt.
pub spec fn Facts.is_slowed_by_grid(self, criteria: Criteria) -> Bool {
  not @keeps_up_with(@at_car_limit(), criteria)
    and @keeps_up_with(@at_felt_limits(criteria), criteria)
}

// The most that the attempt's share can rise to. It has none unless it takes or asks for power, and
// none from the moment that it ends.
pub spec fn Facts.wanted(self, instant: Int) -> Int {
  claim 0 <= result <= @rated()

  if @began() <= instant < @ended() and @is_active(instant) { @all_allow(instant) } else { 0 }
}

pub spec fn Facts.car(self, instant: Int) -> Car {
  Car { connector: @attempt.connector.name, max_kw: Kilowatts.units(@wanted(instant)) }
}

pub spec fn cars_among(attempts: [Facts], instant: Int) -> [Car] {
  attempts.filter(facts => facts.wanted(instant) > 0).map(facts => facts.car(instant))
}

pub spec fn Site.division(self, instant: Int) -> Division {
  Division { cars: cars_among(@attempts, instant), rows: rows_at(@budgets, instant) }
}

pub spec fn Facts.share(self, instant: Int) -> Int { @site.division(instant).share(@car(instant)) }

pub spec fn Facts.held_share(self, instant: Int) -> Int? {
  opaque

  claim if result is some(share) { share < @all_allow(instant) }

  if @share(instant) < @wanted(instant) { @share(instant) } else { none }
}

// A held share lasts for as long as it stays held at the same power. This is its first instant.
pub spec fn Facts.held_since(self, instant: Int) -> Int? {
  decreases max(instant - @began(), 0)

  if @held_share(instant) is none { return none }

  goes_on = instant > @began() and @held_share(instant - 1) == @held_share(instant)
  if goes_on { @held_since(instant - 1) } else { instant }
}

// One of the budget's rows is over the car, and has no room for its share to rise.
pub spec fn Facts.is_held_by(self, holder: Holder, instant: Int) -> Bool {
  opaque
  division = @site.division(instant)
  @held_share(instant) is some(share) and any row in division.rows {
    holder_of(row) == holder
      and is_under(@attempt.connector.name, row)
      and division.runs_out(row, share)
  }
}

pub spec fn holder_of(row: Budget) -> Holder { Holder { name: row.name, party: row.party } }

// While it charged, the car was kept to a held share or was slow under it.
pub spec fn Facts.feels_share(self, instant: Int, criteria: Criteria) -> Bool {
  is_slow = 100 * @watts(instant) < criteria.min_speed_percent * @car_allows(instant)
  @is_charging(instant)
    and @held_share(instant) is some(share)
    and share < @car_allows(instant)
    and (@watts(instant) <= share or is_slow)
}

pub spec fn Facts.is_share_felt(self, since: Int?, criteria: Criteria) -> Bool {
  any instant in @began()..@ended() {
    @held_since(instant) == since and @feels_share(instant, criteria)
  }
}

// The shares that the car felt are further limits, beside the restrictions that it felt.
pub spec fn Facts.felt_shares_allow(self, instant: Int, criteria: Criteria) -> Int {
  allowed = @felt_limits_allow(instant, criteria)
  share = @held_share(instant) else return allowed
  if @is_share_felt(@held_since(instant), criteria) { min(allowed, share) } else { allowed }
}

// The charge was too slow for the car and for the restrictions, but fast enough for its shares.
pub spec fn Facts.is_slowed_by_shares(self, criteria: Criteria) -> Bool {
  not @keeps_up_with(@at_car_limit(), criteria)
    and not @is_slowed_by_grid(criteria)
    and @keeps_up_with(@at_felt_shares(criteria), criteria)
}

// The energy that a budget cost the car, in microjoules. While it held a share that the car felt,
// that's what the connector, the car and all restrictions allowed, less the share.
pub spec fn Facts.cost_of(self, holder: Holder, criteria: Criteria) -> Int {
  @total(instant => @is_charging(instant), instant => @withheld_by(holder, instant, criteria))
}

pub spec fn Facts.withheld_by(self, holder: Holder, instant: Int, criteria: Criteria) -> Int {
  claim result >= 0

  share = @held_share(instant) else return 0
  is_to_blame = @is_share_felt(@held_since(instant), criteria) and @is_held_by(holder, instant)
  if is_to_blame { @all_allow(instant) - share } else { 0 }
}

pub spec fn is_enough(microjoules: Int, criteria: Criteria) -> Bool {
  microjoules >= criteria.min_kwh.units * 3600 * 1_000_000
}

// The microseconds before the first power, other than those in which the car wanted none.
pub spec fn Facts.wait(self) -> Int {
  @total(instant => @is_waiting(instant), instant => if @is_car_paused(instant) { 0 } else { 1 })
}

pub spec fn Facts.wait_with_grid_on(self) -> Int {
  @total(
    instant => @is_waiting(instant),
    instant => if @is_car_paused(instant) or @is_grid_off(instant) { 0 } else { 1 },
  )
}

// The service criteria. An attempt that delivered nothing has only the one problem.
pub spec fn Facts.has_problem(self, problem: Problem, criteria: Criteria) -> Bool {
  if @delivered() == 0 { return problem is :no_start }

  match problem {
    :no_start => false
    :late_start => @wait() > criteria.max_start_wait.micros()
    :slow => not @keeps_up_with(@at_car_limit(), criteria)
    :interrupted => @attempt.ending is :fault | :unknown
    :too_little => @attempt.ending is :driver | :vehicle and not is_enough(@delivered(), criteria)
  }
}

// The problems that an attempt has, in the order that a driver meets them.
pub spec fn Facts.problems(self, criteria: Criteria) -> List<Problem> {
  claim every problem: Problem { result.has(problem) == @has_problem(problem, criteria) }

  all: List<Problem> = [:no_start, :late_start, :slow, :interrupted, :too_little]
  all.filter(problem => @has_problem(problem, criteria))
}
