// Follows how one circuit's budgets are divided as cars and rows come and go.
part proofs/supply

import ./budgets { Budget, Car, Ceiling }
import ./division { Division, is_under, is_within, rows_at }
import ./facts { Facts, Site, holder_of }
import ./faults { Holder }
import ./history { Change, History, are_in_order }
import ./units { Power }

// A car takes or asks for power from `from` until just before `until`, and its limits don't change.
pub data Want { car: Car, from: Moment, until: Moment }

// The history of one circuit's ceilings.
pub type Supply { pub readonly ceilings: History<List<Ceiling>> }

// An `instant` is a moment in microseconds.
pub spec fn Supply.ceilings_in_force(self, instant: Int) -> [Ceiling] {
  ceilings_among(@ceilings.changes, instant)
}

spec fn ceilings_among(changes: [Change<List<Ceiling>>], instant: Int) -> [Ceiling] {
  last = history.in_force(changes, instant) else return []
  last.value
}

// At every instant, the ceilings over a connector are those that its site's attempts and budgets
// give.
pub spec fn Supply.divides(self, site: Site, connector: Str) -> Bool {
  opaque
  every instant: Int {
    site.division(instant).has_ceilings_over(connector, @ceilings_in_force(instant))
  }
}

pub spec fn Supply.changes_at(self, instant: Int) -> Bool {
  @ceilings_in_force(instant) != @ceilings_in_force(instant - 1)
}

pub spec fn cars_at(wants: [Want], instant: Int) -> [Car] {
  wants.filter(want => want.from.micros() <= instant < want.until.micros()).map(want => want.car)
}

pub spec fn division_at(wants: [Want], rows: [Budget], instant: Int) -> Division {
  Division { cars: cars_at(wants, instant), rows: rows_at(rows, instant) }
}

pub fn Supply.unshared() -> Supply {
  claim every instant: Int { result.ceilings_in_force(instant).size == 0 }
  claim every site: Site {
    every connector: Text {
      if every row in site.budgets { not is_under(connector, row) } {
        result.divides(site, connector)
      }
    }
  }

  Supply { ceilings: History([]) }
}

// Wants and rows may come in any order.
pub fn Supply.new(wants: [Want], rows: [read Budget]) -> Supply {
  claim every instant: Int {
    division_at(wants, rows, instant).has_ceilings(result.ceilings_in_force(instant))
  }

  var cars =
    Sweep(wants.map(want => Span<Car> { item: want.car, from: want.from, until: want.until }))
  var in_force =
    Sweep(rows.map(row => Span<read Budget> { item: row, from: row.from, until: row.until }))
  var changes = List<Change<List<Ceiling>>>()
  moments = edges(wants, rows)
  proof starts_empty(wants, rows, moments)
  for index, at in moments {
    invariant if index < moments.size {
      cars.is_before(moments[index]) and in_force.is_before(moments[index])
    }

    // The changes so far give the right ceilings at every instant before this edge.
    invariant is_right_before(changes, wants, rows, moments, index)

    // Rows are left alone while the circuit is empty, since there may be very many.
    present = cars.advance(at)
    ceilings = if present.is_empty() { [] } else { budgets.divide(present, in_force.advance(at)) }
    prove division_at(wants, rows, at.micros()).has_ceilings(ceilings) by {
      swept_alike(cars.spans, in_force.spans, wants, rows, at.micros(), ceilings)
    }

    spec before = changes
    is_same = changes.last() is some(last) and last.value == ceilings
    spec found = ceilings
    if not is_same { changes.push(Change { at, value: ceilings }) }
    proof stays_right(before, changes, found, wants, rows, moments, index)
  }

  Supply { ceilings: History(changes) }
}

// The moments at which a want or a row begins or ends, in order.
fn edges(wants: [Want], rows: [read Budget]) -> List<Moment> {
  claim are_edges(result, wants, rows)

  var moments = wants.map(want => want.from) + wants.map(want => want.until)
  moments.extend(rows.filter_map(row => row.from) + rows.filter_map(row => row.until))
  moments.sort()
  moments.dedup()
  moments
}

// An end without a time is open.
data Span<T> { item: T, from: Moment?, until: Moment? }

// Goes forward in time, and keeps the spans that have begun and haven't ended.
type Sweep<T: Copy> {
  spans: List<Span<T>>,
  begun: Size,
  open: List<Span<T>>,
  now: ProofOnly<Int> = proof_only(Int.min_value()),
}
  claim every j in 0..@spans.size {
    every i in 0..j { @spans[i].start() <= @spans[j].start() }
  }

  claim @begun <= @spans.size and every i in 0..@begun { @spans[i].start() <= @now }
  claim identical(@open, @spans[..@begun].filter(span => is_within(@now, none, span.until)))

fn Span.start(self) -> Int { @from?.micros() else Int.min_value() }

fn Sweep.new(take spans: List<Span<T>>) -> Sweep<T> {
  claim is_permutation(result.spans, old spans) and result.now == Int.min_value()

  spans.sort_by_int(span => span.start())
  Sweep { spans, begun: 0, open: [] }
}

fn Sweep.advance(edit self, at: Moment) -> List<T> {
  proved require @is_before(at)
  claim identical(@spans, old @spans) and @now == at.micros()
  claim identical(result, items_at(@spans, at.micros()))

  while @spans.get(@begun) is some(next) and next.start() <= at.micros() {
    invariant old @begun <= @begun <= @spans.size
    invariant every i in 0..@begun { @spans[i].start() <= at.micros() }
    invariant identical(@open, old @open + @spans[old @begun..@begun])

    @open.push(next)
    @begun += 1
  }

  @open.retain(span => not (span.until is some(until) and until <= at))
  @now = proof_only(at.micros())
  proof open_spans_follow(@spans, old @begun, @begun, old @now, at.micros())
  @open.map(span => span.item)
}

// The ceilings at a moment, lowest first.
pub fn Supply.ceilings_at(self, moment: Moment) -> [Ceiling] {
  claim result == @ceilings_in_force(moment.micros())

  last = @ceilings.latest(moment) else return []
  last.value
}
