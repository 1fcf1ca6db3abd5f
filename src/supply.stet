// Follows how one site's budgets are divided as cars and rows come and go.
import ./budgets { Budget, Car, Ceiling }
import ./units { Power }

// A car takes or asks for power from `from` until just before `until`, and its limits don't change.
pub data Want { car: Car, from: Moment, until: Moment }

// One site's ceilings, as the moments at which they change.
pub type Supply { changes: List<Change> }

data Change { at: Moment, ceilings: List<Ceiling> }

pub fn Supply.unshared() -> Supply { Supply { changes: [] } }

// Wants and rows may come in any order.
pub fn Supply.new(wants: [Want], rows: [Budget]) -> Supply {
  var cars =
    Sweep(wants.map(want => Span<Car> { item: want.car, from: want.from, until: want.until }))
  var in_force =
    Sweep(rows.map(row => Span<read Budget> { item: row, from: row.from, until: row.until }))
  var changes = List<Change>()
  for at in edges(wants, rows) {
    // Rows are left alone while the site is empty, since there may be very many.
    present = cars.advance(at)
    ceilings = if present.is_empty() { [] } else { budgets.divide(present, in_force.advance(at)) }
    if changes.last() is some(last) and last.ceilings == ceilings { continue }
    changes.push(Change { at, ceilings })
  }

  Supply { changes }
}

// The moments at which a want or a row begins or ends, in order.
fn edges(wants: [Want], rows: [Budget]) -> List<Moment> {
  var moments = wants.map(want => want.from) + wants.map(want => want.until)
  moments.extend(rows.filter_map(row => row.from) + rows.filter_map(row => row.until))
  moments.sort()
  moments.dedup()
  moments
}

// An end without a time is open.
data Span<T> { item: T, from: Moment?, until: Moment? }

// Goes forward in time, and keeps the spans that have begun and haven't ended.
type Sweep<T: Copy> { spans: List<Span<T>>, begun: Size, open: List<Span<T>> }

fn Sweep.new(take spans: List<Span<T>>) -> Sweep<T> {
  spans.sort_by_int(span => span.from?.micros() else Int.min_value())
  Sweep { spans, begun: 0, open: [] }
}

fn Sweep.advance(edit self, at: Moment) -> List<T> {
  while @spans.get(@begun) is some(next) and (next.from else at) <= at {
    @open.push(next)
    @begun += 1
  }

  @open.retain(span => not (span.until is some(until) and until <= at))
  @open.map(span => span.item)
}

// The ceilings at a moment, lowest first.
pub fn Supply.ceilings_at(self, moment: Moment) -> [Ceiling] {
  last = @changes[..@count_through(moment)].last() else return []
  last.ceilings
}

// The moments after `after`, up to and including `through`, at which the ceilings change.
pub fn Supply.changes_in(self, after: Moment, through: Moment) -> List<Moment> {
  @changes[@count_through(after)..@count_through(through)].map(change => change.at)
}

fn Supply.count_through(self, moment: Moment) -> Int {
  @changes.partition_point(change => change.at <= moment)
}
