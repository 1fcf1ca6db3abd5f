// Why dividing at each edge gives the right ceilings at every instant.
part of supply

spec fn are_edges(moments: [Moment], wants: [Want], rows: [Budget]) -> Bool {
  (every j in 0..moments.size {
    every i in 0..j { moments[i] < moments[j] }
  })
    and (every want in wants { moments.has(want.from) and moments.has(want.until) })
    and every row in rows {
      (if row.from is some(from) { moments.has(from) })
        and if row.until is some(until) { moments.has(until) }
    }
}

spec fn items_at<T: Copy>(spans: [Span<T>], instant: Int) -> [T] {
  spans.filter(span => is_within(instant, span.from, span.until)).map(span => span.item)
}

spec fn Sweep.is_before(self, at: Moment) -> Bool { @now <= at.micros() }

spec fn lists_cars(spans: [Span<Car>], wants: [Want]) -> Bool {
  is_permutation(spans, wants.map(want => Span<Car> {
    item: want.car,
    from: want.from,
    until: want.until,
  }))
}

spec fn lists_rows(spans: [Span<read Budget>], rows: [read Budget]) -> Bool {
  is_permutation(spans, rows.map(row => Span<read Budget> {
    item: row,
    from: row.from,
    until: row.until,
  }))
}

proof fn open_spans_follow<T: Copy>(
  spans: [Span<T>],
  had_begun: Int,
  begun: Int,
  was: Int,
  now: Int,
) {
  require 0 <= had_begun <= begun <= spans.size and Int.min_value() <= was <= now
  require every i, span in spans { (span.start() <= now) == (i < begun) }

  spec open = spans[..begun].filter(span => is_within(now, none, span.until))
  claim identical(
    (
      spans[..had_begun].filter(span => is_within(was, none, span.until)) + spans[had_begun..begun]
    ).filter(span => is_within(now, none, span.until)),
    open,
  )
  claim identical(open, spans.filter(span => is_within(now, span.from, span.until)))

  ended_stay_ended(spans[..had_begun], was, now)
  filter_join(spans[..begun], spans[begun..], span => is_within(now, span.from, span.until))
  filter_none(spans[begun..], span => is_within(now, span.from, span.until))
}

proof fn ended_stay_ended<T: Copy>(spans: [Span<T>], was: Int, now: Int) {
  require was <= now
  claim identical(
    spans
      .filter(span => is_within(was, none, span.until))
      .filter(span => is_within(now, none, span.until)),
    spans.filter(span => is_within(now, none, span.until)),
  )
}

proof fn same_items<T: Copy>(a: [Span<T>], b: [Span<T>], instant: Int) {
  require is_permutation(a, b)
  claim is_permutation(items_at(a, instant), items_at(b, instant))
}

proof fn spans_of_wants(wants: [Want], instant: Int) {
  claim identical(
    items_at(
      wants.map(want => Span<Car> { item: want.car, from: want.from, until: want.until }),
      instant,
    ),
    cars_at(wants, instant),
  )
}

proof fn spans_of_rows(rows: [read Budget], instant: Int) {
  claim identical(
    items_at(
      rows.map(row => Span<read Budget> { item: row, from: row.from, until: row.until }),
      instant,
    ),
    rows_at(rows, instant),
  )
}

proof fn swept_alike(
  cars: [Span<Car>],
  in_force: [Span<read Budget>],
  wants: [Want],
  rows: [read Budget],
  instant: Int,
  ceilings: [Ceiling],
) {
  spec swept = Division {
    cars: items_at(cars, instant),
    rows: items_at<read Budget>(in_force, instant),
  }

  require lists_cars(cars, wants) and lists_rows(in_force, rows)
  require if swept.cars.size == 0 { ceilings.size == 0 } else { swept.has_ceilings(ceilings) }

  claim division_at(wants, rows, instant).has_ceilings(ceilings)

  if swept.cars.size == 0 { division.nobody_runs_out(swept) }
  same_items(
    cars,
    wants.map(want => Span<Car> { item: want.car, from: want.from, until: want.until }),
    instant,
  )
  same_items(
    in_force,
    rows.map(row => Span<read Budget> { item: row, from: row.from, until: row.until }),
    instant,
  )
  spans_of_wants(wants, instant)
  spans_of_rows(rows, instant)
  division.order_is_ignored(swept, division_at(wants, rows, instant), ceilings)
}

// The changes so far come before the edge at `index`, and are right until then.
spec fn is_right_before(
  changes: [Change<List<Ceiling>>],
  wants: [Want],
  rows: [Budget],
  moments: [Moment],
  index: Int,
) -> Bool {
  are_in_order(changes)
    and (every change in changes {
      0 < index <= moments.size and change.at <= moments[index - 1]
    })
    and every instant: Int {
      if is_within(instant, none, moments.get(index)) {
        division_at(wants, rows, instant).has_ceilings(ceilings_among(changes, instant))
      }
    }
}

proof fn starts_empty(wants: [Want], rows: [Budget], moments: [Moment]) {
  require are_edges(moments, wants, rows)
  claim is_right_before([], wants, rows, moments, 0)
}

proof fn steady_between_edges(
  wants: [Want],
  rows: [Budget],
  moments: [Moment],
  index: Int,
  instant: Int,
) {
  require are_edges(moments, wants, rows) and 0 <= index < moments.size
  require is_within(instant, moments[index], moments.get(index + 1))
  claim identical(
    division_at(wants, rows, instant),
    division_at(wants, rows, moments[index].micros()),
  )

  spec edge = moments[index].micros()
  filter_same(
    wants,
    want => want.from.micros() <= instant < want.until.micros(),
    want => want.from.micros() <= edge < want.until.micros(),
  )
  filter_same(
    rows,
    row => is_within(instant, row.from, row.until),
    row => is_within(edge, row.from, row.until),
  )
}

proof fn stays_right(
  before: [Change<List<Ceiling>>],
  after: [Change<List<Ceiling>>],
  ceilings: List<Ceiling>,
  wants: [Want],
  rows: [Budget],
  moments: [Moment],
  index: Int,
) {
  require are_edges(moments, wants, rows) and 0 <= index < moments.size
  require is_right_before(before, wants, rows, moments, index)
  require division_at(wants, rows, moments[index].micros()).has_ceilings(ceilings)
  require (after == before and before.last() is some(last) and last.value == ceilings)
    or after == before + [Change { at: moments[index], value: ceilings }]
  claim is_right_before(after, wants, rows, moments, index + 1)

  prove every instant: Int {
    if is_within(instant, none, moments.get(index + 1)) {
      division_at(wants, rows, instant).has_ceilings(ceilings_among(after, instant))
    }
  } by {
    if instant >= moments[index].micros() {
      steady_between_edges(wants, rows, moments, index, instant)
    }
  }
}

// The ceilings show whether an attempt's share is held, at what power, and by which budgets.
pub proof fn shows_share(supply: Supply, facts: Facts, instant: Int) {
  spec ceilings = supply.ceilings_in_force(instant)
  spec connector = facts.attempt.connector.name
  spec lowest = ceilings.first_where(ceiling => is_under(connector, ceiling.row))?.kw.units

  require supply.divides(facts.site, facts.attempt.connector.name)

  claim facts.held_share(instant)
    == if lowest is some(watts) and watts < facts.wanted(instant) { lowest } else { none }
  claim every holder: Holder {
    facts.is_held_by(holder, instant) == any ceiling in ceilings {
      holder_of(ceiling.row) == holder
        and is_under(connector, ceiling.row)
        and facts.held_share(instant) == ceiling.kw.units
    }
  }

  prove facts.site.division(instant).has_ceilings_over(connector, ceilings)
  division.limit_is_lowest(facts.site.division(instant), facts.car(instant), facts.wanted(instant))
}
