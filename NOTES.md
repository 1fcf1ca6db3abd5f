# Notes

## Rules that must always hold
1. Every attempt belongs to exactly one visit. A driver's repeated tries are one visit, and never
   count as several failed visits.
2. Anonymous tries alone never put two named tries in one visit, unless those are by the same
   driver: they have the same car, or the same card and not two different cars. If every try has a
   car, no visit has two different cars.
3. A visit with a failed try is never called smooth, even if the last plug worked.
4. Slow charging that the car's own limit explains never counts against the site. A car whose meter
   shows at least that limit, from the attempt's first moment to its last, is never found slow or
   late, however small the limit is.
5. A failure that nothing explains is shown as unexplained, and nobody is blamed for it. Low output
   is never blamed for a shortfall that lies only in time when the car's request was blank.
6. Every lost visit is in its site's report, under one cause, with the connectors that failed.
7. The shares under a budget's row never add up to more than its `max_kw`.
8. Budgets change only causes and grades, never a visit's attempts or its verdict. A budget is
   blamed only if, while that car was charging, the cars under one of its rows could together take
   more than the row allowed.
9. No attempt is reported in two periods that don't overlap, and a period that covers all of the
   records gives the same answers as no period.
10. None of these changes to the records changes an answer:
    - leaving out a battery level that only repeats the attempt's last reported one
    - changing a reading's `kw`, a request or a curve's step from below 0.05 to 0
    - moving the `ended` of an `unknown` attempt later, once a later attempt has cut it short

## Other rules
SPEC.md and README.md give the rest.

**Starts and speed**
- A car that never takes or asks for power is a failed start, and not slow charging. Time in which
  it asks for none doesn't make a start late.
- Time after the car last took or asked for power is parking, and doesn't count for speed, unless a
  grid outage cut the car off.
- A car's limit is the lower of its request and its model's curve. A model that isn't in
  vehicles.csv has no curve, and a curve that lists only its slow end excuses slow charging at any
  level.

**Restrictions and shares**
- Where restrictions overlap, the lowest applies. One ends just before its `until`.
- A restriction or a held share is felt if, for some of the charge, it was below what the car could
  take, and the car was kept to it or was slow for its own limit. Each has to be felt for itself,
  and even a second makes it count for all of its time.
- For that purpose a restriction lasts for as long as the site's limit is the same. A held share
  goes on if another budget takes over holding it, and ends with a pause in which the car neither
  takes nor asks for power.
- Every restriction limits a share and a budget's cost, whether or not the car felt it.
- Readings above a restriction are accepted, since meters lag. The grid is still blamed if the car
  was slow under it, or if a charge broke off during an outage.
- An outage is in force at an attempt's end if it lasts until that moment or begins then. One before
  the first power doesn't explain a small charge.
- A car that asks for power has a share even if it gets none.
- All the rows that have no room for a step stop their cars at once, even if one of them would have
  had room once another's cars had stopped. So a few watts of a row may go unused.

**Blame and grades**
- A driver who gives up isn't blamed for it. Only an error code can blame a driver.
- Slow charging under a restriction still makes a visit troubled, and is the grid's responsibility.
- A charge that a limit kept under `min_kwh` is the responsibility of the car, the grid or the
  budget's party. That includes a car that charged at a good speed, and then stayed plugged in and
  wanted no more.
- `enough_kwh` doesn't allow for a slow car. If the site breaks off a charge, it may lose a visit
  that a faster car would have left troubled.
- A visit is put down to its last fault of the site's, or else its last unexplained one, or else its
  last. For a lost visit, late starts and slow charging aren't candidates.
- A visit that another party lost costs the site a troubled visit if the site also had a fault in
  it.

**Records and reports**
- Records that contradict each other stop the run. They're compared as they're written, even if
  they'd be ignored or count as 0. So two readings at one moment are refused even if they differ
  only in a blank battery level, or in a `kw` of 0.004 and of 0. An exact repeat is ignored.
- Two attempts on one connector at once are accepted, and so are readings above its rated power.
- Power is 0 to 10,000 kW, with up to three decimals, so a car that feeds the grid is refused.
- A connector that a budget's row lists twice counts once. A `connectors` cell that has only `|` is
  refused, and isn't taken for the whole site.
- A budget's row or a period that ends as it begins is accepted, and covers no time.
- Budgets that tie are ordered by their names' bytes, so `Z` comes before `a`.
- Times are cut to the microsecond, in the records and in a period.
- Scores and energy are rounded down. Reports give times in UTC, and no cards or car ids.
