# Notes

## Open questions
None.

## Rules that must always hold
1. Every attempt belongs to exactly one visit.
2. A driver's repeated tries are one visit, and never count as several failed visits.
3. A visit with a failed try is never called smooth, even if the last plug worked.
4. Slow charging that the car's own limit explains never counts against the site.
5. A failure that nothing explains is shown as unexplained, and nobody is blamed for it.
6. Every lost visit is in its site's report, under one cause, with the connectors that failed.
7. Leaving out a battery level that only repeats the attempt's last reported one never changes a
   verdict, a cause or a grade.
8. Anonymous tries alone never put two named tries in one visit, unless those have the same car,
   or the same card and not two different cars.
9. Low output is never blamed for a shortfall that lies only in time when the car's request was
   blank.
10. The shares under a budget's row never add up to more than its `max_kw`.
11. A budget is blamed only if, while that car was charging, the cars under one of its rows could
    together take more than the row allowed.
12. Budgets change only causes and grades, never a visit's attempts or its verdict.
13. No attempt is reported in two periods that don't overlap.
14. A period that covers all of the records gives the same answers as no period.
15. If every try has a car, no visit has two different cars.
16. Once a later attempt has cut an `unknown` one short, moving that one's `ended` later changes no
    answer.
17. Changing a reading's `kw`, a request or a curve's step from below 0.05 to 0 changes no report.
18. A car whose meter shows at least its own limit, from the attempt's first moment to its last, is
    never found slow or late, however small that limit is.

## Other rules
- The operator's criteria are settings. Those that aren't set have the defaults in README.md.
- A grade is a range, from none of the site's unexplained faults being its own to all of them.
- An anonymous try is joined only on its own connector, and never across plugs.
- An attempt with no readings didn't start. An `unknown` ending isn't a normal one.
- A car that never asks for power, or only for less than 0.05 kW, and takes none, is a failed start
  and not slow charging. It's unexplained unless a code or an outage explains it.
- A driver who gives up isn't blamed for it. Only an error code can blame a driver.
- Time in which the car asks for no power doesn't make a start late.
- Time after the car last took or asked for power is parking, and doesn't count for speed, unless a
  grid outage cut the car off. So with no requests, a gap in the power is parking if no power
  follows, and counts for speed if any does.
- A car's limit is the lower of its request and its model's curve. A model that isn't in
  vehicles.csv has no curve.
- Below its curve's first step, a car can take the curve's peak. So a curve that lists only its slow
  end excuses slow charging at any level.
- A restriction is the most that each connector of the site may deliver. A supply that connectors
  share is a budget.
- Slow charging under a grid restriction makes a visit troubled, and is the grid's responsibility.
  Where restrictions overlap, the lowest applies. One ends just before its `until`.
- An outage explains a failed start if it takes all of the attempt's time, and a broken-off charge
  if it lasts until the attempt's end or begins then. One that begins a second into a failed start
  doesn't explain it, and one before the first power doesn't explain a small charge. A code of the
  site's then makes it the site's lost visit.
- The grid is blamed for a slow or small charge only if the car felt a restriction: for some of the
  charge it was below what the car could take, and the car was kept to it or was slow under it.
  Each restriction has to be felt for itself, and lasts for as long as the site's limit is the same.
- Readings above a restriction are accepted, since meters lag. A restriction that the car felt for
  even a second counts for all of its time. The grid is still blamed if the car was slow under it,
  or if a charge broke off during an outage, even where the readings show more than was allowed.
- All the rows that have no room for a step stop their cars at once, even if one of them would have
  had room once another's cars had stopped. So a few watts of a row may go unused.
- A car that asks for power has a share even if it gets none, and a car that takes power with a
  blank request has a share of up to all that it could take. Every restriction limits a share,
  whether or not the car felt it.
- A held share is felt if, for some of the charge, the car was kept to it or was slow for its own
  limit. It then counts for all of its time, even if another budget takes over holding it. A pause
  in which the car neither takes nor asks for power ends it.
- A budget's cost allows for every restriction, whether or not the car felt it. In a tie, names are
  ordered by their bytes, so `Z` comes before `a`.
- A connector that a budget's row lists twice counts once. A `connectors` cell that has only `|` is
  refused, and isn't taken for the whole site. A row that ends as it begins applies at no time.
- A charge that a limit kept under `min_kwh` is the responsibility of the car, the grid or the
  budget's party. That includes a car that charged at a good speed, and then stayed plugged in and
  wanted no more.
- `enough_kwh` doesn't allow for a slow car. If the site breaks off a charge, it may lose a visit
  that a faster car would have left troubled.
- A visit is put down to its last fault of the site's, or else its last unexplained one, or else its
  last. For a lost visit, late starts and slow charging aren't candidates.
- A visit that another party lost costs the site a troubled visit if the site also had a fault in it.
- A period only chooses among the visits, which are joined and judged from all of the records. So a
  car that came before the period, or after it, still takes its share of a budget.
- A period's ends are cut to the microsecond, as the records' times are.
- Scores and energy are rounded down. Reports give times in UTC, and no cards or car ids.
- Records that contradict each other stop the run. An exact repeat of a reading is ignored, but two
  readings at one moment contradict each other even if one only leaves the battery level blank.
- Records are refused as they're written, so even readings that are ignored mustn't contradict.
  Two at one moment do even if they differ only in a `kw` or a request of 0.004 and of 0.
- Two attempts on one connector at once are accepted, and so are readings above its rated power. Any
  text in `card` or `car` is an id.
- Power is 0 to 10,000 kW, with up to three decimals, so a car that feeds the grid is refused.
