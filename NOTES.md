# Notes

## Open questions
- **What are the operator's criteria?** SPEC.md gives no numbers. Each one is a setting, and the
  defaults are our guesses.
- **Do unexplained failures count against a site?** Counting them blames the site without evidence,
  and ignoring them rewards a site that logs nothing. So a grade is a range that covers both.
- **Whose is an attempt with no card and no car id?** It's joined only to a quick retry on the same
  connector. A driver who is never identified, and tries three plugs, shows as three visits. Joining
  across plugs could hide one driver's lost visit behind another's charge.
- **Is a grid restriction per connector or per site?** We take it as the most that each connector of
  the site may deliver. A budget that connectors share has to be divided before it's supplied.
- **What can a car take below its curve's first step?** We take the curve's peak, as when the level
  is unknown. So a curve that lists only its slow end would excuse slow charging at any level. A
  curve that starts at 0% avoids the question.
- **Which do we believe if the readings are above a restriction?** Meters lag, so we don't refuse
  such records. A restriction that the car charged straight through at a good speed explains no slow
  or small charge. But one that the car felt for even a second counts for all of its time, and the
  grid is still blamed if the car was slow under it, or if a charge broke off during an outage,
  even where the readings show more power than was allowed.
- **Is a car that never asks for power at fault?** It may be full, or the handshake may have failed.
  So it's a failed start and not slow charging, and is unexplained unless a code or an outage
  explains it.
- **Should `enough_kwh` allow for a slow car?** If the site breaks off a charge, a slow car is less
  likely to have got enough, so the site loses a visit that a faster car would have left troubled.
  We take that as the cost of the site's own fault, and not of slow charging.
- **Should an outage explain an attempt that it takes most of?** One that begins a second into a
  failed start doesn't explain it, and one before the first power doesn't explain a small charge.
  A code of the site's then makes it the site's lost visit.
- **What is a gap in the power, if the car reports no requests?** It's parking if no power follows,
  so a charger that stalls can look smooth. It's slow charging if any does, so a full car that wakes
  up later can look slow.
- **Should more records be refused?** We accept two attempts on one connector at once, and readings
  above its rated power. Any text in `card` or `car` is an id, so a placeholder such as `-` joins
  strangers into one visit.

## Rules that must always hold
1. Every attempt belongs to exactly one visit.
2. A driver's repeated tries are one visit, and never count as several failed visits.
3. A visit with a failed try is never called smooth, even if the last plug worked.
4. Slow charging that the car's own limit explains never counts against the site.
5. A failure that nothing explains is shown as unexplained, and nobody is blamed for it.
6. Every lost visit is in its site's report, under one cause, with the connectors that failed.
7. Leaving out a battery level that only repeats the attempt's last reported one never changes a
   verdict, a cause or a grade.
8. Anonymous tries alone never put two named tries in one visit, unless those have the same card or
   the same car.
9. Low output is never blamed for a shortfall that lies only in time when the car's request was
   blank.

## Other rules
- Two cars that charge on one card at the same site and time are one visit.
- An attempt with no readings didn't start. An `unknown` ending isn't a normal one.
- A driver who gives up isn't blamed for it. Only an error code can blame a driver.
- Time in which the car asks for no power doesn't make a start late.
- Time after the car last took or asked for power is parking, and doesn't count for speed, unless a
  grid outage cut the car off.
- A car's limit is the lower of its request and its model's curve. A model that isn't in
  vehicles.csv has no curve.
- Slow charging under a grid restriction makes a visit troubled, and is the grid's responsibility.
  Where restrictions overlap, the lowest applies. One ends just before its `until`.
- An outage explains a failed start if it takes all of the attempt's time, and a broken-off charge
  if it lasts until the attempt's end or begins then.
- The grid is blamed for a slow or small charge only if the car felt a restriction: for some of the
  charge it was below what the car could take, and the car was kept to it or was slow under it.
  Each restriction has to be felt for itself, and lasts for as long as the site's limit is the same.
- A charge that a limit kept under `min_kwh` is the car's or the grid's responsibility. That
  includes a car that charged at a good speed, and then stayed plugged in and wanted no more.
- A visit is put down to its last fault of the site's, or else its last unexplained one, or else its
  last. For a lost visit, late starts and slow charging aren't candidates.
- A visit that another party lost costs the site a troubled visit if the site also had a fault in it.
- Scores and energy are rounded down. Reports give times in UTC, and no cards or car ids.
- Records that contradict each other stop the run, apart from those in the open questions. An exact
  repeat of a reading is ignored, but two readings at one moment contradict each other even if one
  only leaves the battery level blank.
- Power is 0 to 10,000 kW, with up to three decimals, so a car that feeds the grid is refused.
