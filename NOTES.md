# Notes

## Open questions
- **What are the operator's criteria?** SPEC.md gives no numbers. Each one is a setting, and the
  defaults are our guesses.
- **Do unexplained failures count against a site?** Counting them blames the site without evidence,
  and ignoring them rewards a site that logs nothing. So a grade is a range that covers both.
- **Whose is an attempt with no card and no car id?** It's joined only to a quick retry on the same
  connector. A driver who is never identified, and tries three plugs, shows as three visits. Joining
  across plugs could hide one driver's lost visit behind another's charge.
- **Is a grid restriction per connector or per site?** We take it as the most that each connector of
  the site may deliver. A budget that connectors share has to be divided before it's supplied.

## Rules that must always hold
1. Every attempt belongs to exactly one visit.
2. A driver's repeated tries are one visit, and never count as several failed visits.
3. A visit with a failed try is never called smooth, even if the last plug worked.
4. Slow charging that the car's own limit explains never counts against the site.
5. A failure that nothing explains is shown as unexplained, and nobody is blamed for it.
6. Every lost visit is in its site's report, under one cause, with the connectors that failed.
