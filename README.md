# Charging Visit Verdicts

A library, with a small command, that joins electric car charging attempts into visits. It judges
each visit as smooth, troubled or failed, says who is responsible, grades each site, and names the
connectors and causes behind its lost visits.

    stet build
    tmp/main example                                          # grades and lost visits
    tmp/main example --visits                                 # each visit, with its attempts
    tmp/main example --criteria example/criteria.json --json  # one JSON object on each line
    tmp/main example --budgets FILE                           # with supplies that plugs share
    tmp/main example --from TIME --until TIME                 # for one month, or any period

The first report begins:

    Site             Grade  Score           Smooth  Troubled  Failed  With unexplained
    Breda Hazeldonk  E      70.00 to 50.00       1         2       2                 2
    Utrecht Lombok   A      100.00               2         1       0                 0
    Zwolle Noord     -      no visits            0         0       0                 0

Breda scores 70 if none of its unexplained faults is its own, and 50 if they all are. The exit code
is 1 for bad records, budgets or criteria, 2 for a wrong option or an unreadable file, and 3 for
lost output.

## A month's report
`--from` and `--until` limit a report to the visits that began in a period, from `--from` until just
before `--until`. They work with every other option, and either may be left out. A time is written
as in the records, with an offset, so January in the Netherlands is:

    tmp/main example --from 2027-01-01T00:00:00+01:00 --until 2027-02-01T00:00:00+01:00

    Site             Grade  Score           Smooth  Troubled  Failed  With unexplained
    Breda Hazeldonk  E      70.00 to 50.00       1         2       2                 2
    Utrecht Lombok   A      100.00               2         1       0                 0
    Zwolle Noord     -      no visits            0         0       0                 0

The lost visits follow as usual. All of the example's records are from January, so its report for
December has `no visits` at each of the three sites.

A visit is judged whole, however late it ends, and is in the period in which its first try began.
So a driver who fails at 23:58 on 31 December, and charges at 00:01, has one troubled visit in
December and none in January. Supply the whole export: tries outside the period still join visits
and share power, and bad records are refused whatever their date.

A period that ends as it begins is empty. A time that can't be read, such as a date alone, or an
`--until` before `--from`, is a wrong option.

## The records
The folder has six CSV files, as [example/](example) does. Each needs its whole header, but may have
no rows. Cells marked ? may be blank. Times are RFC 3339, with an offset. A file with semicolons
between its cells uses a decimal comma.

| File | Columns |
|-|-|
| connectors.csv | site, connector, current (ac, dc), rated_kw |
| attempts.csv | attempt, site, connector, began, ended, ending (driver, vehicle, fault, unknown), card?, car?, model?, error_codes? (`A\|B`, in the order logged) |
| power.csv | attempt, at, kw, battery_percent?, requested_kw? (what the car asked for). A reading holds until the next, or the attempt's end |
| error_codes.csv | code, party (site, vehicle, driver, grid, provider), explains? (any of `start\|speed\|completion`), meaning |
| vehicles.csv | model, current, from_percent, max_kw: the steps of each model's charging curve |
| restrictions.csv | site, from, until, max_kw (for each connector, and 0 for an outage) |

The battery level picks the step of the model's curve. A reported level holds until the same
attempt's next reported level in time, higher or lower, or until the attempt ends. Before an
attempt's first level, and at a level below the curve's first step, the curve's peak applies. No
level passes to another attempt. Levels aren't estimated between reports, so a car that slows down
long after its last reported level can still be found slow.

A blank request means that we don't know what the car asked for. An earlier request doesn't hold
through it.

A `kw` below 0.05 is a standby draw. It counts as 0 for every purpose, including energy, waiting,
parking and shares, and so does a `requested_kw` or a curve's step below 0.05. Exactly 0.05 is taken
as written, and so are restrictions, budgets and rated powers, however small.

An attempt whose ending is `unknown` may have been left open. If another begins on its connector
after its `began` and before its `ended`, it's taken to have ended when the first such one began.
That goes for joining, energy, faults and shares. Its readings from that moment on are ignored, and
its ending stays `unknown`.

## The criteria
A criteria file may set any of these. Times are in seconds.

| Setting | Default | Rule |
|-|-|-|
| retry_window | 900 | Attempts at one site by the same driver (see below) are one visit if the gap is at most this |
| anonymous_retry_window | 120 | So are a failed try and the next on its connector, if either is anonymous (see below) |
| max_start_wait | 60 | Power has to flow this soon |
| min_speed_percent | 80 | The car has to get this share of what the connector and its own limit allow |
| min_kwh | 0.5 | A charge is completed if it delivers this much, and the driver or the vehicle ends it |
| enough_kwh | 20 | A visit **failed** if it has no completed charge, and less than this in all. Otherwise it's **troubled** if an attempt missed a criterion, and **smooth** if none did |
| troubled_weight_percent | 50 | The score is the percentage of visits that the site didn't spoil. A troubled one counts as this much of a failed one |
| grades | a 98, b 95, c 90, d 80 | The lowest score for each grade. Below those is an E |

Two tries are by the *same driver* if they have the same car, or the same card and not two different
cars. So vans that share a card make their own visits. A card alone and a car alone aren't the same.

A try is *named* if it has a card or a car, and *anonymous* if it has neither. Anonymous tries that
are joined to the named try before them on their connector stay with it. The next named try is then
joined through them only if those two are by the same driver. Anonymous tries that are joined to no
named try before them join the one after them.

A fault's cause is a limit that accounts for it, or else the first error code that explains that
criterion, or else the site's low output. Anything else is unexplained. A restriction doesn't
account for a slow or small charge if the car charged straight through it at a good speed.

Low output goes by a charge's *shown demand*. Where a request is reported, that's the energy that
the connector, the car's limit, and the restrictions and shares that it felt allowed. Where the
request is blank, it's just the energy that was delivered. Slow charging is low output if the energy
delivered is under `min_speed_percent` of the shown demand. A charge that delivered too little is
low output if that holds, its shown demand is at least `min_kwh`, and it was also slow through the
site's fault, by a code or by low output. Low output explains no failed start or broken-off charge.

## Shared power
`--budgets FILE` names one more table, of the supplies that connectors share:

    budget,site,connectors,from,until,max_kw,party
    Pole A,Utrecht Lombok,1|2,,,11,site
    Peak,Utrecht Lombok,,2027-01-04T16:00:00+01:00,2027-01-04T21:00:00+01:00,6,grid

A row is the most that its connectors, or all of the site's if that cell is blank, may deliver
together, from `from` until just before `until`. A blank time leaves that end open. `max_kw` is more
than 0. The party is `site` or `grid`, and is the same in all of a budget's rows at one site. Rows
may overlap, and each applies by itself.

At each moment, the attempts that are taking or asking for power have *shares*, which rise together
from 0, a watt at a time. Each stops at what its connector, its car's limit and the restrictions
allow. Otherwise it stops when a row over it has no room for the next step, and that row's budget
*holds* it. So 22 kW, among cars that can take 3.7, 11 and 11, holds the last two to 9.15 each.

A held share is felt, or not, just as a restriction is, and lasts for as long as it stays held at
the same power. If neither the car's limit nor restrictions account for a slow or small charge, it's
tested again with the felt shares as further limits. If they account for it, its cause is
`shared power (NAME)`, and that budget's party is responsible. A share is never an outage, so it
explains no failed start, late start or broken-off charge.

The budget named is the one that cost the most energy. Over the time that it held a felt share while
the car charged, its cost is what the connector, the car's limit and all restrictions allowed, less
the share. Budgets that hold a share together each count it in full, once. A tie goes to the grid's,
and then to the first by name.

A site's last section, `visits held back by each budget`, shows which supply to enlarge. A visit
counts once under each budget that one of its faults is put down to, whatever its verdict. In JSON
that's the key `budgets`. A site with no such visit has neither.

## Limits to know about
- **Shared power is taken to be divided evenly.** A site that queues cars, or favours some, can
  still be found slow.
- **A row over a whole large garage can still be slow,** even if it applies only briefly. A month
  at 400 plugs, with a reading each minute, takes 3 seconds if each pole has just its own budget.
  With a row of 2,500 kW over them all as well, it took 114 seconds.
- **A shared card with blank cars can still chain visits.** A try with a fleet's card and no car
  joins each van that's on that card within the retry window, and they're all one visit.
- **An attempt stays open until its connector is used again.** Until then, one that never got its
  stop message keeps its last reading and its share, and joins its driver's tries on any plug.
- **The attempt that cuts an open one short can hide a lost visit, days later.** It's that one's
  retry if it's by the same driver or is anonymous, however long the plug stood idle. So a failed
  start that was left open on Monday, and an anonymous charge on Thursday, are one troubled visit.
- **A draw below 0.05 kW counts as none, even if the car asked for barely more.** A car that charges
  for ten minutes, and then asks for 0.05 kW and draws 0.04 for 13 hours, is the site's low output.
- **A driver who is never identified makes a visit for each plug.** Three failed tries on three
  plugs, with no card and no car, are three lost visits.
- **Without requests, a stalled charger can look smooth, and a full car that wakes up can look
  slow.** A gap in the power is taken for parking if no power follows, and for charging if any does.
- **A placeholder such as `-` in `card` or `car` is an id,** and joins strangers into one visit.
  Blank it before you supply the records.

## The library
Build a `Network` (src/network.stet) yourself, or get one from CSV with `input.parse`. Its
`budgets` are each site's rows (src/budgets.stet), which `input.parse` reads if you pass
`has_budgets: true`. A visit holds each attempt as it's taken to have ended.
Only src/main.stet reads or prints anything.

For a `Period` (src/periods.stet), get all of the network's visits first. `period.select(visits)`
keeps those that began in it, and `sites.report` takes it as a last, optional argument.

```stet
import ./criteria { Criteria }
import ./network { Network }
import ./periods { Period }
import ./sites { SiteReport }

pub fn strict_report(network: Network, from: Moment, until: Moment) -> List<SiteReport> {
  criteria = Criteria { max_start_wait: 30s }
  sites.report(network.sites, network.visits(criteria), criteria, Period { from, until })
}
```

## What's proved
The proofs run from a `Network` to the visits and site reports that the library returns, and hold
for every call that returns. They don't show that a call never panics. They know a driver only by
card or car, so people who share a card can be taken for one driver if a try has no car, and so can
people who have neither.

**Visits** (src/network.stet)
- Every attempt is in exactly one visit, and all of a visit's attempts are at one site.
- Tries at one site by the same driver, within the retry window, are in one visit. So are a
  failed try and the next on its connector, if that comes quickly and either is anonymous. But
  anonymous tries that belong to the last named try on their connector needn't join the next named
  try, if that's another driver's.
- Only a chain of such retries puts two attempts in one visit.
- Anonymous tries alone never put two named tries in one visit: all of a visit's named tries are
  connected by pairs that have the same driver.
- Only a try with a card and no car can bring two different cars into one visit. So if every try has
  a car, no visit has two.
- A visit fails exactly when it has no completed charge and less than `enough_kwh`. One with a try
  that wasn't completed is never smooth.
- A lost visit with an unexplained failed try is put down to the site or left unexplained, and never
  put down to another party.

**Attempts that were left open** (src/closing.stet and src/rules.stet)
- Each attempt is joined, judged and given its share as the rule above cuts it, and the other rules
  here are about attempts as cut. No try with an unknown ending outlasts the start of a later
  attempt on its connector.
- Once an attempt is cut short, moving its `ended` later changes nothing in any visit.

**Faults and blame** (src/facts.stet and src/blame.stet state these a microsecond at a time)
- An attempt's energy, its waiting, charging and parking time, and the limits at each moment are
  those that its readings, its model's curve and its site's restrictions give. Here and in every
  other rule, a reading, a request or a curve's step below 0.05 kW counts as 0, unless the rule says
  that it goes by them as they're written.
- It has a fault for each criterion that it missed, and no other. If it delivered nothing, its only
  fault is the failed start. Each fault has the cause that the rules above give it, so it's
  unexplained exactly when nothing explains it.
- Nobody is blamed without evidence that fits the fault:
  - A code is blamed only if it was logged in that attempt, and explains that criterion.
  - A restriction is blamed for a slow or small charge only if, at some moment of the charge, it was
    below what the car could take, and the car was kept to it or was slow. The grid can also be
    responsible with no restriction, through a code or a budget of its own.
  - An outage is blamed for a failed start exactly when it took all of the attempt's time, and for a
    broken-off charge exactly when it was in force at the end. It's blamed for a late start only if
    it took some of the wait.
  - The car's limit is blamed only for a small charge, and only if it was below the connector's
    power for some of the charge, or was 0 while the car stayed plugged in afterward.
  - A budget is blamed only for a slow or small charge, and only if, while the car was charging, the
    cars under one of its rows that was over that car could together take more than the row allowed.
  - Low output is never blamed for a shortfall that lies only where the request was blank. In the
    rest of the charge, the car has to have got less than `min_speed_percent` of its shown demand,
    and at some moment less than its connector, its own limit and the restrictions allowed.
- A small charge that no limit or code explains is low output exactly when three things hold. It was
  also slow, by a code of the site's or by low output. Its shown demand was at least `min_kwh`. It
  delivered less than `min_speed_percent` of that demand.

**Shared power** (src/division.stet states the rule a watt at a time, and see src/rules.stet)
- At each moment, an attempt's held share and the budgets that hold it are those that the rule gives
  for all of its site's attempts and rows. The budget that's named is the one that cost the most
  energy, with ties as above.
- The shares under a row never add up to more than its `max_kw`. Shares are worked out, not
  measured, so the readings may add up to more.
- Budgets never change which attempts make a visit, which criteria they missed, or whether the visit
  is smooth, troubled or failed.

**Slow cars** (src/rules.stet)
- A car that gets `min_speed_percent` of its own limit, over the whole charge, is never found slow,
  whatever was logged and whatever the grid did. Its limit is known only from its requests and its
  model's curve. A draw below 0.05 kW counts as none of it.
- A car whose meter shows at least its own limit, from the attempt's first moment to its last, is
  never found slow or late, however small that limit is. This goes by the readings, the requests and
  the curve as they're written, and needs a known limit at every moment.
- A visit counts in full toward both of its site's scores if each try did so, started in time, ended
  normally, and either delivered `min_kwh` or was kept under that by the car's limit, as when it
  fills up and wants no more. This doesn't cover a car that takes no power at all, or a slow car
  whose visit also had a fault.

**Reports** (src/sites.stet, src/grades.stet and src/rules.stet)
- Each site has one report, with the counts, scores and letters of its own visits. With a period,
  these rules are about the period's visits, and a site that has none is still listed.
- Only visits with a fault of the site's (or at worst, an unexplained one) lower its score. Each
  costs at most one visit, however many tries it had, and one that the site lost costs a whole one.
- Each lost visit is counted under one cause, and once under each connector that it tried, with the
  causes of its failures there. No other cause or connector is listed.
- Each budget that a fault is put down to is listed once, with the number of visits that have such a
  fault. No other budget is listed.

**Periods** (src/periods.stet and src/rules.stet)
- A visit is in a period exactly when one of its tries began in it, and none began before it. It's
  the same visit as with no period. So a try that began in a period isn't reported there if its
  visit began earlier, however long before.
- No attempt is in two periods that don't overlap, and none is lost between one and the next.
- If every attempt began within a period, it has all of the visits, and each site's report has the
  counts, grades, causes, connectors and budgets of all of that site's visits.

**Battery levels and standby draws** (src/equivalence.stet)
- Leaving out levels that only repeat an attempt's last one, or changing a `kw`, a request or a
  curve's step from below 0.05 to 0, changes no visit, energy, fault, cause, verdict or grade, even
  of a neighbour, in any period. This supposes that no two attempts have the same id.

## What's only tested
- Reading the CSV files into a `Network`, on generated records and on examples. That includes
  refusing records that contradict each other, such as two attempts with one id.
- Reading the criteria, the command's options, and printing the reports, by examples. That includes
  the order of sites, causes, connectors and budgets, and rounding energy to kWh, and that
  a period which covers the records prints just what no period does.
- Which criterion each problem belongs to, and which party answers for a cause that isn't the
  site's, by examples. Whether a cause is the site's, another party's or nobody's is proved.
- Which anonymous try is the next if several begin on one connector at the same moment, against a
  plain model.
- That writing 0 for a `kw`, a request or a step below 0.05, or a later end for an attempt that was
  cut short, changes nothing in the JSON reports, on generated records.
- The speed, by scripts that run large records through the command.
- That the reports list no site which is neither in the network's list nor visited, by examples.

## What's checked at run time
An attempt can't end before it begins, and its readings have to be within it and in order. Powers
and percentages have to be in range, and a period can't end before it begins. The command refuses
such records and periods, or sorts the readings, but a caller of the library that builds one gets a
panic. Only `input.parse` refuses bad budgets.

A million attempts with five million readings take about 6 seconds and 2 GB of memory. With
budgets, the time also grows with the cars and the rows that a circuit has at once. A *circuit* is
the connectors that a chain of rows links, so poles that share no row take about as long at one site
as at many. If every reading changes the request, that's about 10 seconds for circuits of 4 plugs,
and 30 for circuits of 40. A period takes as long as the whole export, since every record is still
read and judged.
