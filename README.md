# Charging Visit Verdicts

This program tells the operator of a charging network how well each site serves its drivers. A
driver who tries three plugs before one works has had a bad visit, although the records show a
successful charge. So the program joins related attempts into *visits*, judges each visit, and says
who is responsible. It then grades each site, and names the causes and connectors behind its lost
visits. It's a library, with a small command that drives it.

## A first run
Build the command, and run it on the records in [example/](example):

    stet build
    tmp/main example

It prints:

    Site             Grade  Score           Smooth  Troubled  Failed  With unexplained
    Breda Hazeldonk  E      70.00 to 50.00       1         2       2                 2
    Delft Markt      E      50.00                0         2       0                 0
    Utrecht Lombok   A      100.00               2         1       0                 0
    Zwolle Noord     -      no visits            0         0       0                 0

    Breda Hazeldonk: lost visits by cause
      1  plug didn't lock (ConnectorLockFailure) [site]
      1  no known cause (logged E4711) [unexplained]

    Breda Hazeldonk: lost visits that tried each connector
      1  connector 1: plug didn't lock (ConnectorLockFailure)
      1  connector 2: plug didn't lock (ConnectorLockFailure)
      1  connector 3: no known cause (logged E4711)

A visit is *lost*, and counted as *failed*, if the driver left without a charge. Otherwise it's
*troubled* if an attempt missed a criterion for starting, speed or completion, and *smooth* if none
did.

The score is the percentage of visits that the site didn't spoil. Other parties' faults cost it
nothing, so Utrecht keeps its A although the grid slowed a car there. Breda scores 70 if none of its
unexplained faults is its own, and 50 if they all are.

These commands show the options, which can be combined:

    tmp/main example --visits
    tmp/main example --json
    tmp/main example --criteria example/criteria.json
    tmp/main example --budgets example/budgets.csv
    tmp/main example --from 2027-01-01T00:00:00+01:00 --until 2027-02-01T00:00:00+01:00

- `--visits` lists each visit with its attempts, in place of the sites.
- `--json` prints one JSON object on each line.
- `--criteria` reads the operator's own criteria. The example's are the defaults.
- `--budgets` reads the supplies that connectors share. They show that the grid slowed Delft's two
  cars, so Delft's E becomes an A.
- `--from` and `--until` report on one period, which here is January in the Netherlands.

The exit code is 1 for bad records, budgets or criteria, 2 for a wrong option or an unreadable file,
and 3 for lost output.

## Your own records
Put these six CSV files in a folder. Each needs its whole header, but may have no rows. Cells marked
? may be blank. Times are RFC 3339, with an offset. A file with semicolons between its cells uses a
decimal comma.

| File | Columns |
|-|-|
| connectors.csv | site, connector, current (ac, dc), rated_kw |
| attempts.csv | attempt, site, connector, began, ended, ending (driver, vehicle, fault, unknown), card?, car?, model?, error_codes? (`A\|B`, in the order logged) |
| power.csv | attempt, at, kw, battery_percent?, requested_kw? (what the car asked for) |
| error_codes.csv | code, party (site, vehicle, driver, grid, provider), explains? (any of `start\|speed\|completion`), meaning |
| vehicles.csv | model, current, from_percent, max_kw (the steps of each model's charging curve) |
| restrictions.csv | site, from, until, max_kw (for each connector, and 0 for an outage) |

The file for `--budgets` has the columns budget, site, connectors?, from?, until?, max_kw and party.
A row is the most that its connectors (`1|2`, or blank for the whole site) may deliver together,
from `from` until just before `until`. A blank time leaves that end open, and `max_kw` can't be 0.
Rows may overlap, and each applies by itself. The party is `site` or `grid`, and is the same in
all of a budget's rows at one site.

The file for `--criteria` is JSON, and may set any of these. Times are in seconds.

| Setting | Default | Rule |
|-|-|-|
| retry_window | 900 | Tries at one site by the same driver are one visit if the gap is at most this. |
| anonymous_retry_window | 120 | So are a failed try and the next on its connector, if either is anonymous. |
| max_start_wait | 60 | Power has to flow this soon. |
| min_speed_percent | 80 | The car has to get this percentage of what the connector and its own limit allow. |
| min_kwh | 0.5 | A charge is completed if it delivers this much, and the driver or the vehicle ends it. |
| enough_kwh | 20 | A visit fails if it has no completed charge, and less than this in all. |
| troubled_weight_percent | 50 | A troubled visit costs the site this much of a failed one. |
| grades | a 98, b 95, c 90, d 80 | These are the lowest scores for each grade. Below them is an E. |

## Limits to know about
Gaps in the records can mislead:
- An attempt whose readings are missing is a failed start, so a power.csv that's cut short lowers
  grades with no warning.
- A meter that reports by the clock can make starts late, since no power counts before its first
  reading.
- Without requests, a stalled charger can look smooth, and a full car that wakes up can look slow.
  A gap in the power is taken for parking if no power follows, and for charging if any does.
- Battery levels aren't estimated between reports, so a car that slows down long after its last
  reported level can be found slow.
- An attempt that never got its stop message stays open until its connector is used again. Until
  then it keeps its last reading and its share, and joins its driver's tries on any plug.
- The attempt that ends an open one is its retry if it's by the same driver or is anonymous, however
  long the plug stood idle. So a charge on Thursday can hide a visit that was lost on Monday.

Drivers are known only by card or car:
- A driver with neither makes a visit for each plug, so three failed plugs are three lost visits.
- A try with a fleet's card and no car joins each van on that card within the retry window, and
  they're all one visit.
- Any text in `card` or `car` is an id, so a placeholder such as `-` joins strangers. Blank it
  first.
- Cards or cars that differ only by case are different ids.

Blame can land on the wrong party:
- An outage is matched to the attempt's end, and not to when the power stopped.
- A full car that still asks for power can be the site's low output, unless its curve has a step of
  0 kW at 100%. So can one that asks for 0.05 kW and draws 0.04 for hours, since that counts as
  none.
- Shared power is taken to be divided evenly, so a site that queues cars, or favours some, can be
  found slow.
- A car with a blank request and no known model takes a full share, so a budget can be blamed where
  its neighbour's charger was weak.

A million attempts with five million readings take about 6 seconds and 2 GB of memory, even for a
short period. Budgets take longer the more connectors a chain of rows links. If every reading
changes the request, those records take about 10 seconds with 4 plugs linked, and 30 with 40. One
row over a whole large garage can be slow, even if it applies only briefly. A month at 400 plugs,
with a reading each minute, took 3 seconds with a budget for each pole, and 114 with such a row too.

## The rules in detail
[NOTES.md](NOTES.md) has the edge cases.

**Visits.** Two tries are by the *same driver* if they have the same car, or the same card and not
two different cars. So vans that share a card make their own visits. A try is *named* if it has a
card or a car, and *anonymous* if it has neither. Anonymous tries that are joined to the named try
before them on their connector stay with it, and lead on to the next named try only if that's by the
same driver. Those that are joined to no named try before them join the one after them.

**Open attempts.** If an attempt's ending is `unknown`, and another begins on its connector after
its `began` and before its `ended`, it's cut short when the first such one begins. That goes for
joining, energy, faults and shares. Its readings from then on are ignored, and its ending stays
`unknown`.

**Readings.** A reading holds until the next one, or the attempt's end. A blank request is unknown,
and an earlier one doesn't hold through it. A battery level does hold, until the same attempt's next
reported level, and picks the step of the model's curve. Before the first level, or below the first
step, the curve's peak applies. A `kw` below 0.05 is a standby draw, and counts as 0 for every
purpose. So does a request or a curve's step below 0.05, but restrictions, budgets and rated powers
are taken as written.

**Causes.** A fault's cause is a limit that accounts for it, or else the first error code that
explains its criterion, or else the site's low output. Anything else is unexplained. A restriction
or a share accounts for a slow or small charge only if the car *felt* it, so not if the car charged
straight through it at a good speed.

**Low output** is printed as `less power than the car asked for`. It goes by a charge's *shown
demand*. Where a request is reported, that's the energy that the connector, the car's limit, and the
restrictions and shares that it felt allowed. Where the request is blank, it's just the energy that
was delivered. Slow charging is low output if it delivered under `min_speed_percent` of the shown
demand. A small charge is low output if that holds, its shown demand is at least `min_kwh`, and it
was also slow through the site's fault, by a code or by low output. Low output explains nothing
else.

**Shared power.** At each moment, the attempts that are taking or asking for power have *shares*,
which rise together from 0, a watt at a time. Each stops at what its connector, its car's limit and
the restrictions allow. Otherwise it stops when a row over it has no room for the next step, and
that row's budget *holds* it. So 22 kW, among cars that can take 3.7, 11 and 11, holds the last two
to 9.15 each. A held share lasts for as long as it stays held at the same power.

If neither the car's limit nor restrictions account for a slow or small charge, it's tested again
with the felt shares as further limits. If they account for it, its cause is `shared power (NAME)`,
and that budget's party is responsible. A share is never an outage, and explains no other fault.

The budget named is the one that cost the most energy. Over the time that it held a felt share while
the car charged, its cost is what the connector, the car's limit and all restrictions allowed, less
the share. Budgets that hold a share together each count it in full, once. A tie goes to the grid's,
and then to the first by name. To show which supply to enlarge, a site's report ends with the visits
that each budget held back, if there are any (`budgets` in JSON). A visit counts once under each
budget that one of its faults is put down to, whatever its verdict.

**Periods.** A period runs from `--from` until just before `--until`, and either may be left out. A
date with no time and offset, or an `--until` before `--from`, is a wrong option. A visit is judged
whole, and is in the period in which its first try began, however late it ends. So a driver who
fails at 23:58 on 31 December, and charges at 00:01, has one troubled visit in December. Supply the
whole export: tries outside the period still join visits and share power, and bad records are
refused whatever their date.

## What's proved
`stet prove` proves the following, from a `Network` to the visits and site reports that the library
returns. The proofs hold for every call that returns, but don't show that a call never panics. They
take an open attempt as it's cut short, and a reading, a request or a step below 0.05 kW as 0.

**Visits** (src/network.stet and src/closing.stet)
- Every attempt is in exactly one visit, and all of a visit's attempts are at one site.
- Open attempts are cut short and retries are joined as the rules above say, and only a chain of
  retries puts two attempts in one visit.
- Anonymous tries never join strangers: a visit's named tries are all connected by pairs that have
  the same driver. Only a try with a card and no car can bring two different cars into one visit.
- A visit fails exactly when it has no completed charge and less than `enough_kwh`. One with a try
  that wasn't completed is never smooth.
- A lost visit with an unexplained failed try is never put down to a party other than the site.

**Faults and blame** (src/facts.stet, src/blame.stet and src/division.stet)
- An attempt's energy, its waiting, charging and parking time, and its limits and held share at each
  microsecond are those that the records give.
- It has a fault for each criterion that it missed, and no other. If it delivered nothing, its only
  fault is the failed start. Each fault has the cause that the rules above give it, down to the
  budget that's named, so it's unexplained exactly when nothing explains it.
- Nobody is blamed without evidence that fits the fault:
  - A code is blamed only if it was logged in that attempt, and explains that criterion.
  - A restriction is blamed for a slow or small charge only if the car felt one.
  - An outage is blamed for a failed start exactly when it took all of the attempt's time, and for a
    broken-off charge exactly when it was in force at the end. It's blamed for a late start only if
    it took some of the wait.
  - The car's limit is blamed only for a small charge, and only if it was below the connector's
    power for some of the charge, or was 0 while the car stayed plugged in afterward.
  - A budget is blamed only if, while the car was charging, the cars under one of its rows that was
    over that car could together take more than the row allowed.
  - Low output is blamed only if the car fell short in the time when its request was reported.

**Slow cars and budgets** (src/rules.stet)
- A car that gets `min_speed_percent` of its own limit, over the whole charge, is never found slow,
  whatever was logged and whatever the grid did.
- A car whose meter shows at least its own limit throughout is never found slow or late. This goes
  by the numbers as they're written, however small, and needs a request or a curve at every moment.
- A visit counts in full toward both scores if each try got `min_speed_percent` of its car's limit,
  started in time, ended normally, and either delivered `min_kwh` or was kept under that by the
  car's limit. This doesn't cover a car that takes no power at all.
- The shares under a row never add up to more than its `max_kw`, though the readings may.
- Budgets never change which attempts make a visit, which criteria they missed, or whether the visit
  is smooth, troubled or failed.

**Reports and periods** (src/sites.stet, src/grades.stet and src/rules.stet)
- Each site has one report, with the counts, scores and letters of its own visits in the period.
- Only visits with a fault of the site's (or at worst, an unexplained one) lower its score. Each
  costs at most one visit, however many tries it had, and one that the site lost costs a whole one.
- Each lost visit is counted under one cause, and once under each connector that it tried, with the
  causes of its failures there. Each budget is listed with the visits that it held back. No other
  cause, connector or budget is listed.
- A period has exactly the visits whose first try began in it, unchanged. No attempt is in two
  periods that don't overlap, and none is lost between one and the next. If every attempt began in
  a period, each site's report for it sums up all of that site's visits.

**Changes to the records that change no answer** (src/equivalence.stet and src/rules.stet)
- Leaving out a battery level that only repeats the last one, or writing 0 for a `kw`, a request or
  a step below 0.05, changes no visit, energy, fault, cause, verdict or grade. This supposes that no
  two attempts have the same id.
- Once an attempt is cut short, moving its `ended` later changes nothing in any visit.

## What's only tested
`stet test --scripts` runs the tests. Nothing but tests covers these jobs:
- Reading the CSV files, and refusing records that contradict each other, is tested on generated
  records and on examples.
- Reading the criteria and the options, and printing the reports, is tested on examples. That
  includes the reports' order and rounding, that they list no unknown site, and that a period which
  covers the records prints just what no period does.
- Which criterion each problem belongs to, and which party answers for a cause that isn't the
  site's, are tested on examples.
- Which anonymous try is the next, if several begin on one connector at the same moment, is tested
  against a plain model.
- That writing 0 for a small power, or a later end for an attempt that was cut short, leaves the
  JSON reports the same is tested on generated records.
- The speed is tested by scripts that run large records through the command.

## The library
Build a `Network` (src/network.stet) yourself, or get one from CSV with `input.parse`, which reads
budgets too if you pass `has_budgets: true`. Only src/main.stet reads or prints anything.

```stet
import ./criteria { Criteria }
import ./network { Network }
import ./periods { Period }
import ./sites { SiteReport }

pub fn strict_report(network: Network, from: Moment, until: Moment) -> List<SiteReport> {
  criteria = Criteria { max_start_wait: 30s }
  sites.report(network.sites, network.visits(criteria), criteria, Period { from, until })
}
```

The period is optional, and `period.select(visits)` keeps its visits for a list of your own. A visit
holds each attempt as it's taken to have ended.

Some rules are checked at run time. An attempt or a period can't end before it begins, readings have
to be within their attempt and in order, and powers and percentages have to be in range. The command
refuses such input, or sorts the readings, but a caller of the library that builds it gets a panic.
Only `input.parse` refuses bad budgets.
