# Reviews

## 2027-01-08, of dd88bd8
I found one bug, which is of speed, and no answer that breaks a written rule.

**Tried:** odd CSV (BOM, line ends, quotes, semicolons, cut rows, encodings, control characters),
extreme times, powers and criteria, the ends of a period at several offsets, links, pipes, a full
disk, a caller of the library, and large sites. On 1,500 small random networks with restrictions and
budgets, nothing panicked, each attempt was listed once, the visits before and after a random time
added up to the whole list, and shuffling rows or repeating readings changed nothing.

### Bug: with budgets, a month at one large garage takes minutes
**Input:** a garage has 200 poles of two plugs, each with an 11 kW budget of its own. Each plug has
one car a day for 30 days, with a reading each minute. One car in four varies its request a little.
That's 12,000 attempts and 5.8 million readings. From the project's top:

```sh
mkdir -p tmp/garage && cd tmp/garage
for f in ../../example/*.csv; do head -1 "$f" > "${f##*/}"; done
echo budget,site,connectors,from,until,max_kw,party > budgets.csv
awk -v apart=0 '
function at(d, s) { return sprintf("2027-01-%02dT%02d:%02d:%02dZ", d, s/3600, s/60%60, s%60) }
BEGIN { for (p = 0; p < 400; p++) {
  g = apart ? "G" int(p/2) : "G"
  print g "," p ",ac,22" >> "connectors.csv"
  if (p%2) print "Pole " p "," g "," p-1 "|" p ",,,11,site" >> "budgets.csv"
  for (d = 1; d <= 30; d++) {
    a = d "-" p; b = 25200 + 17*p
    print a "," g "," p "," at(d, b) "," at(d, b+28800) ",driver," a ",,," >> "attempts.csv"
    for (m = 0; m < 480; m++)
      print a "," at(d, b+60*m) "," (p%4 ? "5.5,,11" : "3.5,," 3.6+(p+m)%7/100) >> "power.csv"
} } }'
time ../main . --budgets budgets.csv --visits > visits.txt
```

**Right answer:** the same list in seconds, since no pole shares power with another. With `apart=1`,
which makes each pole a site, it takes 4.6 s and 0.8 GB, and the list differs only in the sites'
names. Without budgets it takes 2.8 s.

**The program** took 160 s and 1.6 GB, and one day's report from that export took 178 s. README.md
does say that the time grows with a site's cars and rows, but its figures stop at 30 s for 40 plugs.

### For the owner to decide
Each of these follows README.md or NOTES.md, but could hurt a user. The worst comes first.

1. **A month of failures can be reported as `no visits`.** Eight vans, each with its own `car`, share
   one `card`. One plugs in every 6 hours, for 8. They charge for four weeks, and then all 112 tries
   of the next four weeks fail with a code of the site's. The whole export shows one troubled visit
   and no lost one, and `--from` at the first failure shows `no visits`. An old attempt that was left
   open, with an `ended` in 9999, likewise hides its card's later visits to that site. Should one
   card join different cars, and should a visit have a longest length?
2. **A failure goes to an earlier month, however much earlier.** A car charges on 4 January, stays
   plugged in until 3 February, and fails on a new try five minutes later. February has `no visits`.
   This is the open question in NOTES.md, whose example is only three minutes long.
3. **A closing reading turns parking into slow charging.** A car takes 11 kW for an hour, and then 0
   for nine, with blank requests. That's smooth. Add a reading of 11 kW, or a request, at the very
   moment that the attempt ends, and it's slow, although that reading holds for no time. It's
   unexplained, or the site's if a code of the site's for speed was logged. A standby draw of 4 W
   while parked also makes it slow.
4. **A limit that the readings far exceed still clears the site.** A car asks for 100 kW and gets 30
   for an hour, under a restriction of 5, or of 0. That's the grid's. So are two cars that ask for 11
   and get 7 each, under a grid's budget of 2 kW.
5. **A neighbour that gets nothing can clear a weak charger.** Two cars ask for 11 kW under a grid's
   budget of 11. One gets 5, and the other 0. The first is put down to shared power, with 6 kW unused.
6. **A stranger's charge can hide a lost visit.** Anna's try fails, and a minute later someone with no
   card or car charges on that plug. That's one troubled visit, and no lost one.
7. **One driver's tries can be two lost visits.** Anna fails with her card, fails eight more times in
   16 minutes before the card is read, and at once fails with it on the next plug.
8. **Missing readings look like lost visits.** An eight-hour charge that the vehicle ended, but whose
   rows aren't in power.csv, is an unexplained failed start. So a power.csv that's cut short at a
   line's end lowers grades with no warning.
9. **A car can cost a site a whole visit, at worst,** if it's full and asks for 0 kW from the start,
   or takes all of its 3.7 kW on an 11 kW plug and leaves after two minutes.
10. **Curves can mislead both ways.** A curve with only "20 kW from 80%" makes a car smooth that's at
    10%, asks for 100 kW and gets 20. A car that last reported 70%, and later slows to its curve's
    20 kW for 80% while its request stays at 100, is the site's low output.
11. **The library accepts what the command refuses.** An attempt that's given twice can make two
    visits, and a grid's budget of 0 kW takes the blame for a weak charger.

The limits that README.md warns of at the owner's request behave as it says: a queued car is blamed
on the site, a stall without requests is smooth, and `-` as a card joins strangers.

Also, a CSV file that's a link to somewhere outside its folder is refused with exit 2, and with
advice about package.stet that a user of the command can't follow.

## 2027-01-08, of e5e994d
I found one more input that's too slow with budgets, and no answer that breaks a written rule. The
program is the one that was reviewed above, so those findings stand.

**Tried:** a model in Python, written from README.md and NOTES.md after reading the code, agreed with
the command on 20,000 small random networks. They had random criteria, budgets, periods and column
orders, and it compared visits, causes, counts, scores and the reports' sections. I also tried quoted
blanks, repeated columns and settings, decimal marks, a 4.5 GB power.csv, linked folders, and that
README.md's library sample compiles. These took under 8 s each: 100,000 sites, a visit of 300,000
tries, curves with a step for each percent, and a year of restrictions or budgets by the quarter hour.

### Bug: with budgets, attempts that were left open make a 14 MB export take minutes
**Input:** a garage has 100 poles of two plugs, each with an 11 kW budget of its own. Each plug has
two cars a day for 48 weeks, with one reading each. One attempt in 100 never got its stop message, so
it ends as `unknown` at the time of the export. That's 134,400 attempts. From the project's top:

```sh
mkdir -p tmp/open && cd tmp/open
for f in ../../example/*.csv; do head -1 "$f" > "${f##*/}"; done
echo budget,site,connectors,from,until,max_kw,party > budgets.csv
awk -v left_open=1 -v apart=0 '
function at(d, s) { return sprintf("2026-%02d-%02dT%02d:%02d:%02dZ", 1+d/28, 1+d%28, s/3600, s/60%60, s%60) }
BEGIN { for (p = 0; p < 200; p++) {
  g = apart ? "G" int(p/2) : "G"
  print g "," p ",ac,22" >> "connectors.csv"
  if (p%2) print "Pole " p "," g "," p-1 "|" p ",,,11,site" >> "budgets.csv"
  for (d = 0; d < 336; d++) for (b = 21600 + 17*p; b < 60000; b += 28800) {
    a++
    end = left_open && a%100 == 0 ? "2027-01-01T00:00:00Z,unknown" : at(d, b+25200) ",driver"
    print a "," g "," p "," at(d, b) "," end "," a ",,," >> "attempts.csv"
    print a "," at(d, b) ",5.5,,11" >> "power.csv"
} } }'
time ../main . --budgets budgets.csv --visits > visits.txt
```

**Right answer:** the same list in seconds, since no pole shares power with another. With `apart=1`,
which makes each pole a site, it takes 1.3 s, and the list differs only in the sites' names. Without
budgets, the sites' report takes 0.5 s.

**The program** took 228 s, and still 15 s with `left_open=0`. Half as many plugs took 36 s. This may
be the bug above again, but it needs neither frequent readings nor a changing request, so try a cure
on both inputs.

### For the owner to decide
Each of these follows README.md or NOTES.md, but could hurt a user. The worst comes first, and the
numbers go on from the list above. Plugs are of 11 kW unless it says otherwise.

12. **The report can name the wrong supply to enlarge, and the wrong party.** A car asks for 11 kW.
    The site's budget holds it to 2 for four hours, and then the grid's holds it to 10.9 for four
    hours and a minute. They cost it 36 kWh and 0.4 kWh, but only the grid's is listed, and the site
    gets an A. Without the grid's row it gets an E. With the parties swapped, the site takes the
    grid's blame. Should the budget that cost the most energy be named?
13. **A standby draw of 4 W counts as a start.** A card is declined, with a provider's code for the
    start, and the car asks for 11 kW for five minutes. With a reading of 0, that's the provider's.
    With 0.004, it's a visit lost to the site's low output, and the code isn't shown. The same draw
    makes a site's lock failure unexplained, and makes an eight-hour charge that started 90 minutes
    late smooth. Should there be a least power that counts as charging?
14. **An attempt that was left open keeps its share.** One from 1 November, last read at 11 kW, is
    closed on 8 January. On 4 January a car on that very plug, alone at the pole, asks for 11 kW and
    gets 5, under a grid's budget of 11. That's put down to shared power, and without the old attempt
    it's the site's low output. January's report doesn't show the old attempt. Should an attempt
    lose its share once another begins on its connector?
15. **An outage is matched to the end of the attempt, and not to when the power stopped.** A charger
    stops at 08:30 after 5.5 kWh, with a code of the site's, and the attempt ends in a fault at 18:00.
    An outage from 17:59 makes that the grid's lost visit, and the site gets an A. Conversely, an
    outage from 08:30 to 09:00 cuts a charge off, and the charger closes the attempt 30 seconds after
    it's back. That's unexplained, or the site's if it logged a code for completion.
16. **A charger's fault can be put down to the car.** On a 150 kW plug, a car gets its 100 kW for ten
    seconds, and the charger logs that it overheated. The car then asks for 0, and ends the attempt
    two minutes in. The visit is lost to `the car's own limit`, the code isn't shown, and the site
    gets an A.
17. **A curve that's too low can blame a neighbour's plug, or hide a stall.** A model is listed at
    3.7 kW, but the car asks for 11. It and another car get 5.5 each under a grid's budget of 11, and
    the other is the site's low output. Alone, it gets 11 for an hour and then nothing for two and a
    half, still asking, with a code of the site's. That's smooth, and `speed limited by the car`.
18. **A full car can be blamed on the site.** It charges for two hours, reports 100% and stays for
    eight more, while its request stays at 11 kW. That's low output, unless its curve has a step of
    0 kW at 100%.
19. **A meter that reports by the clock makes starts late.** An attempt begins at 08:03, and its first
    reading, of full power, is at 08:15. That's an unexplained late start.
20. **Ids differ by case.** Two failed tries a minute apart, with the card as `04a1` and `04A1`, are
    two lost visits. And a `card` that holds only a no-break space looks blank, but joins strangers.
21. **An export that's replaced during a run is mixed with the new one.** I swapped the folder 0.1 s
    into a run, for one without the old charges. The old attempts were judged by the new power.csv,
    so 500,000 smooth visits were reported as lost, with exit 0. This is case 8 by another road.
