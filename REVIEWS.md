# Reviews

## 2027-01-08, of dd88bd8
I found one bug, which is of speed, and no answer that breaks a written rule.

**Tried:** odd CSV (BOM, line ends, quotes, semicolons, cut rows, encodings, control characters),
extreme times, powers and criteria, the ends of a period at several offsets, links, pipes, a full
disk, a caller of the library, and large sites. On 1,500 small random networks with restrictions and
budgets, nothing panicked, each attempt was listed once, the visits before and after a random time
added up to the whole list, and shuffling rows or repeating readings changed nothing.

### Bug: with budgets, a month at one large garage takes minutes
**Input:** a garage has 200 poles of two plugs, each with an 11 kW budget of its own. Each plug has
one car a day for 30 days, with a reading each minute. One car in four varies its request a little.
That's 12,000 attempts and 5.8 million readings. From the project's top:

```sh
mkdir -p tmp/garage && cd tmp/garage
for f in ../../example/*.csv; do head -1 "$f" > "${f##*/}"; done
echo budget,site,connectors,from,until,max_kw,party > budgets.csv
awk -v apart=0 '
function at(d, s) { return sprintf("2027-01-%02dT%02d:%02d:%02dZ", d, s/3600, s/60%60, s%60) }
BEGIN { for (p = 0; p < 400; p++) {
  g = apart ? "G" int(p/2) : "G"
  print g "," p ",ac,22" >> "connectors.csv"
  if (p%2) print "Pole " p "," g "," p-1 "|" p ",,,11,site" >> "budgets.csv"
  for (d = 1; d <= 30; d++) {
    a = d "-" p; b = 25200 + 17*p
    print a "," g "," p "," at(d, b) "," at(d, b+28800) ",driver," a ",,," >> "attempts.csv"
    for (m = 0; m < 480; m++)
      print a "," at(d, b+60*m) "," (p%4 ? "5.5,,11" : "3.5,," 3.6+(p+m)%7/100) >> "power.csv"
} } }'
time ../main . --budgets budgets.csv --visits > visits.txt
```

**Right answer:** the same list in seconds, since no pole shares power with another. With `apart=1`,
which makes each pole a site, it takes 4.6 s and 0.8 GB, and the list differs only in the sites'
names. Without budgets it takes 2.8 s.

**The program** took 160 s and 1.6 GB, and one day's report from that export took 178 s. README.md
does say that the time grows with a site's cars and rows, but its figures stop at 30 s for 40 plugs.

### For the owner to decide
Each of these follows README.md or NOTES.md, but could hurt a user. The worst comes first.

1. **A month of failures can be reported as `no visits`.** Eight vans, each with its own `car`, share
   one `card`. One plugs in every 6 hours, for 8. They charge for four weeks, and then all 112 tries
   of the next four weeks fail with a code of the site's. The whole export shows one troubled visit
   and no lost one, and `--from` at the first failure shows `no visits`. An old attempt that was left
   open, with an `ended` in 9999, likewise hides its card's later visits to that site. Should one
   card join different cars, and should a visit have a longest length?
2. **A failure goes to an earlier month, however much earlier.** A car charges on 4 January, stays
   plugged in until 3 February, and fails on a new try five minutes later. February has `no visits`.
   This is the open question in NOTES.md, whose example is only three minutes long.
3. **A closing reading turns parking into slow charging.** A car takes 11 kW for an hour, and then 0
   for nine, with blank requests. That's smooth. Add a reading of 11 kW, or a request, at the very
   moment that the attempt ends, and it's slow, although that reading holds for no time. It's
   unexplained, or the site's if a code of the site's for speed was logged. A standby draw of 4 W
   while parked also makes it slow.
4. **A limit that the readings far exceed still clears the site.** A car asks for 100 kW and gets 30
   for an hour, under a restriction of 5, or of 0. That's the grid's. So are two cars that ask for 11
   and get 7 each, under a grid's budget of 2 kW.
5. **A neighbour that gets nothing can clear a weak charger.** Two cars ask for 11 kW under a grid's
   budget of 11. One gets 5, and the other 0. The first is put down to shared power, with 6 kW unused.
6. **A stranger's charge can hide a lost visit.** Anna's try fails, and a minute later someone with no
   card or car charges on that plug. That's one troubled visit, and no lost one.
7. **One driver's tries can be two lost visits.** Anna fails with her card, fails eight more times in
   16 minutes before the card is read, and at once fails with it on the next plug.
8. **Missing readings look like lost visits.** An eight-hour charge that the vehicle ended, but whose
   rows aren't in power.csv, is an unexplained failed start. So a power.csv that's cut short at a
   line's end lowers grades with no warning.
9. **A car can cost a site a whole visit, at worst,** if it's full and asks for 0 kW from the start,
   or takes all of its 3.7 kW on an 11 kW plug and leaves after two minutes.
10. **Curves can mislead both ways.** A curve with only "20 kW from 80%" makes a car smooth that's at
    10%, asks for 100 kW and gets 20. A car that last reported 70%, and later slows to its curve's
    20 kW for 80% while its request stays at 100, is the site's low output.
11. **The library accepts what the command refuses.** An attempt that's given twice can make two
    visits, and a grid's budget of 0 kW takes the blame for a weak charger.

The limits that README.md warns of at the owner's request behave as it says: a queued car is blamed
on the site, a stall without requests is smooth, and `-` as a card joins strangers.

Also, a CSV file that's a link to somewhere outside its folder is refused with exit 2, and with
advice about package.stet that a user of the command can't follow.
