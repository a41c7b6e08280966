# Regional content for export lots

A command that checks whether each factory lot has enough regional value for a trade preference, how
little would make it fail, and which missing supplier declarations would rescue the most duty.

    stet build -o tmp/regional-content
    tmp/regional-content example

```text
Lots that qualify                      4  of 7
Duty saved                     13,866.00  USD
Duty lost                       7,320.00  USD
Lost for want of declarations   7,320.00  USD

Declarations to ask for, in order
request  part        supplier            from        until       lots  duty rescued    in all
1        controller  Laredo Circuits     2026-08-10  2026-11-16     1      4,230.00  4,230.00
2        housing     Fundicion Saltillo  2026-10-05  2026-11-16     2      3,090.00  7,320.00

Qualifying lots, with the easiest to fail first
lot    product  method      content  needed     margin  duty saved  fails with
F-103  fan      build-down   60.72%  60.00%     332.00    2,162.00  sale price down 1.81%
P-201  pump     net cost     57.72%  50.00%   3,763.60    1,320.00  foreign prices up 36.54%
H-301  harness  net cost     80.60%  70.00%  12,776.10    7,000.00  MXN down 43.88%
F-101  fan      net cost     62.54%  50.00%   7,352.00    3,384.00  no shift up to 50.00%

Failing lots, with the most duty first
lot    product  closest method  content  needed      margin  duty lost  qualifies with
F-102  fan      net cost         37.65%  50.00%   -8,945.00   4,230.00  foreign prices down 20.31%, by build-down
P-202  pump     net cost         19.39%  50.00%  -21,258.00   1,860.00  foreign prices down 46.85%, by build-down
P-203  pump     build-down       43.10%  60.00%   -8,313.60   1,230.00  foreign prices down 29.70%, by build-down
```

    tmp/regional-content example --lot F-103        # one lot's worksheet: its parts, tests and shifts
    tmp/regional-content example --csv              # a row for each lot, for a spreadsheet
    tmp/regional-content example --part controller  # one part's prices and suppliers, as CSV

`--currency` names the home currency (USD by default), `--reach` the largest shift to try (50%), and
`--requests` the most requests to list (10). It exits with 0 once it has reported, whatever the
verdicts, 1 for a mistake in a file, 2 for a wrong option or a file that it can't read, and 3 if it
can't write the report.

If a supplier never answers, `--skip-supplier NAME` leaves them out of the requests, which are then
chosen among the other suppliers. Give it once for each supplier to skip. Their declarations still
count, and the four totals and the lists of lots don't change, so "Lost for want of declarations" may be
more than the requests can rescue. NAME has to be exactly as in parts.csv, where a former supplier will
do, or the run exits with 2. With `--lot`, `--csv` or `--part`, the names are only checked.

    tmp/regional-content example --skip-supplier "Laredo Circuits"

## The folder
Copy example/, and fill in its six CSV files. Dates are written as 2026-03-02. Save them as UTF-8, and
in the folder itself, since a link that leads out of it is refused.

| File | Columns | |
|-|-|-|
| rules.csv | product, build_down, build_up, net_cost, duty_saved | Each method's threshold in percent, from 1 to 100, or a blank if it isn't permitted. Then the duty that the preference saves, in percent of the sale value |
| parts.csv | part, supplier, price, currency, and if you like from, share | The parts that you buy. A price has up to 6 places |
| parts_lists.csv | assembly, component, quantity | What one unit of a product or subassembly contains, to any depth. A quantity has up to 6 places |
| declarations.csv | part, supplier, origin, from, until | The origin is `regional` or `foreign`, and both dates are included |
| rates.csv | currency, from, rate | What one unit is worth in the home currency from that day on, with up to 8 places |
| lots.csv | lot, product, date, units, sale_value, sale_currency, own_cost, own_currency | The date of production, and the whole lot's sale value and own cost (labor and overhead) |

A parts list or a currency that nothing uses is a mistake, since it may be misspelled: if `motor` is
typed as `motr` in one row, that part is left out of the motor, and a failing lot may seem to qualify.
If your folder has spares on purpose, `--allow-unused` gives a warning for each on standard error, and
carries on. It excuses no other mistake. A product with no lots, a part in no list, and a currency that
only one part or lot is in are all fine.

A lot is doubtful if its foreign parts, regional parts and own costs come to more than ten times its
sale value, as its worksheet shows them. A rate may be upside down, or the sale value may be one unit's.
It may also be a real sample, so it's judged like any other. But the report and `--csv` give one warning
on standard error, which counts such lots and names the first in the file, and `--lot` warns of its own
lot. `--allow-unused` doesn't silence that.

### New prices, and several suppliers
If parts.csv has a `from` or a `share` column, a part may have several rows, in any order.

```text
part,supplier,price,currency,from,share
controller,Laredo,6.80,USD,,
controller,Laredo,7.20,USD,2026-10-01,60
controller,Juarez,121.50,MXN,2026-10-01,40
```

- `from` is the row's first day of production. A blank means from the beginning.
- `share` is the percentage of the part that this supplier provides, with up to 2 places. A blank
  means 100.
- A part's rows with the same `from` are a set, which holds until the next set replaces all of it. So
  list every supplier again, even if only one price has changed. A set's shares have to add up to
  exactly 100, and it can't name a supplier twice.
- A lot from before the first set of any of its parts is a mistake. It only needs rates for the rows
  that it uses.
- A declaration outlasts a change of price, currency or share, and a former supplier's can stay.

`--part` lists a part's rows under `from,until,supplier,share,price,currency,lots`, with the number of
lots that use each at any depth. It judges no lot, and can't be given with `--lot` or `--csv`.

## How a lot is judged
A lot uses each part's set for its date. Each row costs quantity × share × price, and counts below as
a part of its own. It's regional only if its own supplier has declared the part so for the lot's date,
and hasn't also declared it foreign. Every other part is foreign.

| Method | Regional content |
|-|-|
| build-down | (sale value − foreign parts) / sale value |
| build-up | regional parts / sale value |
| net cost | (regional parts + own cost) / (all parts + own cost) |

- **Rounding.** Each part's cost in the lot is converted at that day's rate, and rounded to whole cents
  against the lot: up if it's foreign, and down if it's regional. Own cost is rounded down. The sale
  value is rounded down, except for build-up. Reaching a threshold exactly is enough.
- **The margin** is how much cost could turn from regional to foreign before the method fails. If it's
  negative, that much has to turn regional. The method with the most room is chosen.
- **Shifts.** Each rate in rates.csv, foreign prices, regional prices, the sale price and own costs are
  moved up and down, one at a time, in steps of 0.01%. The amounts that move are added up, shifted and
  rounded against the lot again. The report gives the smallest shift at which every permitted method
  fails, or, for a failing lot, at which one passes.
- **Requests.** Each names one declaration, or several that are needed together, and the production
  dates to cover. One part from one supplier is one declaration, across all its sets. Where a supplier
  has declared some days in between foreign, there's a row for the dates on each side of them. A
  request counts only the lots that the earlier requests leave failing.
- **Their order.** A failing lot's remedies are the declarations that would each rescue it alone or, if
  there's none, as many of its dearest missing ones as it takes. Each step shortlists two: the best
  remedy among all the lots, and the best among those of the product with the most duty left to rescue.
  There a remedy is credited only with the lots whose remedy it is. The two are then weighed by the
  duty that's printed, from every lot that they rescue, and the one with more per declaration is given.

## Limits
- Only the shortlist is weighed in full, a step at a time. So another product's remedy, or a combination
  that's no lot's remedy, may rescue more per declaration than the request that's given.
- A slip in a rate or a sale value is only noticed if it makes a lot doubtful, so smaller slips go
  unnoticed.
- A typo that makes another name that's in use can't be noticed.
- Rows that are repeated in parts_lists.csv are added up, so pasting them twice isn't noticed.
- Nor is a row that's lost from parts_lists.csv, as when the file is cut short, unless it leaves a
  parts list unused or missing. The product is judged without that part.
- A quoted cell may have line breaks, even in a column that's ignored. So a stray `"` there, such as a
  ditto mark, makes the rows up to the next one part of that cell, and they're lost with no warning.
- A declaration from a supplier who supplies other parts, but has never supplied that one, counts for
  nothing and gives no warning, even if it says `foreign`.
- There are just the three methods. A rule about a change of tariff heading isn't checked.
- A foreign part stays foreign in any subassembly, even where an agreement would count a qualifying
  subassembly as wholly regional. That can only understate the content.
- A declaration is valid only for its own supplier's share, and if its dates cover the day of
  production. If two valid ones disagree, that share is foreign.
- Every lot in a set's dates gets the same shares, whichever supplier's stock it really used.
- `from` and `share` are optional, so if either name is misspelled or capitalized, that column is
  ignored. The run then stops if a part has several sets or suppliers, but not if each has just one row.
- One rate or kind of price shifts at a time, and never the home currency against all the others.
- A shift moves the lot's rounded totals. If you enter the shifted prices, each part is rounded afresh,
  and a small lot may get another verdict.
- A rate holds until the next one, however old it is, so a forgotten update to rates.csv isn't noticed.

## Speed
On four cores with AVX-512, a million lots of 100 parts each (test/factory.awk, with
`--allow-unused`) take about:

| Home currency | Report | `--csv` |
|-|-|-|
| dollars | 0.22 s, 60 MB | 0.15 s, 45 MB |
| dong | 0.23 s, 74 MB | 0.16 s, 52 MB |

That's with the output thrown away, and saving the report's 100 MB adds about 0.05 s. With only AVX2
it takes about one and a half times as long. Quoted cells, lot names that aren't ASCII and lots worth
only a few hundred dollars take up to five times the work. If lots.csv has a mistake, or line breaks
inside its cells, it's read again on one core, at about 2 s for a million lots.

With quarterly prices for every part, and two suppliers for a tenth of them (test/add_quarterly_prices.awk), the
report takes about 0.3 s and `--csv` 0.2 s. If every lot fails for want of dozens of declarations, the
report takes 0.5 to 1.4 s, even over several years of prices. It's slower if the rates also change
daily, and hundreds of products lack the same declarations: 2 s for 500, and up to 6 s for 2,000.

Choosing the requests takes longer if each failing lot lacks thousands of declarations, since the lots
are counted again after each request. 50,000 lots of 5,000 parts each (test/cars.awk) take about:

| Factory | Report | `--requests 0` |
|-|-|-|
| one product, currency and date, and no declarations | 1.9 s | 0.3 s |
| ten products, five currencies, 336 dates, and a fifth of the parts declared | 2.7 s | 0.3 s |
| the same over three years, with monthly prices (test/add_price_history.awk) | 5 s | 1.5 s |
| the same with weekly prices, which takes 1 GB | 10 s | 5 s |

With only AVX2 that's up to twice as long. Prices or declarations that change on different days for each
part add up to half. `--csv` chooses no requests, and takes 1 s with those monthly prices and 4 s with
the weekly ones, since costing a lot still passes over every set that its product's lots use.

A product is only priced for the sets that its own lots use, a worksheet for just its lot, and `--part`
not at all. With 2,000 variants of a car of 5,000 parts and monthly prices (test/speed_with_many_variants.sh), each of
`--lot`, `--part` and `--csv` takes about 1 s and 30 MB. If every variant has a lot, `--csv` takes 2 s
and 1.1 GB, and the report 5 s and 2.2 GB. Those two grow with each further set that a variant's lots
use.

Each core reads a block of lots.csv and packs it (src/lots_file.stet). A block's lots are then judged
16 of one product at a time, one in each SIMD lane (src/results.stet, src/batch_*.stet). The lanes work
in floats and know how far out those can be. Where that leaves a lot in doubt, the plain version
decides it, in whole numbers. But if a lot's remedy is in doubt, or its product lacks declarations for
over 512 parts, the lanes take that lot's parts instead, in whole cents (src/search_by_lot.stet).
Where many failing lots have the same date, they share one sorted list (src/search_by_date.stet).
Both of those look only at the prices and declarations of the lot's season (src/seasons.stet).

## What's proved, and what's tested
The proofs start once the files have been read, and end before the results are stored and printed.
They say that an answer is right, but not that the program can't crash before giving one.

It's proved that without `--allow-unused`, no report, CSV or worksheet is printed if rates.csv has a
foreign currency that no part or lot is in, or if a parts list was found to be unused. Finding those
lists, and noting the lots' currencies as they're read, are only tested.

It's proved that once a part's rows are sorted and accepted, each is in use on just the days that its
set is the latest, so a later set makes no difference to which rows an earlier lot uses. On every day
from the first set on, the shares in use add up to exactly 100. Gathering each part's rows, numbering
its suppliers, refusing one that's named twice, and that no sound set is refused are only tested.

It's proved that no product has a threshold below 1%, so no lot is judged against one.

It's proved that the test for a doubtful lot picks exactly the totals that are described above, for one
lot and in the lanes, and that the step which warns comes before any verdict is printed. Counting those
lots, finding the first, handing them to that step and writing the warning are only tested.

Proved of the plain version, which judges one lot at a time and gives the worksheet:
- On every day, a supplier's share of a part is regional exactly as described above, by that
  supplier's own declarations for the part.
- A lot's totals, and each currency's share of them, are the rows in use on its day, its sale value and
  its own cost, converted at the latest rate on or before that day and rounded as described above. Any
  such row that isn't regional is in the foreign total. A lot that lacks a rate for one of those, is
  over the limit, or is from before its product's first day gets no totals. Finding that day from the
  parts' first sets, and that no other lot is refused, are only tested.
- Rolling up nested parts lists and sharing them among the rows never errs in the lot's favor, on any
  day that the product is priced for. That it errs by no more than the 12th place at each step, and
  counts each row on one line, is only tested.
- A lot qualifies exactly when a permitted formula reaches its threshold, and no permitted method has
  more room than the chosen one. The percentage, as it's rounded for the report, reaches the
  threshold only if the method passes.
- A lot that qualifies would also qualify with no rounding at all, from the prices, shares and
  quantities of its parts (src/rounding.stet). Under a shift, less is proved: the shifted amounts are
  rounded against the lot too.
- The shift that's given changes the verdict, and no smaller shift of any one rate or kind of price
  does, up or down. If none is given, there's none within reach. The SIMD loops of src/sweep.stet give
  the same verdict and method at every step as trying the steps one by one.
- Given a failing lot's list of parts, each remedy that's found for it is enough to rescue it, and a
  part that's declared counts once. That it asks for no more parts than it needs is only tested. The
  report's remedies come from faster code, which is only tested against this.

Proved of the fast version, which judges lots in batches and gives the report and `--csv`:
- The tables that it works from have each day's rates, and count each row once on each of its days and
  on no other, as foreign unless it's regional on that day.
- Each lot gets the plain version's totals, verdict, method, margin, percentage, duty and smallest
  shift (`Work.judge` in src/results.stet), although the fast version works in floats.

That last proof stops in three places, and beyond them it's only tested:
- It supposes that adding 1.5 × 2^52 to a float rounds it to the nearest whole number, which can then
  be read from its bits. The prover can't see that (`floats_round_to_nearest` in src/vectors.stet).
- It's about lots in which the plain version finds no mistake. That the fast version finds the same
  mistakes is tested with missing prices and rates, and with amounts within cents of the limit.
- It supposes that the batch holds the right lots, and comes with their own product and tables, priced
  for their days.

Less is proved of the report's requests. That they rescue the lots that they promise to, and that none
is missing, are only tested. It's proved that:
- No request that's chosen has a declaration from a skipped supplier (`plan` in src/planning.stet).
- Failing lots are counted in groups, and no group is promised more duty in all than its lots lose.
  Adding up the groups, and that no single lot's duty is promised twice, are only tested.
- Between the first and last days that a part is needed, the dates asked for have every day that lacks
  a declaration, and none that its supplier has declared foreign. Finding those two days is only tested.

Checked on every run, which stops if one fails: that rolling up a parts list leaves no assembly
unopened, that every key being grouped is in range, that a part's rows are in order of date, that
each row's cost, rounded up, is above 0, and that the plain version's product is priced for its lot's
day. The proofs rely on these.

Only tested:
- Reading the files and pointing out their mistakes, and that the quick readers find the same rows and
  mistakes as the csv library. Each cell of the example is misspelled in turn, and either the run
  stops or no lot gains by it.
- Packing the lots and their results, sorting them into batches, and handing each proved step the
  answers of the one before. Every lot's result is compared with an independent plain version
  (src/model.tests) on random factories, and with amounts that aren't rounded at all. So is `--part`.
- That a product is priced for just the rows that its lots use, on random factories.
- That adding a set leaves every earlier lot's row of the CSV as it was, on random factories.
- That getting the requested declarations, for just the dates printed, saves exactly the duty promised.
  All three ways of choosing remedies (src/search_by_*.stet) are compared with the plain version
  on lots within a few cents of each choice. Putting each lot in one group, ranking
  the requests and adding up their duty (src/planning.stet) are compared with it on random factories.
- That of the two requests on a shortlist, the one that really rescues more per declaration is given.
  Besides that comparison, the request and the largest product's are entered into the independent plain
  version at each step, on random factories.
- That `--skip-supplier` changes nothing but the requests, that the printed table names no skipped
  supplier, and that the others are asked for all that they can save, on random factories.
- That the report and the CSV are the same as their plain versions' (src/plain_*.tests), and the
  example's worksheet.
- That thresholds of 1% and 100%, and very many rows about one thing, aren't slow
  (test/speed_with_extreme_inputs.sh). Nor are products of 5,000 parts, whose reports are checked too
  (test/speed_with_many_parts.sh, test/best_request_first.sh), even with long histories (test/speed_with_long_histories.sh) or 2,000 variants
  (test/speed_with_many_variants.sh), or a million lots with quarterly prices (test/speed_with_a_million_lots.sh). Run these with
  `stet test --thorough --scripts`, since the build that they get otherwise is too slow for their
  limits. Memory is only measured by hand.
