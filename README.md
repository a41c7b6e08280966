# Regional content for export lots

A trade agreement lowers the duty on a product if enough of its value comes from within the region.
This command is for the customs staff of a factory who have to show that. It reads their parts, supplier
declarations and production lots, and says which lots qualify, how little would make each one fail, and
which missing declarations would rescue the most duty.

## Running it
Build the program, and give it a folder of CSV files. These two commands, run from the top of the
project, print the report on the example.

    stet build -o tmp/regional-content
    tmp/regional-content example

```text
Lots that qualify                      4  of 7
Duty saved                     13,866.00  USD
Duty lost                       7,320.00  USD
Lost for want of declarations   7,320.00  USD

Declarations to ask for, in order
request  part        supplier            from        until       lots  duty rescued    in all
1        controller  Laredo Circuits     2026-08-10  2026-11-16     1      4,230.00  4,230.00
2        housing     Fundicion Saltillo  2026-10-05  2026-11-16     2      3,090.00  7,320.00

Qualifying lots, with the easiest to fail first
lot    product  method      content  needed     margin  duty saved  fails with
F-103  fan      build-down   60.72%  60.00%     332.00    2,162.00  sale price down 1.81%
P-201  pump     net cost     57.72%  50.00%   3,763.60    1,320.00  foreign prices up 36.54%
H-301  harness  net cost     80.60%  70.00%  12,776.10    7,000.00  MXN down 43.88%
F-101  fan      net cost     62.54%  50.00%   7,352.00    3,384.00  no shift up to 50.00%

Failing lots, with the most duty first
lot    product  closest method  content  needed      margin  duty lost  qualifies with
F-102  fan      net cost         37.65%  50.00%   -8,945.00   4,230.00  foreign prices down 20.31%, by build-down
P-202  pump     net cost         19.39%  50.00%  -21,258.00   1,860.00  foreign prices down 46.85%, by build-down
P-203  pump     build-down       43.10%  60.00%   -8,313.60   1,230.00  foreign prices down 29.70%, by build-down
```

Four of the seven lots qualify. F-103 only just does, since it would fail if its sale price fell by
1.81%. Two declarations, for the dates shown, would rescue the other three lots.

| Option | What it does |
|-|-|
| `--lot F-103` | Prints one lot's worksheet, with its parts, methods and shifts. |
| `--csv` | Prints a row for each lot, for a spreadsheet. |
| `--part controller` | Prints one part's prices and suppliers as CSV, with the number of lots that use each row at any depth. It judges no lot. |
| `--currency CODE` | Names the home currency, which is USD by default. |
| `--reach 10` | Sets the largest shift to try, which is 50% by default. |
| `--requests 3` | Sets the most requests to list, which is 10 by default. |
| `--skip-supplier NAME` | Leaves a supplier out of the requests. Give it once for each, with the name exactly as it is in parts.csv. |
| `--allow-unused` | Only warns of a parts list or a currency that nothing uses. |

You can give only one of the first three. The program exits with 0 once it has reported, whatever the
verdicts. It exits with 1 for a mistake in a file, 2 for a wrong option or a file that it can't read,
and 3 if it can't write the report.

## Entering your own factory
Copy example/, and fill in its six files. Write dates as 2026-03-02. Save the files as UTF-8 in the
folder itself, since a link that leads out of it is refused.

| File | Columns | What they hold |
|-|-|-|
| rules.csv | product, build_down, build_up, net_cost, duty_saved | Each method's threshold in percent, from 1 to 100, or a blank if it isn't permitted. Then the duty that the preference saves, in percent of the sale value |
| parts.csv | part, supplier, price, currency, and if you like from, share | The parts that you buy. A price has up to 6 places |
| parts_lists.csv | assembly, component, quantity | What one unit of a product or subassembly contains, to any depth. A quantity has up to 6 places |
| declarations.csv | part, supplier, origin, from, until | The origin is `regional` or `foreign`, and both dates are included |
| rates.csv | currency, from, rate | What one unit is worth in the home currency from that day on, with up to 8 places |
| lots.csv | lot, product, date, units, sale_value, sale_currency, own_cost, own_currency | The date of production, and the whole lot's sale value and own cost (labor and overhead) |

If parts.csv has a `from` or a `share` column, a part may have several rows, in any order.

```text
part,supplier,price,currency,from,share
controller,Laredo,6.80,USD,,
controller,Laredo,7.20,USD,2026-10-01,60
controller,Juarez,121.50,MXN,2026-10-01,40
```

`from` is the row's first day of production, and a blank means from the beginning. `share` is the
percentage of the part that this supplier provides, with up to 2 places, and a blank means 100.

A part's rows with the same `from` are a *set*, which holds until the next set replaces all of it. So
list every supplier again, even if only one price has changed. A set's shares have to add up to exactly
100, and it can't name a supplier twice. A lot from before the first set of any of its parts is a
mistake. A declaration outlasts a change of price, currency or share, and a former supplier's can stay.

Two checks catch likely slips:
- A parts list or a currency that nothing uses is a mistake, since it may be misspelled. If it's a spare,
  use `--allow-unused`, which excuses nothing else. A product with no lots and a part in no list are fine.
- A lot is *doubtful* if its parts and own costs come to more than ten times its sale value. A rate may
  be upside down, or the sale value may be one unit's. The lot is still judged, but one warning on
  standard error counts such lots and names the first in the file. `--lot` warns only of its own lot.

## How a lot is judged
A lot uses each part's set for its date. Each row of the set costs quantity × share × price, and counts
as a part of its own. It's regional only if its own supplier has declared the part so for the lot's date,
and hasn't also declared it foreign. Every other part is foreign. The lot qualifies if its regional
content reaches the threshold of any method that its rule permits.

| Method | Regional content |
|-|-|
| build-down | (sale value − foreign parts) / sale value |
| build-up | regional parts / sale value |
| net cost | (regional parts + own cost) / (all parts + own cost) |

**Rounding never helps a lot.** Each part's cost is converted at that day's rate and rounded to whole
cents, up if it's foreign and down if it's regional. Own cost is rounded down. The sale value is rounded
up for build-up, and otherwise down.

**The margin** is how much cost could turn from regional to foreign before the method fails. If it's
negative, that much has to turn regional. The method with the most room is chosen.

**A shift** moves one exchange rate, foreign prices, regional prices, the sale price or own costs up or
down, in steps of 0.01%. The amounts that move are added up, shifted and rounded against the lot again.
The report gives the smallest shift that makes a qualifying lot fail, or a failing lot qualify.

**A request** names one declaration, or several that are needed together, and the production dates to
cover. One part from one supplier is one declaration. If that supplier has declared some of the days
foreign, the dates on each side of them have a row. A request counts only the lots that the earlier
requests leave failing.

**The requests come from a shortlist.** A failing lot's remedies are the declarations that would each
rescue it alone or, if there's none, as many of its dearest missing ones as it takes. Each step
shortlists the best remedy among all the lots, and the best for the product with the most duty left to
rescue. There a remedy is credited only with the lots whose remedy it is. The two are then weighed by
every lot that they rescue, and the one with more duty per declaration is given.

**Skipping a supplier** changes only the requests, which are chosen afresh among the other suppliers. So
"Lost for want of declarations" may be more than the requests can rescue.

## Limits
- Only the shortlist is weighed in full, a step at a time. So another product's remedy, or a combination
  that's no lot's remedy, may rescue more per declaration than the request that's given.
- A slip in a rate or a sale value is only noticed if it makes a lot doubtful, so smaller slips go
  unnoticed.
- A typo that makes another name that's in use can't be noticed.
- Rows that are repeated in parts_lists.csv are added up, so pasting them twice isn't noticed.
- Nor is a row that's lost from parts_lists.csv, as when the file is cut short, unless it leaves a
  parts list unused or missing. The product is judged without that part.
- A quoted cell may have line breaks, even in a column that's ignored. So a stray `"` there, such as a
  ditto mark, makes the rows up to the next one part of that cell, and they're lost with no warning.
- A declaration from a supplier who supplies other parts, but has never supplied that one, counts for
  nothing and gives no warning, even if it says `foreign`.
- There are just the three methods. A rule about a change of tariff heading isn't checked.
- A foreign part stays foreign in any subassembly, even where an agreement would count a qualifying
  subassembly as wholly regional. That can only understate the content.
- A declaration is valid only for its own supplier's share, and if its dates cover the day of
  production. If two valid ones disagree, that share is foreign.
- Every lot in a set's dates gets the same shares, whichever supplier's stock it really used.
- `from` and `share` are optional, so if either name is misspelled or capitalized, that column is
  ignored. The run then stops if a part has several sets or suppliers, but not if each has just one row.
- One rate or kind of price shifts at a time, and never the home currency against all the others.
- A shift moves the lot's rounded totals. If you enter the shifted prices, each part is rounded afresh,
  and a small lot may get another verdict.
- A rate holds until the next one, however old it is, so a forgotten update to rates.csv isn't noticed.

## Speed
On four cores, the report on a million lots of 100 parts takes under a second, and the report on 50,000
lots of 5,000 parts takes about 3 seconds. Older processors can take twice as long.

It takes longer if many lots lack many declarations, and it takes more time and memory for each set of
prices that a product's lots use. With three years of weekly prices, those 50,000 lots take up to 10
seconds and 0.8 GB. With 2,000 products of 5,000 parts, the report takes about 5 seconds and 1.7 GB.

## What's proved, and what's only tested
`stet prove --thorough` checks the proofs, which hold for every input. `stet test --thorough --scripts`
runs the tests, which try examples and random factories. The proofs start once the files have been read,
and end before the results are stored and printed. They say that an answer is right, but not that the
program can't crash before giving one.

The program judges lots in two ways. A worksheet comes from the *plain version*, which is simple code
that takes one lot at a time, in whole numbers. The report and `--csv` come from the *fast version*,
which takes 16 lots at once with the processor's vector (SIMD) instructions.

### Proved
The first five points are proved of the plain version, and the sixth carries them over to the fast one.
- On every day from a part's first set on, just the rows of its latest set are in use, and their shares
  add up to 100. A row is regional exactly when its supplier's declarations make it so.
- A lot's totals are its rows, sale value and own cost, converted and rounded as described above. A lot
  that lacks a rate, is too large or is from before its product's first day gets no totals.
- A lot qualifies exactly when a permitted method reaches its threshold, and no permitted method has more
  room than the chosen one. The rounded percentage reaches the threshold only if the method passes. No
  product has a threshold below 1%.
- A lot that qualifies would also qualify with no rounding at all, from the prices, shares and quantities
  of its parts. Under a shift, it's only proved that the shifted amounts are rounded against the lot.
- The shift that's given changes the verdict, and no smaller one does. If none is given, there's none
  within reach. The verdicts under a worksheet's shifts are those of trying each step by itself.
- The fast version gives each lot the plain version's totals, verdict, method, margin, percentage, duty
  and smallest shift. This proof supposes three things that are only tested: that the processor rounds
  floating-point numbers to the nearest, that the lot has no mistake, and that the fast version is handed
  the right lots with their own prices and rates.
- No request has a declaration from a skipped supplier. Between the first and last days that a part is
  needed, the dates asked for have every day that lacks a declaration, and none that's declared foreign.
- Failing lots are counted in groups, and no group is promised more duty than its lots lose.
- Without `--allow-unused`, nothing is reported if rates.csv has a foreign currency that no part or lot
  is in, or if a parts list was found to be unused.
- The check for a doubtful lot picks exactly the totals that are described above, and the step that warns
  comes before any verdict is printed.

### Checked on every run
The proofs rely on a few facts that the program checks as it runs, and it stops if one is false. Every
subassembly has been counted, a part's rows are in order of date, each row costs more than 0 once it's
rounded up, whatever is sorted into groups has a group, and the plain version's product is
priced for its lot's day.

### Only tested
- Reading the files and pointing out their mistakes is only tested. That includes gathering each part's
  rows, finding a product's first day, finding the unused parts lists, noting the lots' currencies, and
  that nothing sound is refused.
- It's only tested that the requests save the duty promised, that no lot's duty is promised twice, that
  no request is missing or asks for too much, and that their order and their first and last days are
  right. It's also only tested that skipping a supplier changes nothing else.
- It's only tested that adding up nested parts lists errs by no more than the 12th place at each step,
  that each row has one line in a worksheet, and that the fast version finds the plain one's mistakes.
- Counting the doubtful lots and naming the first are only tested.
- Passing each proved step's answer to the next, printing the results, and `--part` are only tested. For
  that, every lot's result is compared with a separate model (src/model.tests) on random factories.
- Speed is tested by the scripts in test/, whose time limits need `--thorough`. Memory is only measured
  by hand.

## Finding your way in the code
NOTES.md has the rules that must always hold, and the finer ones that this page leaves out.

| Step | Where it starts, in src/ |
|-|-|
| Reading the files | inputs.stet |
| Pricing each product for its lots' days | factory.stet |
| Judging one lot, in the plain version | assessment.stet |
| Judging all the lots, in the fast version | results.stet |
| Choosing the requests | planning.stet, which asks remedy_search.stet |
| Printing | report.stet, export.stet, worksheet.stet and part_history.stet |

The longer proofs are in src/proofs/. The tests that run the whole command are in src/main.tests and
src/commands/.
