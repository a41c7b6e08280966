# Reviews

## 2027-01-08, of aaa072c
One bug, of speed. I found no wrong verdict, margin, shift or request, and no panic.

### Bug: the report takes minutes when prices change often and many lots fail
The input is the README's factory of ten products and 50,000 lots of 5,000 parts, over three years,
with a price for each part each week (720,000 rows of parts.csv).

```sh
mkdir -p tmp/plant
awk -v folder=tmp/plant -v products=10 -v currencies=5 -v declared=20 -v days=1008 -f test/cars.awk
mv tmp/plant/parts.csv tmp/steady.csv
awk -F, -v step=7 'NR == 1 { print $0 ",from"; next } { for (d = 57; d < 1065; d += step)
  printf "%s,%s,%.4f,%s,%d-%02d-%02d\n", $1, $2, $3 * (0.95 + (NR * 31 + d * 17) % 101 / 1000),
    $4, 2026 + d / 336, 1 + d / 28 % 12, 1 + d % 28 }' tmp/steady.csv > tmp/plant/parts.csv
time tmp/main tmp/plant > /dev/null
```

**The right answer** is a report in seconds. A lot still uses 5,000 rows, however many sets there
are. With steady prices the report takes 3 s, and `--csv` judges all the weekly-priced lots in 4 s. A
factory that keeps its price history has such a file, and no limit rules it out.

**What it did:** it printed the report after 115 s in one run and 250 s in another, on four cores,
with the usual ten requests. The table has other values of `step`. Its last column is a million lots of
100 parts: `-v parts=100 -v lots=1000000 -v products=10 -v currencies=3 -v prices=5 -v days=1008`.

| Prices change | `step` | Report | `--requests 0` | `--csv` | Report, a million lots |
|-|-|-|-|-|-|
| never | 1008 | 3 s | 0.6 s | 0.2 s | 1 s |
| quarterly | 84 | 15 s | 1.8 s | 0.5 s | 1.3 s |
| monthly | 28 | 37 s | 4.4 s | 1 s | 2.3 s |
| weekly | 7 | 115 to 250 s | 14 s | 4 s | 6.5 s |
| daily | 1 | not tried | | | 61 s |

The README says that quarterly prices take up to twice as long. That held for one year of them, but
three years took five times as long. Declarations for single deliveries are slow too: 200,000 lots of
50 products and 300 parts, each declared on a random 40% of 1,095 days, took 25 s (`--csv` 4 s).

### For the owner to decide
These aren't counted as bugs, but each gives a misleading answer with no warning. Each starts from
example/, where F-102 and P-202 fail.

1. **Should rows that are repeated in parts_lists.csv be pointed out?** They're added up, as NOTES.md
   says. Paste the file's rows in a second time, and P-202 qualifies by build-up, P-201 shows 109.18%,
   and F-101 and F-103 fail.
2. **Should a row that's lost from parts_lists.csv be easier to notice?** A file that's cut short can
   still be sound, and even a part in no list is allowed. Without the row `fan,controller,1`, F-102
   qualifies at 68.70%. Typing `pump` for `fan` in that row does the same, as the README's limits say.
3. **Should a line break inside an ignored column be pointed out?** Add a `note` column by hand, with a
   ditto mark (`"`) in the rows `fan,blade,3` and `fan,controller,1`. That's sound CSV in which the
   second row is part of the first one's note, so F-102 qualifies. In lots.csv, it makes a lot vanish.
4. **Should a threshold below 1% give a warning?** A spreadsheet may save 60% as `0.6`, which is read
   as 0.60%. With `fan,0.6,,0.5,4.7`, F-102 qualifies. The `needed` column does show it.
5. **Should `From` or `Share` as a column's name be refused?** They're ignored, as the README says. If
   blade's only row has 60 under `Share`, its regional supplier is credited with 100% of it. Under
   `share`, the run would stop.
6. **Should a very old rate give a warning?** It holds for ever, as the README says. Without July's CNY
   rate, F-103 shows 61.35% in place of 60.72%.

### What I tried
- About 3,100 random factories, against a separate model in exact fractions: every row of `--csv`, the
  totals, the order of the lots, and every request with its dates, with and without `--skip-supplier`.
  They had up to 600 parts, dated and shared sets, conflicting declarations, ties, and amounts from
  under a cent to nearly a trillion. About half also compared the cells of both lists of lots.
- 150 files of up to 30,000 lots, with blank rows, CR LF, quoted line breaks, very long cells, and often
  one mistake. No lot was lost, and each mistake had the right line.
- About 60 odd folders and options: empty files, repeated lots, odd numbers and names, the first and
  last dates, links, a pipe, a full disk, and lots.csv being replaced during the run.
- For speed: a million lots, `--requests 100000` (33 s at worst, with steady prices), 50,000 products,
  lists 100,000 deep, and 150 currencies with ten years of daily rates.

## 2027-01-08, of c36ff6e
Two more bugs, and the one above is still open. I found no wrong verdict, margin or shift, and no panic.

### Bug: the requests aren't best first, and the best can be left out altogether
The input is the README's factory of ten products and 50,000 lots of 5,000 parts. Ten small products
are added, each with one lot that loses 2,500.00 for want of one declaration of its own.

```sh
mkdir -p tmp/kits
awk -v folder=tmp/kits -v products=10 -v currencies=5 -v declared=20 -v days=336 -f test/cars.awk
for n in $(seq 10); do
  echo "kit$n,60,,,2.5" >> tmp/kits/rules.csv
  echo "kit$n,k$n,1" >> tmp/kits/parts_lists.csv
  echo "k$n,t$n,50,USD" >> tmp/kits/parts.csv
  echo "K$n,kit$n,2026-06-01,1000,100000,USD,0,USD" >> tmp/kits/lots.csv
done
tmp/main tmp/kits | head -17
tmp/main tmp/kits --requests 11 | grep '^11 ' | tail -1
```

**The right answer** starts with the cars' declarations. SPEC.md asks for those "that would rescue the
most duty", the ticket says "best first", and the README says "greedily, by duty per declaration". One
request of 860 declarations rescues 254,068,374.08, which is about 295,000 for each, or 118 times what
a kit's rescues. It needs none of the kits' declarations: I entered just those 860, and the duty saved
rose by exactly that much. The README's "a better combination may exist" doesn't cover this, since it's
a single request that's better by the README's own measure.

**What it did:** it listed only the ten kits, which rescue 25,000.00 in all. The request for 254 million
is number 11, and shows only with `--requests 11`. Without the kits, it's number 1, and the ten requests
rescue 294,334,799.77. So adding ten small lots hides all the useful advice.

Three lots are enough to see it. Everything is in USD, nothing is declared, own costs are 0, and both
rules are `60,,,5`. A fan has one each of motor (20), blade (19), guard (18) and cord (17), and a pump
has one housing (50). The lots are 1,000 fans for 90,000, 2,000 fans for 160,000, and 600 pumps for
60,000. Request 1 is the housing, for 3,000.00. Request 2 is motor, blade and guard, for 12,500.00,
which is 4,166.67 for each, and so it should be first.

### Bug: one worksheet takes 16 GB and nearly a minute if many products share a price history
The input is 6 MB: a car of 5,000 parts with monthly prices for three years, and 2,000 variants of it,
each of which is the car and one more part. The variants have no lots, which the README says is fine.
**This needs 17 GB of free memory.** With 1,000 variants it needs half of that.

```sh
mkdir -p tmp/trims
awk -v folder=tmp/trims -v lots=1000 -v currencies=5 -v declared=20 -v days=336 -f test/cars.awk
mv tmp/trims/parts.csv tmp/steady.csv
awk -F, 'NR == 1 { print $0 ",from"; next } { for (d = 57; d < 1065; d += 28)
  printf "%s,%s,%.4f,%s,%d-%02d-%02d\n", $1, $2, $3 * (0.95 + (NR * 31 + d * 17) % 101 / 1000),
    $4, 2026 + d / 336, 1 + d / 28 % 12, 1 + d % 28 }' tmp/steady.csv > tmp/trims/parts.csv
for n in $(seq 2000); do
  echo "trim$n,75,,65,2.5" >> tmp/trims/rules.csv
  printf "trim$n,car,1\ntrim$n,p$n,1\n" >> tmp/trims/parts_lists.csv
done
time tmp/main tmp/trims --lot L1 > /dev/null
```

**The right answer** is the worksheet in a second or two, on an office computer. It's about one lot of
one product, at one day's prices. It takes 0.1 s and 32 MB without the variants, and 1.6 s and 0.5 GB
with the variants but steady prices.

**What it did:** it took 51 s and 16.5 GB, and so did `--part p1` and `--csv`. So it isn't the earlier
bug, which is about the report on many failing lots. Time and memory grow in step with the products
times the sets: 100 products with weekly prices took 11 s and 3.4 GB. At that rate, 3,000 variants
would fill this machine's 24 GB, which I didn't try.

### For the owner to decide
As before, each starts from example/, and gives no warning.

7. **Should a lot whose parts cost many times its sale value be pointed out?** Enter the MXN rates the
   way they're usually quoted, as 18.18 and 19.23, and all seven lots qualify. Enter P-202's sale value
   for one unit (62.00), and it qualifies too, with a content of 13676.12%.
8. **Should a threshold of 0 give a warning?** It's easily meant as "not permitted", but every lot meets
   it. With `fan,60,0,50,4.7`, F-102 qualifies by build-up.
9. **Should a declaration from a supplier who has never supplied that part be pointed out?** It's
   ignored, even if it says `foreign`. Add `controller,Ohio Fasteners,foreign,2026-01-01,2026-12-31`,
   with the wrong supplier, and F-101 still qualifies. Its worksheet doesn't mention that row.

### What I tried
- 1,500 random factories with names that aren't ASCII, shuffled columns, quoted cells and MXN as the
  home currency. Two worksheets of each (parts, totals, tests and every shift) and one `--part` matched
  a separate model in exact fractions.
- In 1,453 of them there were requests. I entered the printed rows as declarations and ran it again,
  with and without `--skip-supplier` and a limit. The duty saved always rose by just what was promised.
- A build with `--no-avx512` gave the same report and CSV for all of those and for two large
  factories. So did the report on one core.
- About 140 odd files: CR line ends, byte order marks, UTF-16, a repeated header, padding with zeros,
  spreadsheets' ways of writing numbers and dates, and lot names that look like formulas.
