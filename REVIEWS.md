# Reviews

## 2027-01-08, of aaa072c
One bug, of speed. I found no wrong verdict, margin, shift or request, and no panic.

### Bug: the report takes minutes when prices change often and many lots fail
The input is the README's factory of ten products and 50,000 lots of 5,000 parts, over three years,
with a price for each part each week (720,000 rows of parts.csv).

```sh
mkdir -p tmp/plant
awk -v folder=tmp/plant -v products=10 -v currencies=5 -v declared=20 -v days=1008 -f test/cars.awk
mv tmp/plant/parts.csv tmp/steady.csv
awk -F, -v step=7 'NR == 1 { print $0 ",from"; next } { for (d = 57; d < 1065; d += step)
  printf "%s,%s,%.4f,%s,%d-%02d-%02d\n", $1, $2, $3 * (0.95 + (NR * 31 + d * 17) % 101 / 1000),
    $4, 2026 + d / 336, 1 + d / 28 % 12, 1 + d % 28 }' tmp/steady.csv > tmp/plant/parts.csv
time tmp/main tmp/plant > /dev/null
```

**The right answer** is a report in seconds. A lot still uses 5,000 rows, however many sets there
are. With steady prices the report takes 3 s, and `--csv` judges all the weekly-priced lots in 4 s. A
factory that keeps its price history has such a file, and no limit rules it out.

**What it did:** it printed the report after 115 s in one run and 250 s in another, on four cores,
with the usual ten requests. The table has other values of `step`. Its last column is a million lots of
100 parts: `-v parts=100 -v lots=1000000 -v products=10 -v currencies=3 -v prices=5 -v days=1008`.

| Prices change | `step` | Report | `--requests 0` | `--csv` | Report, a million lots |
|-|-|-|-|-|-|
| never | 1008 | 3 s | 0.6 s | 0.2 s | 1 s |
| quarterly | 84 | 15 s | 1.8 s | 0.5 s | 1.3 s |
| monthly | 28 | 37 s | 4.4 s | 1 s | 2.3 s |
| weekly | 7 | 115 to 250 s | 14 s | 4 s | 6.5 s |
| daily | 1 | not tried | | | 61 s |

The README says that quarterly prices take up to twice as long. That held for one year of them, but
three years took five times as long. Declarations for single deliveries are slow too: 200,000 lots of
50 products and 300 parts, each declared on a random 40% of 1,095 days, took 25 s (`--csv` 4 s).

### For the owner to decide
These aren't counted as bugs, but each gives a misleading answer with no warning. Each starts from
example/, where F-102 and P-202 fail.

1. **Should rows that are repeated in parts_lists.csv be pointed out?** They're added up, as NOTES.md
   says. Paste the file's rows in a second time, and P-202 qualifies by build-up, P-201 shows 109.18%,
   and F-101 and F-103 fail.
2. **Should a row that's lost from parts_lists.csv be easier to notice?** A file that's cut short can
   still be sound, and even a part in no list is allowed. Without the row `fan,controller,1`, F-102
   qualifies at 68.70%. Typing `pump` for `fan` in that row does the same, as the README's limits say.
3. **Should a line break inside an ignored column be pointed out?** Add a `note` column by hand, with a
   ditto mark (`"`) in the rows `fan,blade,3` and `fan,controller,1`. That's sound CSV in which the
   second row is part of the first one's note, so F-102 qualifies. In lots.csv, it makes a lot vanish.
4. **Should a threshold below 1% give a warning?** A spreadsheet may save 60% as `0.6`, which is read
   as 0.60%. With `fan,0.6,,0.5,4.7`, F-102 qualifies. The `needed` column does show it.
5. **Should `From` or `Share` as a column's name be refused?** They're ignored, as the README says. If
   blade's only row has 60 under `Share`, its regional supplier is credited with 100% of it. Under
   `share`, the run would stop.
6. **Should a very old rate give a warning?** It holds for ever, as the README says. Without July's CNY
   rate, F-103 shows 61.35% in place of 60.72%.

### What I tried
- About 3,100 random factories, against a separate model in exact fractions: every row of `--csv`, the
  totals, the order of the lots, and every request with its dates, with and without `--skip-supplier`.
  They had up to 600 parts, dated and shared sets, conflicting declarations, ties, and amounts from
  under a cent to nearly a trillion. About half also compared the cells of both lists of lots.
- 150 files of up to 30,000 lots, with blank rows, CR LF, quoted line breaks, very long cells, and often
  one mistake. No lot was lost, and each mistake had the right line.
- About 60 odd folders and options: empty files, repeated lots, odd numbers and names, the first and
  last dates, links, a pipe, a full disk, and lots.csv being replaced during the run.
- For speed: a million lots, `--requests 100000` (33 s at worst, with steady prices), 50,000 products,
  lists 100,000 deep, and 150 currencies with ten years of daily rates.
