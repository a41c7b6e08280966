# Reads a parts.csv with just its four columns, and prints one with a new price every `step` days
# for the three years of cars.awk's dates. If `staggered` is 1, the parts change on different days.
BEGIN { FS = "," }

NR == 1 { print $0 ",from"; next }

{
  for (day = 57 - staggered * NR * 11 % step; day < 1065; day += step)
    printf "%s,%s,%.4f,%s,%d-%02d-%02d\n", $1, $2, $3 * (0.95 + (NR * 31 + day * 17) % 101 / 1000),
      $4, 2026 + day / 336, 1 + day / 28 % 12, 1 + day % 28
}
