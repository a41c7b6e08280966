# Reads a parts.csv with just its four columns, and prints one with a price for each of `quarters`
# quarters (4 by default) from 2026 on. A tenth of the parts get a second supplier, who's paid in
# the currency of the part before. If `declared` names a file, half of those are declared there.
BEGIN {
  FS = ","
  if (!quarters) quarters = 4
  print "part,supplier,price,currency,from,share"
}

NR > 1 {
  is_shared = NR % 10 == 0
  for (q = 0; q < quarters; q++) {
    from = sprintf("%d-%02d-01", 2026 + q / 4, 1 + q % 4 * 3)
    change = 0.95 + (NR * 31 + q * 17) % 101 / 1000
    share = is_shared ? 20 + (NR * 7 + q * 1013) % 6000 / 100 : 100
    printf "%s,%s,%.4f,%s,%s,%.2f\n", $1, $2, $3 * change, $4, from, share
    if (is_shared)
      printf "%s,%s-b,%.4f,%s,%s,%.2f\n", $1, $2, price * change, currency, from, 100 - share
  }

  if (declared && NR % 20 == 0) printf "%s,%s-b,regional,2026-01-01,2099-12-31\n", $1, $2 >> declared
  price = $3
  currency = $4
}
