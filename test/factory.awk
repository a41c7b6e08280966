# Writes a large factory's year to `folder`, with `lots` lots in no order, and USD or VND as `home`.
# Its 500 products each roll up through two levels of subassemblies to about 100 of 20,000 parts. A
# fifth of the declarations are missing or lapse, and about half of the lots fail.
function below(n) { seed = seed * 48271 % 2147483647; return seed % n }

BEGIN {
  seed = 1
  split("USD " (home == "VND" ? "VND" : "MXN") " CNY EUR JPY", code)
  split("1 " (home == "VND" ? 0.00004 : 0.055) " 0.14 1.08 0.0067", dollars)

  split("31 28 31 30 31 30 31 31 30 31 30 31", month_days)
  days = 0
  for (month = 1; month <= 12; month++) for (day = 1; day <= month_days[month]; day++)
    date[days++] = sprintf("2026-%02d-%02d", month, day)

  # The year starts on a Thursday.
  file = folder "/rates.csv"
  print "currency,from,rate" > file
  for (c = 1; c <= 5; c++) for (day = 0; day < days; day++) {
    if (code[c] == home || day % 7 == 2 || day % 7 == 3) continue
    rate = dollars[c] * (0.95 + below(100000) / 1000000)
    if (home == "VND") printf "%s,%s,%.2f\n", code[c], date[day], rate * 25000 > file
    else printf "%s,%s,%.8f\n", code[c], date[day], rate > file
  }

  file = folder "/parts.csv"
  declared = folder "/declarations.csv"
  print "part,supplier,price,currency" > file
  print "part,supplier,origin,from,until" > declared
  for (p = 0; p < 20000; p++) {
    c = 1 + below(5)
    printf "p%d,s%d,%.4f,%s\n", p, p % 700, (1 + below(2000)) / 1000 / dollars[c], code[c] > file
    kind = below(10)
    if (kind < 9) printf "p%d,s%d,%s,2026-01-01,%s\n", p, p % 700,
      (kind < 2 ? "foreign" : "regional"), date[kind < 8 ? days - 1 : below(days)] > declared
  }

  file = folder "/parts_lists.csv"
  rules = folder "/rules.csv"
  print "assembly,component,quantity" > file
  print "product,build_down,build_up,net_cost,duty_saved" > rules
  for (a = 0; a < 3000; a++) for (k = 0; k < 8; k++)
    printf "b%d,p%d,%.2f\n", a, below(20000), (1 + below(300)) / 100 > file
  for (a = 0; a < 1500; a++) {
    for (k = 0; k < 2; k++) printf "a%d,b%d,%d\n", a, below(3000), 1 + below(2) > file
    for (k = 0; k < 7; k++) printf "a%d,p%d,%d\n", a, below(20000), 1 + below(3) > file
  }
  for (m = 0; m < 500; m++) {
    for (k = 0; k < 4; k++) printf "model-%d,a%d,1\n", m, below(1500) > file
    for (k = 0; k < 8; k++) printf "model-%d,p%d,%d\n", m, below(20000), 1 + below(3) > file
    printf "model-%d,80,%s,%s,%d.5\n", m, (below(4) ? 45 : ""), (below(4) ? 73 : ""),
      below(8) > rules
  }

  # The lots' names are shuffled too.
  file = folder "/lots.csv"
  print "lot,product,date,units,sale_value,sale_currency,own_cost,own_currency" > file
  for (l = 0; l < lots; l++) {
    units = 1 + below(2000)
    c = below(4) ? 1 : 1 + below(5)
    printf "L%07d,model-%d,%s,%d,%.2f,%s,%.2f,%s\n", l * 6180339 % 10000000, below(500),
      date[below(days)], units, units * (280 + below(12000) / 100) / dollars[c], code[c],
      units * (30 + below(3000) / 100) / dollars[2], code[2] > file
  }
}
