# Writes a factory whose products each have 5,000 parts to `folder`. As it stands, it has one
# product, 50,000 lots on one day, 500 prices in dollars and no declarations. These vary it:
#   parts       how many parts each product has
#   lots        how many lots there are
#   products    how many products there are, each with its own quantities
#   currencies  how many currencies the parts are in, with a new rate each day
#   days        how many days the lots are spread over
#   prices      how many different prices there are
#   declared    the percentage of parts that are declared, a few of them for only some of the days
#   foreign     the percentage of parts that are declared foreign, which is included in that
#   units       the most units in a lot
#   alike       if it's 1, every unit has the same sale value and own cost
function date(day) {
  return sprintf("%d-%02d-%02d", 2026 + day / 336, 1 + day / 28 % 12, 1 + day % 28)
}

BEGIN {
  if (!parts) parts = 5000
  if (!lots) lots = 50000
  if (!products) products = 1
  if (!currencies) currencies = 1
  if (!days) days = 1
  if (!prices) prices = 500
  if (!units) units = 200
  first_day = 57  # 2026-03-02

  file = folder "/rates.csv"
  print "currency,from,rate" > file
  for (c = 1; c < currencies; c++) for (day = 0; day < days; day++)
    printf "C%d,%s,%.8f\n", c, date(first_day + day),
      0.9 + (c * 7919 + day * 104729) % 200003 / 1e6 > file

  file = folder "/parts.csv"
  origins = folder "/declarations.csv"
  print "part,supplier,price,currency" > file
  print "part,supplier,origin,from,until" > origins
  for (n = 1; n <= parts; n++) {
    c = n * 7 % 4999 % currencies
    printf "p%d,s%d,%.4f,%s\n", n, n % 70, (1 + n % prices) * 5.01 / (prices + 1),
      (c ? "C" c : "USD") > file
    kind = (n * 37 + int(n / 100)) % 100
    if (kind >= declared) continue
    printf "p%d,s%d,%s,2026-01-01,%s\n", n, n % 70,
      (kind < foreign ? "foreign" : "regional"), date(first_day + (n % 997 ? days : n % days)) > origins
  }

  file = folder "/parts_lists.csv"
  rules = folder "/rules.csv"
  print "assembly,component,quantity" > file
  print "product,build_down,build_up,net_cost,duty_saved" > rules
  for (m = 0; m < products; m++) {
    printf "car%s,75,,65,2.5\n", (m ? m : "") > rules
    for (n = 1; n <= parts; n++)
      printf "car%s,p%d,%s\n", (m ? m : ""), n, (m ? 0.5 + n * m % 11 / 10 : 1) > file
  }

  file = folder "/lots.csv"
  print "lot,product,date,units,sale_value,sale_currency,own_cost,own_currency" > file
  for (n = 1; n <= lots; n++) {
    m = n % 4999 % products
    count = 1 + n % units
    printf "L%d,car%s,%s,%d,%d,USD,%d,USD\n", n, (m ? m : ""),
      date(first_day + n * 31 % 49999 % days), count,
      count * (18000 + (alike ? 0 : n % 7001)) * parts / 5000,
      count * (2000 + (alike ? 0 : n % 2001)) * parts / 5000 > file
  }
}
