import ./calendar { Days, always }
import ./cover { Cover }
import ./fine { Fine }
import ./products { Material, Product, Purchases }

const cart = "cart,wheel,4\ncart,nut,2\nwheel,tire,1\nwheel,nut,5"

fn one_day() -> Cover { Cover.of([Days.only(0)]) }

fn products_of(rule_rows: Str, list_rows: Str) -> List<Product> {
  parts = "nut,Acme,0.05,USD\ntire,Llantas,80,MXN"
  bought = Catalog.load(
    "USD",
    Sheet { name: "rates", text: "currency,from,rate\nMXN,2026-01-01,0.05" },
    Sheet { name: "parts", text: "part,supplier,price,currency\n{parts}" },
    Sheet { name: "declared", text: "part,supplier,origin,from,until" },
  )

  assemblies = parts_lists_file.read(
    Sheet { name: "lists", text: "assembly,component,quantity\n{list_rows}" },
    bought,
  )

  made = read(
    Sheet { name: "rules", text: "product,build_down,build_up,net_cost,duty_saved\n{rule_rows}" },
    assemblies,
    bought,
  )

  made.map(product => product.priced(one_day(), assemblies.lists, bought))
}

fn mistake_in(rule_rows: Str = "cart,60,,,5", list_rows: Str = cart) -> Text {
  _ = products_of(rule_rows, list_rows) catch mistake { return mistake.describe() }
  "none"
}

test "a product has its rule, and its parts' costs by currency" {
  expect products_of("cart,62.5,,50,2.5", cart) == [
    Product {
      name: "cart",
      rule: Rule { build_down: 6250, net_cost: 5000 },
      duty_rate: 250,
      start: Start {},
      priced_days: one_day(),
      purchases: [
        Purchases {
          currency: 0,
          materials: [
            Material { supply: 0, source: 0, days: always, cost: Fine.of_hundredths(110) },
          ],
        },
        Purchases {
          currency: 1,
          materials: [
            Material { supply: 1, source: 1, days: always, cost: Fine.of_hundredths(32_000) },
          ],
        },
      ],
    },
  ]
}

test "mistakes in the rules" {
  expect mistake_in("cart,,,,5") == "rules, line 2: the rule permits no method"
  expect mistake_in("cart,60,,,5\ncart,,35,,5") == "rules, line 3: cart already has a rule"
  expect mistake_in("nut,60,,,5") == "rules, line 2: nut has no parts list"
  expect mistake_in("cart,100.01,,,5")
    == "rules, line 2: build_down: must be a percentage from 1 to 100 ({threshold_hint})"
  expect mistake_in("cart,60,,,-1")
    == "rules, line 2: duty_saved: must be a percentage from 0 to 10000"
}

test "mistakes in the parts lists" {
  expect mistake_in(list_rows: "cart,weel,4")
    == "lists, line 2: weel is neither a bought part nor an assembly"
  expect mistake_in(list_rows: "{cart}\nnut,tire,1")
    == "lists, line 6: nut is a bought part, so it can't have a parts list"
  expect mistake_in(list_rows: "{cart}\nwheel,wheel,1") == "lists, line 4: wheel contains itself"
  expect mistake_in(list_rows: "cart,nut,0") == "lists, line 2: quantity: must be above 0"
  expect mistake_in(list_rows: "cart,a,1000000000000\na,b,1000000000000\nb,nut,1000000000000")
    == "rules, line 2: the parts of cart come to more than can be counted"
}
