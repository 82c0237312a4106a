import ./orders { Order }
import ./samples { around, at_market, buy, sell }

fn report_on(orders: [Order]) -> Text {
  report(Auction.run(orders, around(1000)), Stock { symbol: "X", tick: 0.01 })
}

test "a book that doesn't cross has nothing to list" {
  expect report_on([buy("b", 1, 999), sell("s", 1, 1000)])
    == "X has no opening price, since no shares can trade.\n"
}

test "an order that all trading depends on leaves no price" {
  text = report_on([buy("b", 1, 1000), sell("s", 5, 1000), sell("t", 5, 1000)])
  expect text.contains("Volume: 1 share. Imbalance: 9 to sell.\n")
  expect text.ends_with("b   buy        1  10.00  00:00:00          no price\n")
}

test "a single share counts as a fill, a shortfall or an imbalance" {
  text = report_on([buy("b", 2, 1000), sell("s", 1, 1000)])
  expect text.contains("""
    Volume: 1 share. Imbalance: 1 to buy.

    Fills (2 of 2 orders)
    id  side  shares  limit  time      filled
    b   buy        2  10.00  00:00:00       1  partial
    s   sell       1  10.00  00:00:00       1

    """)
}

test "the report says so when no order is pivotal" {
  text = report_on([buy("a", 1, 1000), buy("b", 1, 1000), sell("s", 1, 1000), sell("t", 1, 1000)])
  expect text.contains("Imbalance: none.\n") and text.ends_with("\nNo order is pivotal.\n")
}

test "market orders with nobody to trade with are all left unfilled" {
  expect report_on([at_market("a", :sell, 1000), at_market("b", :sell, 1), sell("c", 5, 1000)])
    == "X has no opening price, since no shares can trade.\nMarket orders left unfilled: 1,001 to sell.\n"
}
