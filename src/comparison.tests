import ./samples { around, at_market, buy, sell }

fn run(orders: [Order]) -> Auction { Auction.run(orders, around(10)) }

fn original_orders() -> List<Order> {
  [buy("a", 100, 12), buy("b", 50, 10), sell("c", 100, 10), sell("far", 10, 99)]
}

fn new_history() -> History {
  History.new(run(original_orders()), Stock { symbol: "X", tick: 1 })
}

test "a scenario lists its edits and their effects, and leaves out the other orders" {
  var history = new_history()
  text =
    history.add(run([buy("a", 100, 13), sell("c", 100, 10), sell("far", 10, 99), sell("d", 30, 9)]))
  expect text.starts_with("== Scenario 1 ==\nX opens at 10 ")
  expect text.ends_with("""
    Changes from Original book
    id  edit            filled     pivotal
    a   limit 12 -> 13  100        yes
    b   deleted         0          yes -> no
    c                   100 -> 70  yes -> no
    d   added           0 -> 30    no

    So far         price  volume   imbalance  pivotal
    Original book     11     100        none        3
    Scenario 1        10     100  30 to sell        1

    """)
}

test "an order is listed if all that changed is whether it's pivotal" {
  var history = new_history()
  expect history.add(run(original_orders() + [buy("twin", 50, 10)])).contains("""
    Changes from Original book
    id    edit   filled  pivotal
    b            0       yes -> no
    twin  added  0       no

    """)
  expect history.add(run(original_orders())).contains("""
    Changes from Scenario 1
    id    edit     filled  pivotal
    b              0       no -> yes
    twin  deleted  0       no

    """)
}

test "each part of an order that was edited is named" {
  expect edit_text(buy("a", 1, 2), sell("a", 3, 4, time: 5_000_000_000), tick: 1)
    == "buy -> sell, shares 1 -> 3, limit 2 -> 4, time 00:00:00 -> 00:00:05"
  expect edit_text(buy("a", 1, 1005), at_market("a", :buy, 1), tick: 0.01)
    == "limit 10.05 -> market"
}

test "a scenario is compared with the last one, or with the original after a reset" {
  var history = new_history()
  expect history.add(run([])).contains("\nChanges from Original book\n")
  expect history.add(run([])).contains("\nNo changes from Scenario 1.\n")

  history.reset()
  text = history.add(run(original_orders()))
  expect text.contains("\nNo changes from Original book.\n")
  expect text.ends_with("""
    Original book        11     100       none        3
    Scenario 1     no price       0       none        0
    Scenario 2     no price       0       none        0
    Scenario 3           11     100       none        3

    """)
}
