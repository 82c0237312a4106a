// The price, the fills and the pivotal orders that are reported for a book of limit orders.
import server/scenarios { CommandResult, run_command, write_file }
import /src/main { acme_report, run_book, two_stocks, with_tool }

test "the report has the price, the fills and the pivotal orders" with scenarios {
  with_tool(() => {
    expect run_command("orders.csv ACME -r 10 --no-edit") == CommandResult { stdout: acme_report }
  })
}

test "a stock can have a finer tick" with scenarios {
  with_tool(() => {
    expect run_command("orders.csv BOLT -r 0.42 --tick 0.0001 --no-edit").stdout
      .starts_with("BOLT opens at 0.4200 (reference 0.4200).\n")
  })
}

test "the price can be one that no order names" with scenarios {
  with_tool(() => {
    rows = [
      "B1,buy,100,10.02,09:00:00",
      "B2,buy,50,10.00,09:01:00",
      "S1,sell,100,10.00,09:02:00",
      "S2,sell,30,10.02,09:03:00",
    ]
    stdout = """
      ACME opens at 10.01 (reference 9.90).
      Volume: 100 shares. Imbalance: none.

      Fills (2 of 4 orders)
      id  side  shares  limit  time      filled
      B1  buy      100  10.02  09:00:00     100
      S1  sell     100  10.00  09:02:00     100

      Pivotal orders (3)
      id  side  shares  limit  time      price without it
      B1  buy      100  10.02  09:00:00             10.00
      B2  buy       50  10.00  09:01:00             10.00
      S1  sell     100  10.00  09:02:00             10.02

      """
    expect run_book(rows, "-r 9.90") == CommandResult { stdout }
  })
}

test "orders with the same limit are filled by time, and then by row" with scenarios {
  with_tool(() => {
    rows = [
      "LATE,buy,100,10.00,09:05:00",
      "Z,buy,100,10.00,09:01:00",
      "A,buy,100,10.00,09:01:00",
      "S1,sell,75,10.00,09:02:00",
      "S2,sell,75,10.00,09:00:00",
    ]
    stdout = """
      ACME opens at 10.00 (reference 12.00).
      Volume: 150 shares. Imbalance: 150 to buy.

      Fills (4 of 5 orders)
      id  side  shares  limit  time      filled
      Z   buy      100  10.00  09:01:00     100
      A   buy      100  10.00  09:01:00      50  partial
      S2  sell      75  10.00  09:00:00      75
      S1  sell      75  10.00  09:02:00      75

      No order is pivotal.

      """
    expect run_book(rows, "-r 12.00") == CommandResult { stdout }
  })
}

test "there's no price if the limits don't meet, or one side has no orders" with scenarios {
  with_tool(() => {
    rows = ["B1,buy,100,9.99,09:00:00", "S1,sell,100,10.00,09:01:00"]
    expect run_book(rows, "-r 10.00")
      == CommandResult { stdout: "ACME has no opening price, since no shares can trade.\n" }

    write_file("day.csv", two_stocks)
    expect run_command("day.csv BOLT -r 0.42 --no-edit")
      == CommandResult { stdout: "BOLT has no opening price, since no shares can trade.\n" }
  })
}
