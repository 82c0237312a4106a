// Market orders, and the collar that keeps them from running through a thin book.
import server/scenarios { CommandResult, run_command }
import /src/main { acme_report, run_book, with_tool }

test "market orders are filled before limit orders" with scenarios {
  with_tool(() => {
    rows = [
      "B1,buy,500,10.05,09:00:00",
      "S1,sell,400,9.98,09:01:00",
      "S2,sell,300,10.05,09:02:00",
      "B2,buy,300,MKT,09:20:00",
      "S3,sell,50,market,09:25:00",
      "B3,buy,200,10.00,09:26:00",
    ]
    stdout = """
      ACME opens at 10.05 (reference 10.00).
      Volume: 750 shares. Imbalance: 50 to buy.

      Fills (5 of 6 orders)
      id  side  shares   limit  time      filled
      B2  buy      300  market  09:20:00     300
      B1  buy      500   10.05  09:00:00     450  partial
      S3  sell      50  market  09:25:00      50
      S1  sell     400    9.98  09:01:00     400
      S2  sell     300   10.05  09:02:00     300

      Pivotal orders (2)
      id  side  shares  limit  time      price without it
      B1  buy      500  10.05  09:00:00             10.00
      S2  sell     300  10.05  09:02:00             10.01

      """
    expect run_book(rows, "-r 10.00") == CommandResult { stdout }
  })
}

test "a book of market orders opens at the reference, and some are left unfilled" with scenarios {
  with_tool(() => {
    rows = [
      "M1,sell,1000,Market,09:10:00",
      "M2,sell,1000,mkt,09:10:00",
      "M3,buy,700,market,09:15:00",
    ]
    stdout = """
      ACME opens at 10.00 (reference 10.00).
      Volume: 700 shares. Imbalance: 1,300 to sell.
      Market orders left unfilled: 1,300 to sell.

      Fills (2 of 3 orders)
      id  side  shares   limit  time      filled
      M3  buy      700  market  09:15:00     700
      M1  sell   1,000  market  09:10:00     700  partial

      Pivotal orders (1)
      id  side  shares   limit  time      price without it
      M3  buy      700  market  09:15:00          no price

      """
    expect run_book(rows, "-r 10.00") == CommandResult { stdout }
  })
}

test "market orders can't push the price above the largest limit" with scenarios {
  with_tool(() => {
    // One tick above B's limit, there would be no imbalance.
    (limit, price) = each(("92233720368.53", "92233720368.54"), ("92233720368.54", "10.00"))
    limit_row = "B,buy,1,{limit},09:00"
    expect run_book(["M,buy,5,market,09:00", "S,sell,5,market,09:00", limit_row], "-r 10").stdout
      .starts_with("ACME opens at {price} ")
  })
}

const thin_book: List<Str> = [
  "B1,buy,200,10.10,09:00:00",
  "M1,buy,700,market,09:10:00",
  "M2,buy,500,MKT,09:05:00",
  "S1,sell,400,10.00,09:01:00",
  "S2,sell,300,10.20,09:02:00",
  "S3,sell,100,99.00,09:03:00",
]

test "market orders can run through a thin book" with scenarios {
  with_tool(() => {
    stdout = """
      ACME opens at 99.00 (reference 10.00).
      Volume: 800 shares. Imbalance: 400 to buy.
      Market orders left unfilled: 400 to buy.

      Fills (5 of 6 orders)
      id  side  shares   limit  time      filled
      M2  buy      500  market  09:05:00     500
      M1  buy      700  market  09:10:00     300  partial
      S1  sell     400   10.00  09:01:00     400
      S2  sell     300   10.20  09:02:00     300
      S3  sell     100   99.00  09:03:00     100

      Pivotal orders (3)
      id  side  shares   limit  time      price without it
      M1  buy      700  market  09:10:00             10.20
      M2  buy      500  market  09:05:00             10.20
      S3  sell     100   99.00  09:03:00             10.20

      """
    expect run_book(thin_book, "-r 10.00") == CommandResult { stdout }
  })
}

test "a collar keeps a stray offer from setting the price" with scenarios {
  with_tool(() => {
    stdout = """
      ACME opens at 10.20 (reference 10.00).
      Volume: 700 shares. Imbalance: 500 to buy.
      Collar: 9.50 to 10.50. Without it, the price would be 99.00.
      Market orders left unfilled: 500 to buy.

      Fills (4 of 6 orders)
      id  side  shares   limit  time      filled
      M2  buy      500  market  09:05:00     500
      M1  buy      700  market  09:10:00     200  partial
      S1  sell     400   10.00  09:01:00     400
      S2  sell     300   10.20  09:02:00     300

      Pivotal orders (1)
      id  side  shares  limit  time      price without it
      S2  sell     300  10.20  09:02:00             10.11

      """
    expect run_book(thin_book, "-r 10.00 --collar 5") == CommandResult { stdout }
  })
}

test "a collar's ends are multiples of the tick" with scenarios {
  with_tool(() => {
    rows = [
      "M1,sell,500,market,09:00:00",
      "B1,buy,200,10.00,09:01:00",
      "B2,buy,200,9.80,09:02:00",
      "B3,buy,300,9.75,09:03:00",
    ]
    stdout = """
      ACME opens at 9.80 (reference 10.05).
      Volume: 400 shares. Imbalance: 100 to sell.
      Collar: 9.80 to 10.30. Without it, the price would be 9.75.
      Market orders left unfilled: 100 to sell.

      Fills (3 of 4 orders)
      id  side  shares   limit  time      filled
      B1  buy      200   10.00  09:01:00     200
      B2  buy      200    9.80  09:02:00     200
      M1  sell     500  market  09:00:00     400  partial

      Pivotal orders (2)
      id  side  shares   limit  time      price without it
      M1  sell     500  market  09:00:00          no price
      B2  buy      200    9.80  09:02:00             10.00

      """
    expect run_book(rows, "-r 10.05 --tick 0.05 --collar 2.75") == CommandResult { stdout }
  })
}

test "there's no price if nothing trades within the collar" with scenarios {
  with_tool(() => {
    rows = [
      "M1,buy,300,market,09:00:00",
      "S1,sell,300,10.51,09:01:00",
    ]
    stdout = """
      ACME has no opening price, since no shares can trade.
      Collar: 9.50 to 10.50. Without it, the price would be 10.51.
      Market orders left unfilled: 300 to buy.

      """
    expect run_book(rows, "-r 10.00 --collar 5") == CommandResult { stdout }
  })
}

test "a collar that changes nothing only gives its ends" with scenarios {
  with_tool(() => {
    stdout = acme_report.replace("500 to buy.\n", "500 to buy.\nCollar: 0.01 to 20.00.\n")
    expect run_command("orders.csv ACME -r 10 --collar 100 --no-edit") == CommandResult { stdout }
  })
}

test "a collar ends at the largest limit" with scenarios {
  with_tool(() => {
    expect run_book(["B,buy,1,10,09:00"], "-r 90000000000 --tick 0.05 --collar 50").stdout
      .ends_with("can trade.\nCollar: 45000000000.00 to 92233720368.50.\n")
  })
}
