// These tests run the real main on a simulated machine.
import server/scenarios { CommandResult, run_command }

const example: [u8] = embed "../examples/orders.csv"

fn with_tool(scene: fn()) {
  scenarios.run(main, autostart: false, files: [("orders.csv", example)], scene)
}

const acme_report: Str = """
  ACME opens at 10.02 (reference 10.00).
  Volume: 1,000 shares. Imbalance: 500 to buy.

  Fills (5 of 9 orders)
  id  side  shares  limit  time      filled
  B1  buy      700  10.05  09:01:12     700
  B2  buy      400  10.02  09:05:03     300  partial
  S1  sell     300   9.98  09:02:40     300
  S2  sell     400  10.00  09:10:27     400
  S3  sell     300  10.02  09:20:08     300

  Pivotal orders (3)
  id  side  shares  limit  time      price without it
  S1  sell     300   9.98  09:02:40             10.03
  S2  sell     400  10.00  09:10:27             10.04
  S3  sell     300  10.02  09:20:08             10.03

  """

test "the report has the price, the fills and the pivotal orders" with scenarios {
  with_tool(() => {
    expect run_command("orders.csv ACME -r 10") == CommandResult { stdout: acme_report }
  })
}

test "a stock can have a finer tick" with scenarios {
  with_tool(() => {
    expect run_command("orders.csv BOLT -r 0.42 --tick 0.0001").stdout
      .starts_with("BOLT opens at 0.4200 (reference 0.4200).\n")
  })
}

fn refusal(arguments: Str) -> Text {
  outcome = run_command(arguments)
  expect outcome.exit_code == 2 and outcome.stdout == ""
  outcome.stderr
}

test "bad input is refused" with scenarios {
  with_tool(() => {
    expect refusal("x ACME -r 10") == "pivotal: x: no such file or folder\n"
    expect refusal("orders.csv ZINC -r 10") == "pivotal: orders.csv has no orders for ZINC\n"
    expect refusal("orders.csv BOLT -r 0.42 --tick 0.001")
      == "pivotal: orders.csv:5: the limit must be a positive multiple of the tick, 0.001, not \"0.4215\"\n"
    expect refusal("orders.csv ACME").contains("--reference")
    expect refusal("orders.csv ACME -r {each("0", "10.005")}")
      .contains("multiple of the tick, 0.01")
    expect refusal("orders.csv ACME -r 10 --tick 0").contains("must be more than 0")
  })
}
