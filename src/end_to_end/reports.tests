// The price, the fills and the pivotal orders that are reported for a book of limit orders.
import server/scenarios { CommandResult, run_command }
import /src/main { acme_report, with_tool }

test "the report has the price, the fills and the pivotal orders" with scenarios {
  with_tool(() => {
    expect run_command("orders.csv ACME -r 10 --no-edit") == CommandResult { stdout: acme_report }
  })
}

test "a stock can have a finer tick" with scenarios {
  with_tool(() => {
    expect run_command("orders.csv BOLT -r 0.42 --tick 0.0001 --no-edit").stdout
      .starts_with("BOLT opens at 0.4200 (reference 0.4200).\n")
  })
}
