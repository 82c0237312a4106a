// The command line, and what's refused on it.
import server/scenarios { run_command, write_file }
import /src/main { refusal, run_book, two_stocks, with_tool }

test "the help explains market orders, the collar and saving" with scenarios {
  with_tool(() => {
    help = run_command("--help").stdout
    expect help.contains("market or MKT") and help.contains("--collar PERCENT")
    expect help.contains("--save PATH") and help.contains("PATH can't be FILE")
  })
}

test "bad input is refused" with scenarios {
  with_tool(() => {
    expect refusal("x ACME -r 10") == "pivotal: x: no such file or folder\n"
    expect refusal("orders.csv ZINC -r 10") == "pivotal: orders.csv has no orders for ZINC\n"
    expect refusal("orders.csv BOLT -r 0.42 --tick 0.001")
      == "pivotal: orders.csv:5: the limit must be a positive multiple of the tick, 0.001, not \"0.4215\"\n"
    expect refusal("orders.csv ACME").contains("--reference")
    expect refusal("orders.csv ACME -r {each("0", "10.005")}")
      .contains("multiple of the tick, 0.01")
    expect refusal("orders.csv ACME -r 10 --tick 0").contains("must be more than 0")
  })
}

test "a reference price between two ticks is refused by its option's name" with scenarios {
  with_tool(() => {
    write_file("day.csv", two_stocks)
    expect refusal("day.csv ACME -r 10.005 --no-edit").contains("--reference")
  })
}

test "a collar is a percent above 0 and at most 100, with up to two decimal places" with scenarios {
  with_tool(() => {
    rows = ["B1,buy,300,10.00,09:00:00", "S1,sell,300,10.00,09:01:00"]
    for percent in ["0", "0.00", "-5", "100.01", "2.755", "0.001", "5%", "five", "nan", "''"] {
      outcome = run_book(rows, "-r 10.00 --collar {percent}")
      expect outcome.exit_code == 2 and outcome.stdout == "" and outcome.stderr.contains("--collar")
    }

    for percent in ["0.01", "2.750", "100", "100.00"] {
      expect run_book(rows, "-r 10.00 --collar {percent}").exit_code == 0
    }
  })
}

test "a symbol can't bring an order of its own into the table" with scenarios {
  with_tool(() => {
    symbol = "X\nz buy 9 9 09:00 #"
    write_file("odd.csv", "symbol,id,side,shares,limit,time\n\"{symbol}\",a,buy,5,2,09:00\n")
    expect refusal("odd.csv '{symbol}' -r 1 --no-edit")
      == "pivotal: SYMBOL: can't contain control characters (see --help)\n"
  })
}
