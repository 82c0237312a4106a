// What the tests in end_to_end/ share. They run the real main on a simulated machine, with a file
// for each subject: reports, market_orders, options, input_files, editing, saving and
// piped_reports. fake_editor plays the analyst there, and drawn_sessions generates whole sessions.
import server/scenarios { CommandResult, run_command, write_file }
import ./end_to_end/fake_editor { run_fake_editor }

pub const example: [u8] = embed "../examples/orders.csv"

// Runs the scene on a machine that has the example as orders.csv, and the fake editor.
pub fn with_tool(scene: fn()) {
  scenarios.run(
    main,
    autostart: false,
    files: [("orders.csv", example)],
    other_programs: run_fake_editor,
    scene,
  )
}

// The report on the example, for `ACME -r 10`.
pub const acme_report: Str = """
  ACME opens at 10.02 (reference 10.00).
  Volume: 1,000 shares. Imbalance: 500 to buy.

  Fills (5 of 9 orders)
  id  side  shares  limit  time      filled
  B1  buy      700  10.05  09:01:12     700
  B2  buy      400  10.02  09:05:03     300  partial
  S1  sell     300   9.98  09:02:40     300
  S2  sell     400  10.00  09:10:27     400
  S3  sell     300  10.02  09:20:08     300

  Pivotal orders (3)
  id  side  shares  limit  time      price without it
  S1  sell     300   9.98  09:02:40             10.03
  S2  sell     400  10.00  09:10:27             10.04
  S3  sell     300  10.02  09:20:08             10.03

  """

pub const two_stocks: Str = """
  symbol,id,side,shares,limit,time
  ACME,B1,buy,100,10.00,09:00
  BOLT,S1,sell,5,0.42,09:01
  ACME,S1,sell,40,10.00,09:02

  """

// Reports on a book of ACME's that has these rows.
pub fn run_book(rows: [Str], options: Str) -> CommandResult {
  var file = "symbol,id,side,shares,limit,time\n"
  for row in rows { file.add("ACME,{row}\n") }
  write_file("book.csv", file)
  run_command("book.csv ACME {options} --no-edit")
}

// Expects the command to stop with code 2 and no report. Returns its messages.
pub fn refusal(arguments: Str) -> Text {
  outcome = run_command(arguments)
  expect outcome.exit_code == 2 and outcome.stdout == ""
  outcome.stderr
}
