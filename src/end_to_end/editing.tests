// Sessions in the editor: scenarios, resets, mistakes in the table and editors that fail.
import server/scenarios { CommandResult, read_file, run_command }
import /src/main { acme_report, example, with_tool }
import /src/transcript { plain_lines }
import ./drawn_sessions { DrawnBook, DrawnOptions, Rounds, Session }
import ./fake_editor { Turn, script_editor, table_shown, times_opened }

// Explores ACME's book, with these turns in the editor and these answers at the prompt.
fn explore_acme(turns: [Turn], answers: Str = "") -> CommandResult {
  script_editor(turns)
  outcome = run_command("EDITOR=vi orders.csv ACME -r 10", input: answers)
  expect times_opened() == turns.size
  expect read_file("orders.csv") == example.utf8_lossy()
  outcome
}

fn prices_in(outcome: CommandResult) -> Text {
  lines = outcome.stdout.lines()
  lines.filter_map(line => (try line.strip_prefix("ACME opens at ")).cut(' ').0).join(" ")
}

test "each edit builds on the last, until a reset" with scenarios {
  with_tool(() => {
    outcome = explore_acme(
      [[:replace("S1 ", "#S1 ")], [:replace("S3 ", "#S3 ")], [:replace("10.05", "10.01")]],
      answers: "\nwhat\nR\nq\n",
    )
    expect outcome.exit_code == 0
    expect outcome.stdout.starts_with("== Original book ==\n{acme_report}\n== Scenario 1 ==\n")
    expect prices_in(outcome) == "10.02 10.03 10.04 10.02"
    expect outcome.stdout.lines().filter_map(line => line.strip_prefix("Changes from "))
      == ["Original book", "Scenario 1", "Original book"]
  })
}

test "an added order takes part, and the end of the input quits" with scenarios {
  with_tool(() => {
    outcome = explore_acme([[:replace("# id", "NEW buy 5000 10.10 09:29 #")]])
    expect outcome.exit_code == 0 and prices_in(outcome) == "10.02 10.06"
  })
}

test "an emptied table is a scenario with no price, and a reset brings the book back"
    with scenarios {
  with_tool(() => {
    script_editor([[:save("")], [:save("# nothing here")]])
    outcome = run_command("EDITOR=vi orders.csv ACME -r 10", input: "reset\n")
    expect outcome.exit_code == 0
    expect outcome.stdout.count("ACME has no opening price, since no shares can trade.\n") == 2
    expect table_shown(1) is some(table) and table.contains("B5")
  })
}

test "every scenario keeps to the collar" with scenarios {
  with_tool(() => {
    script_editor([[:replace("# id", "NEW buy 5000 MKT 09:29 #")], [:replace("10.04", "10.03")]])
    outcome = run_command("EDITOR=vi orders.csv ACME -r 10 --collar 0.1", input: "r\n")
    expect outcome.exit_code == 0 and prices_in(outcome) == "10.01 10.01 10.01"
    expect outcome.stdout.count("\nCollar: 9.99 to 10.01. Without it, the price would be ") == 3
  })
}

test "a scenario's last tie goes to the stock's reference price, in its own ticks" with scenarios {
  with_tool(() => {
    // Every price from 0.4190 to 0.4213 ties, and the new limit isn't a whole number of cents.
    script_editor([[:replace("0.4215", "0.4213")]])
    outcome = run_command("EDITOR=vi orders.csv BOLT -r 0.4207 --tick 0.0001")
    expect outcome.exit_code == 0
    expect outcome.stdout.contains("== Scenario 1 ==\nBOLT opens at 0.4207 (reference 0.4207).\n")
    expect outcome.stdout.contains("\nB1  limit 0.4215 -> 0.4213  ")
  })
}

test "a table with a mistake gives no results, and reopens as it was saved" with scenarios {
  with_tool(() => {
    outcome =
      explore_acme([[:replace("9.98", "9.9x")], [:replace("9.9x", "10.05")]], answers: "e\n")
    expect outcome.stderr.contains(
      "pivotal: line 8: the limit must be a price or market, not \"9.9x\"\n"
    )
    expect outcome.exit_code == 0 and prices_in(outcome) == "10.02 10.03"

    abandoned = explore_acme([[:replace("9.98", "9.9x")]], answers: "q\n")
    expect abandoned.exit_code == 1 and prices_in(abandoned) == "10.02"
  })
}

test "every wrong line of a table is reported, and no earlier success hides that" with scenarios {
  with_tool(() => {
    outcome = explore_acme(
      [[:replace("S1 ", "#S1 ")], [:replace("10.00  09", "10.001  09")]],
      answers: "edit\n QUIT \ne\n",
    )
    wrong = "the limit must be a positive multiple of the tick, 0.01, not \"10.001\""
    expect outcome.stderr.lines()
        .filter(line => line.contains("pivotal: line "))
        .map(line => line.cut_text("pivotal: ").1 else "")
      == ["line 10: {wrong}", "line 13: {wrong}"]
    expect outcome.exit_code == 1 and prices_in(outcome) == "10.02 10.03"
  })
}

test "an id that was saved as Latin-1, or with an invisible character, is a mistake"
    with scenarios {
  with_tool(() => {
    latin_1_accent: List<u8> = [0xe9]
    ending = each(latin_1_accent, copy "\u{200b}".bytes)
    script_editor([[:save_bytes(concat(["B1 buy 5 10 09:00\nB1", ending, " sell 5 10 09:00\n"]))]])
    outcome = run_command("EDITOR=vi orders.csv ACME -r 10")
    expect outcome.stderr.starts_with("pivotal: line 2: the id must be one printable word")
    expect outcome.exit_code == 1 and prices_in(outcome) == "10.02"
  })
}

test "an editor that fails changes nothing, and its draft is kept" with scenarios {
  with_tool(() => {
    outcome = explore_acme(
      [[:replace("S2 ", "#S2 "), :fail_at_exit], [:replace("S1 ", "#S1 ")]],
      answers: "e\n",
    )
    expect outcome.stderr.starts_with("pivotal: the editor exited with code 1, so nothing was")
    expect prices_in(outcome) == "10.02 10.03"

    draft = outcome.stderr.lines()[1].trim_prefix("pivotal: what you saved is in ")
    expect read_file(draft) is some(text) and text.contains("#S2")
  })
}

test "an editor that fails without changing the table leaves no draft" with scenarios {
  with_tool(() => {
    outcome = explore_acme([[:replace("S2", "S2"), :fail_at_exit]])
    expect outcome.stderr.starts_with("pivotal: the editor exited with code 1, so nothing was")
    expect outcome.exit_code == 1 and not outcome.stderr.contains("what you saved")
  })
}

test "a temporary folder that can't be used gives no results" with scenarios {
  with_tool(() => {
    outcome = run_command("EDITOR=vi TMPDIR=missing orders.csv ACME -r 10")
    expect outcome.stderr.starts_with("pivotal: can't use a temporary file for the table: ")
    expect outcome.exit_code == 1 and prices_in(outcome) == "10.02"
  })
}

test "without an editor, it says how to name one" with scenarios {
  with_tool(() => {
    outcome = run_command("orders.csv ACME -r 10")
    expect outcome.exit_code == 2
    expect outcome.stderr == "pivotal: set VISUAL or EDITOR to your editor, or pass --no-edit\n"
  })
}

fn expect_tables_shown(session: Session) {
  first = table_shown(0) else panic("the editor was never opened")
  rows = plain_lines(first).filter(line => not line.starts_with("#"))
  expect rows.map(row => copy row.trim_suffix(" # pivotal in the original book"))
    == session.original.map(order => session.stock.cells(order).join(" "))

  var expected = copy first
  for at, round in session.rounds {
    expect table_shown(at) == expected
    if round.ending != :editor_failed { expected = round.table }
    if round.then_reset { expected = first }
  }
}

test "a whole session prints what the model does" (
  drawn: DrawnBook,
  options: DrawnOptions,
  rounds: Rounds,
) with scenarios {
  session = Session.new(drawn, rounds, options)
  with_tool(() => {
    session.set_up(_ => [])
    outcome = run_command(session.command(), input: session.answers())

    expect plain_lines(outcome.stdout) == session.transcript()
    expect outcome.exit_code == session.exit_code()
    expect read_file("orders.csv") == session.orders_file()
    expect_tables_shown(session)
  })
}
