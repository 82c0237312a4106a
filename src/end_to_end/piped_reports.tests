// Reports that go to a reader such as tee, which shares the terminal and may go away.
import server/scenarios { HostProcess, read_file, start_command }
import /src/main { acme_report, with_tool }
import /src/transcript { plain_lines }
import ./drawn_sessions { DrawnBook, Rounds, Row, Session }
import ./fake_editor { editor_screen, script_editor, table_shown, times_opened }

test "the editor stays on the terminal when the reports are redirected" with scenarios {
  with_tool(() => {
    script_editor([[:draw], [:draw]])
    process =
      start_command("EDITOR=vi orders.csv ACME -r 10", has_piped_output: true, has_terminal: true)
    process.type_text("e\rq\r")
    expect process.wait_for_exit(1m) == 0
    expect process.stdout().starts_with("== Original book ==\n{acme_report}\n== Scenario 1 ==\n")
    expect process.stdout().contains("\n\n== Scenario 2 ==\n")
    expect not process.stdout().contains(editor_screen)
    expect process.terminal_output().count(editor_screen) == 2
  })
}

// Once this report has been written, a reader such as tee has the terminal to itself for a while.
// What comes next is there within half a second.
fn expect_pause(process: HostProcess, report_name: Str, next: Str, count: Int) {
  for _ in 0..200 {
    if process.stdout().contains("== {report_name} ==") { break }
    scenarios.wait(10ms)
  }

  expect process.stdout().contains("== {report_name} ==")
  shown = process.terminal_output()
  scenarios.wait(350ms)
  expect process.terminal_output() == shown and shown.count(next) == count - 1
  scenarios.wait(140ms)
  expect process.terminal_output().count(next) == count
}

test "nothing overtakes a piped report on its way to the terminal" (
  drawn: DrawnBook,
  rounds: Rounds,
) with scenarios {
  session = Session.new(drawn, rounds)
  with_tool(() => {
    session.set_up(_ => [:draw, :wait(1s)])
    process = start_command(session.command(), has_piped_output: true, has_terminal: true)
    expect_pause(process, "Original book", editor_screen, 1)

    var reported = 0
    for at, answer in session.answers().lines() {
      if rounds[at].ending == :saved {
        reported += 1
        expect_pause(process, "Scenario {reported}", "[E]dit again", at + 1)
      } else {
        scenarios.wait(2s)
      }

      process.type_text("{answer}\r")
    }

    expect process.wait_for_exit(100ms) is not none
    expect plain_lines(process.stdout()) == session.transcript()
  })
}

test "there's no pause with --no-edit, without a terminal, or if reports go straight to it"
    with scenarios {
  with_tool(() => {
    script_editor([[:draw], [:draw]])
    (option, has_piped_output, has_terminal) =
      each(("--no-edit", true, true), ("", true, false), ("", false, true))
    command = "EDITOR=vi orders.csv ACME -r 10 {option}"
    process = start_command(
      command,
      piped_input: "e\nq\n",
      has_piped_output: has_piped_output,
      has_terminal: has_terminal,
    )
    expect process.wait_for_exit(200ms) == 0
  })
}

test "a reader that goes away during the original report ends the tool quietly" with scenarios {
  with_tool(() => {
    process = start_command("EDITOR=vi orders.csv ACME -r 10 {each("--no-edit", "")}")
    process.close_output()
    expect process.wait_for_exit(1m) == 141 and process.stderr() == ""
  })
}

// Starts a session whose reader goes away during this round's edit, as tee does at a Ctrl-C. Each
// edit has to take a minute.
fn lose_reader(command: Str, round: Int = 0, answers: Str = "") -> HostProcess {
  process = start_command(command)
  process.type_text(answers)
  process.close_input()
  scenarios.wait(30s + 1m * round)
  process.close_output()
  process
}

// The path in the last message, if that says where a table is.
fn kept_path(process: HostProcess) -> Text? {
  messages = process.stderr()
  copy try (try messages.lines().last()).strip_prefix("pivotal: what you saved is in ")
}

test "a table is kept if its report can't be written" with scenarios {
  with_tool(() => {
    table = "# without S2\r\nB1   BUY 700 10.05 09:01:12  # café\n\nS1 sell 300 mkt 09:02:40"
    script_editor([[:wait(1m), :save(table)]])
    process = lose_reader("EDITOR=vi orders.csv ACME -r 10 {each("", "--save acme.csv")}")
    expect process.wait_for_exit(1m) == 141
    expect kept_path(process) is some(path) and read_file(path) == table
  })
}

test "a table that can't be kept is mentioned, and the exit code is the same" with scenarios {
  with_tool(() => {
    script_editor([[:wait(1m)]])
    process = lose_reader("EDITOR=vi orders.csv ACME -r 10")
    scenarios.set_disk_fault(:full)
    expect process.wait_for_exit(1m) == 141 and kept_path(process) is none
    expect process.stderr().contains("pivotal: what you saved couldn't be kept: ")
  })
}

test "two runs that lose their readers together each keep their own table" with scenarios {
  with_tool(() => {
    script_editor([[:wait(1m)], [:wait(1m)]])
    runs = [("ACME", "-r 10"), ("BOLT", "-r 0.42 --tick 0.0001")]
    processes =
      runs.map(((symbol, terms)) => start_command("EDITOR=vi orders.csv {symbol} {terms}"))
    scenarios.wait(30s)
    for process in processes { process.close_output() }
    for process in processes { expect process.wait_for_exit(1m) == 141 }
    for at, process in processes {
      expect kept_path(process) is some(path)
        and read_file(path) is some(table)
        and table.starts_with("# {runs[at].0}: ")
    }
  })
}

test "whenever the reader goes, the table that loses its report is kept, and no other" (
  drawn: DrawnBook,
  rounds: Rounds,
  cut: Row,
  is_saving: Bool,
) with scenarios {
  session = Session.new(drawn, rounds)
  cut_round = cut % rounds.size
  with_tool(() => {
    session.set_up(_ => [:wait(1m)])
    save = if is_saving { "--save book.csv" } else { "" }
    process = lose_reader("{session.command()} {save}", cut_round, session.answers())
    exit_code = process.wait_for_exit(1h)

    // A round that gives no results has no report to lose.
    match session.rounds[cut_round..].first_where(round => round.ending == :saved) {
      some(lost) => {
        expect exit_code == 141
        expect kept_path(process) is some(path) and read_file(path) == lost.table
      }
      none => expect exit_code == 1
    }

    // A failed editor leaves a draft too, but only if it saved a change.
    var failures = 0, drafts = 0
    for at, round in session.rounds[..times_opened()] {
      if round.ending != :editor_failed { continue }
      failures += 1
      if table_shown(at) != round.table { drafts += 1 }
    }

    expect process.stderr().count("the editor exited with code 1") == failures
    expect process.stderr().count("what you saved is in ") == drafts + Int(exit_code == 141)
  })
}
