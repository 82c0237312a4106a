// These tests run the real main on a simulated machine.
import file_details
import io
import server/scenarios {
  CommandResult, HostProcess, check_all_or_nothing, check_concurrent, read_file, run_command,
  start_command, write_file,
}
import ./transcript { plain_lines }
import ./end_to_end/drawn_sessions { DrawnBook, DrawnOptions, Round, Rounds, Row, Session }
import ./end_to_end/fake_editor {
  book_found, book_path, editor_screen, restore_book_folder, run_fake_editor, script_editor,
  table_shown, times_opened,
}

pub const example: [u8] = embed "../examples/orders.csv"

pub fn with_tool(scene: fn()) {
  scenarios.run(
    main,
    autostart: false,
    files: [("orders.csv", example)],
    other_programs: run_fake_editor,
    scene,
  )
}

pub const acme_report: Str = """
  ACME opens at 10.02 (reference 10.00).
  Volume: 1,000 shares. Imbalance: 500 to buy.

  Fills (5 of 9 orders)
  id  side  shares  limit  time      filled
  B1  buy      700  10.05  09:01:12     700
  B2  buy      400  10.02  09:05:03     300  partial
  S1  sell     300   9.98  09:02:40     300
  S2  sell     400  10.00  09:10:27     400
  S3  sell     300  10.02  09:20:08     300

  Pivotal orders (3)
  id  side  shares  limit  time      price without it
  S1  sell     300   9.98  09:02:40             10.03
  S2  sell     400  10.00  09:10:27             10.04
  S3  sell     300  10.02  09:20:08             10.03

  """

// Reports on a book of ACME's that has these rows.
pub fn run_book(rows: [Str], options: Str) -> CommandResult {
  var file = "symbol,id,side,shares,limit,time\n"
  for row in rows { file.add("ACME,{row}\n") }
  write_file("book.csv", file)
  run_command("book.csv ACME {options} --no-edit")
}

pub fn refusal(arguments: Str) -> Text {
  outcome = run_command(arguments)
  expect outcome.exit_code == 2 and outcome.stdout == ""
  outcome.stderr
}

test "the editor stays on the terminal when the reports are redirected" with scenarios {
  with_tool(() => {
    script_editor([[:draw], [:draw]])
    process =
      start_command("EDITOR=vi orders.csv ACME -r 10", has_piped_output: true, has_terminal: true)
    process.type_text("e\rq\r")
    expect process.wait_for_exit(1m) == 0
    expect process.stdout().starts_with("== Original book ==\n{acme_report}\n== Scenario 1 ==\n")
    expect process.stdout().contains("\n\n== Scenario 2 ==\n")
    expect not process.stdout().contains(editor_screen)
    expect process.terminal_output().count(editor_screen) == 2
  })
}

test "a reader that goes away during the original report ends the tool quietly" with scenarios {
  with_tool(() => {
    process = start_command("EDITOR=vi orders.csv ACME -r 10 {each("--no-edit", "")}")
    process.close_output()
    expect process.wait_for_exit(1m) == 141 and process.stderr() == ""
  })
}

// Starts a session whose reader goes away during this round's edit, as tee does at a Ctrl-C. Each
// edit has to take a minute.
fn lose_reader(command: Str, round: Int = 0, answers: Str = "") -> HostProcess {
  process = start_command(command)
  process.type_text(answers)
  process.close_input()
  scenarios.wait(30s + 1m * round)
  process.close_output()
  process
}

// The path in the last message, if that says where a table is.
fn kept_path(process: HostProcess) -> Text? {
  messages = process.stderr()
  copy try (try messages.lines().last()).strip_prefix("pivotal: what you saved is in ")
}

test "a table is kept if its report can't be written" with scenarios {
  with_tool(() => {
    table = "# without S2\r\nB1   BUY 700 10.05 09:01:12  # café\n\nS1 sell 300 mkt 09:02:40"
    script_editor([[:wait(1m), :save(table)]])
    process = lose_reader("EDITOR=vi orders.csv ACME -r 10 {each("", "--save acme.csv")}")
    expect process.wait_for_exit(1m) == 141
    expect kept_path(process) is some(path) and read_file(path) == table
  })
}

test "a table that can't be kept is mentioned, and the exit code is the same" with scenarios {
  with_tool(() => {
    script_editor([[:wait(1m)]])
    process = lose_reader("EDITOR=vi orders.csv ACME -r 10")
    scenarios.set_disk_fault(:full)
    expect process.wait_for_exit(1m) == 141 and kept_path(process) is none
    expect process.stderr().contains("pivotal: what you saved couldn't be kept: ")
  })
}

test "two runs that lose their readers together each keep their own table" with scenarios {
  with_tool(() => {
    script_editor([[:wait(1m)], [:wait(1m)]])
    runs = [("ACME", "-r 10"), ("BOLT", "-r 0.42 --tick 0.0001")]
    processes =
      runs.map(((symbol, terms)) => start_command("EDITOR=vi orders.csv {symbol} {terms}"))
    scenarios.wait(30s)
    for process in processes { process.close_output() }
    for process in processes { expect process.wait_for_exit(1m) == 141 }
    for at, process in processes {
      expect kept_path(process) is some(path)
        and read_file(path) is some(table)
        and table.starts_with("# {runs[at].0}: ")
    }
  })
}

const day_file: Str = """
  time,id,symbol,side,shares,limit,desk
  09:01:12.25,B1,ACME,BUY,1500,MKT,north
  09:02,S1,ACME,sell,1000,10,south
  09:03,B1,BOLT,buy,200,0.4215,north
  09:02,S2,ACME,Sell,1000,10.0,south
  09:04,B2,ACME,buy,200,10.05,north

  """

const day_book: Str = """
  symbol,id,side,shares,limit,time
  ACME,B1,buy,1500,market,09:01:12.250
  ACME,S1,sell,1000,10.00,09:02:00
  ACME,S2,sell,1000,10.00,09:02:00
  ACME,B2,buy,200,10.05,09:04:00

  """

const day_report: Str = """
  ACME opens at 10.00 (reference 10.00).
  Volume: 1,700 shares. Imbalance: 300 to sell.

  Fills (4 of 4 orders)
  id  side  shares   limit  time          filled
  B1  buy    1,500  market  09:01:12.250   1,500
  B2  buy      200   10.05  09:04:00         200
  S1  sell   1,000   10.00  09:02:00       1,000
  S2  sell   1,000   10.00  09:02:00         700  partial

  Pivotal orders (2)
  id  side  shares  limit  time      price without it
  S1  sell   1,000  10.00  09:02:00             10.06
  S2  sell   1,000  10.00  09:02:00             10.06

  """

test "a saved book has just the symbol's orders, and opens with the same report" with scenarios {
  with_tool(() => {
    write_file("day.csv", day_file)
    expected = CommandResult { stdout: day_report }
    expect run_command("day.csv ACME -r 10.00 --no-edit --save acme.csv") == expected
    expect read_file("acme.csv") == day_book
    expect run_command("acme.csv ACME -r 10.00 --no-edit") == expected
    expect refusal("acme.csv BOLT -r 0.42 --tick 0.0001 --no-edit").contains("BOLT")
  })
}

test "a save replaces the file that's there, and keeps quotes and nanoseconds" with scenarios {
  with_tool(() => {
    write_file(
      "day.csv",
      """
        symbol,id,side,shares,limit,time
        BOLT,"A,1",buy,2000,market,09:00:00.000000002
        BOLT,"B""2",buy,2000,market,09:00:00.000000001
        BOLT,S1,sell,2500,0.4215,09:05
        BOLT,S2,sell,1500,0.9,09:06

        """,
    )
    write_file(
      "out/bolt.csv",
      "symbol,id,side,shares,limit,time\nBOLT,OLD,sell,9000,0.4000,08:00:00\n",
    )
    stdout = """
      BOLT opens at 0.4215 (reference 0.4200).
      Volume: 2,500 shares. Imbalance: 1,500 to buy.
      Collar: 0.3990 to 0.4410. Without it, the price would be 0.9000.
      Market orders left unfilled: 1,500 to buy.

      Fills (3 of 4 orders)
      id   side  shares   limit  time                filled
      B"2  buy    2,000  market  09:00:00.000000001   2,000
      A,1  buy    2,000  market  09:00:00.000000002     500  partial
      S1   sell   2,500  0.4215  09:05:00             2,500

      Pivotal orders (1)
      id  side  shares   limit  time      price without it
      S1  sell   2,500  0.4215  09:05:00          no price

      """
    options = "BOLT -r 0.42 --tick 0.0001 --collar 5 --no-edit"
    expect run_command("day.csv {options} --save out/bolt.csv") == CommandResult { stdout }
    expect run_command("out/bolt.csv {options}") == CommandResult { stdout }
  })
}

test "a bad file of orders or a wrong option saves nothing" with scenarios {
  with_tool(() => {
    rows = "ACME,B1,buy,100,10.00,09:00\nACME,S1,sell,none,10.00,09:01\n"
    write_file("bad.csv", "symbol,id,side,shares,limit,time\n{rows}")
    write_file("acme.csv", day_book)
    expect refusal("bad.csv ACME -r 10.00 --no-edit --save acme.csv").contains("shares")
    for wrong in ["ZINC -r 10", "ACME -r 10.005", "ACME -r 10 --collar 0"] {
      _ = refusal("orders.csv {wrong} --no-edit --save acme.csv")
    }

    expect read_file("acme.csv") == day_book
    expect run_command("acme.csv ACME -r 10.00 --no-edit") == CommandResult { stdout: day_report }
  })
}

test "an original book that can't be saved stops before any report or editor" with scenarios {
  with_tool(() => {
    write_file("day.csv", day_file)
    io.make_folders("folder")
    (path, reason) =
      each(("nowhere/acme.csv", "no such file or folder"), ("folder", "it's a folder"))
    expect refusal("EDITOR=vi day.csv ACME -r 10.00 {each("--no-edit", "")} --save {path}")
      == "pivotal: can't save the book to {path}: {reason}\n"
    expect not io.exists("nowhere") and times_opened() == 0
  })
}

test "a save never replaces the file of orders, by any name" with scenarios {
  with_tool(() => {
    file_details.make_symlink("orders.csv", "link.csv")
    file = each("orders.csv", "link.csv")
    path = each("orders.csv", "./orders.csv", "../here/orders.csv", "link.csv")
    expect refusal("{file} ACME -r 10 --no-edit --save {path}")
      == "pivotal: can't save the book to {path}: it's the file of orders, which is never changed\n"
    expect read_file("orders.csv") == example.utf8_lossy()
  })
}

test "a kill, a power cut or a failing disk never leaves half a book" with scenarios {
  with_tool(() => {
    if each(true, false) { write_file("acme.csv", day_book) }
    check_all_or_nothing("orders.csv ACME -r 10 --no-edit --save acme.csv")
  })
}

test "two runs that save to the same file leave one whole book" with scenarios {
  with_tool(() => {
    check_concurrent(
      "orders.csv ACME -r 10 --no-edit --save book.csv",
      "orders.csv BOLT -r 0.42 --tick 0.0001 --no-edit --save book.csv",
    )
  })
}

test "whenever the reader goes, the table that loses its report is kept, and no other" (
  drawn: DrawnBook,
  rounds: Rounds,
  cut: Row,
  is_saving: Bool,
) with scenarios {
  session = Session.new(drawn, rounds)
  cut_round = cut % rounds.size
  with_tool(() => {
    session.set_up(_ => [:wait(1m)])
    save = if is_saving { "--save book.csv" } else { "" }
    process = lose_reader("{session.command()} {save}", cut_round, session.answers())
    exit_code = process.wait_for_exit(1h)

    // A round that gives no results has no report to lose.
    match session.rounds[cut_round..].first_where(round => round.ending == :saved) {
      some(lost) => {
        expect exit_code == 141
        expect kept_path(process) is some(path) and read_file(path) == lost.table
      }
      none => expect exit_code == 1
    }

    // A failed editor leaves a draft too, but only if it saved a change.
    var failures = 0, drafts = 0
    for at, round in session.rounds[..times_opened()] {
      if round.ending != :editor_failed { continue }
      failures += 1
      if table_shown(at) != round.table { drafts += 1 }
    }

    expect process.stderr().count("the editor exited with code 1") == failures
    expect process.stderr().count("what you saved is in ") == drafts + Int(exit_code == 141)
  })
}

// Once this report has been written, a reader such as tee has the terminal to itself for a while.
// What comes next is there within half a second.
fn expect_pause(process: HostProcess, report_name: Str, next: Str, count: Int) {
  for _ in 0..200 {
    if process.stdout().contains("== {report_name} ==") { break }
    scenarios.wait(10ms)
  }

  expect process.stdout().contains("== {report_name} ==")
  shown = process.terminal_output()
  scenarios.wait(350ms)
  expect process.terminal_output() == shown and shown.count(next) == count - 1
  scenarios.wait(140ms)
  expect process.terminal_output().count(next) == count
}

test "nothing overtakes a piped report on its way to the terminal" (
  drawn: DrawnBook,
  rounds: Rounds,
) with scenarios {
  session = Session.new(drawn, rounds)
  with_tool(() => {
    session.set_up(_ => [:draw, :wait(1s)])
    process = start_command(session.command(), has_piped_output: true, has_terminal: true)
    expect_pause(process, "Original book", editor_screen, 1)

    var reported = 0
    for at, answer in session.answers().lines() {
      if rounds[at].ending == :saved {
        reported += 1
        expect_pause(process, "Scenario {reported}", "[E]dit again", at + 1)
      } else {
        scenarios.wait(2s)
      }

      process.type_text("{answer}\r")
    }

    expect process.wait_for_exit(100ms) is not none
    expect plain_lines(process.stdout()) == session.transcript()
  })
}

test "there's no pause with --no-edit, without a terminal, or if reports go straight to it"
    with scenarios {
  with_tool(() => {
    script_editor([[:draw], [:draw]])
    (option, has_piped_output, has_terminal) =
      each(("--no-edit", true, true), ("", true, false), ("", false, true))
    command = "EDITOR=vi orders.csv ACME -r 10 {option}"
    process = start_command(
      command,
      piped_input: "e\nq\n",
      has_piped_output: has_piped_output,
      has_terminal: has_terminal,
    )
    expect process.wait_for_exit(200ms) == 0
  })
}

const saving_day: Str = "EDITOR=vi day.csv ACME -r 10 --save {book_path}"
const cannot_save: Str = "pivotal: can't save the book to out/book.csv: no such file or folder\n"

test "a scenario with no price is saved, and an emptied table gives the header alone"
    with scenarios {
  with_tool(() => {
    io.make_folders("out")
    write_file("day.csv", day_file)
    table = "Z,9 BUY +1500 1e1 09:00 # a comment\nA buy 1 mkt 08:00"
    script_editor([[:copy_book, :save(table)], [:copy_book, :save("")]])
    expect run_command(saving_day, input: "e\n").exit_code == 0

    header = "symbol,id,side,shares,limit,time\n"
    expect book_found(0) == day_book
    expect book_found(1)
      == "{header}ACME,\"Z,9\",buy,1500,10.00,09:00:00\nACME,A,buy,1,market,08:00:00\n"
    expect read_file(book_path) == header
  })
}

test "a scenario that can't be saved is still reported, and gives exit code 3" with scenarios {
  with_tool(() => {
    io.make_folders("out")
    write_file("day.csv", day_file)
    script_editor([[:hide_book_folder, :save("")], [:save("oops")]])
    outcome = run_command(saving_day, input: each("q\n", "e\nq\n", "r\n"))
    expect outcome.exit_code == 3 and outcome.stderr.starts_with(cannot_save)
    expect outcome.stdout.contains("== Scenario 1 ==\nACME has no opening price")
    restore_book_folder()
    expect read_file(book_path) == day_book
  })
}

test "a book is saved before its report is printed" with scenarios {
  with_tool(() => {
    write_file("day.csv", day_file)
    process = start_command("day.csv ACME -r 10 --save acme.csv {each("--no-edit", "")}")
    process.close_output()
    expect process.wait_for_exit(1m) == 141 and read_file("acme.csv") == day_book
  })
}

test "a link that's made during an edit can't lead a save to the file of orders" with scenarios {
  with_tool(() => {
    script_editor([[:link_book_to_orders]])
    io.make_folders("out")
    outcome = run_command("EDITOR=vi orders.csv ACME -r 10 --save {book_path}")
    expect outcome.exit_code == 3 and outcome.stderr.contains("it's the file of orders")
    expect read_file("orders.csv") == example.utf8_lossy()
  })
}

data SavingRound { round: Round, is_folder_away: Bool }
type SavingRounds = List<SavingRound> where 1 <= it.size <= 5

// What saving should have done after some rounds.
data Saves { in_file: List<Order>, failures: Int = 0, is_unsaved: Bool = false }

// Also checks the book that the editor found at the start of each round.
fn expect_saves(session: Session, is_folder_away: [Bool]) -> Saves {
  var saves = Saves { in_file: session.original }
  for at, round in session.rounds {
    expect book_found(at) == session.stock.saved_book(saves.in_file)
    if round.ending != :saved { continue }
    saves.is_unsaved = is_folder_away[at]
    if is_folder_away[at] { saves.failures += 1 } else { saves.in_file = round.book }
  }

  saves
}

test "a whole session saves what the model does, and prints the same as without --save" (
  drawn: DrawnBook,
  options: DrawnOptions,
  saving_rounds: SavingRounds,
) with scenarios {
  session = Session.new(drawn, saving_rounds.map(saving => copy saving.round), options)
  is_folder_away = saving_rounds.map(saving => saving.is_folder_away)
  with_tool(() => {
    io.make_folders("out")
    session.set_up(at => if is_folder_away[at] {
      [:copy_book, :hide_book_folder]
    } else {
      [:copy_book]
    })

    outcome = run_command("{session.command()} --save {book_path}", input: session.answers())
    restore_book_folder()

    saves = expect_saves(session, is_folder_away)
    expect read_file(book_path) == session.stock.saved_book(saves.in_file)
    expect plain_lines(outcome.stdout) == session.transcript()
    expect outcome.stderr.count(cannot_save) == saves.failures
    expect outcome.exit_code == if saves.is_unsaved { 3 } else { session.exit_code() }

    if not saves.in_file.is_empty() {
      reopened = run_command("{book_path} X {session.options()} --no-edit")
      expect plain_lines(reopened.stdout) == session.stock.report(saves.in_file)
    }
  })
}
