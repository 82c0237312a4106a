// What --save writes and when, and what happens if it can't.
import file_details
import io
import server/scenarios {
  CommandResult, check_all_or_nothing, check_concurrent, read_file, run_command, start_command,
  write_file,
}
import /src/main { example, refusal, two_stocks, with_tool }
import /src/orders { Order }
import /src/transcript { plain_lines }
import ./drawn_sessions { DrawnBook, DrawnOptions, Round, Session }
import ./fake_editor { book_found, book_path, restore_book_folder, script_editor, times_opened }

const day_file: Str = """
  time,id,symbol,side,shares,limit,desk
  09:01:12.25,B1,ACME,BUY,1500,MKT,north
  09:02,S1,ACME,sell,1000,10,south
  09:03,B1,BOLT,buy,200,0.4215,north
  09:02,S2,ACME,Sell,1000,10.0,south
  09:04,B2,ACME,buy,200,10.05,north

  """

const day_book: Str = """
  symbol,id,side,shares,limit,time
  ACME,B1,buy,1500,market,09:01:12.250
  ACME,S1,sell,1000,10.00,09:02:00
  ACME,S2,sell,1000,10.00,09:02:00
  ACME,B2,buy,200,10.05,09:04:00

  """

const day_report: Str = """
  ACME opens at 10.00 (reference 10.00).
  Volume: 1,700 shares. Imbalance: 300 to sell.

  Fills (4 of 4 orders)
  id  side  shares   limit  time          filled
  B1  buy    1,500  market  09:01:12.250   1,500
  B2  buy      200   10.05  09:04:00         200
  S1  sell   1,000   10.00  09:02:00       1,000
  S2  sell   1,000   10.00  09:02:00         700  partial

  Pivotal orders (2)
  id  side  shares  limit  time      price without it
  S1  sell   1,000  10.00  09:02:00             10.06
  S2  sell   1,000  10.00  09:02:00             10.06

  """

const saving_day: Str = "EDITOR=vi day.csv ACME -r 10 --save {book_path}"
const cannot_save: Str = "pivotal: can't save the book to out/book.csv: no such file or folder\n"

test "a saved book has just the symbol's orders, and opens with the same report" with scenarios {
  with_tool(() => {
    write_file("day.csv", day_file)
    expected = CommandResult { stdout: day_report }
    expect run_command("day.csv ACME -r 10.00 --no-edit --save acme.csv") == expected
    expect read_file("acme.csv") == day_book
    expect run_command("acme.csv ACME -r 10.00 --no-edit") == expected
    expect refusal("acme.csv BOLT -r 0.42 --tick 0.0001 --no-edit").contains("BOLT")
  })
}

test "a save replaces the file that's there, and keeps quotes and nanoseconds" with scenarios {
  with_tool(() => {
    write_file(
      "day.csv",
      """
        symbol,id,side,shares,limit,time
        BOLT,"A,1",buy,2000,market,09:00:00.000000002
        BOLT,"B""2",buy,2000,market,09:00:00.000000001
        BOLT,S1,sell,2500,0.4215,09:05
        BOLT,S2,sell,1500,0.9,09:06

        """,
    )
    write_file(
      "out/bolt.csv",
      "symbol,id,side,shares,limit,time\nBOLT,OLD,sell,9000,0.4000,08:00:00\n",
    )
    stdout = """
      BOLT opens at 0.4215 (reference 0.4200).
      Volume: 2,500 shares. Imbalance: 1,500 to buy.
      Collar: 0.3990 to 0.4410. Without it, the price would be 0.9000.
      Market orders left unfilled: 1,500 to buy.

      Fills (3 of 4 orders)
      id   side  shares   limit  time                filled
      B"2  buy    2,000  market  09:00:00.000000001   2,000
      A,1  buy    2,000  market  09:00:00.000000002     500  partial
      S1   sell   2,500  0.4215  09:05:00             2,500

      Pivotal orders (1)
      id  side  shares   limit  time      price without it
      S1  sell   2,500  0.4215  09:05:00          no price

      """
    options = "BOLT -r 0.42 --tick 0.0001 --collar 5 --no-edit"
    expect run_command("day.csv {options} --save out/bolt.csv") == CommandResult { stdout }
    expect run_command("out/bolt.csv {options}") == CommandResult { stdout }
  })
}

test "a scenario with no price is saved, and an emptied table gives the header alone"
    with scenarios {
  with_tool(() => {
    io.make_folders("out")
    write_file("day.csv", day_file)
    table = "Z,9 BUY +1500 1e1 09:00 # a comment\nA buy 1 mkt 08:00"
    script_editor([[:copy_book, :save(table)], [:copy_book, :save("")]])
    expect run_command(saving_day, input: "e\n").exit_code == 0

    header = "symbol,id,side,shares,limit,time\n"
    expect book_found(0) == day_book
    expect book_found(1)
      == "{header}ACME,\"Z,9\",buy,1500,10.00,09:00:00\nACME,A,buy,1,market,08:00:00\n"
    expect read_file(book_path) == header
  })
}

test "a book is saved before its report is printed" with scenarios {
  with_tool(() => {
    write_file("day.csv", day_file)
    process = start_command("day.csv ACME -r 10 --save acme.csv {each("--no-edit", "")}")
    process.close_output()
    expect process.wait_for_exit(1m) == 141 and read_file("acme.csv") == day_book
  })
}

test "a bad file of orders or a wrong option saves nothing" with scenarios {
  with_tool(() => {
    rows = "ACME,B1,buy,100,10.00,09:00\nACME,S1,sell,none,10.00,09:01\n"
    write_file("bad.csv", "symbol,id,side,shares,limit,time\n{rows}")
    write_file("acme.csv", day_book)
    expect refusal("bad.csv ACME -r 10.00 --no-edit --save acme.csv").contains("shares")
    for wrong in ["ZINC -r 10", "ACME -r 10.005", "ACME -r 10 --collar 0"] {
      _ = refusal("orders.csv {wrong} --no-edit --save acme.csv")
    }

    expect read_file("acme.csv") == day_book
    expect run_command("acme.csv ACME -r 10.00 --no-edit") == CommandResult { stdout: day_report }
  })
}

test "an original book that can't be saved stops before any report or editor" with scenarios {
  with_tool(() => {
    write_file("day.csv", day_file)
    io.make_folders("folder")
    (path, reason) =
      each(("nowhere/acme.csv", "no such file or folder"), ("folder", "it's a folder"))
    expect refusal("EDITOR=vi day.csv ACME -r 10.00 {each("--no-edit", "")} --save {path}")
      == "pivotal: can't save the book to {path}: {reason}\n"
    expect not io.exists("nowhere") and times_opened() == 0
  })
}

test "a scenario that can't be saved is still reported, and gives exit code 3" with scenarios {
  with_tool(() => {
    io.make_folders("out")
    write_file("day.csv", day_file)
    script_editor([[:hide_book_folder, :save("")], [:save("oops")]])
    outcome = run_command(saving_day, input: each("q\n", "e\nq\n", "r\n"))
    expect outcome.exit_code == 3 and outcome.stderr.starts_with(cannot_save)
    expect outcome.stdout.contains("== Scenario 1 ==\nACME has no opening price")
    restore_book_folder()
    expect read_file(book_path) == day_book
  })
}

test "a save never replaces the file of orders, by any name" with scenarios {
  with_tool(() => {
    file_details.make_symlink("orders.csv", "link.csv")
    file = each("orders.csv", "link.csv")
    path = each("orders.csv", "./orders.csv", "../here/orders.csv", "link.csv")
    expect refusal("{file} ACME -r 10 --no-edit --save {path}")
      == "pivotal: can't save the book to {path}: it's the file of orders, which is never changed\n"
    expect read_file("orders.csv") == example.utf8_lossy()
  })
}

test "a file of orders that --save names keeps its other stocks" with scenarios {
  with_tool(() => {
    write_file("day.csv", two_stocks)
    expect refusal("day.csv ACME -r 10.00 --no-edit --save ./day.csv").contains("./day.csv")
    expect read_file("day.csv") == two_stocks
  })
}

test "a link that's made during an edit can't lead a save to the file of orders" with scenarios {
  with_tool(() => {
    script_editor([[:link_book_to_orders]])
    io.make_folders("out")
    outcome = run_command("EDITOR=vi orders.csv ACME -r 10 --save {book_path}")
    expect outcome.exit_code == 3 and outcome.stderr.contains("it's the file of orders")
    expect read_file("orders.csv") == example.utf8_lossy()
  })
}

test "a kill, a power cut or a failing disk never leaves half a book" with scenarios {
  with_tool(() => {
    if each(true, false) { write_file("acme.csv", day_book) }
    check_all_or_nothing("orders.csv ACME -r 10 --no-edit --save acme.csv")
  })
}

test "two runs that save to the same file leave one whole book" with scenarios {
  with_tool(() => {
    check_concurrent(
      "orders.csv ACME -r 10 --no-edit --save book.csv",
      "orders.csv BOLT -r 0.42 --tick 0.0001 --no-edit --save book.csv",
    )
  })
}

data SavingRound { round: Round, is_folder_away: Bool }
type SavingRounds = List<SavingRound> where 1 <= it.size <= 5

// What saving should have done after some rounds.
data Saves { in_file: List<Order>, failures: Int = 0, is_unsaved: Bool = false }

// Also checks the book that the editor found at the start of each round.
fn expect_saves(session: Session, is_folder_away: [Bool]) -> Saves {
  var saves = Saves { in_file: session.original }
  for at, round in session.rounds {
    expect book_found(at) == session.stock.saved_book(saves.in_file)
    if round.ending != :saved { continue }
    saves.is_unsaved = is_folder_away[at]
    if is_folder_away[at] { saves.failures += 1 } else { saves.in_file = round.book }
  }

  saves
}

test "a whole session saves what the model does, and prints the same as without --save" (
  drawn: DrawnBook,
  options: DrawnOptions,
  saving_rounds: SavingRounds,
) with scenarios {
  session = Session.new(drawn, saving_rounds.map(saving => copy saving.round), options)
  is_folder_away = saving_rounds.map(saving => saving.is_folder_away)
  with_tool(() => {
    io.make_folders("out")
    session.set_up(at => if is_folder_away[at] {
      [:copy_book, :hide_book_folder]
    } else {
      [:copy_book]
    })

    outcome = run_command("{session.command()} --save {book_path}", input: session.answers())
    restore_book_folder()

    saves = expect_saves(session, is_folder_away)
    expect read_file(book_path) == session.stock.saved_book(saves.in_file)
    expect plain_lines(outcome.stdout) == session.transcript()
    expect outcome.stderr.count(cannot_save) == saves.failures
    expect outcome.exit_code == if saves.is_unsaved { 3 } else { session.exit_code() }

    if not saves.in_file.is_empty() {
      reopened = run_command("{book_path} X {session.options()} --no-edit")
      expect plain_lines(reopened.stdout) == session.stock.report(saves.in_file)
    }
  })
}
