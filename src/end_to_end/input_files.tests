// Which files of orders are accepted, and what's said about the others.
import server/scenarios { CommandResult, read_file, run_command, write_file }
import /src/main { example, refusal, run_book, two_stocks, with_tool }
import ./fake_editor { times_opened }

test "a file is read as a spreadsheet writes it" with scenarios {
  with_tool(() => {
    lines = [
      "\u{feff}Time, Limit ,Desk,Shares,Side,ID,Symbol",
      `09:00:01.5,+10.5,"north, 2",1200,BUY,b1,ACME`,
      "09:00:02,1e1,south,1200,Sell,B1, ACME ",
      "09:00:03,10.001,south,5,sell,B1,acme",
    ]
    stdout = """
      ACME opens at 10.250 (reference 10.250).
      Volume: 1,200 shares. Imbalance: none.

      Fills (2 of 2 orders)
      id  side  shares   limit  time          filled
      b1  buy    1,200  10.500  09:00:01.500   1,200
      B1  sell   1,200  10.000  09:00:02       1,200

      Pivotal orders (2)
      id  side  shares   limit  time          price without it
      b1  buy    1,200  10.500  09:00:01.500          no price
      B1  sell   1,200  10.000  09:00:02              no price

      """
    write_file("sheet.csv", lines.join("\r\n"))
    expect run_command("sheet.csv ACME -r 10.250 --tick 0.125 --no-edit")
      == CommandResult { stdout }
  })
}

test "an id can't be used twice for one stock, though another stock may use it" with scenarios {
  with_tool(() => {
    write_file("twice.csv", "{two_stocks}ACME,B1,sell,60,10.00,09:03\n")
    expect refusal("twice.csv ACME -r 10.00 --no-edit")
      == "pivotal: twice.csv:5: the id \"B1\" is already used on line 2\n"
  })
}

test "every wrong row of the file is reported" with scenarios {
  with_tool(() => {
    write_file("bad.csv", example.utf8_lossy().replace(",sell,300,", ",short,300,"))
    wrong = `the side must be buy or sell, not "short"`
    expect refusal("bad.csv ACME -r 10")
      == "pivotal: bad.csv:3: {wrong}\npivotal: bad.csv:9: {wrong}\n"
  })
}

test "an empty limit is a mistake" with scenarios {
  with_tool(() => {
    stderr = "pivotal: book.csv:3: the limit must be a price or market, not \"\"\n"
    expect run_book(["M1,buy,300,market,09:00:00", "S1,sell,300,,09:01:00"], "-r 10.00")
      == CommandResult { exit_code: 2, stderr }
  })
}

// Expects the file to be refused, with nothing saved and no editor opened. Returns the messages.
fn refusal_of_file(name: Str, lines: [Str]) -> Text {
  write_file(name, "{lines.join("\n")}\n")
  messages = refusal("EDITOR=vi {name} A -r 10 --save book.csv {each("--no-edit", "")}")
  expect read_file("book.csv") is none and times_opened() == 0
  messages
}

const changed_header: Str = "this header doesn't have all six columns where the first one has them"

test "a joined file whose second header renames and moves columns is refused" with scenarios {
  with_tool(() => {
    (header, row) = each(
      ("id,symbol,side,shares,price,time", "s,A,sell,100,10.00,09:01"),
      ("symbol,id,side,price,qty,time", "A,s,sell,10,100,09:01"),
    )
    lines = ["symbol,id,side,shares,limit,time", "A,b,buy,100,10.00,09:00", header, row]
    expect refusal_of_file("joined.csv", lines) == "pivotal: joined.csv:3: {changed_header}\n"
  })
}

test "three headings make a header, whatever their case and spacing" with scenarios {
  with_tool(() => {
    lines = [
      "symbol,id,side,shares,limit,time",
      "A,b,buy,100,10.00,09:00",
      "A,s,sell,60,10.00,09:01",
      "ref, Symbol ,SIDE,qty,price,Time",
      "s2,A,sell,40,9.99,09:02",
    ]
    expect refusal_of_file("three.csv", lines) == "pivotal: three.csv:4: {changed_header}\n"
  })
}

test "a repeated header, and orders that spell some headings, are accepted" with scenarios {
  with_tool(() => {
    file = """
      symbol,id,side,shares,limit,time,type,kind
      A,b,buy,100,10.05,09:00,limit,shares
      TIME,x,B,10,25.00,9.01am,limit,limit
      SYMBOL,ID,Side,Shares,Limit,Time,desk,note
      A,s1,sell,50,10.05,09:01,limit,
      A,id,sell,100,10.00,09:02,limit,shares

      """
    stdout = """
      A opens at 10.00 (reference 10.00).
      Volume: 100 shares. Imbalance: none.

      Fills (2 of 3 orders)
      id  side  shares  limit  time      filled
      b   buy      100  10.05  09:00:00     100
      id  sell     100  10.00  09:02:00     100

      Pivotal orders (2)
      id  side  shares  limit  time      price without it
      b   buy      100  10.05  09:00:00          no price
      id  sell     100  10.00  09:02:00             10.05

      """
    write_file("fine.csv", file)
    expect run_command("fine.csv A -r 10 --no-edit") == CommandResult { stdout }
  })
}

const hiding_cell: Str =
  "a cell holds a line break and 6 or more commas, so it could hide a row. Look for a stray \""

test "ditto marks that hide an order are refused, in any row or column" with scenarios {
  with_tool(() => {
    in_note: List<Str> = [
      "symbol,id,side,shares,limit,time,note",
      "A,b,buy,100,10.05,09:00,desk 4",
      `A,s1,sell,50,10.05,09:01,"`,
      `A,s2,sell,100,10.00,09:02,"`,
    ]
    in_other_stock: List<Str> = [
      "symbol,desk,id,side,shares,limit,time",
      "A,north,b,buy,100,10.05,09:00",
      "A,north,s1,sell,50,10.05,09:01",
      `B,",x,buy,10,5.00,09:01`,
      `A,",s2,sell,100,10.00,09:02`,
    ]
    in_header: List<Str> = [
      `symbol,id,side,shares,limit,time,"`,
      `A,s2,sell,100,10.00,09:02,"`,
      "A,b,buy,100,10.05,09:00,desk 4",
      "A,s1,sell,50,10.05,09:01,desk 4",
    ]
    (lines, line) = each((in_note, 3), (in_other_stock, 4), (in_header, 1))
    expect refusal_of_file("ditto.csv", lines) == "pivotal: ditto.csv:{line}: {hiding_cell}\n"
  })
}

test "a note may span lines, or have many commas" with scenarios {
  with_tool(() => {
    lines = [
      "symbol,id,side,shares,limit,time,note",
      `A,b,buy,100,10.05,09:00,"called Monday, Tuesday, Wednesday,`,
      `Thursday, Friday, and today"`,
      `A,s1,sell,50,10.05,09:01,"was A,s0,sell,50,10.06,09:00,desk 4, amended"`,
      `A,s2,sell,100,10.02,09:02,""""`,
    ]
    stdout = """
      A opens at 10.02 (reference 10.00).
      Volume: 100 shares. Imbalance: none.

      Fills (2 of 3 orders)
      id  side  shares  limit  time      filled
      b   buy      100  10.05  09:00:00     100
      s2  sell     100  10.02  09:02:00     100

      Pivotal orders (2)
      id  side  shares  limit  time      price without it
      b   buy      100  10.05  09:00:00          no price
      s2  sell     100  10.02  09:02:00             10.05

      """
    write_file("notes.csv", "{lines.join("\n")}\n")
    expect run_command("notes.csv A -r 10 --no-edit") == CommandResult { stdout }
  })
}
