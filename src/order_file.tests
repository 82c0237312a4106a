import random
import ./samples { buy, chars_with, sell }

const header: Str = "symbol,id,side,shares,limit,time\n"
const columns: List<Text> = ["symbol", "id", "side", "shares", "limit", "time"]
const changed_header: Str = "this header doesn't have all six columns where the first one has them"

fn hiding_cell(commas: Int) -> Text {
  found = "a cell holds a line break and {commas} or more commas"
  "{found}, so it could hide a row. Look for a stray \""
}

fn mistakes_in(text: Str) -> List<Text> {
  _ = read_book(text, "ACME", tick: 0.01) catch e {
    return e.all.map(mistake => "{mistake.line}: {mistake.message}")
  }

  []
}

test "only the symbol's rows are read" {
  rows = "ACME,b,buy,100,10.05,00:00:01\nPENNY,b,buy,5,0.0001,00:00\nACME,s,sell,7,9,00:00\n"
  expect read_book("{header}{rows}", "ACME", tick: 0.01)
    == [buy("b", 100, 1005, time: 1_000_000_000), sell("s", 7, 900)]
}

test "a symbol that's nearly the same is another stock" {
  other = each("ACMEW", "ACME.B", "ACME B", "XACME", "ACM", "CME", "acme")
  rows = "{other},x,buy,1,1,00:00\n ACME ,b,buy,2,1,00:00\n{other},b,no,valid,cells,here\n"
  expect read_book("{header}{rows}", "ACME", tick: 0.01) == [buy("b", 2, 100)]
}

test "a symbol that only looks like the one asked for is a mistake" {
  lookalike = each("ACME\u{a0}", "\u{feff}ACME")
  expect mistakes_in("{header}ACME,a,buy,1,1,00:00\n{lookalike},b,sell,1,1,00:00\n")
    == ["3: the symbol differs from \"ACME\" only by spaces or invisible characters"]
}

// The file is either refused, or gives all of the orders that someone who reads it would find.
fn expect_nothing_lost(text: Str, symbol: Str, orders: [Order]) {
  book = read_book(text, symbol, tick: 0.01) catch _ { return }
  expect book == orders
}

test "nothing that's invisible takes an order out of its book" {
  var spellings = List<Text>()
  for char in chars_with(["Default_Ignorable_Code_Point", "Cc"]) {
    spellings += ["{char}BRK B", "BRK B{char}", " {char} BRK {char}B"]
  }

  for space in chars_with(["White_Space"]) {
    spellings += ["{space}BRK B", "BRK B{space}", "BRK{space}B"]
  }

  for spelling in spellings {
    rows = "BRK B,a,buy,1,1,00:00\n\"{spelling}\",b,sell,1,1,00:00\n"
    expect_nothing_lost("{header}{rows}", "BRK B", [buy("a", 1, 100), sell("b", 1, 100)])
  }
}

test "columns are found by name, as a spreadsheet writes them" {
  text = "\u{feff}Time, Limit,Desk,Shares,Side,ID,Symbol\r\n00:00, 1.5,\"a, b\",3,SELL,s,ACME\r\n"
  expect read_book(text, "ACME", tick: 0.01) == [sell("s", 3, 150)]
}

test "a second header that moves the columns is a mistake" {
  first = "{header}ACME,a,buy,1,10,09:00\n"
  second = each(
    "id,symbol,side,shares,limit,time\nb,ACME,sell,500,9,09:00\n",
    "symbol,id,side,limit,shares,time\nACME,b,sell,9,500,09:00\n",
  )
  expect mistakes_in("{first}{second}") == ["3: {changed_header}"]
}

// A file with one order in it, which has the columns in this order.
fn export(order: [Int], cells: [Str], is_from_spreadsheet: Bool) -> Text {
  names = order.map(at => copy columns[at]).join(",")
  heading = if is_from_spreadsheet { "\u{feff}{names.upper_ascii()}" } else { names }
  "{heading}\n{order.map(at => cells[at]).join(",")}\n"
}

test "joining two files never loses or changes an order" (seed: Int, is_from_spreadsheet: Bool) {
  var rng = random.new(seed), layout: List<Int> = [0, 1, 2, 3, 4, 5]
  rng.shuffle(edit layout)
  first = export(layout, ["ACME", "a", "buy", "1", "2", "00:00"], is_from_spreadsheet)
  cells: List<Str> = ["ACME", "b", "sell", "3", "4", "00:00"]
  orders = [buy("a", 1, 200), sell("b", 3, 400)]
  expect read_book(first + export(layout, cells, is_from_spreadsheet), "ACME", 0.01) == orders

  for _ in 0..layout.size {
    layout.swap(rng.below(layout.size), rng.below(layout.size))
    expect_nothing_lost(first + export(layout, cells, is_from_spreadsheet), "ACME", orders)
  }
}

// What another system might call each column. The last two are extra ones.
const other_names: List<Str> = ["ticker", "ref", "way", "qty", "price", "at", "desk", "note"]

type Column = Int where 0 <= it < 8
type Renamed = List<Column> where it.size <= 3
type Spelling = plain | capitals | padded

fn heading_of(column: Int, renamed: [Column], spelling: Spelling) -> Text {
  is_kept = column < columns.size and not renamed.any(other => other == column)
  name: Text = if is_kept { columns[column] } else { other_names[column] }
  match spelling {
    :plain => name
    :capitals => name.upper_ascii()
    :padded => " {name} "
  }
}

test "a joined file that keeps three headings is read rightly, or refused at its header" (
  seed: Int,
  renamed: Renamed,
  spelling: Spelling,
  swaps: List<(Column, Column)>,
) {
  var rng = random.new(seed), layout: List<Int> = [0, 1, 2, 3, 4, 5, 6, 7]
  rng.shuffle(edit layout)
  buy_row: List<Str> = ["ACME", "a", "buy", "1", "2", "00:00", "north", ""]
  sell_row: List<Str> = ["ACME", "b", "sell", "3", "4", "00:00", "south", ""]
  var rows: List<List<Text>> = [layout.map(at => heading_of(at, [], :plain))]
  rows.push(layout.map(at => copy buy_row[at]))

  var moved = copy layout
  for (from, to) in swaps { moved.swap(from, to) }
  rows.push(moved.map(at => heading_of(at, renamed, spelling)))
  rows.push(moved.map(at => copy sell_row[at]))
  text = rows.map(row => row.join(",")).join("\n")

  are_six_in_place = every at in 0..columns.size {
    moved.find(at) == layout.find(at) and not renamed.any(other => other == at)
  }

  if are_six_in_place {
    expect read_book(text, "ACME", tick: 0.01) == [buy("a", 1, 200), sell("b", 3, 400)]
  } else {
    expect mistakes_in(text) == ["3: {changed_header}"]
  }
}

test "a row with only two different headings isn't a header, however often it has them" {
  (first, second) = (columns[each(0..6)], columns[each(0..6)])
  row = "{first},{second},{first.upper_ascii()},{second},{first},{second}"
  expect read_book("{header}{row}\nACME,a,buy,1,10,00:00\n", "ACME", 0.01) == [buy("a", 1, 1000)]
}

test "every wrong row is reported" {
  rows = """
    ACME,a,buy,1,10,09:00
    ACME,a,sell,1,10,09:00
    ACME,two words,buy,1,10,09:00
    ACME,b,hold,1,10,09:00
    ACME,c,buy,0,10,09:00
    ACME,d,buy,1,MOO,09:00
    ACME,e,buy,1,10.005,09:00
    ACME,f,buy,1,10,9am
    ,g,buy,1,10,09:00
    ACME,h,buy,9223372036854775807,10,09:00
    """
  expect mistakes_in("{header}{rows}") == [
    `3: the id "a" is already used on line 2`,
    `4: the id must be one printable word that doesn't start with #, not "two words"`,
    `5: the side must be buy or sell, not "hold"`,
    `6: the shares must be a positive whole number, not "0"`,
    `7: the limit must be a price or market, not "MOO"`,
    `8: the limit must be a positive multiple of the tick, 0.01, not "10.005"`,
    `9: the time must be like 09:15, 09:15:30 or 09:15:30.250, not "9am"`,
    "10: the symbol is missing",
    "11: the book has more than 9,223,372,036,854,775,807 shares",
  ]
}

test "a file that isn't a table of orders is refused" {
  expect mistakes_in("symbol,id,side,shares\n") == ["1: the header has no column for limit, time"]
  expect mistakes_in("").size == 1
  expect mistakes_in("{header}ACME,a,buy,1,10\n").size == 1
  expect mistakes_in("{header}OTHER,\"a,buy,1,10,09:00\nACME,a,buy,1,10,09:00\n").size == 1
}

test "a row has to be as long as the header, whichever stock it's for" {
  row = "{each("ACME", "OTHER")},a,buy,1,10{each("", ",09:00,more")}"
  expect mistakes_in("{header}{row}\n")
    == ["2: a row has a different number of cells than the header"]
}

test "a file with two columns for the same thing is refused" {
  expect mistakes_in("symbol,id,side,shares,limit,time, LIMIT\nACME,a,buy,1,10,09:00,11\n").size
    == 1
}

test "extra columns are ignored even if they have the same name" {
  text = "symbol,id,side,shares,limit,time,note,{each("note", "Note")}\nACME,a,buy,1,10,00:00,x,y\n"
  expect read_book(text, "ACME", tick: 0.01) == [buy("a", 1, 1000)]
}

test "an order isn't taken for a header because of its extra cells" {
  extras = "shares,time,limit,id,side,symbol"
  rows = "{extras},ACME,a,buy,1,10,00:00\n{extras},BOLT,b,SELL,1,10,00:00\n"
  expect read_book("a,b,c,d,e,f,{header}{rows}", "ACME", tick: 0.01) == [buy("a", 1, 1000)]
}

test "a second header is still one if an extra heading looks like a side, or like a time" {
  second = each("id,symbol,buy,shares,limit,time,side", "id,symbol,side,shares,limit,09:30,time")
  expect mistakes_in("symbol,id,side,shares,limit,time,note\n{second}\n") == ["2: {changed_header}"]
}

// The headings are drawn from a few, so that they often repeat.
table Heading | cell: Str {
  blank       | ""
  note        | "note"
  loud_note   | " NOTE"
  like_limit  | "limits"
  quoted      | `"id,side"`
}

data Extra { position: u8, heading: Heading, content: Text, commas: u8 }

const line_breaks: List<Str> = ["\n", "\u{b}", "\u{c}", "\r", "\u{85}", "\u{2028}", "\u{2029}"]

test "extra columns never change the book, and only refuse it if they could hide a row" (
  extras: List<Extra>,
) {
  var headings = copy columns, cells: List<Text> = ["ACME", "a", "buy", "1", "10", "00:00"]
  for extra in extras {
    at = Int(extra.position) % (cells.size + 1)
    headings.insert(at, extra.heading.cell)
    content = extra.content + ",".repeat(extra.commas % 16)
    cells.insert(at, "\"{content.replace("\"", "\"\"")}\"")
  }

  text = "{headings.join(",")}\n{cells.join(",")}\n"
  spanning = cells.filter(cell => line_breaks.any(mark => cell.contains(mark)))
  if spanning.any(cell => cell.split(',').count() >= headings.size) {
    expect mistakes_in(text) == ["2: {hiding_cell(headings.size - 1)}"]
  } else {
    expect read_book(text, "ACME", tick: 0.01) == [buy("a", 1, 1000)]
  }
}

test "a cell may span lines until it has as many commas as the header" {
  extras = each(1..4)
  (gap, mark) = (",".repeat(extras), line_breaks[each(0..line_breaks.size)])
  start = "symbol,id,side,shares,limit,time{gap}\nACME,a,buy,1,10,00:00{gap}\"{mark}"
  expect read_book("{start}{",".repeat(4 + extras)}\"\n", "ACME", 0.01) == [buy("a", 1, 1000)]
  expect mistakes_in("{start}{",".repeat(5 + extras)}\"\n") == ["2: {hiding_cell(5 + extras)}"]
}

test "each cell that could hide a row is reported where its row starts, among other mistakes" {
  rows = """
    ACME,a,buy,1,10,09:00,"two
    lines"
    ACME,b,buy,1,10,09:00,"
    ACME,c,buy,1,10,09:00,"
    ACME,d,hold,1,10,09:00,
    BOLT,",buy,1,10,09:00,
    ACME,f,buy,1,10,09:00,"
    """
  expect mistakes_in("symbol,id,side,shares,limit,time,note\n{rows}")
    == ["4: {hiding_cell(6)}", `6: the side must be buy or sell, not "hold"`, "7: {hiding_cell(6)}"]
}

// What someone might type in a column of notes, with no thought for CSV.
table Note | cell: Str {
  words    | "desk 4"
  ditto    | `"`
  unclosed | `"urgent`
  inches   | `12"`
}

data NotedLine { is_ours: Bool, note: Note }

test "stray quotes in a column never take a line's order out of the book" (
  heading: Note,
  lines: List<NotedLine>,
  position: u8,
  has_second_extra: Bool,
) {
  var rows: List<List<Text>> = [columns], orders = List<Order>()
  for at, line in lines {
    rows.push([if line.is_ours { "ACME" } else { "BOLT" }, "o{at}", "buy", "1", "10", "00:00"])
    if line.is_ours { orders.push(buy("o{at}", 1, 1000)) }
  }

  for at, edit row in rows {
    if has_second_extra { row.push("") }
    row.insert(
      Int(position) % (row.size + 1),
      if at == 0 { heading.cell } else { lines[at - 1].note.cell },
    )
  }

  expect_nothing_lost(rows.map(row => row.join(",")).join(each("\n", "\r\n")), "ACME", orders)
}

test "a damaged file never causes a panic" (position: u16, new_byte: u8?) {
  var bytes = copy "{header}ACME,a,buy,100,10.05,09:00:01.250\n".bytes
  at = Int(position) % bytes.size
  if new_byte is some(byte) { bytes[at] = byte } else { bytes.truncate(at) }
  _ = mistakes_in(bytes.utf8_lossy())
}
