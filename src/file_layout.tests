import random
import ./order_file { expect_nothing_lost, header, mistakes_in, read_book }
import ./orders { Order }
import ./samples { buy, line_breaks, sell }

const six_columns: List<Text> = ["symbol", "id", "side", "shares", "limit", "time"]

// The first header, and the columns that it sets.

test "columns are found by name, as a spreadsheet writes them" {
  text = "\u{feff}Time, Limit,Desk,Shares,Side,ID,Symbol\r\n00:00, 1.5,\"a, b\",3,SELL,s,ACME\r\n"
  expect read_book(text, "ACME", tick: 0.01) == [sell("s", 3, 150)]
}

test "a file with two columns for the same thing is refused" {
  expect mistakes_in("symbol,id,side,shares,limit,time, LIMIT\nACME,a,buy,1,10,09:00,11\n").size
    == 1
}

test "extra columns are ignored even if they have the same name" {
  text = "symbol,id,side,shares,limit,time,note,{each("note", "Note")}\nACME,a,buy,1,10,00:00,x,y\n"
  expect read_book(text, "ACME", tick: 0.01) == [buy("a", 1, 1000)]
}

test "a row has to be as long as the header, whichever stock it's for" {
  row = "{each("ACME", "OTHER")},a,buy,1,10{each("", ",09:00,more")}"
  expect mistakes_in("{header}{row}\n")
    == ["2: a row has a different number of cells than the header"]
}

// Later headers.

const changed_header: Str = "this header doesn't have all six columns where the first one has them"

// What another system might call each column. The last two are extra ones.
const other_names: List<Str> = ["ticker", "ref", "way", "qty", "price", "at", "desk", "note"]

type Column = Int where 0 <= it < 8
type Renamed = List<Column> where it.size <= 3
type Spelling = plain | capitals | padded | spreadsheet

// How a system writes a file: the order of its columns, those that it has other names for, and how
// it spells the headings.
data Format { layout: List<Int>, renamed: List<Column> = [], spelling: Spelling = :plain }

fn Format.file_with(self, cells: [Str]) -> Text {
  names: List<Text> = @layout.map(column => {
    is_kept = column < six_columns.size and not @renamed.any(other => other == column)
    if is_kept { copy six_columns[column] } else { copy other_names[column] }
  })

  first_line = match @spelling {
    :plain => names.join(",")
    :capitals => names.join(",").upper_ascii()
    :padded => " {names.join(" , ")} "
    :spreadsheet => "\u{feff}{names.join(",").upper_ascii()}"
  }

  "{first_line}\n{@layout.map(column => cells[column]).join(",")}"
}

// Two files, with one of `joined_orders` in each. The second header is on line 3.
fn joined_file(first: Format, second: Format) -> Text {
  top = first.file_with(["ACME", "a", "buy", "1", "2", "00:00", "north", ""])
  bottom = second.file_with(["ACME", "b", "sell", "3", "4", "00:00", "south", ""])
  "{top}\n{bottom}"
}

const joined_orders: List<Order> = [buy("a", 1, 200), sell("b", 3, 400)]

test "a second header that moves the columns is a mistake" {
  first = Format { layout: [0, 1, 2, 3, 4, 5] }
  second = each(Format { layout: [1, 0, 2, 3, 4, 5] }, Format { layout: [0, 1, 2, 4, 3, 5] })
  expect mistakes_in("{joined_file(first, second)}\n") == ["3: {changed_header}"]
}

test "joining two files never loses or changes an order" (seed: Int, spelling: Spelling) {
  var rng = random.new(seed), first = Format { layout: [0, 1, 2, 3, 4, 5], spelling }
  rng.shuffle(edit first.layout)
  expect read_book("{joined_file(first, first)}\n", "ACME", tick: 0.01) == joined_orders

  var second = copy first
  for _ in 0..six_columns.size {
    second.layout.swap(rng.below(six_columns.size), rng.below(six_columns.size))
    expect_nothing_lost("{joined_file(first, second)}\n", "ACME", joined_orders)
  }
}

test "a joined file that keeps three headings is read rightly, or refused at its header" (
  seed: Int,
  renamed: Renamed,
  spelling: Spelling,
  swaps: List<(Column, Column)>,
) {
  var rng = random.new(seed), first = Format { layout: [0, 1, 2, 3, 4, 5, 6, 7] }
  rng.shuffle(edit first.layout)
  var second = Format { layout: first.layout, renamed, spelling }
  for (from, to) in swaps { second.layout.swap(from, to) }

  are_six_in_place = every at in 0..six_columns.size {
    second.layout.find(at) == first.layout.find(at) and not renamed.any(other => other == at)
  }

  if are_six_in_place {
    expect read_book(joined_file(first, second), "ACME", tick: 0.01) == joined_orders
  } else {
    expect mistakes_in(joined_file(first, second)) == ["3: {changed_header}"]
  }
}

test "a row with only two different headings isn't a header, however often it has them" {
  (first, second) = (six_columns[each(0..6)], six_columns[each(0..6)])
  row = "{first},{second},{first.upper_ascii()},{second},{first},{second}"
  expect read_book("{header}{row}\nACME,a,buy,1,10,00:00\n", "ACME", 0.01) == [buy("a", 1, 1000)]
}

test "an order isn't taken for a header because of its extra cells" {
  extras = "shares,time,limit,id,side,symbol"
  rows = "{extras},ACME,a,buy,1,10,00:00\n{extras},BOLT,b,SELL,1,10,00:00\n"
  expect read_book("a,b,c,d,e,f,{header}{rows}", "ACME", tick: 0.01) == [buy("a", 1, 1000)]
}

test "a second header is still one if an extra heading looks like a side, or like a time" {
  second = each("id,symbol,buy,shares,limit,time,side", "id,symbol,side,shares,limit,09:30,time")
  expect mistakes_in("symbol,id,side,shares,limit,time,note\n{second}\n") == ["2: {changed_header}"]
}

// Cells that could hide a row.

fn hiding_cell(commas: Int) -> Text {
  found = "a cell holds a line break and {commas} or more commas"
  "{found}, so it could hide a row. Look for a stray \""
}

test "a cell may span lines until it has as many commas as the header" {
  extras = each(1..4)
  (gap, mark) = (",".repeat(extras), each(line_breaks))
  start = "symbol,id,side,shares,limit,time{gap}\nACME,a,buy,1,10,00:00{gap}\"{mark}"
  expect read_book("{start}{",".repeat(4 + extras)}\"\n", "ACME", 0.01) == [buy("a", 1, 1000)]
  expect mistakes_in("{start}{",".repeat(5 + extras)}\"\n") == ["2: {hiding_cell(5 + extras)}"]
}

test "each cell that could hide a row is reported where its row starts, among other mistakes" {
  rows = """
    ACME,a,buy,1,10,09:00,"two
    lines"
    ACME,b,buy,1,10,09:00,"
    ACME,c,buy,1,10,09:00,"
    ACME,d,hold,1,10,09:00,
    BOLT,",buy,1,10,09:00,
    ACME,f,buy,1,10,09:00,"
    """
  expect mistakes_in("symbol,id,side,shares,limit,time,note\n{rows}")
    == ["4: {hiding_cell(6)}", `6: the side must be buy or sell, not "hold"`, "7: {hiding_cell(6)}"]
}

// The headings are drawn from a few, so that they often repeat.
table Heading | cell: Str {
  blank       | ""
  note        | "note"
  loud_note   | " NOTE"
  like_limit  | "limits"
  quoted      | `"id,side"`
}

data Extra { position: u8, heading: Heading, content: Text, commas: u8 }

test "extra columns never change the book, and only refuse it if they could hide a row" (
  extras: List<Extra>,
) {
  var headings = copy six_columns, cells: List<Text> = ["ACME", "a", "buy", "1", "10", "00:00"]
  for extra in extras {
    at = Int(extra.position) % (cells.size + 1)
    headings.insert(at, extra.heading.cell)
    content = extra.content + ",".repeat(extra.commas % 16)
    cells.insert(at, "\"{content.replace("\"", "\"\"")}\"")
  }

  text = "{headings.join(",")}\n{cells.join(",")}\n"
  spanning = cells.filter(cell => line_breaks.any(mark => cell.contains(mark)))
  if spanning.any(cell => cell.split(',').count() >= headings.size) {
    expect mistakes_in(text) == ["2: {hiding_cell(headings.size - 1)}"]
  } else {
    expect read_book(text, "ACME", tick: 0.01) == [buy("a", 1, 1000)]
  }
}

// What someone might type in a column of notes, with no thought for CSV.
table Note | cell: Str {
  words    | "desk 4"
  ditto    | `"`
  unclosed | `"urgent`
  inches   | `12"`
}

data NotedLine { is_ours: Bool, note: Note }

test "stray quotes in a column never take a line's order out of the book" (
  heading: Note,
  lines: List<NotedLine>,
  position: u8,
  has_second_extra: Bool,
) {
  var rows: List<List<Text>> = [six_columns], orders = List<Order>()
  for at, line in lines {
    rows.push([if line.is_ours { "ACME" } else { "BOLT" }, "o{at}", "buy", "1", "10", "00:00"])
    if line.is_ours { orders.push(buy("o{at}", 1, 1000)) }
  }

  for at, edit row in rows {
    if has_second_extra { row.push("") }
    row.insert(
      Int(position) % (row.size + 1),
      if at == 0 { heading.cell } else { lines[at - 1].note.cell },
    )
  }

  expect_nothing_lost(rows.map(row => row.join(",")).join(each("\n", "\r\n")), "ACME", orders)
}
