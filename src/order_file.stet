// Picks one symbol's book out of a CSV file of queued orders.
import csv
import ./appearance { as_seen, has_line_break }
import ./entries { Collector, Entry }
import ./notation { Tick, parse_time }
import ./orders { Order, Side, is_valid_book }

pub const columns: List<Text> = ["symbol", "id", "side", "shares", "limit", "time"]

// A later row with this many different headings counts as a header.
const min_headings = 3
const changed_header: Str = "this header doesn't have all six columns where the first one has them"

// The orders are those of the rows whose symbol is exactly this one, all of them and in order.
pub spec fn file_lists(text: Str, symbol: Str, tick: Tick, orders: [Order]) -> Bool {
  rows = csv.table_of(csv.without_bom(text, true), ',')
  rows.size > 0 and rows_list(rows[0], rows[1..], symbol, tick, orders)
}

spec fn rows_list(
  header: [List<u8>],
  rows: [List<List<u8>>],
  symbol: Str,
  tick: Tick,
  orders: [Order],
) -> Bool {
  own = rows.filter(row => under(header, row, "symbol") == symbol)
  own.size == orders.size and every at, row in own { row_says(header, row, tick, orders[at]) }
}

spec fn row_says(header: [List<u8>], row: [List<u8>], tick: Tick, order: Order) -> Bool {
  under(header, row, "id") is some(id)
    and under(header, row, "side") is some(side)
    and under(header, row, "shares") is some(shares)
    and under(header, row, "limit") is some(limit)
    and under(header, row, "time") is some(time)
    and Entry { id, side, shares, limit, time }.says(order, tick)
}

// The row's cell under a heading, trimmed.
spec fn under(header: [List<u8>], row: [List<u8>], column: Str) -> Str? {
  claim if result is some(text) { text.size <= Size.max_items() }

  at = try header.find_where(heading => heading.trim().lower_ascii() == column)
  text = try (try row.get(at)).utf8()

  // A proof's text can be longer than any real one.
  if text.size > Size.max_items() { return none }
  text.trim()
}

// No cell anywhere in the file could hide a row, and no later header changes the columns.
pub spec fn is_plain_table(text: Str) -> Bool {
  rows = csv.table_of(csv.without_bom(text, true), ',')
  rows.size > 0
    and hides_no_row(rows[0], rows[0])
    and every row in rows[1..] { hides_no_row(rows[0], row) and keeps_columns(rows[0], row) }
}

spec fn hides_no_row(header: [List<u8>], row: [List<u8>]) -> Bool {
  every cell in row {
    if cell.has('\n') or cell.has('\r') { cell.count(byte => byte == ',') < header.size - 1 }
  }
}

spec fn keeps_columns(header: [List<u8>], row: [List<u8>]) -> Bool {
  is_order = under(header, row, "side") is some(side)
    and side.lower_ascii() is "buy" | "sell"
    and under(header, row, "time") is some(time)
    and parse_time(time) is not none
  is_order
    or columns.count(column => row.any(cell => spells(cell, column))) < 3
    or every column in columns {
      under(header, row, column) is some(cell) and is_heading(cell, column)
    }
}

spec fn spells(cell: [u8], column: Str) -> Bool {
  cell.size <= Size.max_items() and cell.utf8() is some(text) and is_heading(text, column)
}

// Returns the symbol's orders, in the file's order. The rows of other symbols only have to be valid
// CSV, since they may have another tick.
pub fn read_book(text: Str, symbol: Str, tick: Tick) -> List<Order> {
  claim if succeeds {
    file_lists(text, symbol, tick, result) and is_valid_book(result) and is_plain_table(text)
  }

  var collector = Collector.new(tick)
  collect_rows(edit collector, text, symbol) catch e {
    collector.reject(e.line, e.kind.message().text())
  }

  collector.finish()
}

fn collect_rows(edit collector: Collector, text: Str, symbol: Str) {
  proved require collector.orders.is_empty()
  claim if succeeds and collector.mistakes.is_empty() {
    file_lists(text, symbol, old collector.tick, collector.orders) and is_plain_table(text)
  }

  // A named reader would refuse extra columns that share a name.
  var reader = csv.reader(text, ',')
  names: List<Text> = if reader.next() {
    reader.row.map(name => name.trim().lower_ascii())
  } else {
    []
  }

  if columns.any(column => names.count(name => name == column) > 1) {
    fail csv.ParseError { line: reader.line, kind: :duplicate_column }
  }

  missing = columns.filter(column => not names.has(column))
  if not missing.is_empty() {
    return collector.reject(reader.line, "the header has no column for {missing.join(", ")}")
  }

  commas_per_row = names.size - 1
  if could_hide_row(reader.row, commas_per_row) {
    return collector.reject(reader.line, hiding_cell(commas_per_row))
  }

  spec rows = csv.table_of(csv.without_bom(text, true), ',')
  prove names.size == rows[0].size
  prove every at, name in names { name == rows[0][at].trim().lower_ascii() }
  proof hiding_is_checked(rows[0], rows[0], reader.row)
  symbol_as_seen = as_seen(symbol)
  spec var done = 1
  while reader.next() {
    invariant 1 <= done <= rows.size and rows[done..] == csv.table_of(reader.remaining(), ',')
    invariant if collector.mistakes.is_empty() {
      rows_list(rows[0], rows[1..done], symbol, collector.tick, collector.orders)
    }

    invariant if collector.mistakes.is_empty() {
      every row in rows[1..done] { hides_no_row(rows[0], row) and keeps_columns(rows[0], row) }
    }

    row = Row { names, cells: reader.row }
    if could_hide_row(row.cells, commas_per_row) {
      collector.reject(reader.line, hiding_cell(commas_per_row))
      spec done += 1
      continue
    }

    if row.cells.size != names.size {
      fail csv.ParseError { line: reader.line, kind: :wrong_cell_count }
    }

    prove rows[done].size == row.cells.size
    prove every at, found in row.cells { rows[done][at] == found.bytes }

    // The row has the same cells as the claim finds.
    prove every column: Text {
      if names.find(column) is some(at) {
        under(rows[0], rows[done], column) == row.cells[at].trim()
      }
    }

    if row.is_changed_header() { return collector.reject(reader.line, changed_header) }
    proof hiding_is_checked(rows[0], rows[done], row.cells)
    proof heading_is_checked(rows[0], rows[done], row)
    spec done += 1

    if symbol_mistake(row.cell("symbol"), symbol, symbol_as_seen) is some(message) {
      collector.reject(reader.line, message)
    }

    if row.cell("symbol") != symbol { continue }
    collector.add(reader.line, Entry {
      id: row.cell("id"),
      side: row.cell("side"),
      shares: row.cell("shares"),
      limit: row.cell("limit"),
      time: row.cell("time"),
    })
  }
}

// Two stray quotes, such as ditto marks, make one cell of all that's between them. If they're in
// the same column, that takes in a line break and at least a whole row's commas.
fn could_hide_row(cells: [Text], commas_per_row: Int) -> Bool {
  cells.any(
    text => text.size > commas_per_row
      and text.bytes.count(byte => byte == ',') >= commas_per_row
      and has_line_break(text)
  )
}

proof fn hiding_is_checked(header: [List<u8>], row: [List<u8>], cells: [Text]) {
  require has_cells(row, cells), 0 < header.size <= Size.max_items(), cells.size <= Size.max_items()
  claim could_hide_row(cells, header.size - 1) or hides_no_row(header, row)
}

fn hiding_cell(commas_per_row: Int) -> Text {
  found = "a cell holds a line break and {commas_per_row} or more commas"
  "{found}, so it could hide a row. Look for a stray \""
}

// A row of the file, and the names of the header's columns.
data Row { names: [Text], cells: [Text] }

fn Row.cell(self, column: Str) -> Str {
  @cells[@names.find(column) else panic("the header was checked")].trim()
}

// Files that were joined each bring a header, and all their rows are read by the first one.
fn Row.is_changed_header(self) -> Bool {
  not @has_side_and_time()
    and columns.count(column => @has_heading(column)) >= min_headings
    and not columns.all(column => is_heading(@cell(column), column))
}

proof fn heading_is_checked(header: [List<u8>], cells: [List<u8>], row: Row) {
  require has_cells(cells, row.cells), row.names.size == row.cells.size
  require every column in columns {
    row.names.has(column) and under(header, cells, column) == row.cell(column)
  }

  claim if row.is_changed_header() returns false { keeps_columns(header, cells) }

  prove every column in columns {
    cells.any(cell => spells(cell, column)) == row.has_heading(column)
  }

  prove columns.count(column => cells.any(cell => spells(cell, column)))
    == columns.count(column => row.has_heading(column))
}

fn Row.has_heading(self, column: Str) -> Bool { @cells.any(text => is_heading(text, column)) }

// Such a row is an order, even if its extra cells happen to spell headings.
fn Row.has_side_and_time(self) -> Bool {
  Side.from_name(@cell("side").lower_ascii()) is not none and parse_time(@cell("time")) is not none
}

fn is_heading(text: Str, column: Str) -> Bool {
  text.trim_prefix("\u{feff}").trim().equals_no_case_ascii(column)
}

// A row is only left out if the analyst can see that it's another stock's.
fn symbol_mistake(found: Str, wanted: Str, wanted_as_seen: Str) -> Text? {
  seen = as_seen(found)
  if seen.is_empty() { return "the symbol is missing" }
  if found == wanted or seen != wanted_as_seen { return none }
  "the symbol differs from \"{wanted}\" only by spaces or invisible characters"
}

pub spec fn has_cells(row: [List<u8>], cells: [Text]) -> Bool {
  row.size == cells.size and every at, cell in cells { row[at] == cell.bytes }
}
