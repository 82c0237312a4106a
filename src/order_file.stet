// Picks one symbol's book out of a CSV file of queued orders.
import csv
import ./appearance { as_seen }
import ./entries { Collector, Entry }
import ./notation { Tick }
import ./orders { Order, is_valid_book }

const columns: List<Text> = ["symbol", "id", "side", "shares", "limit", "time"]

// The orders are those of the rows whose symbol is exactly this one, all of them and in order.
pub spec fn file_lists(text: Str, symbol: Str, tick: Tick, orders: [Order]) -> Bool {
  rows = csv.table_of(csv.without_bom(text, true), ',')
  rows.size > 0 and rows_list(rows[0], rows[1..], symbol, tick, orders)
}

spec fn rows_list(
  header: [List<u8>],
  rows: [List<List<u8>>],
  symbol: Str,
  tick: Tick,
  orders: [Order],
) -> Bool {
  own = rows.filter(row => under(header, row, "symbol") == symbol)
  own.size == orders.size and every at, row in own { row_says(header, row, tick, orders[at]) }
}

spec fn row_says(header: [List<u8>], row: [List<u8>], tick: Tick, order: Order) -> Bool {
  under(header, row, "id") is some(id)
    and under(header, row, "side") is some(side)
    and under(header, row, "shares") is some(shares)
    and under(header, row, "limit") is some(limit)
    and under(header, row, "time") is some(time)
    and Entry { id, side, shares, limit, time }.says(order, tick)
}

// The row's cell under a heading, trimmed.
spec fn under(header: [List<u8>], row: [List<u8>], column: Str) -> Str? {
  claim if result is some(text) { text.size <= Size.max_items() }

  at = try header.find_where(heading => heading.trim().lower_ascii() == column)
  text = try (try row.get(at)).utf8()

  // A proof's text can be longer than any real one.
  if text.size > Size.max_items() { return none }
  text.trim()
}

// Returns the symbol's orders, in the file's order. The rows of other symbols only have to be valid
// CSV, since they may have another tick.
pub fn read_book(text: Str, symbol: Str, tick: Tick) -> List<Order> {
  claim if succeeds {
    file_lists(text, symbol, tick, result) and is_valid_book(result)
  }

  var collector = Collector.new(tick)
  collect_rows(edit collector, text, symbol) catch e {
    collector.reject(e.line, e.kind.message().text())
  }

  collector.finish()
}

fn collect_rows(edit collector: Collector, text: Str, symbol: Str) {
  proved require collector.orders.is_empty()
  claim if succeeds and collector.mistakes.is_empty() {
    file_lists(text, symbol, old collector.tick, collector.orders)
  }

  var reader = csv.named_reader(text, ',')
  proof csv.table_splits_at_first_record(reader.names, csv.without_bom(text, true), ',')
  reader.rename_columns(name => name.trim().lower_ascii())
  missing = columns.filter(name => not reader.names.has(name))
  if not missing.is_empty() {
    return collector.reject(reader.line, "the header has no column for {missing.join(", ")}")
  }

  spec rows = csv.table_of(csv.without_bom(text, true), ',')
  spec var done = 1
  while reader.next() {
    invariant collector.tick == old collector.tick
    invariant reader.separator_byte() == ',' and not reader.is_exact()
    invariant reader.names.size == rows[0].size
    invariant every at, name in reader.names { name == rows[0][at].trim().lower_ascii() }
    invariant 1 <= done <= rows.size and rows[done..] == csv.table_of(reader.remaining(), ',')
    invariant if collector.mistakes.is_empty() {
      rows_list(rows[0], rows[1..done], symbol, collector.tick, collector.orders)
    }

    // The reader finds the same cells as the claim does.
    prove every column: Text {
      if reader.get(column) is some(found) { under(rows[0], rows[done], column) == found.trim() }
    }

    spec done += 1
    if moves_columns(reader) {
      return collector.reject(reader.line, "this header has the columns in another order")
    }

    if symbol_mistake(cell(reader, "symbol"), symbol) is some(message) {
      collector.reject(reader.line, message)
    }

    if cell(reader, "symbol") != symbol { continue }
    collector.add(reader.line, Entry {
      id: cell(reader, "id"),
      side: cell(reader, "side"),
      shares: cell(reader, "shares"),
      limit: cell(reader, "limit"),
      time: cell(reader, "time"),
    })
  }
}

// Files that were joined each bring a header, and all their rows are read by the first one.
fn moves_columns(reader: csv.Reader) -> Bool {
  columns.all(column => reader.row.any(text => is_heading(text, column)))
    and not columns.all(column => is_heading(cell(reader, column), column))
}

fn is_heading(text: Str, column: Str) -> Bool {
  text.trim_prefix("\u{feff}").trim().equals_no_case_ascii(column)
}

// A row is only left out if the analyst can see that it's another stock's.
fn symbol_mistake(found: Str, wanted: Str) -> Text? {
  seen = as_seen(found)
  if seen.is_empty() { return "the symbol is missing" }
  if found == wanted or seen != as_seen(wanted) { return none }
  "the symbol differs from \"{wanted}\" only by spaces or invisible characters"
}

fn cell(reader: csv.Reader, column: Str) -> Str {
  (reader.get(column) else panic("the header was checked, and each row is as long")).trim()
}
