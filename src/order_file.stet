// Picks one symbol's book out of a CSV file of queued orders.
import csv
import ./appearance { as_seen }
import ./entries { Collector, Entry, Mistake }
import ./file_layout {
  Row, column_names, csv_mistake, has_sound_layout, hides_no_row, hiding_mistake, keeps_columns,
  row_is_checked, under,
}
import ./notation { Tick }
import ./orders { Order, is_valid_book }

// The orders are those of the rows whose symbol is exactly this one, all of them and in order.
pub spec fn file_lists(text: Str, symbol: Str, tick: Tick, orders: [Order]) -> Bool {
  rows = csv.table_of(csv.without_bom(text, true), ',')
  rows.size > 0 and rows_list(rows[0], rows[1..], symbol, tick, orders)
}

spec fn rows_list(
  header: [List<u8>],
  rows: [List<List<u8>>],
  symbol: Str,
  tick: Tick,
  orders: [Order],
) -> Bool {
  own = rows.filter(row => under(header, row, "symbol") == symbol)
  own.size == orders.size and every at, row in own { row_says(header, row, tick, orders[at]) }
}

spec fn row_says(header: [List<u8>], row: [List<u8>], tick: Tick, order: Order) -> Bool {
  under(header, row, "id") is some(id)
    and under(header, row, "side") is some(side)
    and under(header, row, "shares") is some(shares)
    and under(header, row, "limit") is some(limit)
    and under(header, row, "time") is some(time)
    and Entry { id, side, shares, limit, time }.says(order, tick)
}

// Returns the symbol's orders, in the file's order. Every row has to fit the file's layout and name
// a symbol, but other symbols' orders aren't checked, since they may have another tick.
//
// A mistake in one row is rejected, and the reading goes on, so that all of them are reported at
// once. One that leaves the rows below it in doubt is a failure, and is the last to be reported.
pub fn read_book(text: Str, symbol: Str, tick: Tick) -> List<Order> {
  claim if succeeds {
    file_lists(text, symbol, tick, result) and is_valid_book(result) and has_sound_layout(text)
  }

  var collector = Collector.new(tick)
  collect_rows(edit collector, text, symbol) catch e {
    last = match e {
      Mistake(mistake) => mistake
      csv.ParseError(error) => csv_mistake(error.line, error.kind)
    }

    collector.reject(last.line, last.message)
  }

  collector.finish()
}

fn collect_rows(edit collector: Collector, text: Str, symbol: Str) {
  proved require collector.orders.is_empty()
  claim if succeeds and collector.mistakes.is_empty() {
    file_lists(text, symbol, old collector.tick, collector.orders) and has_sound_layout(text)
  }

  // A named reader would refuse extra columns that share a name.
  var reader = csv.reader(text, ',')
  _ = reader.next()  // An empty file has a header with no cells.
  names = column_names(reader.line, reader.row)
  symbol_as_seen = as_seen(symbol)

  spec rows = csv.table_of(csv.without_bom(text, true), ',')
  spec var done = 1
  while reader.next() {
    invariant 1 <= done <= rows.size and rows[done..] == csv.table_of(reader.remaining(), ',')
    invariant if collector.mistakes.is_empty() {
      rows_list(rows[0], rows[1..done], symbol, collector.tick, collector.orders)
    }

    invariant if collector.mistakes.is_empty() {
      every row in rows[1..done] { hides_no_row(rows[0], row) and keeps_columns(rows[0], row) }
    }

    row = Row { line: reader.line, names, cells: reader.row }
    collect_row(edit collector, row, symbol, symbol_as_seen)
    proof if row.cells.size == names.size { row_is_checked(rows[0], rows[done], row) }
    spec done += 1
  }
}

// This and its first two checks are inline for speed, since a file can have millions of rows.
inline fn collect_row(edit collector: Collector, row: Row, symbol: Str, symbol_as_seen: Str) {
  // This comes first, since it explains why such a row may also have the wrong number of cells.
  if hiding_mistake(row.cells, row.names.size) is some(message) {
    return collector.reject(row.line, message)
  }

  row.check_columns()
  found = row.cell("symbol")
  if symbol_mistake(found, symbol, symbol_as_seen) is some(message) {
    collector.reject(row.line, message)
  }

  if found == symbol { collector.add(row.line, row.entry()) }
}

// A row is only left out if the analyst can see that it's another stock's.
fn symbol_mistake(found: Str, wanted: Str, wanted_as_seen: Str) -> Text? {
  seen = as_seen(found)
  if seen.is_empty() { return "the symbol is missing" }
  if found == wanted or seen != wanted_as_seen { return none }
  "the symbol differs from \"{wanted}\" only by spaces or invisible characters"
}
