// Picks one symbol's book out of a CSV file of queued orders.
import csv
import ./entries { Collector, Entry }
import ./notation { Tick }
import ./orders { Order }

const columns: List<Text> = ["symbol", "id", "side", "shares", "limit", "time"]

// Returns the symbol's orders, in the file's order. The rows of other symbols only have to be valid
// CSV, since they may have another tick.
pub fn read_book(text: Str, symbol: Str, tick: Tick) -> List<Order> {
  var collector = Collector.new(tick)
  collect_rows(edit collector, text, symbol) catch e {
    collector.reject(e.line, e.kind.message().text())
  }

  collector.finish()
}

fn collect_rows(edit collector: Collector, text: Str, symbol: Str) {
  var reader = csv.named_reader(text, ',')
  reader.rename_columns(name => name.trim().lower_ascii())
  missing = columns.filter(name => not reader.names.has(name))
  if not missing.is_empty() {
    return collector.reject(reader.line, "the header has no column for {missing.join(", ")}")
  }

  while reader.next() {
    if cell(reader, "symbol").is_empty() { collector.reject(reader.line, "the symbol is missing") }
    if cell(reader, "symbol") != symbol { continue }
    collector.add(reader.line, Entry {
      id: cell(reader, "id"),
      side: cell(reader, "side"),
      shares: cell(reader, "shares"),
      limit: cell(reader, "limit"),
      time: cell(reader, "time"),
    })
  }
}

fn cell(reader: csv.Reader, column: Str) -> Str {
  (reader.get(column) else panic("the header was checked, and each row is as long")).trim()
}
