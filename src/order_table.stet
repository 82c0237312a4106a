// The table of orders that the analyst edits.
import unicode
import ./appearance { has_line_break }
import ./auctions { Auction }
import ./entries { Collector, Entry }
import ./notation { Tick, amount_text, collar_text, order_cells, price_text }
import ./orders { Order, is_valid_book }
import ./report { opening_text }
import ./stocks { Stock }

// Keeps the book's order, since that decides between orders with the same limit and time. The
// comments stay in the table through later edits, so they say which book they're about.
pub fn write_table(original: Auction, stock: Stock) -> Text {
  var rows: List<List<Text>> = [["# id", "side", "shares", "limit", "time"]]
  for order in original.orders { rows.push(order_cells(order, stock.tick)) }
  for pivot in original.pivots { rows[pivot.at + 1].push("# pivotal in the original book") }

  reference = price_text(original.terms.reference, stock.tick)
  collar = original.terms.collar.map(ends => ", collar {collar_text(ends, stock.tick)}") else ""
  preamble = """
    # {stock.symbol}: reference price {reference}, tick {amount_text(stock.tick)}{collar}
    # The original book opens at {opening_text(original.price, stock.tick)}.
    # Delete, add or change orders, then save and close the editor to recompute.
    # A limit may be market. Columns needn't line up. A word that starts with # begins a comment.
    """
  "{preamble}\n\n{unicode.format_table(rows, [:left, :left, :right, :right])}"
}

// Each line with anything but a comment on it spells one order, and there are no other orders.
pub spec fn table_lists(text: Str, tick: Tick, orders: [Order]) -> Bool {
  lines_list(text.lines(), tick, orders)
}

spec fn lines_list(lines: [Str], tick: Tick, orders: [Order]) -> Bool {
  rows = lines.filter(line => line.words().list() is [first, ..] and not first.starts_with("#"))
  rows.size == orders.size and every at, row in rows { line_says(row, tick, orders[at]) }
}

spec fn line_says(line: Str, tick: Tick, order: Order) -> Bool {
  words = line.words().list()
  words is [id, side, shares, limit, time, ..]
    and Entry { id, side, shares, limit, time }.says(order, tick)
    and (words.size == 5 or words[5].starts_with("#"))
}

pub fn read_table(text: Str, tick: Tick) -> List<Order> {
  claim if succeeds { table_lists(text, tick, result) and is_valid_book(result) }

  var collector = Collector.new(tick)
  lines = text.lines()
  for index, line in lines {
    invariant if collector.mistakes.is_empty() {
      lines_list(lines[..index], tick, collector.orders)
    }

    // A comment could hide the orders that the analyst sees on the lines below it.
    if has_line_break(line.trim()) {
      found = if line.trim().has('\r') { "a carriage return" } else { "a line break" }
      collector.reject(index + 1, "{found} is inside it. End lines with LF or CR LF")
      continue
    }

    words = line.words().list()
    cells = words[..words.find_where(word => word.starts_with("#")) else words.size]
    match cells {
      [] => {}
      [id, side, shares, limit, time] =>
        collector.add(index + 1, Entry { id, side, shares, limit, time })
      else => collector.reject(
        index + 1,
        "expected an id, side, shares, limit and time, but found {cells.size.with_noun("cell")}",
      )
    }
  }

  collector.finish()
}
