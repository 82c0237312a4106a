// Writes a book as a file of orders, which can be opened like any other.
import csv
import ./file_layout { columns, has_cells }
import ./notation { Tick, order_cells }
import ./orders { Order }

// Keeps the book's order, since that decides between orders with the same limit and time.
pub fn write_book(orders: [Order], symbol: Str, tick: Tick) -> Text {
  // Whatever is in a symbol or an id, CSV's rules find the header, and then each order's cells.
  claim {
    rows = csv.table_of(csv.without_bom(result, true), ',')
    rows.size == orders.size + 1
      and has_cells(rows[0], columns)
      and every at, order in orders { has_cells(rows[at + 1], saved_row(order, symbol, tick)) }
  }

  var writer = csv.Writer.for_programs(',', line_ending: :lf)
  writer.write_row(columns)
  spec var written: List<List<Text>> = [columns]
  proof csv.written_table_grows(writer.pending_text(), "", written, 0, writer)
  for at, order in orders {
    invariant not writer.escapes_formulas() and writer.separator_byte() == ','
    invariant written.size == at + 1 and written[0] == columns
    invariant every done in 0..at { written[done + 1] == saved_row(orders[done], symbol, tick) }
    invariant csv.has_valid_row_sizes(written)
    invariant csv.is_written_table(writer.pending_text(), written, ',', false)

    row = saved_row(order, symbol, tick)
    spec before = writer.pending_text()
    writer.write_row(row)
    spec written += [row]
    proof csv.written_table_grows(writer.pending_text(), before, written, at + 1, writer)
  }

  proof csv.written_table_reads_back(writer.pending_text(), written, ',', false)
  writer.take_text()
}

fn saved_row(order: Order, symbol: Str, tick: Tick) -> List<Text> {
  var row = order_cells(order, tick)
  row.insert(0, symbol)
  row
}
