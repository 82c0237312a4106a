// Keeps the book of the latest report in the file that --save names.
import io
import system
import ./orders { Order }
import ./saved_book { write_book }
import ./stocks { Stock }

// Where to save, and the file of orders, which a save must never replace.
pub data Destination { path: Path, orders_file: Path }

// Returns false, having said why, if there's a destination and the book couldn't be saved there.
pub fn save_book(destination: Destination?, orders: [Order], stock: Stock) -> Bool {
  // A book that couldn't be saved never goes unmentioned.
  claim result == (destination is none or io.save_with returned _)
  claim result or Log.line called
  claim before replace_file(_, text) { text == write_book(orders, stock.symbol, stock.tick) }

  to = destination else return true
  replace_file(to, write_book(orders, stock.symbol, stock.tick)) catch e {
    reason: LogLine = match e {
      IsOrdersFile(_) => "it's the file of orders, which is never changed"
      io.Error(error) => "{error.reason}"
    }

    Log.line("pivotal: can't save the book to {system.unquoted_line(to.path.display())}: {reason}")
    return false
  }

  true
}

data IsOrdersFile {}

fn replace_file(to: Destination, text: Str) {
  // This is asked each time, since a link can be made while the editor is open.
  if io.is_same_file(to.path, to.orders_file) { fail IsOrdersFile {} }

  // io.save would write straight to a device, and so could put the book on standard output.
  io.save_with(to.path, add => add(text))
}
