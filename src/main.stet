// pivotal FILE SYMBOL --reference PRICE [--tick PRICE] [--collar PERCENT] [--save PATH] [--no-edit]
must be proved

import cli
import io
import system
import user
import ./auctions { Auction }
import ./editor { NoEditor }
import ./endings { Ending }
import ./entries { Mistakes }
import ./file_layout { has_sound_layout }
import ./notation { Amount, Tick, amount_text, largest_limit, to_ticks }
import ./order_file { file_lists, read_book }
import ./orders { Order }
import ./report { report }
import ./saving { Destination, save_book }
import ./session { explore }
import ./stocks { Stock, Symbol }
import ./terms { Percent, Terms }

// The program changes no file but the editor's temporary one and the saved book. A table that it
// keeps goes in a new file, so that can't replace another.
claim never uses files except [files.read, user.any_editor, io.save_with, io.save_new_private]

// It only saves to the file that --save names, and only once it has found that this isn't the file
// of orders.
claim before io.save_with(path, _, _) {
  any cli.read<Options>(_, _, _, _, _) returned options {
    options.save is some(file)
      and path == file.path()
      and last io.is_same_file(first, second) returned false
      and first == path
      and second == options.file.path()
  }
}

// The session is about the stock that the command line names, and starts from its book in the file.
claim before run(original, stock, destination, _) {
  any cli.read<Options>(_, _, _, _, _) returned options {
    stock.symbol == options.symbol
      and stock.tick == options.tick
      and original.terms.reference * stock.tick.units == options.reference.units
      and original.terms.ceiling == largest_limit(options.tick)
      and original.terms.has_collar_of(options.collar)
      and (destination is none) == (options.save is none)
      and any io.read_text(path, _) returned text {
        path == options.file.path()
          and has_sound_layout(text)
          and file_lists(text, stock.symbol, stock.tick, original.orders)
      }
  }
}

// Opens a stock's auction book in your editor, and shows which orders set the opening price.
// A limit of market or MKT makes a market order, which accepts any price and is filled first.
// With a collar, the price is the best one within that percent of the reference, if any trades.
// With --save, each report's book replaces PATH, which you can open later. PATH can't be FILE.
data Options {
  file: cli.File,     // a CSV file with the columns symbol, id, side, shares, limit and time
  symbol: Symbol,     // the stock whose book to open
  reference: Amount,  // the price that breaks the last tie, such as the previous close
  tick: Tick = 0.01,  // the step from one price to the next
  collar: Percent?,   // how far the price may be from the reference, from 0.01 to 100
  save: cli.File?,    // keep the latest report's book here, as a file of orders
  no_edit: Bool,      // report on the book as it is, without opening an editor
}

Options is cli.Cli {
  file as "FILE",
  symbol as "SYMBOL",
  reference as "-r --reference PRICE",
  tick as "--tick PRICE",
  collar as "--collar PERCENT",
  save as "--save PATH"
}

// The reasons why there's no book to study.
data BadInput { messages: List<Text> }

fn load_book(file: Path, stock: Stock) -> List<Order> {
  text = io.read_text(file) catch e { fail BadInput { messages: [e.unquoted()] } }
  orders = read_book(text, stock.symbol, stock.tick) catch Mistakes(mistakes) {
    fail BadInput {
      messages: mistakes.all.map(mistake => "{file.display()}:{mistake.line}: {mistake.message}"),
    }
  }

  if orders.is_empty() {
    fail BadInput { messages: ["{file.display()} has no orders for {stock.symbol}"] }
  }

  orders
}

fn run(take original: Auction, stock: Stock, destination: Destination?, no_edit: Bool) -> Ending {
  claim before explore(start, explored, to) {
    start == old original and explored == stock and to == destination
  }

  claim if no_edit { explore never called }

  // Nothing is printed until the original book has been saved.
  claim before io.write_stdout(_) {
    save_book(destination, (old original).orders, stock) returned true
  }

  // It never looks like a success if the latest save failed.
  claim if succeeds and last save_book returned false {
    result.exit_code == 2 or result.exit_code == 3
  }

  if not save_book(destination, original.orders, stock) { return :cannot_start }
  if no_edit {
    io.write_stdout(report(original, stock))
    return :finished
  }

  explore(original, stock, destination)
}

fn stop(ending: Ending, reason: LogLine) -> Ending {
  Log.line("pivotal: {reason}")
  ending
}

fn main() -> u8 {
  options = cli.read<Options>("pivotal") catch e { return cli.report(e) }
  reference = to_ticks(options.reference, options.tick) else {
    tick = system.unquoted_line(amount_text(options.tick))
    return cli.report(
      cli.invalid("pivotal", "--reference must be a positive multiple of the tick, {tick}")
    )
  }

  terms = Terms.new(reference, largest_limit(options.tick), options.collar)
  stock = Stock { symbol: options.symbol, tick: options.tick }
  orders = load_book(options.file.path(), stock) catch e {
    for message in e.messages { Log.line("pivotal: {system.unquoted_line(message)}") }
    return Ending.cannot_start.exit_code
  }

  destination =
    options.save.map(file => Destination { path: file.path(), orders_file: options.file.path() })
  ending = run(Auction.run(orders, terms), stock, destination, options.no_edit) catch e {
    match e {
      NoEditor(_) => stop(:cannot_start, "set VISUAL or EDITOR to your editor, or pass --no-edit")
      io.Error { reason: :closed, .. } => :reader_gone
      io.Error(error) => stop(:stream_failed, "{error}")
    }
  }

  ending.exit_code
}
