// Opens the book in the analyst's editor, and recomputes after each edit until they quit.
import io
import system
import user
import ./auctions { Auction }
import ./comparison { History }
import ./editor { edit_table }
import ./endings { Ending }
import ./entries { Mistakes }
import ./kept_table { keep_table }
import ./notation { Tick }
import ./order_table { read_table, table_lists, write_table }
import ./pacing { print_report }
import ./prompt { ask_what_next }
import ./saving { Destination, save_book }
import ./stocks { Stock }
import ./terms { Terms }

// The original book has already been saved, if there's a destination.
pub fn explore(take original: Auction, stock: Stock, destination: Destination?) -> Ending {
  // A scenario is the auction of exactly the table that was last saved, on the original's terms.
  claim before History.add(_, scenario) {
    last user.any_editor(_, _, _) returned :saved(saved)
      and table_lists(saved, stock.tick, scenario.orders)
      and scenario.terms == (old original).terms
  }

  // Each scenario's book is saved before it's reported, and nothing else is saved.
  claim before History.add(_, scenario) {
    last save_book(destination, scenario.orders, stock) returned _
  }

  claim if succeeds { save_book.calls.size == History.add.calls.size }
  claim if succeeds { (result == :unsaved) == (last save_book returned false) }

  // Editing again reopens what was just saved, even if it had mistakes.
  claim before user.any_editor(opened, _, _) {
    if last ask_what_next returned :edit_again
        and last user.any_editor(_, _, _) returned :saved(saved) {
      opened == saved
    }
  }

  // If a scenario's report can't be written, the session doesn't end without a word. It first tries
  // to keep the table that was just saved.
  claim if History.add called {
    after io.write_stdout(_) failed _ { Log.line called and keep_table called }
  }

  claim before keep_table(kept) {
    last user.any_editor(_, _, _) returned :saved(saved) and kept == saved
  }

  // Every report gives its reader time to catch up.
  claim never uses Stdout except [print_report]

  terms = original.terms
  original_table = write_table(original, stock)
  var history = History.new(original, stock)
  print_report(history.original_report())

  // This is the text as it was last saved, so the analyst's comments and mistakes are still there.
  var table = copy original_table
  var is_unsaved = false
  loop {
    scenario = if edit_table(edit table) { recompute(table, stock.tick, terms) } else { none }
    has_results = scenario is not none
    if take scenario is some(auction) {
      is_unsaved = not save_book(destination, auction.orders, stock)
      print_report("\n{history.add(auction)}") catch e {
        keep_table(table)
        fail e
      }
    }

    match ask_what_next() {
      :edit_again => {}
      :reset => {
        table = copy original_table
        history.reset()
      }
      :quit if is_unsaved => return :unsaved
      :quit => return if has_results { :finished } else { :no_results }
    }
  }
}

fn recompute(table: Str, tick: Tick, terms: Terms) -> Auction? {
  orders = read_table(table, tick) catch Mistakes(mistakes) {
    for mistake in mistakes.all {
      Log.line("pivotal: line {mistake.line}: {system.unquoted_line(mistake.message)}")
    }

    Log.line("pivotal: nothing was recomputed. Edit again to correct the table.")
    return none
  }

  Auction.run(orders, terms)
}
