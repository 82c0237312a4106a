// Opens the book in the analyst's editor, and recomputes after each edit until they quit.
import exec
import io
import system
import tasks
import terminal
import user
import uuid
import ./auctions { Auction }
import ./comparison { History }
import ./entries { Mistakes }
import ./order_table { read_table, table_lists, write_table }
import ./report { Stock }
import ./saving { Destination, save_book }

pub data NoEditor {}

type Choice = edit_again | reset | quit

// How things stood when the analyst quit.
pub table Ending | exit_code: u8 {
  finished       | 0
  no_results     | 1  // The last edit gave none.
  unsaved        | 3  // The latest report's book couldn't be saved.
}

// The original book has already been saved, if there's a destination.
pub fn explore(take original: Auction, stock: Stock, destination: Destination?) -> Ending {
  // A scenario is the auction of exactly the table that was last saved, for this stock.
  claim before History.add(_, scenario) {
    last user.any_editor(_, _, _) returned :saved(saved)
      and table_lists(saved, stock.tick, scenario.orders)
      and scenario.terms == stock.terms
  }

  // Each scenario's book is saved before it's reported, and nothing else is saved.
  claim before History.add(_, scenario) {
    last save_book(destination, scenario.orders, stock) returned _
  }

  claim if succeeds { save_book.calls.size == History.add.calls.size }
  claim if succeeds { (result == :unsaved) == (last save_book returned false) }

  // Editing again reopens what was just saved, even if it had mistakes.
  claim before user.any_editor(opened, _, _) {
    if last ask_what_next returned :edit_again
        and last user.any_editor(_, _, _) returned :saved(saved) {
      opened == saved
    }
  }

  // If a scenario's report can't be written, the session doesn't end without a word. It first tries
  // to keep the table that was just saved.
  claim if History.add called {
    after io.write_stdout(_) failed _ { Log.line called and keep_table called }
  }

  claim before keep_table(kept) {
    last user.any_editor(_, _, _) returned :saved(saved) and kept == saved
  }

  // Every report gives its reader time to catch up.
  claim never uses Stdout except [print_report]

  original_table = write_table(original, stock)
  var history = History.new(original, stock)
  print_report(history.original_report())

  // This is the text as it was last saved, so the analyst's comments and mistakes are still there.
  var table = copy original_table
  var is_unsaved = false
  loop {
    scenario = if edit_table(edit table) { recompute(table, stock) } else { none }
    has_results = scenario is not none
    if take scenario is some(auction) {
      is_unsaved = not save_book(destination, auction.orders, stock)
      print_report("\n{history.add(auction)}") catch e {
        keep_table(table)
        fail e
      }
    }

    match ask_what_next() {
      :edit_again => {}
      :reset => {
        table = copy original_table
        history.reset()
      }
      :quit if is_unsaved => return :unsaved
      :quit => return if has_results { :finished } else { :no_results }
    }
  }
}

// A write ends once the pipe has taken the text, so a reader may still have a pipeful to show.
const time_for_reader = 400ms

// A reader such as tee shares the terminal with the editor and the prompt, which mustn't overtake
// it. Nothing says when it has finished, so it gets a fixed time.
fn print_report(report: Str) {
  io.write_stdout(report)
  is_at_terminal = Terminal.is_terminal(:input) or Terminal.is_terminal(:error)
  if is_at_terminal and not Terminal.is_terminal(:output) { _ = tasks.sleep(time_for_reader) }
}

// Returns false, and leaves the table as it was, if the editor didn't end normally.
fn edit_table(edit table: Text) -> Bool {
  outcome = open_editor(table) catch e {
    Log.line("pivotal: can't use a temporary file for the table: {e}")
    return false
  }

  match outcome {
    :saved(text) => {
      table = text
      return true
    }
    :no_editor => fail NoEditor {}
    :failed(status) => Log.line("pivotal: the editor {ending(status)}, so nothing was recomputed")
    :draft_left(draft, status) => {
      Log.line("pivotal: the editor {ending(status)}, so nothing was recomputed")
      tell_where_kept(draft)
    }
  }

  false
}

// The session is about to end, and the editor's file has already been removed.
fn keep_table(table: Str) {
  claim io.save_new_private called
  claim before io.save_new_private(_, contents, _) { contents == table.bytes }

  // The analyst is told of the file exactly when it was written, and otherwise gets a message.
  claim after io.save_new_private(path, _, _) returned _ { tell_where_kept(path) called }
  claim before tell_where_kept(path) { io.save_new_private(path) returned _ }
  claim after io.save_new_private(_, _, _) failed _ { Log.line called }

  Log.line("pivotal: the scenario's report couldn't be written")
  path: Path = "{io.temp_folder()}/pivotal-{uuid.v4(Random.bytes(16))}.txt"
  io.save_new_private(path, table) catch e {
    return Log.line("pivotal: what you saved couldn't be kept: {e}")
  }

  tell_where_kept(path)
}

fn tell_where_kept(path: Path) {
  claim Log.line called

  Log.line("pivotal: what you saved is in {system.unquoted_line(path.display())}")
}

// The editor draws on the terminal, if there is one, even when the reports go to a file or a pipe.
fn open_editor(table: Str) -> user.EditResult {
  folder = io.temp_folder()
  terminal.take_over_output(
    () => user.any_editor(table, folder, ".txt")
  ) catch terminal.NoTerminal(_) {
    user.any_editor(table, folder, ".txt")
  }
}

fn ending(status: exec.ExitStatus) -> LogLine {
  match status {
    :exited(code) => "exited with code {code}"
    :killed(signal) => "was stopped by signal {signal}"
    else => "couldn't be run"
  }
}

fn recompute(table: Str, stock: Stock) -> Auction? {
  orders = read_table(table, stock.tick) catch Mistakes(mistakes) {
    for mistake in mistakes.all {
      Log.line("pivotal: line {mistake.line}: {system.unquoted_line(mistake.message)}")
    }

    Log.line("pivotal: nothing was recomputed. Edit again to correct the table.")
    return none
  }

  Auction.run(orders, stock.terms)
}

fn ask_what_next() -> Choice {
  loop {
    _ = Stderr.write("\n[E]dit again, [r]eset to the original book and edit, or [q]uit? ")
    answer = io.read_stdin_line(system.no_limit) else {
      io.print_error("")  // The input has ended, so no Enter has finished the prompt's line.
      return :quit
    }

    match answer.utf8_lossy().trim().lower_ascii() {
      "" | "e" | "edit" => return :edit_again
      "r" | "reset" => return :reset
      "q" | "quit" => return :quit
      else => {}
    }
  }
}
