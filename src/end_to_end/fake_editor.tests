// A stand-in for the analyst and their editor. Each time that it's opened, it takes the next turn
// in its script. It runs as a program of its own, so the script and what it sees are kept in files.
import bytes { Bytes }
import file_details
import io
import system
import tasks
import server/scenarios { read_file, write_file }

pub type Step =
  | replace(Text, Text)   // replaces the first text, which has to be in the table, with the second
  | save(Text)            // replaces the whole table
  | save_bytes(List<u8>)  // does so with bytes that needn't be UTF-8
  | draw                  // prints `editor_screen` on standard output, as vi does
  | wait(Duration)        // lets that much time pass
  | fail_at_exit          // makes the turn end with exit code 1
  | copy_book             // keeps a copy of the saved book, for `book_found`
  | hide_book_folder      // moves the saved book's folder away, until the next turn
  | link_book_to_orders   // puts a link to orders.csv in the saved book's place

Step is Bytes

pub type Turn = List<Step>

pub const editor_screen: Str = "the editor's screen"

// The steps that meddle with a saved book look for it here.
pub const book_path: Str = "out/book.csv"

// Gives the editor a new script, and forgets what it has seen.
pub fn script_editor(turns: [Turn]) {
  io.remove_tree("editor")
  for at, turn in turns { write_file("editor/turn-{at}", bytes.encode(turn)) }
}

pub fn times_opened() -> Int {
  var count = 0
  while io.exists("editor/table-{count}") { count += 1 }
  count
}

// The table as the editor opened it. Turns are counted from 0.
pub fn table_shown(turn: Int) -> Text? { read_file("editor/table-{turn}") }

pub fn book_found(turn: Int) -> Text? { read_file("editor/book-{turn}") }

pub fn restore_book_folder() {
  if io.exists("hidden") { io.rename("hidden", "out") }
}

pub fn run_fake_editor(_name: Str) -> u8 {
  take_turn() catch e { panic("the fake editor failed: {e}") }
}

fn take_turn() -> u8 {
  turn = times_opened()
  steps = bytes.try_decode<Turn>(io.read("editor/turn-{turn}")) else panic("the script is damaged")
  file: Path = "{Env.get("APP_FILE") else panic("user.any_editor names the file here")}"
  io.save("editor/table-{turn}", io.read(file))
  restore_book_folder()

  var exit_code: u8 = 0
  for step in steps {
    match step {
      :replace(before, after) => {
        table = io.read_text(file)
        expect table.contains(before)
        io.save(file, table.replace(before, after))
      }
      :save(table) => io.save(file, table)
      :save_bytes(table) => io.save(file, table)
      :draw => Console.print(editor_screen)
      :wait(time) => _ = tasks.sleep(time)
      :fail_at_exit => exit_code = 1
      :copy_book => io.copy_file("out/book.csv", "editor/book-{turn}")
      :hide_book_folder => io.rename("out", "hidden")
      :link_book_to_orders => {
        io.remove("out/book.csv")
        file_details.make_symlink("../orders.csv", "out/book.csv")
      }
    }
  }

  exit_code
}
