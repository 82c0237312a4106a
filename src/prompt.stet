// Asks the analyst what to do after an edit.
import io
import system

pub type Choice = edit_again | reset | quit

pub fn ask_what_next() -> Choice {
  loop {
    _ = Stderr.write("\n[E]dit again, [r]eset to the original book and edit, or [q]uit? ")
    answer = io.read_stdin_line(system.no_limit) else {
      io.print_error("")  // The input has ended, so no Enter has finished the prompt's line.
      return :quit
    }

    match answer.utf8_lossy().trim().lower_ascii() {
      "" | "e" | "edit" => return :edit_again
      "r" | "reset" => return :reset
      "q" | "quit" => return :quit
      else => {}
    }
  }
}
