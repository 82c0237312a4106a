// Prints a session's reports, and gives whatever reads them time to show them.
import io
import tasks

// A write ends once the pipe has taken the text, so a reader may still have a pipeful to show.
const time_for_reader = 400ms

// A reader such as tee shares the terminal with the editor and the prompt, which mustn't overtake
// it. Nothing says when it has finished, so it gets a fixed time.
pub fn print_report(report: Str) {
  io.write_stdout(report)
  is_at_terminal = Terminal.is_terminal(:input) or Terminal.is_terminal(:error)
  if is_at_terminal and not Terminal.is_terminal(:output) { _ = tasks.sleep(time_for_reader) }
}
