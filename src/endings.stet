// Every way for the program to end, and its exit code. The exceptions are --help and a wrong
// option, for which cli.report gives 0 and 2.

pub table Ending | exit_code: u8 {
  finished       | 0
  no_results     | 1    // The analyst quit after an edit that gave none.
  cannot_start   | 2    // The file is bad, there's no editor, or the original couldn't be saved.
  unsaved        | 3    // The analyst quit while the latest report's book was unsaved.
  stream_failed  | 3    // A report couldn't be written, or an answer couldn't be read.
  reader_gone    | 141  // The reports' pipe was closed, as by `| head`.
}
