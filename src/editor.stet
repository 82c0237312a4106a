// Opens the table in the analyst's editor.
import exec
import io
import terminal
import user
import ./kept_table { tell_where_kept }

pub data NoEditor {}

// Returns false, and leaves the table as it was, if the editor didn't end normally.
pub fn edit_table(edit table: Text) -> Bool {
  outcome = open_editor(table) catch e {
    Log.line("pivotal: can't use a temporary file for the table: {e}")
    return false
  }

  match outcome {
    :saved(text) => {
      table = text
      return true
    }
    :no_editor => fail NoEditor {}
    :failed(status) => tell_editor_failed(status)
    :draft_left(draft, status) => {
      tell_editor_failed(status)
      tell_where_kept(draft)
    }
  }

  false
}

// The editor draws on the terminal, if there is one, even when the reports go to a file or a pipe.
fn open_editor(table: Str) -> user.EditResult {
  folder = io.temp_folder()
  terminal.take_over_output(
    () => user.any_editor(table, folder, ".txt")
  ) catch terminal.NoTerminal(_) {
    user.any_editor(table, folder, ".txt")
  }
}

fn tell_editor_failed(status: exec.ExitStatus) {
  how: LogLine = match status {
    :exited(code) => "exited with code {code}"
    :killed(signal) => "was stopped by signal {signal}"
    else => "couldn't be run"
  }

  Log.line("pivotal: the editor {how}, so nothing was recomputed")
}
