// Keeps an edit that would otherwise be lost, and tells the analyst where it is.
import io
import system
import uuid

// This is for a scenario whose report couldn't be written. The session is about to end, and the
// editor's file has already been removed.
pub fn keep_table(table: Str) {
  claim io.save_new_private called
  claim before io.save_new_private(_, contents, _) { contents == table.bytes }

  // The analyst is told of the file exactly when it was written, and otherwise gets a message.
  claim after io.save_new_private(path, _, _) returned _ { tell_where_kept(path) called }
  claim before tell_where_kept(path) { io.save_new_private(path) returned _ }
  claim after io.save_new_private(_, _, _) failed _ { Log.line called }

  Log.line("pivotal: the scenario's report couldn't be written")
  path: Path = "{io.temp_folder()}/pivotal-{uuid.v4(Random.bytes(16))}.txt"
  io.save_new_private(path, table) catch e {
    return Log.line("pivotal: what you saved couldn't be kept: {e}")
  }

  tell_where_kept(path)
}

pub fn tell_where_kept(path: Path) {
  claim Log.line called

  Log.line("pivotal: what you saved is in {system.unquoted_line(path.display())}")
}
