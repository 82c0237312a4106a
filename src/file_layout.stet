// The header and the rows of a file of orders, and the rules that keep a row from being hidden or
// read by the wrong columns.
import csv
import ./appearance { has_line_break }
import ./entries { Entry, Mistake }
import ./notation { parse_time }
import ./orders { Side }

pub const columns: List<Text> = ["symbol", "id", "side", "shares", "limit", "time"]

// Returns the name of each column in the file's first row. No row can be read by a wrong header, so
// it fails at the first Mistake.
pub fn column_names(line: Int, header: [Text]) -> List<Text> {
  names: List<Text> = header.map(name => name.trim().lower_ascii())
  if columns.any(column => names.count(name => name == column) > 1) {
    fail csv_mistake(line, :duplicate_column)
  }

  missing = columns.filter(column => not names.has(column))
  if not missing.is_empty() {
    fail Mistake { line, message: "the header has no column for {missing.join(", ")}" }
  }

  if hiding_mistake(header, names.size) is some(message) { fail Mistake { line, message } }
  names
}

pub fn csv_mistake(line: Int, kind: csv.ErrorKind) -> Mistake {
  Mistake { line, message: kind.message().text() }
}

// Two stray quotes, such as ditto marks, make one cell of all that's between them. If they're in
// the same column, that takes in a line break and at least a whole row's commas.
pub inline fn hiding_mistake(cells: [Text], column_count: Int) -> Text? {
  commas = column_count - 1
  if not cells.any(text => could_hide_row(text, commas)) { return none }
  found = "a cell holds a line break and {commas} or more commas"
  "{found}, so it could hide a row. Look for a stray \""
}

// The size is only tested for speed. Most cells are too short for the commas and a line break.
fn could_hide_row(text: Str, commas: Int) -> Bool {
  text.size > commas and text.bytes.count(byte => byte == ',') >= commas and has_line_break(text)
}

// A row below the header, and the names of the header's columns.
pub data Row { line: Int, names: [Text], cells: [Text] }

// Fails with a Mistake unless the row has the header's columns. If it doesn't, those below it may
// not either, and reading them would report mistakes that aren't there.
pub inline fn Row.check_columns(self) {
  if @cells.size != @names.size { fail csv_mistake(@line, :wrong_cell_count) }
  if @is_changed_header() {
    message = "this header doesn't have all six columns where the first one has them"
    fail Mistake { line: @line, message }
  }
}

pub fn Row.cell(self, column: Str) -> Str {
  @cells[@names.find(column) else panic("the header was checked")].trim()
}

pub fn Row.entry(self) -> Entry {
  Entry {
    id: @cell("id"),
    side: @cell("side"),
    shares: @cell("shares"),
    limit: @cell("limit"),
    time: @cell("time"),
  }
}

// A later row with this many different headings counts as a header.
const min_headings = 3

// Files that were joined each bring a header, and all their rows are read by the first one.
fn Row.is_changed_header(self) -> Bool {
  not @has_side_and_time()
    and columns.count(column => @has_heading(column)) >= min_headings
    and not columns.all(column => is_heading(@cell(column), column))
}

// Such a row is an order, even if its extra cells happen to spell headings.
fn Row.has_side_and_time(self) -> Bool {
  Side.from_name(@cell("side").lower_ascii()) is not none and parse_time(@cell("time")) is not none
}

fn Row.has_heading(self, column: Str) -> Bool { @cells.any(text => is_heading(text, column)) }

// Matches a later heading as `column_names` does a first one, but allows a byte-order mark. Each
// joined file may start with one, and the CSV reader only drops the one that starts the whole text.
fn is_heading(text: Str, column: Str) -> Bool {
  text.trim_prefix("\u{feff}").trim().equals_no_case_ascii(column)
}

// No cell anywhere in the file could hide a row, and no later header changes the columns.
pub spec fn has_sound_layout(text: Str) -> Bool {
  rows = csv.table_of(csv.without_bom(text, true), ',')
  rows.size > 0
    and hides_no_row(rows[0], rows[0])
    and every row in rows[1..] { hides_no_row(rows[0], row) and keeps_columns(rows[0], row) }
}

pub spec fn hides_no_row(header: [List<u8>], row: [List<u8>]) -> Bool {
  every cell in row {
    if cell.has('\n') or cell.has('\r') { cell.count(byte => byte == ',') < header.size - 1 }
  }
}

pub spec fn keeps_columns(header: [List<u8>], row: [List<u8>]) -> Bool {
  is_order = under(header, row, "side") is some(side)
    and side.lower_ascii() is "buy" | "sell"
    and under(header, row, "time") is some(time)
    and parse_time(time) is not none
  is_order
    or columns.count(column => row.any(cell => spells(cell, column))) < 3
    or every column in columns {
      under(header, row, column) is some(cell) and is_heading(cell, column)
    }
}

spec fn spells(cell: [u8], column: Str) -> Bool {
  cell.size <= Size.max_items() and cell.utf8() is some(text) and is_heading(text, column)
}

// The row's cell under a heading, trimmed.
pub spec fn under(header: [List<u8>], row: [List<u8>], column: Str) -> Str? {
  claim if result is some(text) { text.size <= Size.max_items() }

  at = try header.find_where(heading => heading.trim().lower_ascii() == column)
  text = try (try row.get(at)).utf8()

  // A proof's text can be longer than any real one.
  if text.size > Size.max_items() { return none }
  text.trim()
}

pub spec fn has_cells(row: [List<u8>], cells: [Text]) -> Bool {
  row.size == cells.size and every at, cell in cells { row[at] == cell.bytes }
}

// The names are those of the header's cells, and all six columns are among them.
pub spec fn names_columns(header: [List<u8>], names: [Text]) -> Bool {
  names.size == header.size
    and (every at, name in names { name == header[at].trim().lower_ascii() })
    and every column in columns { names.has(column) }
}

// A row that passes both checks keeps both rules, and has the cells that the claims find in it.
pub proof fn row_is_checked(header: [List<u8>], cells: [List<u8>], row: Row) {
  require names_columns(header, row.names), has_cells(cells, row.cells)
  require row.names.size == row.cells.size

  claim if hiding_mistake(row.cells, header.size) returns none { hides_no_row(header, cells) }
  claim if row.is_changed_header() returns false { keeps_columns(header, cells) }
  claim every column: Text {
    if row.names.find(column) is some(at) { under(header, cells, column) == row.cells[at].trim() }
  }

  hiding_is_checked(header, cells, row.cells)
  heading_is_checked(header, cells, row)
}

proof fn hiding_is_checked(header: [List<u8>], row: [List<u8>], cells: [Text]) {
  require has_cells(row, cells), 0 < header.size <= Size.max_items(), cells.size <= Size.max_items()
  claim if hiding_mistake(cells, header.size) returns none { hides_no_row(header, row) }
}

proof fn heading_is_checked(header: [List<u8>], cells: [List<u8>], row: Row) {
  require has_cells(cells, row.cells), row.names.size == row.cells.size
  require every column in columns {
    row.names.has(column) and under(header, cells, column) == row.cell(column)
  }

  claim if row.is_changed_header() returns false { keeps_columns(header, cells) }

  prove every column in columns {
    cells.any(cell => spells(cell, column)) == row.has_heading(column)
  }

  prove columns.count(column => cells.any(cell => spells(cell, column)))
    == columns.count(column => row.has_heading(column))
}
