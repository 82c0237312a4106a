// Turns rows of text into orders. The file of orders and the edited table both come through here.
import ./appearance { is_invisible }
import ./notation { Amount, Tick, amount_text, parse_time, to_ticks }
import ./orders { Limit, Order, Shares, Side, is_valid_book }

// One order, as it was written.
pub data Entry { id: Str, side: Str, shares: Str, limit: Str, time: Str }

// The order is exactly what the entry's cells say, with its limit counted in ticks.
pub spec fn Entry.says(self, order: Order, tick: Tick) -> Bool {
  @id == order.id
    and @side.lower_ascii() == order.side.name
    and @shares.to_int() == order.shares
    and limit_says(@limit, order.limit, tick)
    and parse_time(@time) == order.time
}

spec fn limit_says(cell: Str, limit: Limit, tick: Tick) -> Bool {
  match limit {
    :market => cell.lower_ascii() == "market" or cell.lower_ascii() == "mkt"
    :at(price) => Amount.read(cell) is some(amount) and amount.units == price * tick.units
  }
}

pub data Mistake { line: Int, message: Text }
pub data Mistakes { all: List<Mistake> }

// Collects a book's orders, and every mistake among them.
pub type Collector {
  pub readonly tick: Tick,
  pub readonly orders: List<Order> = [],
  pub readonly mistakes: List<Mistake> = [],
  line_by_id: Map<Text, Int> = Map(),
  total_shares: Int = 0,
}
  claim @orders.all_distinct(order => order.id)
  claim every order in @orders { @line_by_id.has(order.id) }
  claim @total_shares == @orders.sum(order => order.shares)

pub fn Collector.new(tick: Tick) -> Collector {
  claim result.tick == tick and result.orders.is_empty() and result.mistakes.is_empty()

  Collector { tick }
}

pub fn Collector.add(edit self, line: Int, entry: Entry) {
  claim @tick == old @tick

  // An entry is never skipped. Either its order is added, or there's a mistake to report.
  claim if @mistakes.is_empty() {
    (old @mistakes).is_empty()
      and @orders.last() is some(order)
      and @orders == old @orders + [order]
      and entry.says(order, @tick)
  }

  order = parse_order(line, entry, @tick) catch mistake {
    @mistakes.push(mistake)
    return
  }

  if @line_by_id.get(order.id) is some(first) {
    return @reject(line, "the id \"{order.id}\" is already used on line {first}")
  }

  // The auction adds up shares without checking, so their total is checked here.
  @total_shares = @total_shares.checked_add(order.shares)
    else return @reject(line, "the book has more than {Int.max_value().with_commas()} shares")
  @line_by_id[order.id] = line
  @orders.push(order)
}

pub fn Collector.reject(edit self, line: Int, message: Str) {
  claim @tick == old @tick and not @mistakes.is_empty()

  @mistakes.push(Mistake { line, message })
}

// Returns the orders only if every row was right, since a missing one could move the price.
pub fn Collector.finish(take self) -> List<Order> {
  claim succeeds == (old @mistakes).is_empty()
  claim if succeeds { result == old @orders and is_valid_book(result) }

  if not @mistakes.is_empty() { fail Mistakes { all: @mistakes } }
  @orders
}

fn parse_order(line: Int, entry: Entry, tick: Tick) -> Order {
  claim if succeeds { entry.says(result, tick) and is_id(entry.id) }
  claim every order: Order {
    if entry.says(order, tick) and is_id(entry.id) { succeeds }
  }

  if not is_id(entry.id) {
    fail wrong_cell(line, "id", entry.id, "one printable word that doesn't start with #")
  }

  side = Side.from_name(entry.side.lower_ascii())
    else fail wrong_cell(line, "side", entry.side, "buy or sell")
  shares = parse_shares(entry.shares)
    else fail wrong_cell(line, "shares", entry.shares, "a positive whole number")
  limit = parse_limit(line, entry.limit, tick)
  time = parse_time(entry.time)
    else fail wrong_cell(line, "time", entry.time, "like 09:15, 09:15:30 or 09:15:30.250")
  Order { id: entry.id, side, shares, limit, time }
}

fn parse_limit(line: Int, cell: Str, tick: Tick) -> Limit {
  if cell.lower_ascii() is "market" | "mkt" { return :market }
  amount = Amount.read(cell) else fail wrong_cell(line, "limit", cell, "a price or market")
  price = to_ticks(amount, tick) else fail wrong_cell(
    line,
    "limit",
    cell,
    "a positive multiple of the tick, {amount_text(tick)}",
  )
  :at(price)
}

// Stands in for any bytes of a saved table that aren't UTF-8.
const replacement_char: Char = '\u{fffd}'

// An id has to survive a trip through the table, where spaces end a cell and # starts a comment.
fn is_id(text: Str) -> Bool {
  not text.is_blank()
    and not text.starts_with("#")
    and not text.char_list()
      .any(char => char.is_space() or is_invisible(char) or char == replacement_char)
}

fn parse_shares(text: Str) -> Shares? { Shares.of(try text.to_int()) }

fn wrong_cell(line: Int, column: Str, found: Str, expected: Str) -> Mistake {
  Mistake { line, message: "the {column} must be {expected}, not \"{found}\"" }
}
