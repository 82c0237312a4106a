// What a session should print, worked out from the model. It calls none of the program's code.
// Columns are one space apart here, since other tests check how they line up.
import ./model
import ./orders { Order, Price, Side }
import ./samples { Setup }

// Each tick, as a count of its last decimal place.
pub table TickSize | count: Int | places: Int {
  cent             | 1          | 2
  basis_point      | 1          | 4
  finest           | 1          | 8
  quarter          | 25         | 2
  five             | 5          | 0
}

// The model counts lots, so that it stays quick even when the printed numbers need commas.
pub table Lot | shares: Int {
  single      | 1
  block       | 500
}

// The stock X in a generated session: how its numbers are written, and the terms of its auction.
pub data SampleStock { tick: TickSize, lot: Lot, setup: Setup }

fn SampleStock.shares_text(self, lots: Int) -> Text { (lots * @lot.shares).with_commas() }

fn time_text(order: Order) -> Text { "09:00:00.00000000{order.time + 1}" }

pub fn SampleStock.price_text(self, opening: Price?) -> Text {
  units = (opening else return "no price") * @tick.count
  if @tick.places == 0 { return "{units}" }
  one = 10.pow(@tick.places)
  "{units / one}.{(units % one).zero_pad(@tick.places)}"
}

// An order as it's written in the file or in the table.
pub fn SampleStock.cells(self, order: Order) -> List<Text> {
  [
    order.id,
    order.side.name,
    "{order.shares * @lot.shares}",
    if order.limit is :at(price) { @price_text(price) } else { "market" },
    time_text(order),
  ]
}

// The file that --save should write for this book.
pub fn SampleStock.saved_book(self, book: [Order]) -> Text {
  rows = book.map(order => "X,{@cells(order).join(",")}\n")
  "symbol,id,side,shares,limit,time\n{rows.join("")}"
}

fn SampleStock.row(self, order: Order) -> Text {
  var cells = @cells(order)
  cells[2] = @shares_text(order.shares)
  cells.join(" ")
}

data Outcome { order: Order, filled: Int, is_pivotal: Bool }

// In the order in which they're printed: buys and then sells, each by price, time and row.
fn SampleStock.outcomes(self, book: [Order]) -> List<Outcome> {
  filled = model.filled_shares(book, model.opening_price(book, @setup))
  pivots = model.pivots(book, @setup)
  outcomes = List.filled_by(book.size, at => {
    Outcome { order: book[at], filled: filled[at], is_pivotal: pivots.any(pivot => pivot.0 == at) }
  })

  outcomes.sorted_by(outcome => (outcome.order.side == :sell, model.rank(outcome.order)))
}

fn SampleStock.volume(self, book: [Order]) -> Text {
  @shares_text(model.filled_shares(book, model.opening_price(book, @setup)).sum() / 2)
}

fn SampleStock.imbalance(self, book: [Order]) -> Text {
  price = model.opening_price(book, @setup) else return "none"
  bid = model.willing_shares(book, :buy, price)
  ask = model.willing_shares(book, :sell, price)
  if bid > ask { return "{@shares_text(bid - ask)} to buy" }
  if ask > bid { return "{@shares_text(ask - bid)} to sell" }
  "none"
}

// The lines that follow the volume.
fn SampleStock.remarks(self, book: [Order]) -> List<Text> {
  var lines = List<Text>()
  if @setup.collar is not none {
    allowed = model.allowed_prices(@setup)
    var line = "Collar: {@price_text(allowed.min())} to {@price_text(allowed.max())}."
    free = model.opening_price(book, Setup { ..@setup, collar: none })
    if free != model.opening_price(book, @setup) {
      line.add(" Without it, the price would be {@price_text(free)}.")
    }

    lines.push(line)
  }

  for side in Side.all {
    short = @outcomes(book)
      .filter(outcome => outcome.order.side == side and outcome.order.limit == :market)
      .sum(outcome => outcome.order.shares - outcome.filled)
    if short > 0 {
      lines.push("Market orders left unfilled: {@shares_text(short)} to {side.name}.")
    }
  }

  lines
}

pub fn SampleStock.report(self, book: [Order]) -> List<Text> {
  no_price: List<Text> = ["X has no opening price, since no shares can trade."]
  price = model.opening_price(book, @setup) else return no_price + @remarks(book)
  noun = if @volume(book) == "1" { "share" } else { "shares" }
  traded = @outcomes(book).filter(outcome => outcome.filled > 0)
  var lines: List<Text> = [
    "X opens at {@price_text(price)} (reference {@price_text(@setup.reference)}).",
    "Volume: {@volume(book)} {noun}. Imbalance: {@imbalance(book)}.",
  ]
  lines += @remarks(book)
  lines += ["Fills ({traded.size} of {book.size} orders)", "id side shares limit time filled"]
  for outcome in traded {
    mark = if outcome.filled < outcome.order.shares { " partial" } else { "" }
    lines.push("{@row(outcome.order)} {@shares_text(outcome.filled)}{mark}")
  }

  pivots = model.pivots(book, @setup)
  if pivots.is_empty() { return lines + ["No order is pivotal."] }
  lines += ["Pivotal orders ({pivots.size})", "id side shares limit time price without it"]
  for (at, without) in pivots { lines.push("{@row(book[at])} {@price_text(without)}") }
  lines
}

pub fn SampleStock.summary(self, name: Str, book: [Order]) -> Text {
  price = @price_text(model.opening_price(book, @setup))
  "{name} {price} {@volume(book)} {@imbalance(book)} {model.pivots(book, @setup).size}"
}

pub fn SampleStock.changes(
  self,
  earlier_name: Str,
  earlier: [Order],
  later: [Order],
) -> List<Text> {
  (before, after) = (@outcomes(earlier), @outcomes(later))
  var rows = List<Text>()
  for was in before {
    match after.first_where(now => now.order.id == was.order.id) {
      some(now) => if now != was {
        rows.push(@change_row(@edits(was.order, now.order), was, now))
      }
      none => rows.push(@change_row("deleted", was, absent(was.order)))
    }
  }

  for now in after {
    if earlier.all(order => order.id != now.order.id) {
      rows.push(@change_row("added", absent(now.order), now))
    }
  }

  if rows.is_empty() { return ["No changes from {earlier_name}."] }
  headings: List<Text> = ["Changes from {earlier_name}", "id edit filled pivotal"]
  headings + rows
}

fn absent(order: Order) -> Outcome { Outcome { order, filled: 0, is_pivotal: false } }

fn SampleStock.edits(self, was: Order, now: Order) -> Text {
  (before, after) =
    (@row(was).words().map(word => copy word), @row(now).words().map(word => copy word))
  var edits = List<Text>()
  for at, label in ["", "", "shares ", "limit ", "time "] {
    if before[at] != after[at] { edits.push("{label}{before[at]} -> {after[at]}") }
  }

  edits.join(", ")
}

fn SampleStock.change_row(self, edits: Str, was: Outcome, now: Outcome) -> Text {
  var filled = @shares_text(was.filled)
  if now.filled != was.filled { filled.add(" -> {@shares_text(now.filled)}") }
  pivotal = match (was.is_pivotal, now.is_pivotal) {
    (true, true) => "yes"
    (true, false) => "yes -> no"
    (false, true) => "no -> yes"
    (false, false) => "no"
  }

  "{was.order.id} {edits} {filled} {pivotal}".words().list().join(" ")
}

// The lines that aren't blank, with their words one space apart.
pub fn plain_lines(text: Str) -> List<Text> {
  text.lines().map(line => line.words().list().join(" ")).filter(line => not line.is_empty())
}
