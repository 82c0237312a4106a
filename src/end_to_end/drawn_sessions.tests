// Generated sessions, and what the model expects of them. The books are small, so that most edits
// change the outcome.
import server/scenarios { write_file }
import /src/orders { Order }
import /src/samples { Setup, SmallCollar, SmallOrder, SmallPrice, book_of, buy, sell }
import /src/transcript { Lot, SampleStock, TickSize }
import ./fake_editor { Step, Turn, script_editor }

pub type DrawnBook = List<SmallOrder> where it.size <= 6
pub data DrawnOptions { tick: TickSize, lot: Lot, reference: SmallPrice, collar: SmallCollar? }

const plain_options = DrawnOptions { tick: :cent, lot: :single, reference: 5, collar: none }

pub type Row = Int where 0 <= it <= 7
pub type Edit = delete(Row) | rewrite(Row, SmallOrder) | insert(Row, SmallOrder)
pub type RoundEnding = saved | saved_with_mistake | editor_failed

// One turn in the editor, and the answer at the prompt that follows.
pub data Round { change: Edit, ending: RoundEnding, then_reset: Bool }
pub type Rounds = List<Round> where 1 <= it.size <= 5

// A round, with the orders that its change leads to and the text that the editor saves.
pub data PlayedRound { book: List<Order>, table: Text, ending: RoundEnding, then_reset: Bool }

pub data Session { stock: SampleStock, original: List<Order>, rounds: List<PlayedRound> }

pub fn Session.new(
  drawn: [SmallOrder],
  rounds: [Round],
  options: DrawnOptions = plain_options,
) -> Session {
  DrawnOptions { tick, lot, reference, collar } = options
  stock = SampleStock { tick, lot, setup: Setup { reference, collar } }
  original = book_of(drawn) + [buy("b", 2, 7), sell("s", 2, 3)]

  var played = List<PlayedRound>(), in_table = copy original
  for at, round in rounds {
    book = edited(in_table, round.change, "new{at}")
    rows = book.map(order => stock.cells(order).join(" ")).join("\n")
    table = if round.ending == :saved_with_mistake { "{rows}\noops" } else { rows }
    played.push(PlayedRound { book, table, ending: round.ending, then_reset: round.then_reset })
    if round.ending != :editor_failed { in_table = book }
    if round.then_reset { in_table = original }
  }

  Session { stock, original, rounds: played }
}

fn edited(book: [Order], change: Edit, new_id: Str) -> List<Order> {
  var orders = copy book
  match change {
    :delete(row) => if not book.is_empty() { _ = orders.remove(row % book.size) }
    :rewrite(row, drawn) => if not book.is_empty() {
      orders[row % book.size] = Order { ..book_of([drawn])[0], id: book[row % book.size].id }
    }
    :insert(row, drawn) =>
      orders.insert(row % (book.size + 1), Order { ..book_of([drawn])[0], id: new_id })
  }

  orders
}

// Writes orders.csv, and scripts the editor. In each round, it takes `first_steps` before it saves.
pub fn Session.set_up(self, first_steps: fn(Int) -> List<Step>) {
  write_file("orders.csv", @orders_file())
  var turns = List<Turn>()
  for at, round in @rounds {
    var turn = first_steps(at)
    turn.push(:save(round.table))
    if round.ending == :editor_failed { turn.push(:fail_at_exit) }
    turns.push(turn)
  }

  script_editor(turns)
}

// The stock is X, and its rows are among those of two others with nearly the same symbol.
pub fn Session.orders_file(self) -> Text {
  var file = "symbol,id,side,shares,limit,time\n"
  for order in @original {
    for symbol in ["XX", "X", "x"] { file.add("{symbol},{@stock.cells(order).join(",")}\n") }
  }

  file
}

pub fn Session.options(self) -> Text {
  var options = "-r {@stock.price_text(@stock.setup.reference)} --tick {@stock.price_text(1)}"
  if @stock.setup.collar is some(percent) { options.add(" --collar {percent}") }
  options
}

pub fn Session.command(self) -> Text { "EDITOR=vi orders.csv X {@options()}" }

// What's typed at the prompts. The last answer quits.
pub fn Session.answers(self) -> Text {
  answers = @rounds[..@rounds.size - 1].map(round => if round.then_reset { "r\n" } else { "e\n" })
  "{answers.join("")}q\n"
}

// The lines that the session should print.
pub fn Session.transcript(self) -> List<Text> {
  var lines: List<Text> = ["== Original book =="]
  lines += @stock.report(@original)
  var summaries: List<Text> = ["So far price volume imbalance pivotal"]
  summaries.push(@stock.summary("Original book", @original))

  var compared = copy @original, compared_name = "Original book"
  for round in @rounds {
    if round.ending == :saved {
      name = "Scenario {summaries.size - 1}"
      summaries.push(@stock.summary(name, round.book))
      lines.push("== {name} ==")
      lines += @stock.report(round.book)
      lines += @stock.changes(compared_name, compared, round.book) + summaries
      (compared, compared_name) = (round.book, name)
    }

    if round.then_reset { (compared, compared_name) = (@original, "Original book") }
  }

  lines
}

// The code that it should exit with, if no report is lost and no save fails.
pub fn Session.exit_code(self) -> u8 {
  if @rounds[@rounds.size - 1].ending == :saved { 0 } else { 1 }
}
