// Compares each scenario with the book that it was edited from, and with all the earlier ones.
import unicode
import ./auctions { Auction }
import ./fills { Fill }
import ./notation { Tick, limit_text, time_text }
import ./orders { Order }
import ./report { imbalance_text, opening_text, report }
import ./stocks { Stock }

const original_name: Str = "Original book"

pub type History {
  stock: Stock,
  original: Auction,
  // The name and the outcome of the scenario that's being edited, unless that's the original.
  latest: (Text, Auction)? = none,
  // A row for the original, and one for each scenario.
  summaries: List<List<Text>>,
}

pub fn History.new(take original: Auction, stock: Stock) -> History {
  History { stock, summaries: [summary(original_name, original, stock.tick)], original }
}

pub fn History.original_report(self) -> Text {
  "== {original_name} ==\n{report(@original, @stock)}"
}

// Makes the original the book that the next scenario is compared with.
pub fn History.reset(edit self) { @latest = none }

// Records a scenario, and returns its report and comparisons.
pub fn History.add(edit self, take scenario: Auction) -> Text {
  name = "Scenario {@summaries.size}"
  @summaries.push(summary(name, scenario, @stock.tick))
  changes = match @latest {
    some((earlier_name, earlier)) => changes_section(earlier_name, earlier, scenario, @stock.tick)
    none => changes_section(original_name, @original, scenario, @stock.tick)
  }

  text = "== {name} ==\n{report(scenario, @stock)}\n{changes}\n{@summary_table()}"
  @latest = (name, scenario)
  text
}

fn summary(name: Str, auction: Auction, tick: Tick) -> List<Text> {
  price = opening_text(auction.price, tick)
  [
    name,
    price,
    auction.volume.with_commas(),
    imbalance_text(auction),
    auction.pivots.size.with_commas(),
  ]
}

fn History.summary_table(self) -> Text {
  headings: List<List<Text>> = [["So far", "price", "volume", "imbalance", "pivotal"]]
  unicode.format_table(headings + @summaries, [:left, :right, :right, :right, :right])
}

// How one order came out of an auction.
data Outcome { order: Order, filled: Int, is_pivotal: Bool }

fn outcomes_by_id(auction: Auction) -> Map<Text, Outcome> {
  claim every fill in auction.buys + auction.sells { result.has(fill.order.id) }
  claim every id, outcome in result {
    outcome.order.id == id
      and (auction.buys + auction.sells).has(Fill { order: outcome.order, shares: outcome.filled })
      and outcome.is_pivotal == any pivot in auction.pivots { auction.orders[pivot.at].id == id }
  }

  pivotal = Set.of(auction.pivots.map(pivot => copy auction.orders[pivot.at].id))
  Map.of(auction.buys + auction.sells, fill => {
    id = fill.order.id
    (copy id, Outcome { order: fill.order, filled: fill.shares, is_pivotal: pivotal.has(id) })
  })
}

// Returns the id of each order that was edited, or whose fill or pivotal status changed.
fn changed_ids(before: Map<Text, Outcome>, after: Map<Text, Outcome>) -> List<Text> {
  claim every id: Text { result.has(id) == (before.get(id) != after.get(id)) }

  var ids = List<Text>()
  for id, was in before {
    if after.get(id) != was { ids.push(id) }
  }

  for id, _ in after {
    if not before.has(id) { ids.push(id) }
  }

  ids
}

fn changes_section(earlier_name: Str, earlier: Auction, later: Auction, tick: Tick) -> Text {
  before = outcomes_by_id(earlier)
  after = outcomes_by_id(later)
  var rows: List<List<Text>> = [["id", "edit", "filled", "pivotal"]]
  for id in changed_ids(before, after) {
    rows.push(change_row(id, before.get(id), after.get(id), tick))
  }

  if rows.size == 1 { return "No changes from {earlier_name}.\n" }
  "Changes from {earlier_name}\n{unicode.format_table(rows, [])}"
}

// An order that isn't in a book has no fill there, and isn't pivotal.
fn change_row(id: Str, was: Outcome?, now: Outcome?, tick: Tick) -> List<Text> {
  filled = change((was?.filled else 0).with_commas(), (now?.filled else 0).with_commas())
  pivotal = change(yes_or_no(was?.is_pivotal else false), yes_or_no(now?.is_pivotal else false))
  [id, edit_text(was?.order, now?.order, tick), filled, pivotal]
}

fn edit_text(was: Order?, now: Order?, tick: Tick) -> Text {
  before = was else return "added"
  after = now else return "deleted"
  var edits = List<Text>()
  if before.side != after.side { edits.push(change(before.side.name, after.side.name)) }
  if before.shares != after.shares {
    edits.push("shares {change(before.shares.with_commas(), after.shares.with_commas())}")
  }

  if before.limit != after.limit {
    edits.push("limit {change(limit_text(before.limit, tick), limit_text(after.limit, tick))}")
  }

  if before.time != after.time {
    edits.push("time {change(time_text(before.time), time_text(after.time))}")
  }

  edits.join(", ")
}

fn change(before: Str, after: Str) -> Text {
  if before == after { after } else { "{before} -> {after}" }
}

fn yes_or_no(answer: Bool) -> Str {
  if answer { "yes" } else { "no" }
}
