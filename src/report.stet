// Writes an auction's price, fills and pivotal orders for the analyst to read.
import unicode
import ./auctions { Auction }
import ./fills { market_shortfall }
import ./notation { Tick, collar_text, order_cells, price_text }
import ./orders { Price }
import ./stocks { Stock }

const order_headings: List<Text> = ["id", "side", "shares", "limit", "time"]
const alignments: List<unicode.Align> = [:left, :left, :right, :right, :left, :right]

pub fn report(auction: Auction, stock: Stock) -> Text {
  remarks = collar_line(auction, stock.tick) + shortfall_line(auction)
  price = auction.price
    else return "{stock.symbol} has no opening price, since no shares can trade.\n{remarks}"

  var text = "{stock.symbol} opens at {price_text(price, stock.tick)} "
  text.add("(reference {price_text(auction.terms.reference, stock.tick)}).\n")
  text.add("Volume: {auction.volume.with_noun("share")}. Imbalance: {imbalance_text(auction)}.\n")
  "{text}{remarks}\n{fills_section(auction, stock.tick)}\n{pivots_section(auction, stock.tick)}"
}

pub fn opening_text(opening: Price?, tick: Tick) -> Text {
  if opening is some(price) { price_text(price, tick) } else { "no price" }
}

pub fn imbalance_text(auction: Auction) -> Text {
  if auction.surplus == 0 { return "none" }
  side = if auction.surplus > 0 { "buy" } else { "sell" }
  "{auction.surplus.abs().with_commas()} to {side}"
}

fn collar_line(auction: Auction, tick: Tick) -> Text {
  collar = auction.terms.collar else return ""
  ends = "Collar: {collar_text(collar, tick)}."
  if auction.price_without_collar == auction.price { return "{ends}\n" }
  "{ends} Without it, the price would be {opening_text(auction.price_without_collar, tick)}.\n"
}

// Only one side's market orders can be left short, since they'd trade with the other's.
fn shortfall_line(auction: Auction) -> Text {
  to_buy = market_shortfall(auction.buys)
  to_sell = market_shortfall(auction.sells)
  if to_buy > 0 {
    return "Market orders left unfilled: {to_buy.with_commas()} to buy.\n"
  }

  if to_sell > 0 {
    return "Market orders left unfilled: {to_sell.with_commas()} to sell.\n"
  }

  ""
}

fn fills_section(auction: Auction, tick: Tick) -> Text {
  var rows: List<List<Text>> = [order_headings + ["filled"]]
  for fill in auction.buys + auction.sells {
    if fill.shares == 0 { continue }
    var row = order_cells(fill.order, tick, with_commas: true)
    row.push(fill.shares.with_commas())
    if fill.is_partial() { row.push("partial") }
    rows.push(row)
  }

  heading = "Fills ({(rows.size - 1).with_commas()} of {auction.orders.size.with_noun("order")})"
  "{heading}\n{unicode.format_table(rows, alignments)}"
}

fn pivots_section(auction: Auction, tick: Tick) -> Text {
  if auction.pivots.is_empty() { return "No order is pivotal.\n" }

  var rows: List<List<Text>> = [order_headings + ["price without it"]]
  for pivot in auction.pivots {
    var row = order_cells(auction.orders[pivot.at], tick, with_commas: true)
    row.push(opening_text(pivot.price_without, tick))
    rows.push(row)
  }

  "Pivotal orders ({auction.pivots.size.with_commas()})\n{unicode.format_table(rows, alignments)}"
}
