// A slow and obvious auction, written from the spec's words. It calls none of the program's code.
import ./orders { Order, Price }
import ./samples { Setup, top_price }

// Tries every price, up to one that's above all the limits and reference prices of the samples.
pub fn opening_price(orders: [Order], setup: Setup) -> Price? {
  var ranked = List<(Int, Int, Int, Price)>()
  for price in 1..=top_price + 1 {
    if setup.ceiling is some(ceiling) and price > ceiling { continue }
    wanted =
      orders.filter(order => order.side == :buy and price <= order.limit).sum(order => order.shares)
    for_sale = orders
      .filter(order => order.side == :sell and price >= order.limit)
      .sum(order => order.shares)
    traded = min(wanted, for_sale)
    if traded == 0 { continue }
    ranked.push((-traded, (wanted - for_sale).abs(), (price - setup.reference).abs(), price))
  }

  (try ranked.min()).3
}

// Lines up each side's willing shares, and pairs them off. Returns what each order traded.
pub fn filled_shares(orders: [Order], opening: Price?) -> List<Int> {
  var filled = List.filled(orders.size, 0)
  price = opening else return filled

  var bids = List<(Int, Int, Int)>(), offers = List<(Int, Int, Int)>()
  for at, order in orders {
    for _ in 0..order.shares {
      if order.side == :buy and price <= order.limit { bids.push((-order.limit, order.time, at)) }
      if order.side == :sell and price >= order.limit { offers.push((order.limit, order.time, at)) }
    }
  }

  bids.sort()
  offers.sort()
  for pair in 0..min(bids.size, offers.size) {
    filled[bids[pair].2] += 1
    filled[offers[pair].2] += 1
  }

  filled
}

// Takes out each order in turn. Returns the position and the new price of those that change it.
pub fn pivots(orders: [Order], setup: Setup) -> List<(Int, Price?)> {
  var found = List<(Int, Price?)>()
  for at in 0..orders.size {
    var rest = copy orders
    _ = rest.remove(at)
    price = opening_price(rest, setup)
    if price != opening_price(orders, setup) { found.push((at, price)) }
  }

  found
}
