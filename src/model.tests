// A slow and obvious auction, written from the spec's words. It calls none of the program's code.
import ./orders { Order, Price, Side }
import ./samples { Setup, top_price }

fn is_willing(order: Order, price: Price) -> Bool {
  match order.limit {
    :market => true
    :at(limit) => if order.side == :buy { price <= limit } else { price >= limit }
  }
}

pub fn willing_shares(orders: [Order], side: Side, price: Price) -> Int {
  orders.filter(order => order.side == side and is_willing(order, price)).sum(order => order.shares)
}

// Market orders come first, then the best limits, and then the earliest times.
pub fn rank(order: Order) -> (Int, Int, Int) {
  match order.limit {
    :market => (0, 0, order.time)
    :at(limit) => (1, if order.side == :buy { -limit } else { limit }, order.time)
  }
}

// Stops at a price that's above all the limits, reference prices and collars of the samples.
pub fn allowed_prices(setup: Setup) -> List<Price> {
  var prices = List<Price>()
  for price in 1..=2 * top_price + 1 {
    if setup.ceiling is some(ceiling) and price > ceiling { continue }
    distance = (price - setup.reference).abs()
    if setup.collar is some(percent) and distance * 100 > percent * setup.reference { continue }
    prices.push(price)
  }

  prices
}

// Tries every allowed price.
pub fn opening_price(orders: [Order], setup: Setup) -> Price? {
  var ranked = List<(Int, Int, Int, Price)>()
  for price in allowed_prices(setup) {
    wanted = willing_shares(orders, :buy, price)
    for_sale = willing_shares(orders, :sell, price)
    traded = min(wanted, for_sale)
    if traded == 0 { continue }
    ranked.push((-traded, (wanted - for_sale).abs(), (price - setup.reference).abs(), price))
  }

  (try ranked.min()).3
}

// Lines up each side's willing shares, and pairs them off. Returns what each order traded.
pub fn filled_shares(orders: [Order], opening: Price?) -> List<Int> {
  var filled = List.filled(orders.size, 0)
  price = opening else return filled

  var bids = List<((Int, Int, Int), Int)>(), offers = List<((Int, Int, Int), Int)>()
  for at, order in orders {
    if not is_willing(order, price) { continue }
    for _ in 0..order.shares {
      if order.side == :buy { bids.push((rank(order), at)) } else { offers.push((rank(order), at)) }
    }
  }

  bids.sort()
  offers.sort()
  for pair in 0..min(bids.size, offers.size) {
    filled[bids[pair].1] += 1
    filled[offers[pair].1] += 1
  }

  filled
}

// Takes out each order in turn. Returns the position and the new price of those that change it.
pub fn pivots(orders: [Order], setup: Setup) -> List<(Int, Price?)> {
  var found = List<(Int, Price?)>()
  for at in 0..orders.size {
    var rest = copy orders
    _ = rest.remove(at)
    price = opening_price(rest, setup)
    if price != opening_price(orders, setup) { found.push((at, price)) }
  }

  found
}
