// Finds the opening price. It reads a book through its queues, so it can also price the book
// without one of its orders, and needn't sort again.
import ./orders { Order, Price, keeps_row_order, offered }
import ./queues { Queue }
import ./terms { Terms }

// The shares that would trade at a price.
pub spec fn volume(orders: [Order], price: Price) -> Int {
  min(offered(orders, :buy, price), offered(orders, :sell, price))
}

// The shares that are willing to trade at a price, and would find no counterparty.
pub spec fn imbalance(orders: [Order], price: Price) -> Int {
  gap(offered(orders, :buy, price), offered(orders, :sell, price))
}

spec fn gap(a: Int, b: Int) -> Int { max(a - b, b - a) }

// The auction's rule: most shares, then smallest imbalance, then nearest to the reference price.
pub spec fn beats(orders: [Order], reference: Price, winner: Price, loser: Price) -> Bool {
  if volume(orders, winner) != volume(orders, loser) {
    return volume(orders, winner) > volume(orders, loser)
  }

  if imbalance(orders, winner) != imbalance(orders, loser) {
    return imbalance(orders, winner) < imbalance(orders, loser)
  }

  gap(winner, reference) < gap(loser, reference)
}

// The opening price is allowed, and beats every other price that is. There's none if nothing can
// trade at any of them.
pub spec fn opens_at(orders: [Order], terms: Terms, opening: Price?) -> Bool {
  if opening is some(price) {
    terms.allows(price) and volume(orders, price) > 0 and every other: Price {
      if terms.allows(other) {
        other == price or beats(orders, terms.reference, price, other)
      }
    }
  } else {
    every price: Price {
      if terms.allows(price) { volume(orders, price) == 0 }
    }
  }
}

// The shares that each side is willing to trade at one price.
pub data Depth { demand: Int, supply: Int } where demand >= 0 and supply >= 0

pub fn Depth.volume(self) -> Int { min(@demand, @supply) }
pub fn Depth.imbalance(self) -> Int { (@demand - @supply).abs() }

// A greater score wins. Between equal scores, the reference price decides.
fn Depth.score(self) -> (Int, Int) { (@volume(), -@imbalance()) }

pub type Book {
  pub readonly orders: List<Order>,
  pub readonly buys: Queue,
  pub readonly sells: Queue,
}
  claim @buys.side == :buy and @sells.side == :sell
  claim is_permutation(@buys.orders, @orders.filter(order => order.side == :buy))
  claim is_permutation(@sells.orders, @orders.filter(order => order.side == :sell))
  claim keeps_row_order(@buys.orders, @orders, :buy)
    and keeps_row_order(@sells.orders, @orders, :sell)
  claim every price: Price {
    offered(@buys.orders, :buy, price) == offered(@orders, :buy, price)
  }
  claim every price: Price {
    offered(@sells.orders, :sell, price) == offered(@orders, :sell, price)
  }

pub fn Book.new(take orders: List<Order>) -> Book {
  claim result.orders == old orders

  buys = Queue.new(orders, :buy)
  sells = Queue.new(orders, :sell)
  Book { orders, buys, sells }
}

// The book's orders, apart from the one at this position, if there is one.
pub spec fn Book.remaining(self, without: Size?) -> [Order] {
  if without is some(at) and at < @orders.size { @orders.without(at) } else { @orders }
}

pub fn Book.depth(self, price: Price, without: Size? = none) -> Depth {
  proved require if without is some(at) { at < @orders.size }
  claim never panics
  claim result.demand == offered(@remaining(without), :buy, price)
  claim result.supply == offered(@remaining(without), :sell, price)

  var demand = @buys.shares_at(price), supply = @sells.shares_at(price)
  if without is some(at) and @orders[at].accepts(price) {
    match @orders[at].side {
      :buy => demand -= @orders[at].shares
      :sell => supply -= @orders[at].shares
    }
  }

  Depth { demand, supply }
}

// Returns the opening price, leaving out the order at the position `without`.
pub fn Book.opening_price(self, terms: Terms, without: Size? = none) -> Price? {
  proved require if without is some(at) { at < @orders.size }
  claim opens_at(@remaining(without), terms, result)

  peak = @peak(terms, without)
  if @depth(peak, without).volume() == 0 { return none }
  @nearest_tie(peak, terms, without)
}

// Returns an allowed price with the best score. As the price rises, demand falls and supply grows.
// So the score improves until they cross and worsens after that. It's best on one side of the
// crossing, or at the allowed price that's nearest to it.
fn Book.peak(self, terms: Terms, without: Size?) -> Price {
  proved require if without is some(at) { at < @orders.size }
  claim is_peak(@remaining(without), terms, result)

  spec orders = @remaining(without)
  var low = terms.lowest(), high = terms.highest()
  while high - low > 1 {
    invariant terms.lowest() <= low <= high <= terms.highest()
    invariant low == terms.lowest() or offered(orders, :buy, low) >= offered(orders, :sell, low)
    invariant high == terms.highest() or offered(orders, :buy, high) < offered(orders, :sell, high)

    middle = low + (high - low) / 2
    depth = @depth(middle, without)
    if depth.demand >= depth.supply { low = middle } else { high = middle }
  }

  prove every other: Price {
    if terms.allows(other) and other <= low { not outscores(orders, other, low) }
  } by {
    curves_slope(orders, other, low)
  }

  prove every other: Price {
    if terms.allows(other) and other >= high { not outscores(orders, other, high) }
  } by {
    curves_slope(orders, high, other)
  }

  if @depth(low, without).score() >= @depth(high, without).score() { low } else { high }
}

// The prices that tie with the peak form an unbroken range. Returns the one nearest the reference.
fn Book.nearest_tie(self, peak: Price, terms: Terms, without: Size?) -> Price {
  proved require if without is some(at) { at < @orders.size }
  proved require is_peak(@remaining(without), terms, peak)
  claim terms.allows(result) and ties(@remaining(without), result, peak)
  claim every other: Price {
    if terms.allows(other) and other != result and ties(@remaining(without), other, peak) {
      gap(result, terms.reference) < gap(other, terms.reference)
    }
  }

  spec orders = @remaining(without)
  reference = terms.reference
  best = @depth(peak, without).score()
  if @depth(reference, without).score() == best { return reference }

  var inside = peak, outside = reference
  while (outside - inside).abs() > 1 {
    invariant terms.allows(inside)
      and ties(orders, inside, peak)
      and not ties(orders, outside, peak)
    invariant inside < outside <= reference or reference <= outside < inside

    middle = inside + (outside - inside) / 2
    if @depth(middle, without).score() == best { inside = middle } else { outside = middle }
  }

  prove every other: Price {
    if terms.allows(other) and (inside < outside < other or other < outside < inside) {
      not ties(orders, other, peak)
    }
  } by {
    no_dip(orders, min(inside, other), outside, max(inside, other))
  }

  inside
}

spec fn is_peak(orders: [Order], terms: Terms, peak: Price) -> Bool {
  terms.allows(peak) and every other: Price {
    if terms.allows(other) { not outscores(orders, other, peak) }
  }
}

spec fn outscores(orders: [Order], winner: Price, loser: Price) -> Bool {
  volume(orders, winner) > volume(orders, loser)
    or (volume(orders, winner) == volume(orders, loser)
      and imbalance(orders, winner) < imbalance(orders, loser))
}

spec fn ties(orders: [Order], a: Price, b: Price) -> Bool {
  volume(orders, a) == volume(orders, b) and imbalance(orders, a) == imbalance(orders, b)
}

// As the price rises, demand never grows and supply never falls.
proof fn curves_slope(orders: [Order], low: Price, high: Price) {
  require low <= high

  claim offered(orders, :buy, low) >= offered(orders, :buy, high)
  claim offered(orders, :sell, low) <= offered(orders, :sell, high)
}

// A price never scores worse than both a lower price and a higher one.
proof fn no_dip(orders: [Order], low: Price, middle: Price, high: Price) {
  require low <= middle <= high

  claim not (outscores(orders, low, middle) and outscores(orders, high, middle))

  // The volume is the lesser of two curves that slope opposite ways, and the imbalance is their
  // gap.
  curves_slope(orders, low, middle)
  curves_slope(orders, middle, high)  // They keep those slopes on both sides of the middle.
}

// The rule leaves no choice: a book has only one opening price.
pub proof fn opening_is_unique(orders: [Order], terms: Terms, a: Price?, b: Price?) {
  require opens_at(orders, terms, a), opens_at(orders, terms, b)

  claim a == b
}
