// The outcome of an auction. The spec's rules are claims on its type, so no code can build or show
// an outcome that breaks one.
import ./fills {
  Fill, allocate, fills_in_turn, keeps_limits, keeps_priority, market_goes_first,
  only_last_is_partial,
}
import ./orders { Order, Price, Side, is_valid_book, keeps_row_order, offered }
import ./pivots { Pivot, find_pivots, lists_pivots }
import ./pricing { Book, Depth, opening_is_unique, opens_at }
import ./terms { Terms }

pub type Auction {
  pub readonly orders: List<Order>,
  pub readonly terms: Terms,
  pub readonly price: Price?,
  pub readonly price_without_collar: Price?,
  pub readonly volume: Int,
  // The shares bid minus the shares offered, at the opening price.
  pub readonly surplus: Int,
  pub readonly buys: List<Fill>,
  pub readonly sells: List<Fill>,
  pub readonly pivots: List<Pivot>,
}
  // An id names just one order, so comparisons can match orders by id.
  claim is_valid_book(@orders)
  // Of the allowed prices, this one executes the most shares, and then has the smallest imbalance,
  // and then is nearest to the reference price.
  claim opens_at(@orders, @terms, @price)
  claim opens_at(@orders, @terms.without_collar(), @price_without_collar)
  // However thin the book is, it never opens outside the collar, or above the largest limit.
  claim if @price is some(price) {
    price <= @terms.ceiling
      and if @terms.collar is some(collar) { collar.low <= price <= collar.high }
  }
  claim if @price is some(price) {
    @volume == pricing.volume(@orders, price)
      and @surplus == offered(@orders, :buy, price) - offered(@orders, :sell, price)
  } else {
    @volume == 0 and @surplus == 0
  }
  // Each order has exactly one fill, on its own side.
  claim is_permutation(@buys.map(fill => fill.order), @orders.filter(order => order.side == :buy))
  claim is_permutation(@sells.map(fill => fill.order), @orders.filter(order => order.side == :sell))
  // Shares bought equal shares sold, and both equal the executed volume.
  claim @buys.sum(fill => fill.shares) == @volume and @sells.sum(fill => fill.shares) == @volume
  // Nobody trades beyond their limit or their size.
  claim keeps_limits(@buys, @price) and keeps_limits(@sells, @price)
  // Nobody jumps the queue.
  claim keeps_priority(@buys) and keeps_priority(@sells)
  claim market_goes_first(@buys) and market_goes_first(@sells)
  // Between orders with the same limit and time, the one that's higher in the book goes first.
  claim keeps_row_order(@buys.map(fill => fill.order), @orders, :buy) and fills_in_turn(@buys)
  claim keeps_row_order(@sells.map(fill => fill.order), @orders, :sell) and fills_in_turn(@sells)
  // At most one order on a side is partly filled, and it's the last to get shares.
  claim only_last_is_partial(@buys) and only_last_is_partial(@sells)
  // The pivotal orders are all listed, and no others are.
  claim lists_pivots(@orders, @terms, @price, @pivots)

pub fn Auction.run(take orders: List<Order>, terms: Terms) -> Auction {
  proved require is_valid_book(orders)
  claim result.orders == old orders and result.terms == terms
  claim terminates
  claim never panics

  book = Book.new(orders)
  price = book.opening_price(terms)
  depth = if price is some(opening) { book.depth(opening) } else { Depth { demand: 0, supply: 0 } }
  Auction {
    orders: book.orders,
    terms,
    price,
    price_without_collar: book.opening_price(terms.without_collar()),
    volume: depth.volume(),
    surplus: depth.demand - depth.supply,
    buys: allocate(book.buys, price, depth.volume()),
    sells: allocate(book.sells, price, depth.volume()),
    pivots: find_pivots(book, terms, price),
  }
}

// An order is reported as pivotal exactly when running the auction again without it gives a
// different price, and that's the price that is reported for it.
pub proof fn pivotal_means_a_different_price(whole: Auction, rerun: Auction, at: Size) {
  require at < whole.orders.size
  require rerun.orders == whole.orders.without(at) and rerun.terms == whole.terms

  claim whole.pivots.any(pivot => pivot.at == at) == (rerun.price != whole.price)
  claim every pivot in whole.pivots { pivot.at != at or pivot.price_without == rerun.price }

  prove every pivot in whole.pivots {
    if pivot.at == at { pivot.price_without == rerun.price }
  } by {
    opening_is_unique(rerun.orders, rerun.terms, rerun.price, pivot.price_without)
  }
}

// Market orders are never left short on both sides, so the report only needs to name one.
pub proof fn only_one_side_is_short(auction: Auction) {
  claim not (leaves_market_short(auction.buys) and leaves_market_short(auction.sells))

  // If they were, both sides would offer more than the volume, even at the reference price.
  price = auction.price else auction.terms.reference
  if leaves_market_short(auction.buys) and leaves_market_short(auction.sells) {
    short_side_offers_more(auction.buys, auction.orders, :buy, price)
    short_side_offers_more(auction.sells, auction.orders, :sell, price)
  }
}

proof fn short_side_offers_more(fills: [Fill], orders: [Order], side: Side, price: Price) {
  require is_permutation(fills.map(fill => fill.order), orders.filter(order => order.side == side))
  require every fill in fills { fill.shares <= fill.order.shares }
  require market_goes_first(fills), leaves_market_short(fills)

  claim fills.sum(fill => fill.shares) < offered(orders, side, price)

  prove every fill in fills { fill.order.side == side }
  prove offered(orders, side, price) == offered(fills.map(fill => fill.order), side, price)
}

spec fn leaves_market_short(fills: [Fill]) -> Bool {
  any fill in fills {
    fill.order.limit is :market and fill.shares < fill.order.shares
  }
}

// A book of only market orders opens at the reference, if it opens at all.
pub proof fn market_orders_set_no_price(auction: Auction) {
  require every order in auction.orders { order.limit is :market }

  claim auction.price is none or auction.price == auction.terms.reference

  if auction.price is some(price) {
    prove offered(auction.orders, :buy, price)
      == offered(auction.orders, :buy, auction.terms.reference)
  }
}
