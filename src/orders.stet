// An order, and its place in the queue.

// The auction counts prices in ticks, so all of its arithmetic is on integers.
pub type Price = Int where it >= 1
pub type Shares = Int where it >= 1

// Nanoseconds since midnight.
pub type Time = Int where 0 <= it < 86_400_000_000_000

pub type Side = buy | sell
pub type Limit = market | at(Price)
pub data Order { id: Text, side: Side, shares: Shares, limit: Limit, time: Time }

// Returns whether the order's limit lets it trade at this price.
pub fn Order.accepts(self, price: Price) -> Bool {
  claim if @limit is :market { result }
  claim if @side == :buy and @limit is :at(limit) { result == (price <= limit) }
  claim if @side == :sell and @limit is :at(limit) { result == (price >= limit) }

  :at(limit) = @limit else return true
  match @side {
    :buy => price <= limit
    :sell => price >= limit
  }
}

// Among the orders of one side, the one with the lowest key is filled first.
pub fn Order.priority_key(self) -> (Int, Int) {
  :at(limit) = @limit else return (Int.min_value(), @time)
  match @side {
    :buy => (-limit, @time)
    :sell => (limit, @time)
  }
}

// `first` has a better limit than `second`, or the same limit and an earlier time. A market order
// counts as better than any limit.
pub spec fn outranks(first: Order, second: Order) -> Bool {
  if first.limit == second.limit { return first.time < second.time }
  :at(first_limit) = first.limit else return true
  :at(second_limit) = second.limit else return false
  if first.side == :buy { first_limit > second_limit } else { first_limit < second_limit }
}

// The shares that one side of the book is willing to trade at a price.
pub spec fn offered(orders: [Order], side: Side, price: Price) -> Int {
  orders.sum(order => if order.side == side and order.accepts(price) { order.shares } else { 0 })
}

// No two orders have the same id, and all their shares add up to an Int.
pub spec fn is_valid_book(orders: [Order]) -> Bool {
  orders.all_distinct(order => order.id) and orders.sum(order => order.shares) <= Int.max_value()
}

// `queued` has the book's orders for one side, and those that tie are still in the book's order.
pub spec fn keeps_row_order(queued: [Order], book: [Order], side: Side) -> Bool {
  keeps_ties(queued, book.filter(order => order.side == side), (a, b) => outranks(a, b))
}
