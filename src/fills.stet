// Shares out the executed volume among one side's orders.
import ./orders { Order, Price, offered, outranks }
import ./queues { Queue }

// How many of an order's shares traded, which may be none.
pub data Fill { order: Order, shares: Int }

pub fn Fill.is_partial(self) -> Bool { 0 < @shares < @order.shares }

// Nobody trades more than they ordered, or at a price that their limit rules out.
pub spec fn keeps_limits(fills: [Fill], opening: Price?) -> Bool {
  every fill in fills {
    0 <= fill.shares <= fill.order.shares
      and (fill.shares == 0 or (opening is some(price) and fill.order.accepts(price)))
  }
}

// An order only gets shares if every order that outranks it is filled in full.
pub spec fn keeps_priority(fills: [Fill]) -> Bool {
  every first in fills {
    every second in fills {
      if outranks(first.order, second.order) and second.shares > 0 {
        first.shares == first.order.shares
      }
    }
  }
}

// No limit order gets a share while a market order is left short.
pub spec fn market_goes_first(fills: [Fill]) -> Bool {
  every short in fills {
    every other in fills {
      if short.order.limit is :market and short.shares < short.order.shares {
        other.order.limit is :market or other.shares == 0
      }
    }
  }
}

// An order only gets shares if every order that's listed before it is filled in full.
pub spec fn fills_in_turn(fills: [Fill]) -> Bool {
  every later in 0..fills.size {
    every earlier in 0..later {
      fills[later].shares == 0 or fills[earlier].shares == fills[earlier].order.shares
    }
  }
}

// At most one order is partly filled. Of those that get shares, it has the worst limit, and the
// latest time at that limit.
pub spec fn only_last_is_partial(fills: [Fill]) -> Bool {
  every i, partial in fills {
    every j, other in fills {
      if 0 < partial.shares < partial.order.shares and j != i and other.shares > 0 {
        other.shares == other.order.shares and not outranks(partial.order, other.order)
      }
    }
  }
}

// Returns a fill for each order, in the queue's order.
pub fn allocate(queue: Queue, opening: Price?, volume: Int) -> List<Fill> {
  proved require if opening is some(price) {
    0 <= volume <= offered(queue.orders, queue.side, price)
  } else {
    volume == 0
  }

  claim result.map(fill => fill.order) == queue.orders
  claim result.sum(fill => fill.shares) == volume
  claim keeps_limits(result, opening)
  claim keeps_priority(result)
  claim market_goes_first(result)
  claim fills_in_turn(result)
  claim only_last_is_partial(result)

  var fills = List<Fill>(), left = volume
  for at, order in queue.orders {
    invariant fills.size == at and every i in 0..at { fills[i].order == queue.orders[i] }
    invariant left >= 0 and fills.sum(fill => fill.shares) + left == volume
    invariant if opening is some(price) {
      left <= offered(queue.orders[at..], queue.side, price)
    } else {
      left == 0
    }

    invariant left == 0 or every fill in fills { fill.shares == fill.order.shares }

    shares = min(left, order.shares)
    fills.push(Fill { order, shares })
    left -= shares
  }

  fills
}

// Returns the market orders' shares that didn't trade.
pub fn market_shortfall(fills: [Fill]) -> Int {
  fills.sum(fill => if fill.order.limit is :market { fill.order.shares - fill.shares } else { 0 })
}
