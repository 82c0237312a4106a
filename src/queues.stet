// One side of a book, in the order in which it's filled.
import ./orders { Order, Price, Side, keeps_row_order, offered, outranks }

pub type Queue {
  pub readonly side: Side,
  pub readonly orders: List<Order>,
  // Item i is the total of the first i orders' shares, so there's one more item than orders.
  shares_ahead: List<Int>,
}
  claim every order in @orders { order.side == @side }
  claim every later in 0..@orders.size {
    every earlier in 0..later { not outranks(@orders[later], @orders[earlier]) }
  }
  claim @shares_ahead.size == @orders.size + 1
  claim every count in 0..@orders.size + 1 {
    @shares_ahead[count] == @orders[..count].sum(order => order.shares)
  }

// Queues the book's orders for one side. Those with the same limit and time keep the book's order.
// The side's shares have to add up to an Int.
pub fn Queue.new(book: [Order], side: Side) -> Queue {
  claim result.side == side
  claim is_permutation(result.orders, book.filter(order => order.side == side))
  claim keeps_row_order(result.orders, book, side)
  claim every price: Price {
    offered(result.orders, side, price) == offered(book, side, price)
  }

  var orders = book.filter(order => order.side == side)
  orders.sort_by(order => order.priority_key())

  var shares_ahead: List<Int> = [0]
  for at, order in orders { shares_ahead.push(shares_ahead[at] + order.shares) }

  Queue { side, orders, shares_ahead }
}

// Returns the shares that this side is willing to trade at a price, in logarithmic time.
pub fn Queue.shares_at(self, price: Price) -> Int {
  claim result == offered(@orders, @side, price)

  @shares_ahead[@orders.partition_point(order => order.accepts(price))]
}
