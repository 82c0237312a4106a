// Orders for the tests of the other modules.
import ./orders { Order, Price, Shares, Side, Time }

pub fn buy(id: Str, shares: Shares, limit: Price, time: Time = 0) -> Order {
  Order { id, side: :buy, shares, limit, time }
}

pub fn sell(id: Str, shares: Shares, limit: Price, time: Time = 0) -> Order {
  Order { id, side: :sell, shares, limit, time }
}

// Generated books draw on few values, so that they often cross and often tie.
pub const top_price = 9
pub type SmallPrice = Int where 1 <= it <= top_price
type SmallShares = Int where 1 <= it <= 4
type SmallTime = Int where 0 <= it <= 3
pub data SmallOrder { side: Side, shares: SmallShares, limit: SmallPrice, time: SmallTime }

pub fn book_of(drawn: [SmallOrder]) -> List<Order> {
  List.filled_by(drawn.size, at => {
    SmallOrder { side, shares, limit, time } = drawn[at]
    Order { id: "o{at}", side, shares, limit, time }
  })
}
