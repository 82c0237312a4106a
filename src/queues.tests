import ./model
import ./samples { SmallOrder, SmallPrice, at_market, book_of, buy, sell }

fn queued_ids(book: [Order], side: Side) -> Text {
  Queue.new(book, side).orders.map(order => copy order.id).join(" ")
}

test "the highest buy and the lowest sell come first, and then the earliest" {
  book = [
    buy("low", 1, 10, time: 1),
    buy("late", 1, 11, time: 3),
    buy("early", 1, 11, time: 2),
    sell("high", 1, 11, time: 1),
    sell("late", 1, 10, time: 3),
    sell("early", 1, 10, time: 2),
  ]
  expect queued_ids(book, :buy) == "early late low"
  expect queued_ids(book, :sell) == "early late high"
}

test "orders with the same limit and time keep the book's order" {
  expect queued_ids([buy("c", 1, 10), buy("a", 9, 10), buy("b", 5, 10)], :buy) == "c a b"
}

test "market orders come before the most extreme limit, by time and then by row" {
  side = each(Side.all)
  book = [
    if side == :buy { buy("limit", 1, Int.max_value()) } else { sell("limit", 1, 1) },
    at_market("late", side, 1, time: 2),
    at_market("upper", side, 1, time: 1),
    at_market("lower", side, 1, time: 1),
  ]
  expect queued_ids(book, side) == "upper lower late limit"
}

test "a side offers the shares of each order whose limit allows the price" (
  drawn: List<SmallOrder>,
  price: SmallPrice,
) {
  book = book_of(drawn)
  expect Queue.new(book, :buy).shares_at(price) == model.willing_shares(book, :buy, price)
  expect Queue.new(book, :sell).shares_at(price) == model.willing_shares(book, :sell, price)
}
