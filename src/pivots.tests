import ./model
import ./samples { Setup, SmallOrder, around, book_of, buy, sell }

fn pivots_of(orders: [Order], terms: Terms) -> List<(Int, Price?)> {
  book = Book.new(orders)
  pivots = find_pivots(book, terms, book.opening_price(terms))
  pivots.map(pivot => (Int(pivot.at), pivot.price_without))
}

test "an order is pivotal if nothing would trade without it" {
  expect pivots_of([buy("a", 5, 10), sell("b", 5, 10), sell("c", 5, 10)], around(10)) == [(0, none)]
}

test "an order that gets no shares can be pivotal, through the imbalance" {
  orders = [buy("a", 100, 12), buy("unfilled", 50, 10), sell("c", 100, 10)]
  expect pivots_of(orders, around(10)) == [(0, some(10)), (1, some(10)), (2, none)]
}

test "a book that doesn't cross has no pivotal orders" {
  expect pivots_of([buy("a", 5, 9), sell("b", 5, 10)], around(10)).is_empty()
}

test "the pivotal orders match the model's" (drawn: List<SmallOrder>, setup: Setup) {
  orders = book_of(drawn)
  expect pivots_of(orders, setup.terms()) == model.pivots(orders, setup)
}
