import ./model
import ./samples { Setup, SmallOrder, around, at_market, book_of, buy, sell }

fn pivots_of(orders: [Order], terms: Terms) -> List<(Int, Price?)> {
  book = Book.new(orders)
  pivots = find_pivots(book, terms, book.opening_price(terms))
  pivots.map(pivot => (Int(pivot.at), pivot.price_without))
}

test "an order is pivotal if nothing would trade without it" {
  expect pivots_of([buy("a", 5, 10), sell("b", 5, 10), sell("c", 5, 10)], around(10)) == [(0, none)]
}

test "an order that gets no shares can be pivotal, through the imbalance" {
  orders = [buy("a", 100, 12), buy("unfilled", 50, 10), sell("c", 100, 10)]
  expect pivots_of(orders, around(10)) == [(0, some(10)), (1, some(10)), (2, none)]
}

test "a book that doesn't cross has no pivotal orders" {
  expect pivots_of([buy("a", 5, 9), sell("b", 5, 10)], around(10)).is_empty()
}

test "the price without an order keeps to the same collar" {
  orders = [at_market("a", :buy, 5), sell("near", 5, 10), sell("stray", 5, 99)]
  expect pivots_of(orders, around(10)) == [(0, none), (1, some(99))]
  expect pivots_of(orders, Terms.new(10, 999, percent: 50)) == [(0, none), (1, none)]
}

test "the pivotal orders match the model's" (drawn: List<SmallOrder>, setup: Setup) {
  orders = book_of(drawn)
  expect pivots_of(orders, setup.terms()) == model.pivots(orders, setup)
}
