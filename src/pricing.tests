import ./model
import ./orders { Side }
import ./samples { Setup, SmallOrder, around, at_market, book_of, buy, sell }

fn price_of(orders: [Order], reference: Price) -> Price? {
  Book.new(orders).opening_price(around(reference))
}

test "the most shares win, even with a larger imbalance and far from the reference" {
  orders = [buy("a", 100, 20), buy("b", 900, 10), sell("c", 101, 10)]
  expect price_of(orders, reference: 20) == 10
}

test "the smallest imbalance breaks a tie, even at a price that no order names" {
  orders = [buy("a", 100, 12), buy("b", 50, 10), sell("c", 100, 10), sell("d", 30, 12)]
  expect price_of(orders, reference: each(1, 10, 11, 12, 99)) == 11
}

test "the reference price breaks a tie that's left" {
  orders = [buy("a", 100, 20), sell("b", 100, 10)]
  expect price_of(orders, reference: 5) == 10
  expect price_of(orders, reference: 15) == 15
  expect price_of(orders, reference: 25) == 20
}

test "a surplus of buys ties with an equal surplus of sells" {
  orders = [buy("a", 100, 11), buy("b", 30, 10), sell("c", 100, 10), sell("d", 30, 11)]
  expect price_of(orders, reference: 5) == 10
  expect price_of(orders, reference: 15) == 11
}

test "there's no price if nothing can trade" {
  expect price_of([], reference: 10) is none
  expect price_of([buy("a", 1, 10)], reference: 10) is none
  expect price_of([sell("a", 1, 10)], reference: 10) is none
  expect price_of([buy("a", 1, 9), sell("b", 1, 10)], reference: 10) is none
}

test "the lowest and highest numbers work" {
  most = Int.max_value()
  price = each(1, most)
  expect price_of([buy("a", most, price), sell("b", most, price)], each(1, most)) == price
}

test "no price above the ceiling is chosen" {
  book = Book.new([buy("a", 100, 20), sell("b", 40, 10), sell("c", 60, 15)])
  expect book.opening_price(Terms { reference: 5, ceiling: 15 }) == 15
  expect book.opening_price(Terms { reference: 5, ceiling: 14 }) == 10
  expect book.opening_price(Terms { reference: 5, ceiling: 9 }) is none
}

test "a book of market orders opens at the reference, if it has both sides" {
  reference = each(1, 10, Int.max_value())
  expect price_of([at_market("a", :buy, 5), at_market("b", :sell, 3)], reference) == reference
  expect price_of([at_market("a", each(Side.all), 5)], reference) is none
}

test "a collar's nearest end wins if the book crosses beyond it" {
  terms = Terms.new(reference: 100, ceiling: 999, percent: 5)
  expect Book.new([buy("a", 5, 200), sell("b", 2, 105), sell("c", 3, 106)]).opening_price(terms)
    == 105
  expect Book.new([sell("a", 5, 1), buy("b", 2, 95), buy("c", 3, 94)]).opening_price(terms) == 95
  expect Book.new([buy("a", 5, 200), sell("b", 5, 106)]).opening_price(terms) is none
}

test "the price matches the model's" (drawn: List<SmallOrder>, setup: Setup) {
  orders = book_of(drawn)
  expect Book.new(orders).opening_price(setup.terms()) == model.opening_price(orders, setup)
}
