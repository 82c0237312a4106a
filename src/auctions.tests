import ./model
import ./samples { Setup, SmallOrder, around, book_of, buy, sell }

fn listed(fills: [Fill]) -> Text { fills.map(fill => "{fill.order.id}={fill.shares}").join(" ") }

test "shares go to the best price and then to the earliest time" {
  orders = [
    buy("latest", 100, 10, time: 3),
    buy("later", 100, 10, time: 2),
    buy("early", 100, 10, time: 1),
    buy("best", 100, 11, time: 4),
    sell("cheap", 250, 9),
    sell("dear", 100, 12),
  ]
  auction = Auction.run(orders, around(10))
  expect (auction.price, auction.volume, auction.surplus) == (some(10), 250, 150)
  expect listed(auction.buys) == "best=100 early=100 later=50 latest=0"
  expect listed(auction.sells) == "cheap=250 dear=0"
}

test "the marginal price can be better than the opening price" {
  auction = Auction.run([buy("a", 100, 20), sell("b", 40, 10)], around(15))
  expect auction.price == 15
  expect listed(auction.buys) == "a=40"
}

test "nobody is filled in a book that doesn't cross" {
  auction = Auction.run([buy("a", 100, 9), sell("b", 100, 10)], around(10))
  expect auction.price is none and auction.volume == 0
  expect listed(auction.buys + auction.sells) == "a=0 b=0"
}

test "the fills match the model's" (drawn: List<SmallOrder>, setup: Setup) {
  orders = book_of(drawn)
  auction = Auction.run(orders, setup.terms())
  filled = Map.of(auction.buys + auction.sells, fill => (copy fill.order.id, fill.shares))
  expect orders.map(order => filled[order.id])
    == model.filled_shares(orders, model.opening_price(orders, setup))
}
