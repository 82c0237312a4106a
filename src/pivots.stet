// Finds the orders whose removal alone would move the opening price.
import ./orders { Order, Price }
import ./pricing { Book, opens_at }
import ./terms { Terms }

// `at` is the order's position in the book.
pub data Pivot { at: Size, price_without: Price? }

// An order is listed exactly when the book would open differently without it. It's listed once,
// with the price that the book would open at.
pub spec fn lists_pivots(orders: [Order], terms: Terms, opening: Price?, pivots: [Pivot]) -> Bool {
  (every at in 0..orders.size {
    pivots.any(pivot => pivot.at == at) == not opens_at(orders.without(at), terms, opening)
  })
    and (every pivot in pivots {
      pivot.at < orders.size and opens_at(orders.without(pivot.at), terms, pivot.price_without)
    })
    and (every later in 0..pivots.size {
      every earlier in 0..later { pivots[earlier].at < pivots[later].at }
    })
}

pub fn find_pivots(book: Book, terms: Terms, opening: Price?) -> List<Pivot> {
  claim lists_pivots(book.orders, terms, opening, result)

  var pivots = List<Pivot>()
  for at in 0..book.orders.size {
    invariant every done in 0..at {
      pivots.any(pivot => pivot.at == done)
        == not opens_at(book.orders.without(done), terms, opening)
    }

    invariant every pivot in pivots {
      pivot.at < at and opens_at(book.orders.without(pivot.at), terms, pivot.price_without)
    }

    price_without = book.opening_price(terms, without: at)

    if price_without != opening { pivots.push(Pivot { at, price_without }) }
  }

  pivots
}
