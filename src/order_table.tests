import ./entries { Mistake, Mistakes }
import ./orders { Limit, Price, Shares, Side, Time }
import ./samples { SmallOrder, around, book_of, buy, line_breaks, sell }
import ./stocks { Symbol }
import ./terms { Terms }

fn table_of(orders: [Order]) -> Text {
  write_table(Auction.run(orders, around(1000)), Stock { symbol: "ACME", tick: 0.01 })
}

test "the table has a line for each order, and marks the pivotal ones" {
  orders = [buy("B1", 1500, 1005), sell("S#1", 20, 998, time: 1000), sell("S2", 5, 1100)]
  expect table_of(orders) == """
    # ACME: reference price 10.00, tick 0.01
    # The original book opens at 10.00.
    # Delete, add or change orders, then save and close the editor to recompute.
    # A limit may be market. Columns needn't line up. A word that starts with # begins a comment.

    # id  side  shares  limit  time
    B1    buy     1500  10.05  00:00:00         # pivotal in the original book
    S#1   sell      20   9.98  00:00:00.000001  # pivotal in the original book
    S2    sell       5  11.00  00:00:00

    """
}

test "the first comment gives the collar's ends" {
  auction = Auction.run([], Terms.new(201, 999, percent: 2.75))
  expect write_table(auction, Stock { symbol: "ACME", tick: 0.05 })
    .starts_with("# ACME: reference price 10.05, tick 0.05, collar 9.80 to 10.30\n")
}

test "a market order is written as market, aligned as a price is" {
  orders = read_table("a buy 1 MKT 09:00\nb buy 1 9.98 09:00\nc buy 1 1000 09:00", tick: 0.01)
  expect table_of(orders).ends_with("""
    # id  side  shares    limit  time
    a     buy        1   market  09:00:00
    b     buy        1     9.98  09:00:00
    c     buy        1  1000.00  09:00:00

    """)
}

test "a table that wasn't edited gives the same book" (drawn: List<SmallOrder>) {
  orders = book_of(drawn)
  expect read_table(table_of(orders), tick: 0.01) == orders
}

test "an order of any size, limit and time survives the table" (
  side: Side,
  shares: Shares,
  limit: Limit,
  reference: Price,
  time: Time,
) {
  stock = Stock { symbol: "ACME", tick: 0.00000001 }
  orders = [Order { id: "a", side, shares, limit, time }]
  expect read_table(write_table(Auction.run(orders, around(reference)), stock), stock.tick)
    == orders
}

test "any id that's accepted survives the table" (id: Text) {
  var collector = Collector.new(tick: 0.01)
  collector.add(1, Entry { id, side: "buy", shares: "1", limit: "1", time: "09:00" })
  orders = collector.finish() catch Mistakes(_) { return }
  expect read_table(table_of(orders), tick: 0.01) == orders
}

test "no symbol changes the table's orders" (symbol: Symbol) {
  stock = Stock { symbol, tick: 0.01 }
  orders = [buy("a", 1, 1000)]
  expect read_table(write_table(Auction.run(orders, around(1000)), stock), tick: 0.01) == orders
}

test "comments, blank lines, tabs and CR LF are allowed" {
  text = "#a buy 1 10 00:00\r\n\r\n  b\tBUY 2 10 00:00  # was 9.99\r\n"
  expect read_table(text, tick: 0.01) == [buy("b", 2, 1000)]
  expect read_table("", tick: 0.01).is_empty()
}

test "a comment can't hide the orders after a lone carriage return" {
  text = each(
    table_of([buy("a", 1, 1000), sell("b", 1, 1000)]).replace("\n", "\r"),
    "a buy 1 10 09:00 # first\rb sell 1 10 09:00\n",
  )
  message = "a carriage return is inside it. End lines with LF or CR LF"
  expect read_table(text, tick: 0.01) fails Mistakes { all: [Mistake { line: 1, message }] }
}

test "a comment can't hide the order after a line separator" {
  text = "a buy 1 10 09:00  # pivotal in the original book\u{2028}b sell 1 10 09:00\n"
  expect read_table(text, tick: 0.01) fails Mistakes { all: [Mistake { line: 1, .. }] }
}

test "however its lines end, a table gives all of its orders or is refused" {
  orders = [buy("a", 1, 1000), sell("b", 1, 1000), sell("c", 1, 1100)]
  lines = table_of(orders).lines().map(line => copy line)
  ending = each(line_breaks)
  at = each(1..lines.size)
  between = each("\n", ending[..])
  text = "{lines[..at].join(between)}{ending}{lines[at..].join(between)}"
  book = read_table(text, tick: 0.01) catch Mistakes(_) { return }
  expect book == orders
}

test "no symbol can end the table's first line" {
  expect Symbol.of("X{each(line_breaks)}a buy 1 10 09:00 #") is none
}

test "each wrong line is reported by its number" {
  text = "# a comment\na buy 1 10\n\nb buy 1 10 09:00 extra\nc buy -1 10 09:00\nd buy 1 10 09:00"
  expect read_table(text, tick: 0.01) fails Mistakes {
    all: [
      Mistake {
        line: 2,
        message: "expected an id, side, shares, limit and time, but found 4 cells",
      },
      Mistake {
        line: 4,
        message: "expected an id, side, shares, limit and time, but found 6 cells",
      },
      Mistake { line: 5, message: `the shares must be a positive whole number, not "-1"` },
    ],
  }
}
