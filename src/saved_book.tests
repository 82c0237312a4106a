import ./notation { Amount, largest_limit }
import ./order_file { header, read_book }
import ./orders { Limit, Shares, Side, Time }
import ./samples { at_market, buy, sell }

test "a book is written with a row for each order, in the book's order" {
  orders = [sell("S1", 1000, 1000), at_market("B1", :buy, 1500, time: 32_472_250_000_000)]
  expect write_book(orders, "ACME", tick: 0.01)
    == "{header}ACME,S1,sell,1000,10.00,00:00:00\nACME,B1,buy,1500,market,09:01:12.250\n"
  expect write_book([], "ACME", tick: 0.01) == header
}

test "a cell with a comma or a double quote is quoted, and no other is changed" {
  orders = [buy("A,1", 1, 7), buy(`B"2`, 1, 7), buy("=1+1", 1, 7)]
  expect write_book(orders, "X, Y", tick: 1).lines()[1..] == [
    `"X, Y","A,1",buy,1,7,00:00:00`,
    `"X, Y","B""2",buy,1,7,00:00:00`,
    `"X, Y",=1+1,buy,1,7,00:00:00`,
  ]
}

test "the largest and smallest values read back as they were written" {
  tick: Tick = each(0.00000001, 0.01, 0.125, 10, 92233720368.54775807)
  orders = [
    buy("most", Int.max_value() - 1, largest_limit(tick), time: 86_399_999_999_999),
    sell("least", 1, 1, time: 1),
  ]
  expect read_book(write_book(orders, "ACME", tick), "ACME", tick) == orders
}

test "a symbol or an id that could be taken for something else reads back" {
  symbol = each("symbol", "BRK B", `"`, "#A", "=A", "\u{feff}A", "A\u{a0}")
  ids: List<Str> = ["id", "symbol", `"`, `""`, ",", `",`, "'a", "-1", `\.`, "é#1"]
  orders = ids.map(id => buy(id, 1, 1))
  expect read_book(write_book(orders, symbol, tick: 0.01), symbol, tick: 0.01) == orders
}

// Ids and symbols are spelled with characters that mean something in CSV or to a spreadsheet.
table Letter | text: Str {
  plain      | "a"
  comma      | ","
  quote      | `"`
  apostrophe | "'"
  equals     | "="
  backslash  | `\`
  accented   | "é"
}

type Word = List<Letter> where it.size > 0
data DrawnOrder { id: Word, side: Side, shares: u32, limit: Limit, time: Time }

fn spell(word: [Letter]) -> Text { word.map(letter => letter.text).join("") }

test "any book that's written reads back as the same orders" (
  drawn: List<DrawnOrder>,
  name: Word,
  tick_units: u16,
) {
  tick = Tick(Amount.units((Int(tick_units) + 1) * 10.pow(each(0, 4, 8))))
  orders = List.filled_by(drawn.size, at => {
    DrawnOrder { id, side, shares, limit, time } = drawn[at]
    Order {
      id: "{spell(id)}{at}",
      side,
      shares: Shares(Int(shares) + 1),
      limit: if limit is :at(price) { :at((price - 1) % largest_limit(tick) + 1) } else { :market },
      time,
    }
  })

  expect read_book(write_book(orders, spell(name), tick), spell(name), tick) == orders
}
