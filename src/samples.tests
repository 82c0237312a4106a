// Orders and characters for the tests of the other modules.
import unicode
import ./orders { Order, Price, Shares, Side, Time }
import ./terms { Percent, Terms }

pub fn buy(id: Str, shares: Shares, limit: Price, time: Time = 0) -> Order {
  Order { id, side: :buy, shares, limit: :at(limit), time }
}

pub fn sell(id: Str, shares: Shares, limit: Price, time: Time = 0) -> Order {
  Order { id, side: :sell, shares, limit: :at(limit), time }
}

pub fn at_market(id: Str, side: Side, shares: Shares, time: Time = 0) -> Order {
  Order { id, side, shares, limit: :market, time }
}

// Terms that allow every price.
pub fn around(reference: Price) -> Terms { Terms { reference, ceiling: Int.max_value() } }

// Generated books draw on few values, so that they often cross and often tie.
pub const top_price = 9
pub type SmallPrice = Int where 1 <= it <= top_price
type SmallShares = Int where 1 <= it <= 4
type SmallTime = Int where 0 <= it <= 3

// 0 stands for a market order. They're kept few, so that most books still turn on their limits.
type SmallLimit = Int where 0 <= it <= top_price
pub data SmallOrder { side: Side, shares: SmallShares, limit: SmallLimit, time: SmallTime }

// A whole percent, since a finer one would seldom reach another of so few prices.
pub type SmallCollar = Int where 1 <= it <= 100

// The reference price, and what limits the choice of price.
pub data Setup { reference: SmallPrice, collar: SmallCollar? = none, ceiling: SmallPrice? = none }
  where reference <= (ceiling else top_price)

pub fn Setup.terms(self) -> Terms {
  percent = @collar.map(collar => Percent(Percent.units(collar * 100)))
  Terms.new(@reference, @ceiling else Int.max_value(), percent)
}

pub fn book_of(drawn: [SmallOrder]) -> List<Order> {
  List.filled_by(drawn.size, at => {
    SmallOrder { side, shares, limit, time } = drawn[at]
    Order { id: "o{at}", side, shares, limit: if limit == 0 { :market } else { :at(limit) }, time }
  })
}

// Every character that has one of these Unicode properties.
pub fn chars_with(properties: [Str]) -> List<Char> {
  var chars = List<Char>()
  for property in properties {
    ranges = unicode.property_ranges(property) else panic("Unicode has no {property}")
    for range in ranges.chunks(2) {
      for code in range[0]..=range[1] {
        chars.push(Char.of(u32(code)) else panic("{property} has only characters"))
      }
    }
  }

  chars
}

// All that ends a line in Unicode's rules for line breaking (UAX #14).
pub const line_breaks: List<Text> = [
  "\n",
  "\r\n",
  "\r",
  "\u{b}",
  "\u{c}",
  "\u{85}",
  "\u{2028}",
  "\u{2029}",
]
