// How prices, times and orders are written. Nothing is rounded, since that could change who trades.
import time
import ./orders { Limit, Order, Price, Time }
import ./terms { Collar }

pub type Amount = Decimal(8)

// The step from one price to the next.
pub type Tick = Amount where it > 0, "must be more than 0"

// Returns the amount in ticks, or none if it isn't a positive, whole number of them.
pub fn to_ticks(amount: Amount, tick: Tick) -> Price? {
  claim if result is some(price) { price * tick.units == amount.units }
  claim every price: Price {
    if price * tick.units == amount.units { result == price }
  }

  if amount.units % tick.units != 0 { return none }
  Price.of(amount.units / tick.units)
}

// Returns the largest limit that's accepted with this tick.
pub fn largest_limit(tick: Tick) -> Price {
  claim every price: Price { (price <= result) == (price * tick.units <= Int.max_value()) }

  Int.max_value() / tick.units
}

pub fn amount_text(amount: Amount) -> Text { copy amount.text().without_trailing_zeros() }

// Writes a price with as many decimal places as the tick has.
pub fn price_text(price: Price, tick: Tick) -> Text {
  amount = Amount(tick * price).text()
  (whole, some(fraction)) = amount.cut('.') else panic("an Amount has decimal places")
  match amount_text(tick).cut('.').1 {
    some(places) => "{whole}.{fraction.first_bytes(places.size)}"
    none => whole
  }
}

pub fn limit_text(limit: Limit, tick: Tick) -> Text {
  match limit {
    :market => "market"
    :at(price) => price_text(price, tick)
  }
}

pub fn collar_text(collar: Collar, tick: Tick) -> Text {
  "{price_text(collar.low, tick)} to {price_text(collar.high, tick)}"
}

const nanos_per_second = 1_000_000_000

// Reads HH:MM, or HH:MM:SS with up to nine decimal places. TimeOfDay alone would drop the places
// after the third, and so put orders in the wrong sequence.
pub fn parse_time(text: Str) -> Time? {
  claim never panics

  (clock, fraction) = text.cut('.')
  whole_seconds = (try time.TimeOfDay.parse(clock)).ms_since_midnight() / 1000
  digits = fraction else return Time(whole_seconds * nanos_per_second)
  if clock.count(":") != 2 or digits.size > 9 { return none }
  proof digits_fit(digits.bytes)
  Time(whole_seconds * nanos_per_second + (try digits.parse_digits(10)) * 10.pow(9 - digits.size))
}

// This is why a fraction of a second never carries into the next second.
proof fn digits_fit(digits: [u8]) {
  claim if every digit in digits { digit_of(digit) < 10 } {
    value_of_digits(digits, 10) < 10.power(digits.size)
  }
}

pub fn time_text(nanos: Time) -> Text {
  seconds = nanos / nanos_per_second
  clock = [seconds / 3600, seconds / 60 % 60, seconds % 60].map(part => part.zero_pad(2)).join(":")
  fraction = (nanos % nanos_per_second).zero_pad(9)
  digits = fraction.trim_suffix("000").trim_suffix("000").trim_suffix("000")
  if digits.is_empty() { clock } else { "{clock}.{digits}" }
}

// Returns the order's id, side, shares, limit and time. Shares with commas can't be read back, so
// those are only for a report.
pub fn order_cells(order: Order, tick: Tick, with_commas: Bool = false) -> List<Text> {
  var cells = List<Text>()
  cells.reserve(6)  // A report and a saved book each add one more.
  cells.push(order.id)
  cells.push(order.side.name)
  cells.push(if with_commas { order.shares.with_commas() } else { "{order.shares}" })
  cells.push(limit_text(order.limit, tick))
  cells.push(time_text(order.time))
  cells
}
