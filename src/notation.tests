test "a price is a positive, whole number of ticks" {
  expect to_ticks(10.05, tick: 0.01) == 1005
  expect to_ticks(10.05, tick: 0.05) == 201
  expect to_ticks(each(10.005, 0, -1), tick: 0.01) is none
}

test "the largest limit is the last one that can be read" {
  expect price_text(largest_limit(tick: 0.01), tick: 0.01) == "92233720368.54"
  expect price_text(largest_limit(tick: 0.05), tick: 0.05) == "92233720368.50"
  expect Amount.read("92233720368.54") is not none and Amount.read("92233720368.55") is none
  expect largest_limit(tick: 0.00000001) == Int.max_value()
}

test "a price has the tick's decimal places" {
  expect price_text(1000, tick: 0.01) == "10.00"
  expect price_text(7, tick: 0.0001) == "0.0007"
  expect price_text(3, tick: 0.125) == "0.375"
  expect price_text(3, tick: 10) == "30"
}

test "a price reads back as it was written" (ticks: u32, tick_units: u16) {
  price = Price(Int(ticks) + 1)
  tick = Tick(Amount.units((Int(tick_units) + 1) * 10.pow(each(0, 4))))
  expect Amount.read(price_text(price, tick)) is some(amount) and to_ticks(amount, tick) == price
}

test "a time keeps all of its decimal places" {
  expect parse_time("00:01") == 60_000_000_000
  expect parse_time("00:00:01.5") == 1_500_000_000
  expect parse_time("23:59:59.999999999") == 86_399_999_999_999
  expect parse_time("01:02:03.04") == 3_723_040_000_000
  expect time_text(3_723_000_040_000) == "01:02:03.000040"
  expect time_text(1_500_000_000) == "00:00:01.500"
  expect time_text(60_000_000_000) == "00:01:00"
}

test "a malformed time is refused" {
  text = each("", "24:00", "09:60", "09:30.5", "09:30:00.", "09:30:00.-1", "09:30:00.0000000001")
  expect parse_time(text) is none
  expect parse_time(each("23:59:60", "09:30:00Z", "09:30:00.5Z", "09:30:00.1.2")) is none
}

test "a time reads back as it was written" (nanos: Time) {
  expect parse_time(time_text(nanos)) == nanos
}
