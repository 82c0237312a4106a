import ./samples { at_market, buy, chars_with }

const plain = Entry { id: "a", side: "buy", shares: "1", limit: "1", time: "00:00" }

fn collect(entries: [Entry]) -> List<Order> {
  var collector = Collector.new(tick: 0.01)
  for at, entry in entries { collector.add(at + 1, entry) }
  collector.finish()
}

test "a number is never rounded or read in part" {
  shares = each("", "1.5", "1,000", "1e3", "10x", "9223372036854775808")
  expect collect([Entry { ..plain, shares }]) fails Mistakes { .. }

  limit = each("", "10.000000001", "10,50", "$10", "10.00.1", "92233720368.55")
  expect collect([Entry { ..plain, limit }]) fails Mistakes { .. }
}

test "market or MKT, in any case, makes a market order" {
  limit = each("market", "MARKET", "mArKeT", "MKT", "mkt", "Mkt")
  expect collect([Entry { ..plain, limit }]) == [at_market("a", :buy, 1)]
}

test "nothing else makes a market order" {
  limit = each("", "0", "m", "mk", "markets", "mkt1", "-market", "MOO", "M\u{212a}T")
  expect collect([Entry { ..plain, limit }]) fails Mistakes { .. }
}

test "an id is one printable word that doesn't start with #" {
  id = each("", "#a", "a b", "a\u{a0}b", "a\u{1b}[2J", "a\u{202e}b")
  expect collect([Entry { ..plain, id }]) fails Mistakes { .. }
  expect collect([Entry { ..plain, id: "é#1" }]) == [buy("é#1", 1, 100)]
}

// The editor's file is decoded in this way, with U+FFFD for whatever isn't UTF-8.
test "an id that's accepted is the bytes that were saved" (saved: List<u8>) {
  id = saved.utf8_lossy()
  orders = collect([Entry { ..plain, id }]) catch Mistakes(_) { return }
  expect orders[0].id.bytes == saved
}

test "two ids can't differ by a character that doesn't show" {
  for char in chars_with(["Default_Ignorable_Code_Point", "Cc", "White_Space"]) {
    id = "a{char}"
    expect collect([plain, Entry { ..plain, id }]) fails Mistakes { .. }
  }
}

test "ids that differ only in case are different orders" {
  expect collect([plain, Entry { ..plain, id: "A" }]) == [buy("a", 1, 100), buy("A", 1, 100)]
}

test "a book's shares can add up to the largest Int, and no more" {
  large = Entry { ..plain, id: "b", side: "sell", shares: "9223372036854775806" }
  expect collect([plain, large]).size == 2
  expect collect([Entry { ..plain, shares: "2" }, large]) fails Mistakes { .. }
}
