import ./samples { buy, chars_with, sell }

pub const header: Str = "symbol,id,side,shares,limit,time\n"

pub fn mistakes_in(text: Str) -> List<Text> {
  _ = read_book(text, "ACME", tick: 0.01) catch e {
    return e.all.map(mistake => "{mistake.line}: {mistake.message}")
  }

  []
}

// The file is either refused, or gives all of the orders that someone who reads it would find.
pub fn expect_nothing_lost(text: Str, symbol: Str, orders: [Order]) {
  book = read_book(text, symbol, tick: 0.01) catch _ { return }
  expect book == orders
}

test "only the symbol's rows are read" {
  rows = "ACME,b,buy,100,10.05,00:00:01\nPENNY,b,buy,5,0.0001,00:00\nACME,s,sell,7,9,00:00\n"
  expect read_book("{header}{rows}", "ACME", tick: 0.01)
    == [buy("b", 100, 1005, time: 1_000_000_000), sell("s", 7, 900)]
}

test "a symbol that's nearly the same is another stock" {
  other = each("ACMEW", "ACME.B", "ACME B", "XACME", "ACM", "CME", "acme")
  rows = "{other},x,buy,1,1,00:00\n ACME ,b,buy,2,1,00:00\n{other},b,no,valid,cells,here\n"
  expect read_book("{header}{rows}", "ACME", tick: 0.01) == [buy("b", 2, 100)]
}

test "a symbol that only looks like the one asked for is a mistake" {
  lookalike = each("ACME\u{a0}", "\u{feff}ACME")
  expect mistakes_in("{header}ACME,a,buy,1,1,00:00\n{lookalike},b,sell,1,1,00:00\n")
    == ["3: the symbol differs from \"ACME\" only by spaces or invisible characters"]
}

test "nothing that's invisible takes an order out of its book" {
  var spellings = List<Text>()
  for char in chars_with(["Default_Ignorable_Code_Point", "Cc"]) {
    spellings += ["{char}BRK B", "BRK B{char}", " {char} BRK {char}B"]
  }

  for space in chars_with(["White_Space"]) {
    spellings += ["{space}BRK B", "BRK B{space}", "BRK{space}B"]
  }

  for spelling in spellings {
    rows = "BRK B,a,buy,1,1,00:00\n\"{spelling}\",b,sell,1,1,00:00\n"
    expect_nothing_lost("{header}{rows}", "BRK B", [buy("a", 1, 100), sell("b", 1, 100)])
  }
}

test "every wrong row is reported" {
  rows = """
    ACME,a,buy,1,10,09:00
    ACME,a,sell,1,10,09:00
    ACME,two words,buy,1,10,09:00
    ACME,b,hold,1,10,09:00
    ACME,c,buy,0,10,09:00
    ACME,d,buy,1,MOO,09:00
    ACME,e,buy,1,10.005,09:00
    ACME,f,buy,1,10,9am
    ,g,buy,1,10,09:00
    ACME,h,buy,9223372036854775807,10,09:00
    """
  expect mistakes_in("{header}{rows}") == [
    `3: the id "a" is already used on line 2`,
    `4: the id must be one printable word that doesn't start with #, not "two words"`,
    `5: the side must be buy or sell, not "hold"`,
    `6: the shares must be a positive whole number, not "0"`,
    `7: the limit must be a price or market, not "MOO"`,
    `8: the limit must be a positive multiple of the tick, 0.01, not "10.005"`,
    `9: the time must be like 09:15, 09:15:30 or 09:15:30.250, not "9am"`,
    "10: the symbol is missing",
    "11: the book has more than 9,223,372,036,854,775,807 shares",
  ]
}

test "nothing is read below a row that leaves the columns in doubt" {
  doubtful = each("ACME,b,buy,1,10", "id,symbol,side,shares,limit,time", `ACME,b"c,buy,1,10,09:00`)
  wrong = "ACME,a,hold,1,10,09:00"
  lines = mistakes_in("{header}{wrong}\n{doubtful}\n{wrong}\n").map(text => copy text.cut(':').0)
  expect lines == ["2", "3"]
}

test "a file that isn't a table of orders is refused" {
  expect mistakes_in("symbol,id,side,shares\n") == ["1: the header has no column for limit, time"]
  expect mistakes_in("").size == 1
  expect mistakes_in("{header}ACME,a,buy,1,10\n").size == 1
  expect mistakes_in("{header}OTHER,\"a,buy,1,10,09:00\nACME,a,buy,1,10,09:00\n").size == 1
}

test "a damaged file never causes a panic" (position: u16, new_byte: u8?) {
  var bytes = copy "{header}ACME,a,buy,100,10.05,09:00:01.250\n".bytes
  at = Int(position) % bytes.size
  if new_byte is some(byte) { bytes[at] = byte } else { bytes.truncate(at) }
  _ = mistakes_in(bytes.utf8_lossy())
}
