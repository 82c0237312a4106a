// The stock that's being studied. Its reference price and collar are in each auction's terms.
import ./appearance { has_line_break }
import ./notation { Tick }

// The table's first comment names the symbol, so a line break in one could add an order.
pub type Symbol = Text
  where not (it.has_controls() or has_line_break(it)), "can't contain control characters"

pub data Stock { symbol: Symbol, tick: Tick }
