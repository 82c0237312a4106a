// The prices that an auction may choose among, and the one that it leans toward.
import ./orders { Price }

pub type Percent = Decimal(2) where 0 < it <= 100, "must be more than 0 and at most 100"

// 100 percent, in a Percent's units.
const whole = 10_000

// The lowest and highest prices that are allowed.
pub data Collar { low: Price, high: Price }

// `ceiling` is the largest limit that's accepted. No higher price could be written down.
pub data Terms { reference: Price, ceiling: Price, collar: Collar? = none }
  where reference <= ceiling
    and if collar is some(ends) { ends.low <= reference <= ends.high <= ceiling } else { true }

pub fn Terms.new(reference: Price, ceiling: Price, percent: Percent?) -> Terms {
  proved require reference <= ceiling
  claim result.reference == reference and result.ceiling == ceiling
  claim result.has_collar_of(percent)
  claim never panics

  width = percent else return Terms { reference, ceiling }
  reach = reference.mul_div(width.units, whole, :floor) else never
  collar = Collar {
    low: max(reference - reach, 1),
    high: reference + min(reach, ceiling - reference),
  }

  Terms { reference, ceiling, collar }
}

// The collar has just the prices, up to the ceiling, that are no further from the reference than
// this percent of it. With no percent, there's no collar.
pub spec fn Terms.has_collar_of(self, percent: Percent?) -> Bool {
  width = percent else return @collar is none
  @collar is some(ends) and every price: Price {
    distance = max(price - @reference, @reference - price)
    (ends.low <= price <= ends.high)
      == (price <= @ceiling and distance * 100 * 100 <= @reference * width.units)
  }
}

pub fn Terms.without_collar(self) -> Terms {
  claim result.reference == @reference and result.ceiling == @ceiling and result.collar is none

  Terms { ..self, collar: none }
}

pub fn Terms.lowest(self) -> Price { @collar?.low else 1 }
pub fn Terms.highest(self) -> Price { @collar?.high else @ceiling }

pub spec fn Terms.allows(self, price: Price) -> Bool {
  if @collar is some(ends) { ends.low <= price <= ends.high } else { price <= @ceiling }
}
