// The prices that an auction may choose among, and the one that it leans toward.
import ./orders { Price }

// `ceiling` is the largest limit that's accepted. No higher price could be written down.
pub data Terms { reference: Price, ceiling: Price } where reference <= ceiling

pub fn Terms.allows(self, price: Price) -> Bool { price <= @ceiling }
