// Adds up floats without letting rounding errors pile up. A plain sum of a thousand tenths is off
// by 1.4e-14 of itself, which is more than a rule's margin.

// `lost` is what rounding has left out of `rounded`.
pub data Total { rounded: F64 = 0.0, lost: F64 = 0.0 }

// This is Knuth's two-sum, which finds an addition's error exactly, whichever side is larger.
pub inline fn Total.plus(self, term: F64) -> Total {
  rounded = @rounded + term
  added = rounded - @rounded
  Total { rounded, lost: @lost + ((@rounded - (rounded - added)) + (term - added)) }
}

pub inline fn Total.is_above(self, limit: F64) -> Bool { @lost > limit - @rounded }
