// One stope, and the rules for drawing from it. Other modules can't write its fields.
must not panic

import bytes { Bytes }
import ./values { Kilograms, Permille }

// What an engineer enters for a stope.
pub data Blast { kilograms: Kilograms, swell: Permille }

// The most that may be drawn, in kilograms.
pub fn Blast.allowance(self) -> Size {
  // It's the swollen weight, rounded down.
  claim result * 1000 <= @kilograms * (1000 + @swell) < (result + 1) * 1000

  @kilograms * (1000 + @swell) / 1000
}

// A stope's figures at one moment, in kilograms.
pub data Totals { left: Int, drawn: Int, allowance: Int }

pub type Stope { pub readonly blast: Blast, pub readonly drawn: Size = 0 }
  // A stope is never over-drawn.
  claim @drawn <= @blast.allowance()

pub Stope is Bytes

pub fn Stope.new(blast: Blast) -> Stope { Stope { blast } }

pub fn Stope.left(self) -> Size { @blast.allowance() - @drawn }

pub fn Stope.totals(self) -> Totals {
  claim result.drawn == @drawn and result.allowance == @blast.allowance()
  claim result.left == result.allowance - result.drawn

  Totals { left: @left(), drawn: @drawn, allowance: @blast.allowance() }
}
