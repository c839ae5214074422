// Exact numbers of questions, and shares of the paper, which needn't be whole.

pub data Fraction { top: i128, bottom: i128 } where top >= 0 and bottom > 0

pub fn Fraction.times(self, factor: Size) -> Fraction {
  Fraction { top: @top * factor, bottom: @bottom }
}

pub fn Fraction.over(self, divisor: Size) -> Fraction {
  require divisor > 0

  Fraction { top: @top, bottom: @bottom * divisor }
}

// The nearest whole number of hundredths. A half is rounded up.
pub fn Fraction.hundredths(self) -> Int {
  claim (2 * result - 1) * @bottom <= 200 * @top < (2 * result + 1) * @bottom

  Int((200 * @top + @bottom) / (2 * @bottom))
}

// This is for drawing. A figure that's read comes from `hundredths`.
pub fn Fraction.to_float(self) -> F64 { F64(@top) / F64(@bottom) }

expect Fraction { top: 63, bottom: 8 }.hundredths() == 788
expect Fraction { top: 1, bottom: 3 }.hundredths() == 33
