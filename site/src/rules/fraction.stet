// An exact chance.

pub data Fraction { top: Int, bottom: Int }

pub fn Fraction.of(part: Int, whole: Int) -> Fraction {
  require 0 <= part <= whole and whole > 0
  claim result.bottom > 0 and result.top * whole == part * result.bottom
  claim every factor in 2..=result.bottom {
    result.top % factor != 0 or result.bottom % factor != 0
  }

  claim (result == Fraction { top: 1, bottom: 1 }) == (part == whole)

  common = part.gcd(whole)
  (top, bottom) = (part / common, whole / common)

  // A factor that both still had would have made a greater common divisor.
  prove every factor in 2..=bottom { top % factor != 0 or bottom % factor != 0 } by {
    if top % factor == 0 and bottom % factor == 0 {
      division_is_unique(part, common * factor, top / factor, 0)

      // The larger factor divides the whole as well as the part,
      division_is_unique(whole, common * factor, bottom / factor, 0)

      // so it would have to divide `common`, which is smaller.
      prove common % (common * factor) == 0
    }
  }

  Fraction { top, bottom }
}

pub fn Fraction.text(self) -> Text {
  if @bottom == 1 { "{@top}" } else { "{@top}/{@bottom}" }
}

expect [0, 6, 20, 24].map(part => Fraction.of(part, 24).text()) == ["0", "1/4", "5/6", "1"]
