// An exact chance.

pub data Fraction { top: Int, bottom: Int }

pub fn Fraction.of(part: Int, whole: Int) -> Fraction {
  require 0 <= part <= whole and whole > 0

  common = part.gcd(whole)
  Fraction { top: part / common, bottom: whole / common }
}

pub fn Fraction.text(self) -> Text {
  if @bottom == 1 { "{@top}" } else { "{@top}/{@bottom}" }
}

expect [0, 6, 20, 24].map(part => Fraction.of(part, 24).text()) == ["0", "1/4", "5/6", "1"]
