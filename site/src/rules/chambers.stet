// The seven puzzles. Each gives the player some coins, and an inscription that's always true.
import ./situation { Situation, all_situations, are_all_different }

pub table Chamber | numeral: Str | title: Str       | coins: Int {
  gate            | "I"          | "The Gate"       | 2
  mirrors         | "II"         | "The Mirrors"    | 1
  quarry          | "III"        | "The Quarry"     | 1
  hall            | "IV"         | "The Great Hall" | 3
  treasury        | "V"          | "The Treasury"   | 2
  silence         | "VI"         | "The Silence"    | 1
  serpent         | "VII"        | "The Serpent"    | 1
}

pub table Chamber.inscription(self) -> Str {
  :gate              => "Asha is truthful."
  :mirrors           => "Cleo is whimsical."
  :quarry            => "Bast is the liar."
  :hall or :treasury => "Here, nothing is given."
  :silence           => "If Asha is whimsical, the Sun door is safe."
  :serpent           => "If Cleo is whimsical, the Moon door is safe."
}

// Whether the inscription is true of a situation.
pub fn Chamber.admits(self, situation: Situation) -> Bool {
  match self {
    :gate => situation.nature_of(:asha) == :truthful
    :mirrors => situation.nature_of(:cleo) == :whimsical
    :quarry => situation.nature_of(:bast) == :liar
    :hall | :treasury => true
    :silence => situation.nature_of(:asha) != :whimsical or situation.safe == :sun
    :serpent => situation.nature_of(:cleo) != :whimsical or situation.safe == :moon
  }
}

pub fn Chamber.situations(self) -> List<Situation> {
  claim every situation: Situation { result.has(situation) == @admits(situation) }
  claim are_all_different(result)

  all_situations().filter(situation => @admits(situation))
}
