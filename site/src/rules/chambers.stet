// The seven puzzles. Each gives the player some coins, and an inscription that's always true.
import ./situation { Door, Situation, Word, all_situations, are_all_different }

pub table Chamber | numeral: Str | title: Str       | coins: Int {
  gate            | "I"          | "The Gate"       | 2
  mirrors         | "II"         | "The Mirrors"    | 1
  quarry          | "III"        | "The Quarry"     | 1
  hall            | "IV"         | "The Great Hall" | 3
  treasury        | "V"          | "The Treasury"   | 2
  silence         | "VI"         | "The Silence"    | 1
  serpent         | "VII"        | "The Serpent"    | 1
}

pub table Chamber.inscription(self) -> Str {
  :gate              => "Asha is truthful."
  :mirrors           => "Cleo is whimsical."
  :quarry            => "Bast is the liar."
  :hall or :treasury => "Here, nothing is given."
  :silence           => "If Asha is whimsical, the Sun door is safe."
  :serpent           => "If Cleo is whimsical, the Moon door is safe."
}

// Whether these words are true of a situation, as a player reads them. This goes by the words and
// not by the chamber, so neither they nor `admits` can change without the other.
pub spec fn reads_true(words: Str, situation: Situation) -> Bool? {
  (truthful, liar, safe) = (situation.truthful, situation.liar, situation.safe)
  match words {
    "Asha is truthful." => truthful == :asha
    "Cleo is whimsical." => truthful != :cleo and liar != :cleo
    "Bast is the liar." => liar == :bast
    "Here, nothing is given." => true
    "If Asha is whimsical, the Sun door is safe." =>
      truthful == :asha or liar == :asha or safe == :sun
    "If Cleo is whimsical, the Moon door is safe." =>
      truthful == :cleo or liar == :cleo or safe == :moon
    else => none
  }
}

// Whether the inscription is true of a situation.
pub fn Chamber.admits(self, situation: Situation) -> Bool {
  claim reads_true(@inscription(), situation) == result

  match self {
    :gate => situation.nature_of(:asha) == :truthful
    :mirrors => situation.nature_of(:cleo) == :whimsical
    :quarry => situation.nature_of(:bast) == :liar
    :hall | :treasury => true
    :silence => situation.nature_of(:asha) != :whimsical or situation.safe == :sun
    :serpent => situation.nature_of(:cleo) != :whimsical or situation.safe == :moon
  }
}

pub fn Chamber.situations(self) -> List<Situation> {
  claim every situation: Situation { result.has(situation) == @admits(situation) }
  claim are_all_different(result)

  all_situations().filter(situation => @admits(situation))
}

// No inscription gives the game away. Either door could be the safe one, and either word yes.
pub proof fn the_inscription_leaves_a_puzzle(chamber: Chamber, safe: Door, yes: Word) {
  claim any situation in chamber.situations() { situation.safe == safe and situation.yes == yes }

  prove chamber.situations().has(Situation { truthful: :asha, liar: :bast, yes, safe })
    or chamber.situations().has(Situation { truthful: :asha, liar: :cleo, yes, safe })
}
