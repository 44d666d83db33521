// A situation is one way that things could stand: who is who, which word means yes, and which door
// is safe.

pub table Sphinx | title: Str {
  asha           | "Asha"
  bast           | "Bast"
  cleo           | "Cleo"
}

pub table Nature | title: Str  | phrase: Str {
  truthful       | "Truthful"  | "truthful"
  liar           | "Liar"      | "the liar"
  whimsical      | "Whimsical" | "whimsical"
}

pub table Door | title: Str {
  sun          | "Sun"
  moon         | "Moon"
}

pub table Word | title: Str {
  ka           | "KA"
  zu           | "ZU"
}

pub fn Word.other(self) -> Word {
  if self == :ka { :zu } else { :ka }
}

pub fn Door.other(self) -> Door {
  claim result != self

  if self == :sun { :moon } else { :sun }
}

// The sphinx who is neither truthful nor the liar is the whimsical one.
pub data Situation { truthful: Sphinx, liar: Sphinx, yes: Word, safe: Door } where truthful != liar

pub fn Situation.nature_of(self, sphinx: Sphinx) -> Nature {
  if sphinx == @truthful { :truthful } else if sphinx == @liar { :liar } else { :whimsical }
}

pub proof fn one_sphinx_has_each_nature(situation: Situation, nature: Nature) {
  claim Sphinx.all.count(sphinx => situation.nature_of(sphinx) == nature) == 1
}

pub spec fn are_all_different(situations: [Situation]) -> Bool {
  situations.all_distinct(situation => situation)
}

pub fn all_situations() -> List<Situation> {
  claim every situation: Situation { result.has(situation) }
  claim result.size == 24 and are_all_different(result)

  with_cast(:asha, :bast)
    + with_cast(:asha, :cleo)
    + with_cast(:bast, :asha)
    + with_cast(:cleo, :asha)
    + with_cast(:bast, :cleo)
    + with_cast(:cleo, :bast)
}

fn with_cast(truthful: Sphinx, liar: Sphinx) -> List<Situation> {
  require truthful != liar

  [
    Situation { truthful, liar, yes: :ka, safe: :sun },
    Situation { truthful, liar, yes: :ka, safe: :moon },
    Situation { truthful, liar, yes: :zu, safe: :sun },
    Situation { truthful, liar, yes: :zu, safe: :moon },
  ]
}

// Returns the door that's safe in all of these situations, if there are any and they agree.
pub fn agreed_door(situations: [Situation]) -> Door? {
  claim every door: Door {
    (result == door)
      == (not situations.is_empty() and every situation in situations { situation.safe == door })
  }

  door = (try situations.first()).safe
  if situations.all(situation => situation.safe == door) { door } else { none }
}

pub fn count_safe(situations: [Situation], door: Door) -> Int {
  situations.count(situation => situation.safe == door)
}
