// A question that's still being put together, so it may have gaps.
import ./pieces { Piece, is_in, is_in_draft }
import ./question { Fact, Joint, Question, Who }
import ./situation { Word }

pub type Draft =
  | gap
  | fact(Fact)
  | denial(Draft)
  | joined(Joint, Draft, Draft)
  | would_say(Who, Word, Draft)

// A place in a draft, given as the part to go into at each level. The whole draft is at [].
pub type Spot = List<Int>

// The room that a draft takes on the tablet. A gap counts as the piece that will fill it.
pub spec fn piece_count(draft: Draft) -> Int {
  claim result >= 1

  match draft {
    :gap | :fact(_) => 1
    :denial(inner) | :would_say(_, _, inner) => 1 + piece_count(inner)
    :joined(_, left, right) => 1 + piece_count(left) + piece_count(right)
  }
}

pub fn Draft.of(question: Question) -> Draft {
  claim result.question() == question
  claim every piece: Piece { is_in_draft(piece, result) == is_in(piece, question) }

  match question {
    :fact(fact) => :fact(fact)
    :denial(inner) => :denial(Draft.of(inner))
    :joined(joint, left, right) => :joined(joint, Draft.of(left), Draft.of(right))
    :would_say(who, word, inner) => :would_say(who, word, Draft.of(inner))
  }
}

// Returns none while there's a gap.
pub fn Draft.question(self) -> Question? {
  match self {
    :gap => none
    :fact(fact) => :fact(fact)
    :denial(inner) => :denial(try inner.question())
    :joined(joint, left, right) => :joined(joint, try left.question(), try right.question())
    :would_say(who, word, inner) => :would_say(who, word, try inner.question())
  }
}

// The question that's asked is the very one on the tablet, so it has no more pieces than that.
pub proof fn a_draft_is_asked_as_it_stands(draft: Draft, question: Question) {
  require draft.question() == question
  claim Draft.of(question) == draft

  match (draft, question) {
    (:denial(part), :denial(inner)) | (:would_say(_, _, part), :would_say(_, _, inner)) =>
      a_draft_is_asked_as_it_stands(part, inner)
    (:joined(_, first, second), :joined(_, left, right)) => {
      a_draft_is_asked_as_it_stands(first, left)
      a_draft_is_asked_as_it_stands(second, right)
    }
    else => {}
  }
}

pub fn Draft.parts(self) -> List<Draft> {
  match self {
    :gap | :fact(_) => []
    :denial(inner) | :would_say(_, _, inner) => [inner]
    :joined(_, left, right) => [left, right]
  }
}

// A fact or a gap has no parts, and stays as it is.
pub fn Draft.with_part(self, index: Int, part: Draft) -> Draft {
  match self {
    :gap | :fact(_) => self
    :denial(_) => :denial(part)
    :joined(joint, _, right) if index == 0 => :joined(joint, part, right)
    :joined(joint, left, _) => :joined(joint, left, part)
    :would_say(who, word, _) => :would_say(who, word, part)
  }
}

pub fn Draft.at(self, spot: [Int]) -> Draft? {
  [index, ..] = spot else return self
  parts = @parts()
  (try parts.get(index)).at(spot[1..])
}

// Returns none if there's no such spot.
pub fn Draft.replaced(self, spot: [Int], replacement: Draft) -> Draft? {
  claim (result is none) == (@at(spot) is none)
  claim if result is some(changed) { changed.at(spot) == replacement }

  [index, ..] = spot else return copy replacement
  parts = @parts()
  @with_part(index, try (try parts.get(index)).replaced(spot[1..], replacement))
}

// The spot of every piece and gap in reading order, each before those that are inside it.
pub fn Draft.spots(self) -> List<Spot> {
  claim result.size == piece_count(self)

  var found: List<Spot> = [[]]
  for index, part in @parts() {
    for spot in part.spots() { found.push([index] + spot) }
  }

  found
}

pub fn Draft.gaps(self) -> List<Spot> { @spots().filter(spot => @at(spot) == :gap) }

// Numbers a spot as the sections of a book are, so the second part of the whole question is "1.2".
pub fn spot_name(spot: [Int]) -> Text { "1" + spot.map(index => ".{index + 1}").join("") }
