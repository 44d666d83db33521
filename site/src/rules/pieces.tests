import ./kinds { piece_of }
import ./round { Round }
import ./tablet { Refusal, Tablet }

test "three chambers lack some pieces, and the others lack none" {
  chamber = each(Chamber.all)
  lacking: List<Piece> = match chamber {
    :quarry => [:own_answer, :alike, :would_say]
    :silence => [:own_answer]
    :serpent => [:would_say]
    else => []
  }

  expect Piece.all.filter(piece => not piece.is_offered_in(chamber)) == lacking
}

// Builds a question as a player would: adds each piece in reading order, and sets its fields.
fn build(chamber: Chamber, whole: Draft) -> Tablet {
  var tablet = Tablet(chamber)
  for spot in whole.spots() {
    part = whole.at(spot) else panic("a draft lacks one of its own spots")
    tablet.add(piece_of(part))
    tablet.reword(spot, part.with_part(0, :gap).with_part(1, :gap))
  }

  tablet
}

fn expect_asked_just_if_offered(chamber: Chamber, question: Question) {
  whole = Draft.of(question)
  is_offered = whole.spots().all(spot => piece_of(whole.at(spot)).is_offered_in(chamber))
  var round = Round(chamber, chamber.situations()[0]), tablet = Tablet(chamber)
  expect (round.ask(:asha, question, :ka) is not none) == is_offered

  if not is_offered {
    expect tablet.lay_out(question) fails Refusal.struck_out
    expect round.notebook.exchanges.is_empty() and round.notebook.coins == chamber.coins
  } else if whole.spots().size <= 16 {
    expect build(chamber, whole).draft.question() == question
  }
}

test "a question is built and asked just if its chamber has all its pieces" (question: Question) {
  for chamber in Chamber.all { expect_asked_just_if_offered(chamber, question) }
}

test "the deepest piece of a full tablet counts too" {
  var question = Question.fact(:you_answer(:zu))
  for _ in 0..15 { question = :denial(question) }
  expect_asked_just_if_offered(each(Chamber.all), question)
}
