import ./question { Question }

const door = Piece.door.blank()
const meaning = Piece.meaning.blank()

fn built(pieces: [Piece]) -> Tablet {
  var tablet = Tablet(:gate)
  for piece in pieces { tablet.add(piece) }
  tablet
}

test "pieces fill the gaps from left to right" {
  expect built([:both, :denial]).target() == [0, 0]
  expect built([:both, :denial, :door, :meaning]).draft == :joined(:both, :denial(door), meaning)
}

test "a question can be built in the order that it's spoken" {
  expect built([:door, :either, :meaning, :denial]).draft
    == :denial(:joined(:either, door, meaning))
}

test "a stray fact replaces a lone fact, but nothing larger" {
  expect built([:door, :meaning]).draft == meaning
  expect built([:door, :denial, :meaning]) fails Refusal.no_gap
}

test "a selected spot takes the next piece, and only that one" {
  var tablet = built([:both])
  tablet.toggle_selection([1])
  tablet.add(:door)
  tablet.add(:meaning)
  tablet.toggle_selection([1])
  tablet.add(:denial)
  expect tablet.draft == :joined(:both, meaning, :denial(door))
}

test "taking out a link keeps the first thing that it held" {
  var tablet = built([:door, :both, :meaning])
  tablet.remove([0])
  expect tablet.draft == :joined(:both, :gap, meaning)
  tablet.remove([])
  expect tablet.draft == meaning
  expect tablet.remove([1]) fails Refusal.no_such_spot
}

test "taking out a link with both sides filled keeps the left one" {
  var tablet = built([:door, :both, :meaning])
  tablet.remove([])
  expect tablet.draft == door
}

test "the seventeenth piece doesn't fit" {
  var tablet = built([Piece.door] + List.filled(15, Piece.denial))
  expect tablet.add(:denial) fails Refusal.full
}

test "a gap is never left without room for a fact" {
  var tablet = built(List.filled(7, Piece.both))
  expect tablet.add(:both) fails Refusal.full
  for _ in 0..8 { tablet.add(:door) }
  expect tablet.draft.question() is not none
}

test "a question comes back from the tablet unchanged" (question: Question) {
  expect Draft.of(question).question() == question
}

test "a draft can be asked just when it has no gaps" (draft: Draft) {
  expect (draft.question() is not none) == draft.gaps().is_empty()
}

test "wrapping any spot, and then unwrapping it, loses nothing" (draft: Draft, piece: Piece) {
  if piece.is_fact() { return }
  for spot in draft.spots() {
    var tablet = Tablet { chamber: :gate, draft }
    tablet.snap(piece, spot) catch :full { return }
    expect tablet.draft.at(spot + [0]) == draft.at(spot)
    tablet.remove(spot)
    expect tablet.draft == draft
  }
}
