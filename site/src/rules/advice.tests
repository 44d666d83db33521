import ./draft { Draft }
import ./kinds { piece_of }
import ./round { Round }
import ./situation { Word }
import ./tablet { max_pieces }

test "the worked answer proves every deal, whatever the whims" {
  chamber = each(Chamber.all)
  whims = [each(Word.all), each(Word.all)]
  for truth in chamber.situations() {
    var round = Round(chamber, truth)
    for whim in whims {
      if agreed_door(round.notebook.remaining) is not none { break }
      move = next_move(round.notebook) else panic("there's no advice")
      expect round.ask(move.sphinx, move.question, whim) is not none
    }

    expect agreed_door(round.notebook.remaining) == truth.safe
  }
}

test "each worked answer can be built from its chamber's tray" {
  chamber = each(Chamber.all)
  for move in repertoire(chamber) {
    built = Draft.of(move.question)
    expect built.spots().size <= max_pieces
    expect built.spots().all(spot => piece_of(built.at(spot)).is_offered_in(chamber))
  }
}
