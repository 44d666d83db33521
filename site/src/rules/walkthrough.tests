import ./question { Question }
import ./situation { Sphinx }

table coins_needed(chamber: Chamber) -> Int {
  :gate or :hall or :treasury => 2
  else                        => 1
}

test "whatever was asked first, there's advice while the coins suffice, and it ends in a proof" (
  sphinx: Sphinx,
  question: Question,
  whims: (Word, Word, Word),
) {
  for chamber in Chamber.all {
    var round = Round.deal(chamber)
    _ = round.ask(sphinx, question, whims.0)
    if round.notebook.coins >= coins_needed(chamber) {
      expect follow_advice(round, whims.1, whims.2) == :proved
    }
  }
}
