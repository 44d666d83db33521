// All that the player knows. The true situation isn't in here, so nothing that's drawn from a
// notebook can give it away.
import ./answers { Reply, choice_of }
import ./chambers { Chamber }
import ./draft { Draft }
import ./logic { is_consistent }
import ./pieces { has_struck_out_piece, offers_all }
import ./question { Question }
import ./situation { Situation, Sphinx, Word, agreed_door, are_all_different }

pub data Exchange { sphinx: Sphinx, question: Question, reply: Reply }

// Whether the sphinx could have given this reply in a situation.
pub fn Exchange.fits(self, situation: Situation) -> Bool {
  claim result == match @reply {
    :says(word) => is_consistent(situation, @sphinx, @question, word)
    :stumped => every word: Word { not is_consistent(situation, @sphinx, @question, word) }
  }

  choice_of(situation, @sphinx, @question).allows(@reply)
}

pub type Notebook {
  pub readonly chamber: Chamber,
  pub readonly exchanges: List<Exchange>,
  pub readonly remaining: List<Situation>,
  pub readonly coins: Int,
}
  // A situation remains just if it fits the inscription and every reply.
  claim every situation: Situation {
    @remaining.has(situation)
      == (@chamber.admits(situation) and every exchange in @exchanges { exchange.fits(situation) })
  }
  // None is counted twice.
  claim are_all_different(@remaining)
  // Each answer has cost a coin, and a stumped sphinx has cost nothing.
  claim @coins == @chamber.coins - @exchanges.count(exchange => exchange.reply != :stumped)
  claim @coins >= 0
  // No sphinx has heard a piece that's struck out in her chamber.
  claim every exchange in @exchanges { not has_struck_out_piece(exchange.question, @chamber) }

pub fn Notebook.new(chamber: Chamber) -> Notebook {
  claim result.chamber == chamber and result.exchanges.is_empty()

  Notebook { chamber, exchanges: [], remaining: chamber.situations(), coins: chamber.coins }
}

// Whether the same door is safe in every situation that remains.
pub fn Notebook.is_settled(self) -> Bool { agreed_door(@remaining) is not none }

// The situations that would remain after an exchange.
pub fn Notebook.remaining_after(self, exchange: Exchange) -> List<Situation> {
  @remaining.filter(situation => exchange.fits(situation))
}

pub fn Notebook.record(edit self, take exchange: Exchange) {
  require @coins > 0 and offers_all(@chamber, Draft.of(exchange.question))
  claim @remaining == (old self).remaining_after(exchange)

  @remaining = @remaining_after(exchange)
  if exchange.reply != :stumped { @coins -= 1 }
  @exchanges.push(exchange)
}

// The notebook as it would be after an exchange.
pub fn Notebook.after(self, exchange: Exchange) -> Notebook {
  require @coins > 0 and offers_all(@chamber, Draft.of(exchange.question))

  var after = copy self
  after.record(copy exchange)
  after
}

// The number of the question that ruled a situation out, counting from 1.
pub fn Notebook.ruled_out_by(self, situation: Situation) -> Int? {
  claim match result {
    none => every exchange in @exchanges { exchange.fits(situation) }
    some(number) => 1 <= number <= @exchanges.size
      and not @exchanges[number - 1].fits(situation)
      and every earlier in 0..number - 1 { @exchanges[earlier].fits(situation) }
  }

  1 + try @exchanges.find_where(exchange => not exchange.fits(situation))
}
