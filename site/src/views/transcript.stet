// What has been asked and answered.
import icons { Icon }
import ../game
import ../rules/notebook { Exchange }
import ../rules/situation { Situation }
import ../rules/wording { sentence }

table next_step(is_settled: Bool, has_coins: Bool) -> Str {
  true  | _     => "That settles it. Read the table, and open the safe door."
  false | true  => "Either door could still be safe."
  false | false => "Your coins are gone, so you’ll have to open a door on a guess."
}

fn report(exchange: Exchange) -> Text {
  match exchange.reply {
    :says(word) => "{exchange.sphinx.title} says {word.title}."
    :stumped => "{exchange.sphinx.title} is stumped, and returns your coin."
  }
}

// What a reply turns out to have been, once the truth is known.
fn hindsight(exchange: Exchange, truth: Situation) -> Text {
  :says(word) = exchange.reply else return "She had no consistent answer."
  meaning = if word == truth.yes { "yes" } else { "no" }
  match truth.nature_of(exchange.sphinx) {
    :truthful => "That was a truthful {meaning}."
    :liar => "That was a {meaning}, and a lie."
    :whimsical => "That was a {meaning}, on a whim."
  }
}

// This is drawn even while it's empty, so that a screen reader hears of the first reply.
pub view News() {
  <p
    class="news"
    class.settled={game.is_settled}
    class.sr-only={game.notebook.exchanges.is_empty()}
    role="status"
  >
    if game.notebook.exchanges.last() is some(exchange) {
      <strong>{report(exchange)}</strong>
      " {game.notebook.remaining.size.with_noun("situation remains", "situations remain")}. "
      {next_step(game.is_settled, game.takes_questions)}
    }
  </p>
}

pub view Transcript(title: Str) {
  if game.notebook.exchanges.is_empty() { return }
  <section class="panel transcript" aria-label={title}>
    <h2>{title}</h2>
    <ol>
      for index, exchange in game.notebook.exchanges key index {
        <Entry number={index + 1} exchange={exchange}/>
      }
    </ol>
  </section>
}

view Entry(number: Int, exchange: Exchange) {
  <li class="tone-{exchange.sphinx.name}">
    <span class="ordinal">"Q{number}"</span>
    <div>
      <p class="asked">{sentence(exchange.question)}</p>
      <p class="answered">
        <strong>{report(exchange)}</strong>
        if game.ending is some(ending) { " {hindsight(exchange, ending.truth)}" }
      </p>
    </div>
    if game.takes_questions {
      <button
        class="ghost small"
        aria-label="Reuse question {number}"
        on.click={game.lay_out(exchange.question)}
      >
        <Icon name={icons.repeat}/>"Reuse"
      </button>
    }
  </li>
}
