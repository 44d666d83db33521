// What the player has to go on in this chamber.
import icons { Icon }
import ../game
import ../seals
import ./hints { Hints }

pub view Briefing() {
  <section id="briefing" class="panel briefing" aria-label="This chamber" tabindex="-1">
    <header>
      <h2>"{game.chamber.numeral}. {game.chamber.title}"</h2>
      <Purse/>
    </header>
    <p class="muted">
      "One sphinx is truthful, one lies, and one answers on a whim. They say only KA and ZU, and you "
      "don’t know which is yes. Each answer costs a coin. Prove which door is safe, and open it."
    </p>
    <p class="inscription">
      <small>"Carved here, and true"</small> <q>{game.chamber.inscription()}</q>
    </p>
    if seals.records.get(game.chamber) is some(record) {
      <p class="record">
        <Icon name={icons.crown}/>
        <span>
          <strong>"Gold seal."</strong>
          " Smallest sure plan: {record.with_noun("piece", "pieces")}."
        </span>
      </p>
    }
    if game.offers_hints { <Hints/> }
  </section>
}

view Purse() {
  <div class="purse">
    for coin in 0..game.chamber.coins {
      <span class="coin" class.spent={coin >= game.notebook.coins}></span>
    }
    <span>"{game.notebook.coins.with_noun("coin", "coins")} left"</span>
  </div>
}
