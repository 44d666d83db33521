// The scene: three sphinxes between two doors.
import ../art/desert { Desert }
import ../art/sphinx { SphinxFigure }
import ../game
import ../rules/situation { Sphinx }

pub view Temple() {
  <section id="temple" class="temple" aria-label="The temple">
    <Desert/>
    for sphinx in Sphinx.all { <Seat sphinx={sphinx}/> }
  </section>
}

view Seat(sphinx: Sphinx) {
  live is_addressed = game.addressed == sphinx

  <div class="seat tone-{sphinx.name}">
    <button
      class="plain figure"
      aria-label="Turn to {sphinx.title}"
      aria-pressed={@is_addressed}
      on.click={game.turn_to(sphinx)}
    >
      <SphinxFigure sphinx={sphinx} is_awake={@is_addressed} is_stumped={false}/>
      <span class="plinth">{sphinx.title}</span>
    </button>
  </div>
}
