// The scene: three sphinxes between two doors.
import ../art/desert { Desert }
import ../art/doors { DoorFigure }
import ../art/sphinx { SphinxFigure }
import ../game
import ../rounds
import ../rules/situation { Door, Sphinx }

pub view Temple() {
  <section id="temple" class="temple" aria-label="The temple" tabindex="-1">
    <Desert/>
    <Doorway door={:sun}/>
    for sphinx in Sphinx.all { <Seat sphinx={sphinx}/> }
    <Doorway door={:moon}/>
  </section>
}

view Seat(sphinx: Sphinx) {
  live is_addressed = game.addressed == sphinx
  live is_over = game.ending is not none
  live latest = game.notebook.exchanges.last()
  live reply = if @latest?.sphinx == sphinx and not @is_over { @latest?.reply } else { none }

  <div class="seat tone-{sphinx.name}">
    if game.ending is some(ending) {
      <p class="tag">{ending.truth.nature_of(sphinx).title}</p>
    } else if @reply is some(reply) {
      <p class="tag bubble" key={game.notebook.exchanges.size}>
        if reply is :says(word) { {word.title} } else { "…?!" }
      </p>
    }
    <button
      class="plain figure"
      aria-label="Turn to {sphinx.title}"
      aria-pressed={@is_addressed}
      disabled={not game.takes_questions}
      on.click={game.turn_to(sphinx)}
    >
      <SphinxFigure
        sphinx={sphinx}
        is_awake={@is_addressed or not game.takes_questions}
        is_stumped={@reply == :stumped}
      />
      <span class="plinth">{sphinx.title}</span>
    </button>
  </div>
}

view Doorway(door: Door) {
  <div class="doorway tone-{door.name}">
    if game.ending?.door == door { <p class="tag">"Your choice"</p> }
    <button
      class="plain figure"
      aria-label="Open the {door.title} door"
      disabled={game.ending is not none}
      on.click={rounds.open_door(door)}
    >
      <DoorFigure door={door} safe={game.ending?.truth.safe}/>
      <span class="plinth">"{door.title} door"</span>
    </button>
  </div>
}
