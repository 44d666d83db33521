// Gives a chamber's hints one at a time, and then its worked answer.
import icons { Icon }
import ../game
import ../rounds
import ../rules/advice

pub view Hints() {
  live all = advice.hints(game.chamber)

  <div class="hints" aria-live="polite" tabindex="-1">
    for hint in @all[..game.hints_read] { <p class="hint">{hint}</p> }
    if game.hints_read < @all.size {
      <button class="small" on.click={game.read_hint()}>
        <Icon name={icons.lightbulb}/>
        if game.hints_read == 0 { "Give me a hint" } else { "Another hint" }
      </button>
    } else if game.offers_worked_answer {
      <WorkedAnswer/>
    }
  </div>
}

view WorkedAnswer() {
  if advice.next_move(game.notebook) is some(move) {
    <button
      class="small"
      on.click={
        game.turn_to(move.sphinx)
        game.lay_out(move.question)
      }
    >
      <Icon name={icons.key_round}/>"Build it for me"
    </button>
  } else {
    <p class="muted">"The worked answer needs more coins than you have left."</p>
    <button class="small" on.click={rounds.deal_again()}>"Start this chamber over"</button>
  }
}
