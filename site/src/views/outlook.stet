// Shows what each reply would leave, before the coin is spent.
import ../art/doors { DoorMark }
import ../game
import ../rules/forecast { Outcome, outcomes }
import ../rules/question { Question }
import ../rules/situation { Door, count_safe }

pub view Outlook(question: Question) {
  <ul class="outlook" aria-label="What each reply would tell you">
    for outcome in outcomes(game.notebook, game.addressed, question) key outcome.reply {
      <OutcomeCard outcome={outcome}/>
    }
  </ul>
  <small class="muted">"The marks show the safe door in each situation that would remain."</small>
}

view OutcomeCard(outcome: Outcome) {
  live lesson = outcome.lesson(game.notebook)
  live tally = Door.all.map(door => "{door.title} safe in {count_safe(outcome.remaining, door)}")

  <li class.decisive={@lesson is :proves(_)}>
    <strong>
      if outcome.reply is :says(word) { "If she says {word.title}" } else { "If she’s stumped" }
    </strong>
    <span class="lesson">
      match @lesson {
        :proves(door) => "{door.title} is proved"
        :rules_out(count) => "{count} ruled out"
        :nothing => "nothing learned"
      }
    </span>
    <div class="marks" role="img" aria-label={@tally.join(", ")}>
      for door in Door.all {
        for mark in 0..count_safe(outcome.remaining, door) key mark { <DoorMark door={door}/> }
      }
    </div>
  </li>
}
