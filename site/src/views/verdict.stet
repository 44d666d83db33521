// Says whether the door that was named was proof, luck or a mistake.
import icons { Icon }
import ../seals
import ../game
import ../rounds
import ../rules/round { Ending, Verdict }
import ../rules/situation { Situation, count_safe }

table headline(verdict: Verdict) -> Str {
  :proved => "Safe, and proved"
  :lucky  => "Safe, but only by luck"
  :lost   => "Crocodiles"
}

fn explanation(ending: Ending, remaining: [Situation]) -> Text {
  door = "the {ending.door.title} door"
  in_favor = count_safe(remaining, ending.door)
  odds = "{in_favor} of the {remaining.size} situations that remained"
  match ending.verdict {
    :proved if remaining.size == 1 => "Only one situation remained, and in it {door} was safe."
    :proved => "{remaining.size} situations remained, and {door} was safe in every one."
    :lucky => "That was a guess: {door} was safe in only {odds}."
    :lost if in_favor == 0 =>
      "Your own table had proved that the {ending.truth.safe.title} door was the safe one."
    :lost => "That was a guess: {door} was safe in {odds}, but not in the true one."
  }
}

pub view VerdictPanel(ending: Ending) {
  <section
    class="panel verdict verdict-{ending.verdict.name}"
    aria-label="The verdict"
    tabindex="-1"
    autofocus
  >
    <div class="seal">
      match ending.verdict {
        :proved => <Icon name={icons.check}/>
        :lucky => <Icon name={icons.dices}/>
        :lost => <Icon name={icons.skull}/>
      }
    </div>
    <h2>{headline(ending.verdict)}</h2>
    <p class="explanation">{explanation(ending, game.notebook.remaining)}</p>
    <p class="glossary muted">
      "{ending.truth.yes.title} meant yes, and {ending.truth.yes.other().title} meant no."
    </p>
    <Onward is_proved={ending.verdict == :proved}/>
  </section>
}

view Onward(is_proved: Bool) {
  live next = seals.unsealed.first_where(chamber => Int(chamber) > Int(game.chamber))
    else seals.unsealed.first()

  if is_proved and @next is none {
    <p class="finale">"All seven chambers are proved. The sphinxes have nothing left to hide."</p>
  }
  <div class="row" on.click={Window.focus("briefing")}>
    <button class.primary={not is_proved} on.click={rounds.deal_again()}>
      "Play this chamber again"
    </button>
    if is_proved and @next is some(next) {
      <button class="primary" on.click={rounds.enter(next)}>"On to {next.title}"</button>
    }
  </div>
}
