// Draws a draft as blocks inside blocks.
import icons { Icon }
import ../game
import ../hand
import ../rules/draft { Draft, Spot, spot_name }
import ../rules/question { Fact, Who }
import ../rules/situation { Door, Nature, Word }

const invitation = "next piece goes here"

pub view Block(part: Draft, spot: Spot) {
  live name = spot_name(spot)
  live is_target = spot == (if hand.held is none { game.tablet.target() } else { hand.lit })

  if part is :gap {
    <button
      class="plain gap"
      class.target={@is_target}
      data-spot={@name}
      data-invitation={invitation}
      aria-label="Gap {@name}"
      aria-pressed={@is_target}
      on.click={game.toggle_selection(spot)}
    >
      <span>
        {if @is_target { invitation } else { "gap" }}
      </span>
    </button>
  } else {
    <div
      class="piece block"
      class.piece-fact={part is :fact(_)}
      class.inset={spot.size % 2 == 1}
      class.piece-quote={part is :would_say(_, _, _)}
      class.target={@is_target}
      data-spot={@name}
      role="group"
      aria-label="Piece {@name}"
    >
      <button
        class="plain tool"
        aria-label="Select piece {@name}"
        aria-pressed={@is_target}
        data-tip="Select, to wrap or replace"
        on.click={game.toggle_selection(spot)}
      >
        <Icon name={icons.circle_dot}/>
      </button>
      <div class="words"><Words part={part} spot={spot}/></div>
      <button
        class="plain tool"
        aria-label="Remove piece {@name}"
        data-tip="Take out"
        on.click={game.remove_piece(spot)}
      >
        <Icon name={icons.x}/>
      </button>
    </div>
  }
}

view Words(part: Draft, spot: Spot) {
  match part {
    :gap => {}
    :fact(fact) => <FactWords fact={fact} on.change={game.reword(spot, :fact(value))}/>
    :denial(inner) => {
      <strong>"not"</strong>
      <Block part={inner} spot={spot + [0]}/>
    }
    :joined(joint, left, right) => {
      <Block part={left} spot={spot + [0]}/>
      <strong>{joint.phrase}</strong>
      <Block part={right} spot={spot + [1]}/>
    }
    :would_say(who, word, inner) => {
      <span>
        "if I asked "
        <WhoField who={who} on.pick={game.reword(spot, :would_say(value, word, inner))}/>
      </span>
      <Block part={inner} spot={spot + [0]}/>
      <span>
        if who == :you { "you’d say " } else { "she’d say " }
        <WordField word={word} on.pick={game.reword(spot, :would_say(who, value, inner))}/>
      </span>
    }
  }
}

view FactWords(fact: Fact, on.change: Fact) {
  match fact {
    :is_safe(door) => {
      <span>"the"</span>
      <select aria-label="Door" value={door} on.change={on.change(:is_safe(value))}>
        for choice in Door.all { <option value={choice.name}>{choice.title}</option> }
      </select>
      <span>"door is safe"</span>
    }
    :has_nature(who, nature) => {
      <WhoField who={who} on.pick={on.change(:has_nature(value, nature))}/>
      <span>{who.verb}</span>
      <select aria-label="Nature" value={nature} on.change={on.change(:has_nature(who, value))}>
        for choice in Nature.all { <option value={choice.name}>{choice.phrase}</option> }
      </select>
    }
    :means_yes(word) => {
      <WordField word={word} on.pick={on.change(:means_yes(value))}/>
      <span>"means yes"</span>
    }
    :you_answer(word) => {
      <span>"your answer is"</span>
      <WordField word={word} on.pick={on.change(:you_answer(value))}/>
    }
  }
}

view WhoField(who: Who, on.pick: Who) {
  <select aria-label="Who" value={who} on.change={on.pick(value)}>
    for choice in Who.all { <option value={choice.name}>{choice.title}</option> }
  </select>
}

view WordField(word: Word, on.pick: Word) {
  <select aria-label="Word" value={word} on.change={on.pick(value)}>
    for choice in Word.all { <option value={choice.name}>{choice.title}</option> }
  </select>
}
