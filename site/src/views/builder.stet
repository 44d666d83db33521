// The panel where a question is put together.
import icons { Icon }
import ../game
import ../planning
import ../rules/situation { Sphinx }
import ../rules/wording { sentence }
import ./blocks { Block }
import ./outlook { Outlook }
import ./tray { Tray }

pub view Builder() {
  <section id="builder" class="panel" aria-label="Your question" tabindex="-1">
    <header>
      <h2>"Your question"</h2>
      // A plan's Undo is beside its branch, since it's needed where there's no tablet too.
      if not planning.is_on { <UndoButton/> }
      <button
        class="ghost small"
        disabled={game.tablet.draft == :gap}
        on.click={game.clear_tablet()}
      >
        <Icon name={icons.eraser}/>"Clear"
      </button>
    </header>
    <Tray/>
    <div class="tablet" tabindex="-1"><Block part={game.tablet.draft} spot={[]}/></div>
    <footer>
      <Reading/>
      <AskControls/>
    </footer>
    if game.question is some(question) { <Outlook question={question}/> }
  </section>
}

pub view UndoButton() {
  <button class="ghost small" disabled={not game.can_undo} on.click={game.undo_change()}>
    <Icon name={icons.undo_2}/>"Undo"
  </button>
}

view Reading() {
  <p class="reading" class.muted={game.question is none} aria-live="polite">
    if game.question is some(question) {
      {sentence(question)}
    } else if game.tablet.draft == :gap {
      "Click a piece to begin, or drag it to the gap."
    } else {
      "{game.tablet.draft.gaps().size.with_noun("gap", "gaps")} left to fill."
    }
  </p>
}

view AskControls() {
  <div class="row">
    <div class="segmented" role="group" aria-label="Whom to ask">
      for sphinx in Sphinx.all {
        <button
          class="tone-{sphinx.name}"
          aria-pressed={game.addressed == sphinx}
          on.click={game.turn_to(sphinx)}
        >
          {sphinx.title}
        </button>
      }
    </div>
    if planning.is_on {
      <button class="primary" disabled={game.question is none} on.click={planning.set_step()}>
        "Ask {game.addressed.title} here"
      </button>
    } else {
      <button class="primary" disabled={game.question is none} on.click={game.ask()}>
        "Ask {game.addressed.title}"
      </button>
    }
  </div>
}
