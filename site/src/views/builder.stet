// The panel where a question is put together.
import icons { Icon }
import ../game
import ../rules/situation { Sphinx }
import ../rules/wording { sentence }
import ./blocks { Block }
import ./outlook { Outlook }
import ./tray { Tray }

// `children` are any further buttons for its header.
pub view Builder(ask_label: Str, on.ask, children: view()) {
  <section id="builder" class="panel" aria-label="Your question" tabindex="-1">
    <header>
      <h2>"Your question"</h2>
      children()
      <button
        class="ghost small"
        disabled={game.tablet.draft == :gap}
        on.click={game.clear_tablet()}
      >
        <Icon name={icons.eraser}/>"Clear"
      </button>
    </header>
    <Tray/>
    <div class="tablet" tabindex="-1"><Block part={game.tablet.draft} spot={[]}/></div>
    <footer>
      <Reading/>
      <AskControls label={ask_label} on.ask={on.ask()}/>
    </footer>
    if game.question is some(question) { <Outlook question={question}/> }
  </section>
}

pub view UndoButton(can_undo: Bool, on.undo) {
  <button class="ghost small" disabled={not can_undo} on.click={on.undo()}>
    <Icon name={icons.undo_2}/>"Undo"
  </button>
}

view Reading() {
  <p class="reading" class.muted={game.question is none} aria-live="polite">
    if game.question is some(question) {
      {sentence(question)}
    } else if game.tablet.draft == :gap {
      "Click a piece to begin, or drag it to the gap."
    } else {
      "{game.tablet.draft.gaps().size.with_noun("gap", "gaps")} left to fill."
    }
  </p>
}

view AskControls(label: Str, on.ask) {
  <div class="row">
    <div class="segmented" role="group" aria-label="Whom to ask">
      for sphinx in Sphinx.all {
        <button
          class="tone-{sphinx.name}"
          aria-pressed={game.addressed == sphinx}
          on.click={game.turn_to(sphinx)}
        >
          {sphinx.title}
        </button>
      }
    </div>
    <button class="primary" disabled={game.question is none} on.click={on.ask()}>{label}</button>
  </div>
}
