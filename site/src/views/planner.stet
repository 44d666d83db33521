// The plan, and the controls for the branch that's chosen.
import icons { Icon }
import widgets/menus
import ../art/doors { DoorMark }
import ../game
import ../planning
import ../rules/plan { max_steps }
import ../rules/situation { Door }
import ./branches { Branches, reply_name }
import ./builder { Builder, UndoButton }
import ./odds { Odds }
import ./transcript { Transcript }

pub view Planner() {
  <section class="panel plan" aria-label="Your plan">
    <header>
      <h2>"Your plan"</h2>
      <span class="extent muted">
        "{planning.plan.step_count()} of {max_steps} steps, size {planning.plan.size()}"
      </span>
      <CopyMenu/>
    </header>
    <Odds/>
    <Branches key={game.chamber}/>
  </section>
  <ChosenBranch/>
  if game.takes_questions {
    <Builder ask_label="Ask {game.addressed.title} here" on.ask={planning.set_step()}/>
  }
  <Transcript title="On the way to this branch"/>
}

view CopyMenu() {
  <menus.Menu class="ghost small" popup_label="Plans to copy">
    view label() { <Icon name={icons.clipboard_copy}/>"Copy a plan from…" }
    for chamber in planning.sources {
      <menus.MenuItem on.click={planning.copy_from(chamber)}>{chamber.title}</menus.MenuItem>
    }
    if planning.sources.is_empty() {
      // If this were disabled it would never get the focus, and a screen reader wouldn't say it.
      <menus.MenuItem on.click={}>
        <span class="muted">"No other chamber has a plan yet."</span>
      </menus.MenuItem>
    }
  </menus.Menu>
}

view ChosenBranch() {
  live replies = planning.chosen.route.map(reply => reply_name(reply))

  <section id="branch" class="panel branch" aria-label="The chosen branch" tabindex="-1">
    <header>
      <h2>
        if @replies.is_empty() { "At the start" } else { "After {@replies.join(", ")}" }
      </h2>
      // Undo is here and not on the tablet, since it's needed where there's no tablet too.
      <UndoButton can_undo={planning.can_undo} on.undo={planning.undo_change()}/>
    </header>
    <p class="standing muted" aria-live="polite">
      "{game.notebook.remaining.size.with_noun("situation remains", "situations remain")}. "
      if planning.chosen.branch is :step(_) {
        "This step changes only when you ask again below, or put a door in its place."
      } else if game.takes_questions {
        "Put a door here, or build a question below and ask it."
      } else {
        {planning.excuse(:no_coin)}
      }
    </p>
    <div class="row">
      for door in Door.all {
        <button
          class="tone-{door.name}"
          aria-pressed={planning.chosen.branch == :door(door)}
          on.click={planning.set_door(door)}
        >
          <DoorMark door={door}/>"{door.title} door here"
        </button>
      }
      <button class="ghost" on.click={planning.empty_branch()}>
        <Icon name={icons.scissors}/>"Empty this branch"
      </button>
    </div>
  </section>
}
