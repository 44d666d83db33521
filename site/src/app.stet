import widgets/dialog
import widgets/tabs
import widgets/toasts
import widgets/tooltips
import ./game { Mode }
import ./plans
import ./rounds
import ./seals
import ./rules/notebook { Notebook }
import ./rules/plan { Plan }
import ./rules/round { Round }
import ./views/briefing { Briefing }
import ./views/builder { Builder, UndoButton }
import ./views/corridor { Corridor }
import ./views/help { Help }
import ./views/planner { Planner }
import ./views/situations { Situations }
import ./views/temple { Temple }
import ./views/transcript { News, Transcript }
import ./views/verdict { VerdictPanel }

// The page never picks the true situation or a whim itself.
claim never uses Round.new except [Round.deal]
claim never uses Notebook.new except [Round.deal, Plan.start]
claim never uses Round.ask except [Round.toss_and_ask]

// Only a proof earns a seal, and only a sure plan earns gold. `award` and `award_gold` take nothing
// less, `save_shown` can't be handed any other, and all else that's saved is a plan.
claim never uses Storage.set except [seals.save_shown, plans.save]

// Wherever a plan is saved, so are the seals that show.
claim never uses plans.save except [plans.save_with_seals]

view Page() {
  <div class="page">
    <header class="masthead">
      <h1>"Three Sphinxes, " <em>"Two Words"</em></h1>
      <Help/>
      <Corridor/>
    </header>
    <tabs.Panel id="chambers" class="chamber">
      <main>
        <div class="briefing-area"><Briefing/></div>
        <div class="play-area"><Play/></div>
        <div class="table-area"><Situations/></div>
      </main>
    </tabs.Panel>
    <dialog.ConfirmDialog/>
    <toasts.ToastList/>
    <tooltips.Tooltips/>
  </div>
}

view Play() {
  <tabs.Tabs
    id="modes"
    class="modes"
    aria-label="Round or plan"
    items={Mode.all}
    selected={game.mode}
    on.select={game.switch_to(value)}
  >
    view label(mode) { {mode.title} }
  </tabs.Tabs>
  <tabs.Panel id="modes" class="mode">
    match game.mode {
      :round => <RoundPanels/>
      :plan => <Planner/>
    }
  </tabs.Panel>
}

view RoundPanels() {
  <Temple/>
  if game.ending is some(ending) {
    <VerdictPanel ending={ending}/>
  } else {
    <News/>
    if game.takes_questions {
      <Builder ask_label="Ask {game.addressed.title}" on.ask={rounds.ask()}>
        <UndoButton can_undo={rounds.can_undo} on.undo={rounds.undo_change()}/>
      </Builder>
    }
  }
  <Transcript title="What you’ve asked"/>
}
