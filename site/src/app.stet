import widgets/dialog
import widgets/toasts
import widgets/tooltips
import ./game
import ./views/builder { Builder }
import ./views/briefing { Briefing }
import ./views/transcript { News, Transcript }
import ./views/situations { Situations }
import ./views/temple { Temple }
import ./views/verdict { VerdictPanel }

view Page() {
  <div class="page">
    <header class="masthead"><h1>"Three Sphinxes, " <em>"Two Words"</em></h1></header>
    <main>
      <div class="briefing-area"><Briefing/></div>
      <div class="play-area">
        <Temple/>
        if game.ending is some(ending) {
          <VerdictPanel ending={ending}/>
        } else {
          <News/>
          if game.takes_questions { <Builder/> }
        }
        if not game.notebook.exchanges.is_empty() { <Transcript/> }
      </div>
      <div class="table-area"><Situations/></div>
    </main>
    <dialog.ConfirmDialog/>
    <toasts.ToastList/>
    <tooltips.Tooltips/>
  </div>
}
