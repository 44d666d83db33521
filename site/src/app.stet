import widgets/toasts
import widgets/tooltips
import ./game
import ./views/builder { Builder }
import ./views/temple { Temple }
import ./views/verdict { VerdictPanel }

view Page() {
  <div class="page">
    <header class="masthead"><h1>"Three Sphinxes, " <em>"Two Words"</em></h1></header>
    <main>
      <div class="column">
        <Temple/>
        if game.ending is some(ending) { <VerdictPanel ending={ending}/> } else { <Builder/> }
      </div>
    </main>
    <toasts.ToastList/>
    <tooltips.Tooltips/>
  </div>
}
