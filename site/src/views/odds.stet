// The judgment of a plan: its chances, and where it falls short.
import icons { Icon }
import ../planning
import ../rules/judgment { Fate, chances, first_weakness }

pub view Odds() {
  live odds = chances(planning.plan)

  <div class="odds" role="status">
    <small class="muted">"The chance that following it ends…"</small>
    <dl>
      for fate in Fate.all {
        <div class="fate-{fate.name}" class.never={@odds.of(fate).top == 0}>
          <dt>{fate.title}</dt>
          <dd>{@odds.of(fate).text()}</dd>
        </div>
      }
    </dl>
    <div class="bar" aria-hidden="true">
      for fate in Fate.all {
        chance = @odds.of(fate)
        <span
          class="fate-{fate.name}"
          style.width="{100.0 * F64(chance.top) / F64(chance.bottom)}%"
        ></span>
      }
    </div>
  </div>
  <Finding/>
}

view Finding() {
  <div class="finding" aria-live="polite">
    if first_weakness(planning.plan) is some(route) {
      <p>"This plan isn’t sure yet."</p>
      <button
        class="small"
        on.click={
          planning.choose(route)
          Window.focus("branch")
        }
      >
        <Icon name={icons.locate_fixed}/>"Go to the first weak branch"
      </button>
    } else {
      <p class="sure">
        <Icon name={icons.crown}/>"This plan is sure: it ends in a proof whatever the deal."
      </p>
    }
  </div>
}
