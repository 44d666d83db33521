// A tab for each chamber, with a seal on those that have been proved.
import widgets/tabs
import ../game
import ../rules/chambers { Chamber }
import ../seals

pub view Corridor() {
  <tabs.Tabs
    id="chambers"
    class="corridor"
    aria-label="Chambers"
    items={Chamber.all}
    selected={game.chamber}
    on.select={game.enter(value)}
  >
    view label(chamber) { <Medallion chamber={chamber}/> }
  </tabs.Tabs>
}

view Medallion(chamber: Chamber) {
  live is_sealed = not seals.unsealed.has(chamber)
  live name = if @is_sealed { "{chamber.title}, proved" } else { "{chamber.title}" }

  <span class="medallion" class.sealed={@is_sealed} data-tip={@name} aria-hidden="true">
    {chamber.numeral}
  </span>
  <span class="sr-only">{@name}</span>
}
