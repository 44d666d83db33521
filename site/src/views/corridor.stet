// A tab for each chamber, with a seal on those that have been proved, and a gold one for a sure
// plan.
import icons { Icon }
import widgets/tabs
import ../game
import ../rounds
import ../rules/chambers { Chamber }
import ../seals

pub view Corridor() {
  <tabs.Tabs
    id="chambers"
    class="corridor"
    aria-label="Chambers"
    items={Chamber.all}
    selected={game.chamber}
    on.select={rounds.enter(value)}
  >
    view label(chamber) { <Medallion chamber={chamber}/> }
  </tabs.Tabs>
}

view Medallion(chamber: Chamber) {
  live is_sealed = not seals.unsealed.has(chamber)
  live is_gilded = seals.records.has(chamber)
  live name = chamber.title
    + if @is_gilded { ", gold seal" } else if @is_sealed { ", proved" } else { "" }

  <span
    class="medallion"
    class.sealed={@is_sealed}
    class.gilded={@is_gilded}
    data-tip={@name}
    aria-hidden="true"
  >
    {chamber.numeral}
    if @is_sealed {
      <Icon name={if @is_gilded { icons.crown } else { icons.check }}/>
    }
  </span>
  <span class="sr-only">{@name}</span>
}
