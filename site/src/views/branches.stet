// Draws a plan as a tree of plain sentences.
import extra/tree_view { Item }
import ../art/doors { DoorMark }
import ../planning
import ../rules/answers { Reply }
import ../rules/judgment { losses }
import ../rules/plan { Place, Route }
import ../rules/situation { Door }
import ../rules/wording { sentence }

pub fn reply_name(reply: Reply) -> Str {
  if reply is :says(word) { word.title } else { "stumped" }
}

fn id_of(route: Route) -> Text { "/" + route.map(reply => reply_name(reply)).join("/") }

fn item_for(place: Place, places: [Place]) -> Item {
  under = places.filter(
    other => other.route.size == place.route.size + 1 and other.route.starts_with(place.route)
  )
  Item {
    id: id_of(place.route),
    label: if place.route.last() is some(reply) { reply_name(reply) } else { "Start" },
    children: under.map(other => item_for(other, places)),
  }
}

fn place_for(id: Str) -> Place? {
  planning.places.first_where(place => id_of(place.route) == id)
}

pub view Branches() {
  var closed = List<Text>()

  // A change can reach any depth, so none of it is left folded away.
  task unfold {
    restart on planning.plan

    @closed = []
  }

  live steps =
    planning.places.filter(place => place.branch is :step(_)).map(place => id_of(place.route))

  <tree_view.Tree
    class="branches"
    label="The plan’s branches"
    items={[item_for(planning.places[0], planning.places)]}
    selected={id_of(planning.chosen.route)}
    selects_branches
    open={@steps.filter(id => not @closed.has(id))}
    on.open={@closed = @steps.filter(id => not value.has(id))}
    on.select={if place_for(value) is some(place) { planning.choose(place.route) }}
  >
    view text(row) {
      if place_for(row.id) is some(place) { <Line place={place}/> }
    }
  </tree_view.Tree>
}

view Line(place: Place) {
  <span class="line" data-branch={id_of(place.route)}>
    match place.notebook.exchanges.last() {
      none => "To begin, "
      some(exchange) => {
        "If {exchange.sphinx.title} {if exchange.reply == :stumped { "is" } else { "says" }} "
        <b class="reply" data-reply={reply_name(exchange.reply)}>{reply_name(exchange.reply)}</b>
        ", "
      }
    }
    match place.branch {
      :empty => <span class="unplanned">"nothing is planned yet."</span>
      :door(door) => {
        "open the "
        <strong class="tone-{door.name}"><DoorMark door={door}/>"{door.title} door"</strong> ". "
        <Rating place={place} door={door}/>
      }
      :step(step) => {
        "ask " <strong class="tone-{step.sphinx.name}">{step.sphinx.title}</strong> ": "
        <i>{sentence(step.question)}</i>
      }
    }
  </span>
}

view Rating(place: Place, door: Door) {
  live lost = losses(place, door)

  <span class="rating" class.proof={@lost == 0}>
    if @lost == 0 {
      "A proof"
    } else {
      "Loses in {@lost} of {place.notebook.remaining.size.with_noun("situation", "situations")}"
    }
  </span>
}
