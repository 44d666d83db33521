import ./rules/pieces { Piece }
import ./rules/samples { Change, Edit }
import ./rules/wording { sentence }

type Move = choose(u8) | change_here(Change) | change_elsewhere(Edit)

// What a branch's own line in the tree says, or none if the plan has no such branch.
fn line_at(plan: Plan, route: Route) -> Text? {
  match (try plan.at(route)).branch {
    :empty => "nothing"
    :door(door) => door.title
    :step(step) => "{step.sphinx.title}: {sentence(step.question)}"
  }
}

test "work on the tablet stays just as long as the chosen branch's own line does" (
  moves: List<Move>,
) {
  var desk = Desk(Plan(:hall))
  for move in moves {
    desk.bench.change(it => {
      it.clear()
      it.add(:both)
    })

    (chosen, line) = (copy desk.chosen.route, line_at(desk.plan, desk.chosen.route))
    match move {
      :choose(pick) => desk.choose(Edit { pick, change: :empty }.route_in(desk.plan))
      :change_here(next) => desk.change(
        (edit plan, route) => next.apply_at(edit plan, route)
      ) catch _ {}
      :change_elsewhere(next) => {
        var theirs = copy desk.plan
        next.apply(edit theirs) catch _ {}
        desk.take_in(theirs)
      }
    }

    expect desk.plan.at(desk.chosen.route) == desk.chosen
    is_same_branch = desk.chosen.route == chosen and line_at(desk.plan, chosen) == line
    expect (desk.bench.tablet.draft == Piece.both.blank()) == is_same_branch
    expect desk.bench.can_undo() == is_same_branch
  }
}
