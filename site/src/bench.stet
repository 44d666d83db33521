// Where a question is built: a tablet, its earlier states, and the sphinx whom it's meant for.
import extra/undo { History }
import ./rules/chambers { Chamber }
import ./rules/question { Question }
import ./rules/situation { Sphinx }
import ./rules/tablet { Tablet }

pub type Bench {
  pub addressed: Sphinx = :asha,
  pub readonly tablet: Tablet,
  history: History<Tablet> = History<Tablet>.new(),
}

pub fn Bench.new(chamber: Chamber) -> Bench { Bench { tablet: Tablet(chamber) } }

// The question has to be one that the chamber's tablet takes. There's nothing to undo.
pub fn Bench.holding(chamber: Chamber, addressed: Sphinx, question: read Question?) -> Bench {
  var tablet = Tablet(chamber)
  if question is some(whole) {
    tablet.lay_out(whole) catch _ { panic("the question doesn’t suit this tablet") }
  }

  Bench { addressed, tablet }
}

pub fn Bench.can_undo(self) -> Bool { @history.can_undo() }

pub fn Bench.change<E>(edit self, change: fn(edit Tablet) fails E) fails E {
  var changed = @tablet
  change(edit changed)
  if changed.draft != @tablet.draft { @history.record(@tablet) }
  @tablet = changed
}

pub fn Bench.undo(edit self) {
  if @history.undo(edit @tablet) { @tablet.selected = none }
}
