// Where a question is built: a tablet, its earlier states, and the sphinx whom it's meant for.
import extra/undo { History }
import ./rules/chambers { Chamber }
import ./rules/situation { Sphinx }
import ./rules/tablet { Refusal, Tablet }

pub type Bench {
  pub addressed: Sphinx = :asha,
  pub readonly tablet: Tablet,
  history: History<Tablet> = History<Tablet>.new(),
}

pub fn Bench.new(chamber: Chamber) -> Bench { Bench { tablet: Tablet(chamber) } }

pub fn Bench.can_undo(self) -> Bool { @history.can_undo() }

pub fn Bench.change(edit self, change: fn(edit Tablet) fails Refusal) {
  var changed = @tablet
  change(edit changed)
  if changed.draft != @tablet.draft { @history.record(@tablet) }
  @tablet = changed
}

pub fn Bench.undo(edit self) {
  if @history.undo(edit @tablet) { @tablet.selected = none }
}
