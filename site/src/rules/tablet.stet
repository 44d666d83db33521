// The tablet on which a question is built: a draft, and the spot where the next piece goes.
import ./chambers { Chamber }
import ./draft { Draft, Spot, piece_count }
import ./pieces { Piece, has_struck_out_piece, is_in_draft, offers_all }
import ./question { Question }

// More than this can't be read on a screen. The longest question that a chamber needs has seven.
// The claims say 16, as the rules do, and don't use this name. If they did, a slip here would
// change the code and its claims together, and they'd still be proved.
pub const max_pieces = 16

pub type Refusal = full | no_gap | no_such_spot | struck_out

// What a piece is dropped on. The bare tablet takes it as it takes a click.
pub type Aim = spot(Spot) | bare_tablet

pub type Tablet {
  pub readonly chamber: Chamber,
  pub readonly draft: Draft = :gap,
  pub selected: Spot? = none,
}
  // No piece on the tablet is struck out in its chamber.
  claim every piece: Piece {
    if is_in_draft(piece, @draft) { piece.is_offered_in(@chamber) }
  }
  claim piece_count(@draft) <= 16  // See `max_pieces` for why this is a number.
  claim every method { @chamber == old @chamber }

pub fn Tablet.new(chamber: Chamber) -> Tablet { Tablet { chamber } }

// The next piece goes where the player has pointed, or else in the first gap.
pub fn Tablet.target(self) -> Spot? {
  if @selected is some(spot) { spot } else { @draft.gaps().first() }
}

// Adds a piece from the tray. One that's dropped has an aim, and one that's clicked needs none.
pub fn Tablet.add(edit self, piece: Piece, aim: Aim = :bare_tablet) {
  // It goes where `landing` said that it would, and nowhere else.
  claim match (old self).landing(piece, aim) {
    some(spot) => succeeds
      and (old @draft).at(spot) is some(there)
      and (old @draft).replaced(spot, piece.blank().with_part(0, there)) == @draft
    none => fails and identical(self, old self)
  }

  @snap(piece, @spot_for(piece, aim))
}

// Where a piece would go if it were dropped, or none if it would be refused.
pub fn Tablet.landing(self, piece: Piece, aim: Aim) -> Spot? {
  claim if aim is :spot(aimed) and result is some(spot) { spot == aimed }

  spot = @spot_for(piece, aim) catch _ { return none }
  var trial = copy self
  trial.snap(piece, spot) catch _ { return none }
  spot
}

// Takes a piece out. The first thing that it held moves up into its place.
pub fn Tablet.remove(edit self, spot: [Int]) {
  parts = (@draft.at(spot) else fail Refusal.no_such_spot).parts()
  @put(spot, parts.first_where(part => part != :gap) else :gap)
}

// Puts in a piece whose fields have been set. That adds no piece, so the selection is still wanted.
pub fn Tablet.reword(edit self, spot: [Int], reworded: Draft) {
  claim @selected == old @selected
  claim if succeeds { (old @draft).replaced(spot, reworded) == @draft }

  selected = copy @selected
  @put(spot, reworded)
  @selected = selected
}

// Puts a whole question in place of what's there.
pub fn Tablet.lay_out(edit self, question: Question) { @put([], Draft.of(question)) }

pub fn Tablet.clear(edit self) { self = Tablet(@chamber) }

pub fn Tablet.toggle_selection(edit self, take spot: Spot) {
  @selected = if @selected == spot { none } else { spot }
}

// With no spot of its own, a piece goes to the target. Without one, a link goes round the whole
// question. A fact may replace a lone fact, but it's refused if it would wipe out more.
fn Tablet.spot_for(self, piece: Piece, aim: Aim) -> Spot {
  if aim is :spot(spot) { return spot }
  target = @target()
  if target is none and piece.is_fact() and @draft is not :fact(_) { fail Refusal.no_gap }
  target else []
}

// A fact takes the place of what's at the spot, and a link goes round it.
fn Tablet.snap(edit self, piece: Piece, spot: [Int]) {
  claim if fails { identical(self, old self) }

  there = @draft.at(spot) else fail Refusal.no_such_spot
  @put(spot, piece.blank().with_part(0, there))
}

// Makes a change, if the tablet can take what comes of it.
fn Tablet.put(edit self, spot: [Int], replacement: Draft) {
  claim match (old @draft).replaced(spot, replacement) {
    some(wanted) => succeeds == (piece_count(wanted) <= 16 and offers_all(old @chamber, wanted))
      and if succeeds { @draft == wanted }
    none => fails
  }

  claim if fails { identical(self, old self) }

  draft = @draft.replaced(spot, replacement) else fail Refusal.no_such_spot
  if not offers_all(@chamber, draft) { fail Refusal.struck_out }

  // Gaps count too, so there's always room to fill them.
  if draft.spots().size > max_pieces { fail Refusal.full }
  self = Tablet { chamber: @chamber, draft }
}

// Whatever is on the tablet, it takes any question that fits and has only its chamber's pieces, and
// gives the same question back to be asked.
pub fn any_fair_question_is_taken(take tablet: Tablet, question: Question) -> Question? {
  claim if piece_count(Draft.of(question)) <= 16
      and not has_struck_out_piece(question, old tablet.chamber) {
    result == question
  } else {
    result is none
  }

  tablet.lay_out(question) catch _ { return none }
  tablet.draft.question()
}
