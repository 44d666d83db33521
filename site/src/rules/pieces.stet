// The kinds of piece in the tray, and the chambers that do without some of them.
import ./chambers { Chamber }
import ./draft { Draft }
import ./question { Question }

pub table Piece | label: Str {
  door          | "a door is safe"
  nature        | "a sphinx is…"
  meaning       | "a word means yes"
  own_answer    | "your answer is…"
  both          | "and"
  either        | "or"
  denial        | "not"
  alike         | "exactly when"
  would_say     | "what would she say if asked"
}

// The piece as it comes out of the tray.
pub table Piece.blank(self) -> Draft {
  :door       => :fact(:is_safe(:sun))
  :nature     => :fact(:has_nature(:you, :truthful))
  :meaning    => :fact(:means_yes(:ka))
  :own_answer => :fact(:you_answer(:ka))
  :both       => :joined(:both, :gap, :gap)
  :either     => :joined(:either, :gap, :gap)
  :denial     => :denial(:gap)
  :alike      => :joined(:alike, :gap, :gap)
  :would_say  => :would_say(:you, :ka, :gap)
}

// Any other piece is a link, which holds one or two parts.
pub fn Piece.is_fact(self) -> Bool { @blank() is :fact(_) }

pub table Piece.is_offered_in(self, chamber: Chamber) -> Bool {
  :would_say or :alike or :own_answer | :quarry  => false
  :own_answer                         | :silence => false
  :would_say                          | :serpent => false
  _                                   | _        => true
}

table outermost(draft: Draft) -> Piece? {
  :gap                     => none
  :fact(:is_safe(_))       => :door
  :fact(:has_nature(_, _)) => :nature
  :fact(:means_yes(_))     => :meaning
  :fact(:you_answer(_))    => :own_answer
  :denial(_)               => :denial
  :joined(:both, _, _)     => :both
  :joined(:either, _, _)   => :either
  :joined(:alike, _, _)    => :alike
  :would_say(_, _, _)      => :would_say
}

// Whether a chamber offers every piece of a draft.
pub fn offers_all(chamber: Chamber, draft: Draft) -> Bool {
  claim result == every piece: Piece {
    piece.is_offered_in(chamber) or not is_in_draft(piece, draft)
  }

  top = outermost(draft) else return true
  top.is_offered_in(chamber) and draft.parts().all(part => offers_all(chamber, part))
}

pub spec fn is_in_draft(piece: Piece, draft: Draft) -> Bool {
  outermost(draft) == piece or match draft {
    :gap | :fact(_) => false
    :denial(inner) | :would_say(_, _, inner) => is_in_draft(piece, inner)
    :joined(_, left, right) => is_in_draft(piece, left) or is_in_draft(piece, right)
  }
}

// Whether a piece is anywhere in a question, however deep.
pub spec fn is_in(piece: Piece, question: Question) -> Bool {
  match question {
    :fact(:is_safe(_)) => piece == :door
    :fact(:has_nature(_, _)) => piece == :nature
    :fact(:means_yes(_)) => piece == :meaning
    :fact(:you_answer(_)) => piece == :own_answer
    :denial(inner) => piece == :denial or is_in(piece, inner)
    :joined(:both, left, right) => piece == :both or is_in(piece, left) or is_in(piece, right)
    :joined(:either, left, right) => piece == :either or is_in(piece, left) or is_in(piece, right)
    :joined(:alike, left, right) => piece == :alike or is_in(piece, left) or is_in(piece, right)
    :would_say(_, _, inner) => piece == :would_say or is_in(piece, inner)
  }
}

pub spec fn has_struck_out_piece(question: Question, chamber: Chamber) -> Bool {
  any piece: Piece { is_in(piece, question) and not piece.is_offered_in(chamber) }
}
