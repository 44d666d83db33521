// The kinds of piece in the tray, and the chambers that do without some of them.
import ./chambers { Chamber }
import ./draft { Draft }

pub table Piece | label: Str {
  door          | "a door is safe"
  nature        | "a sphinx is…"
  meaning       | "a word means yes"
  own_answer    | "your answer is…"
  both          | "and"
  either        | "or"
  denial        | "not"
  alike         | "exactly when"
  would_say     | "what would she say if asked"
}

// The piece as it comes out of the tray.
pub table Piece.blank(self) -> Draft {
  :door       => :fact(:is_safe(:sun))
  :nature     => :fact(:has_nature(:you, :truthful))
  :meaning    => :fact(:means_yes(:ka))
  :own_answer => :fact(:you_answer(:ka))
  :both       => :joined(:both, :gap, :gap)
  :either     => :joined(:either, :gap, :gap)
  :denial     => :denial(:gap)
  :alike      => :joined(:alike, :gap, :gap)
  :would_say  => :would_say(:you, :ka, :gap)
}

pub fn Piece.is_fact(self) -> Bool { @blank() is :fact(_) }

pub table Piece.is_offered_in(self, chamber: Chamber) -> Bool {
  :would_say or :alike or :own_answer | :quarry  => false
  :own_answer                         | :silence => false
  :would_say                          | :serpent => false
  _                                   | _        => true
}
