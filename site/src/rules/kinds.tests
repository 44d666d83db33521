// Tells the tests which piece is which, without going by the code that they check.
import ./draft { Draft }
import ./pieces { Piece }

pub table piece_of(draft: Draft?) -> Piece {
  some(:fact(:is_safe(_)))       => :door
  some(:fact(:has_nature(_, _))) => :nature
  some(:fact(:means_yes(_)))     => :meaning
  some(:fact(:you_answer(_)))    => :own_answer
  some(:denial(_))               => :denial
  some(:joined(:both, _, _))     => :both
  some(:joined(:either, _, _))   => :either
  some(:joined(:alike, _, _))    => :alike
  else                           => :would_say
}
