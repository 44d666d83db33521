// The pieces that a question can be built from.
import ../game
import ../hand
import ../rules/pieces { Piece }

table tip(piece: Piece) -> Str {
  :door       => "The Sun door or the Moon door"
  :nature     => "Truthful, the liar or whimsical"
  :meaning    => "KA or ZU"
  :own_answer => "Her answer to this very question. Beware of paradoxes"
  :both       => "True if both parts are"
  :either     => "True if one part is, or both are"
  :denial     => "True if its part is false"
  :alike      => "True if both parts are true, or both are false"
  :would_say  => "Puts one question inside another"
}

pub view Tray() {
  <div class="tray" on.touchmove={if hand.held is not none { event.prevent_default() }}>
    <Shelf label="Facts" stock={Piece.all.filter(piece => piece.is_fact())}/>
    <Shelf label="Links" stock={Piece.all.filter(piece => not piece.is_fact())}/>
  </div>
  if Piece.all.any(piece => not piece.is_offered_in(game.chamber)) {
    <small class="muted">"What’s struck out can’t be used in this chamber."</small>
  }
  if hand.held is some(piece) { <HeldPiece piece={piece}/> }
}

view Shelf(label: Str, stock: List<Piece>) {
  <span class="muted" aria-hidden="true">{label}</span>
  <div class="shelf" role="group" aria-label={label}>
    for piece in stock { <TrayPiece piece={piece}/> }
  </div>
}

view TrayPiece(piece: Piece) {
  <button
    class="plain piece"
    class.piece-fact={piece.is_fact()}
    class.piece-quote={piece == :would_say}
    data-tip={tip(piece)}
    disabled={not piece.is_offered_in(game.chamber)}
    on.click={game.add_piece(piece)}
    on.pointerdown={hand.press(piece, event.handle)}
  >
    {piece.label}
  </button>
}

view HeldPiece(piece: Piece) {
  <div
    class="piece held"
    class.piece-fact={piece.is_fact()}
    class.piece-quote={piece == :would_say}
    style.left="{hand.pointer.x}px"
    style.top="{hand.pointer.y}px"
    aria-hidden="true"
  >
    {piece.label}
  </div>
}
