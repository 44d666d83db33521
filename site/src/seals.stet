// The chambers where the player has won by proof. They're kept in the browser.
import json { Json }
import storage
import ./rules/chambers { Chamber }
import ./rules/round { Round }

data Seals { chambers: List<Chamber> = [] }

Seals is Json

live saved = storage.slot("seals", Seals {})

pub live unsealed = Chamber.all.filter(chamber => not @saved.value.chambers.has(chamber))

// The chamber comes from the round, so a proof in one can't seal another.
pub fn award(round: Round) {
  proved require round.ending?.verdict == :proved

  @saved.change(it => round.add_seal(edit it.chambers))
}
