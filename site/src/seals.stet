// The chambers where the player has won by proof. They're kept in the browser.
import json { Json }
import storage
import ./rules/chambers { Chamber }

data Seals { chambers: List<Chamber> = [] }

Seals is Json

live saved = storage.slot("seals", Seals {})

pub live unsealed = Chamber.all.filter(chamber => not @saved.value.chambers.has(chamber))

pub fn award(chamber: Chamber) {
  @saved.change(it => if not it.chambers.has(chamber) { it.chambers.push(chamber) })
}
