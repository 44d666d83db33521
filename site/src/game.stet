// The state of play.
import ./rules/situation { Sphinx }

pub var addressed = Sphinx.asha

pub fn turn_to(sphinx: Sphinx) { @addressed = sphinx }
