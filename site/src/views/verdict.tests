import ../rules/situation { Door }

const truth = Situation { truthful: :asha, liar: :bast, yes: :ka, safe: :moon }

// The explanation when this many situations remained for each door, and the Moon door was safe.
fn explained(door: Door, verdict: Verdict, suns: Int, moons: Int) -> Text {
  remaining = List.filled(suns, Situation { ..truth, safe: :sun }) + List.filled(moons, truth)
  explanation(Ending { door, verdict, truth }, remaining)
}

test explained {
  :moon, :proved, 0, 1 => "Only one situation remained, and in it the Moon door was safe."
  :moon, :proved, 0, 3 => "3 situations remained, and the Moon door was safe in every one."
  :moon, :lucky, 1, 3  => "That was a guess: the Moon door was safe in only 3 of the 4 situations that remained."
  :sun, :lost, 1, 3    => "That was a guess: the Sun door was safe in 1 of the 4 situations that remained, but not in the true one."
  :sun, :lost, 0, 3    => "Your own table had proved that the Moon door was the safe one."
}
