test "the sphinx who is left over is whimsical" {
  situation = Situation { truthful: :cleo, liar: :asha, yes: :ka, safe: :sun }
  expect Sphinx.all.map(sphinx => situation.nature_of(sphinx)) == [:liar, :whimsical, :truthful]
}

test "one situation that differs is enough to leave the door open to doubt" {
  moons = all_situations().filter(situation => situation.safe == :moon)
  sun = Situation { truthful: :cleo, liar: :asha, yes: :ka, safe: :sun }
  expect agreed_door(moons) == :moon
  expect agreed_door(moons + [sun]) is none
  expect agreed_door([]) is none
  expect Door.all.map(door => count_safe(moons + [sun], door)) == [1, 12]
}
