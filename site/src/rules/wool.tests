test "each mitten begins with eight rows in five stripes, one of them a single red row" {
  pattern = mittens.pattern_of(Wool().rows_of(each(Mitten.all)))
  expect pattern.size == 8 and pattern.count(color => color == :red) == 1
  expect Set.of(pattern).size == 5

  var changes = 0
  for i in 1..pattern.size {
    if pattern[i] != pattern[i - 1] { changes += 1 }
  }

  expect changes == 4
}

test "unravelled rows go to the floor, and the rest close up in order" {
  var wool = Wool()
  wool.unravel(:fizz, [:ceiling, :sledding, :high_wall])
  expect wool.rows_of(:fizz) == [:kofi, :fireworks, :meteorite, :pigeon, :elevator]
  expect wool.rows(:on_floor) == [:sledding, :high_wall, :ceiling]
}

test "a twin needs a separate row from the floor for each of its own" {
  var wool = Wool()
  wool.unravel(:fizz, [:sledding, :high_wall])
  expect wool.yarn_for([:navy, :red]) == some([Row.high_wall, :sledding])
  expect wool.yarn_for([:navy, :navy]) is none
  expect wool.yarn_for([:green]) is none
}

test "knitting a row into the twin doesn't bring its memory back" {
  var wool = Wool()
  wool.unravel(:fizz, [:sledding])
  wool.knit_twin([:sledding])
  expect wool.rows(:in_twin) == [:sledding] and wool.rows(:on_floor).is_empty()
  expect not wool.remembers(:sledding)
}
