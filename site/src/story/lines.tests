test "a memory that's unravelled after it was told is rubbed out, along with its reply" {
  var wool = Wool()
  said = turn_to_speak(:sledding, wool) + turn_to_speak(:stone, wool)
  wool.unravel(:fizz, [:sledding])
  expect as_remembered(said, wool) == [:rubbed_out(:sledding), :telling(:stone), :reply(:stone)]
}

test "nobody replies to themselves" {
  for row in Row.all { expect Line.reply(row).speaker() != row.owner }
}
