fn played(day: Day, choices: [Choice]) -> Night {
  Night(day).after(choices) else panic("a choice was refused")
}

test "a crossing takes an hour, and its length in rows from the cuff" {
  night = played(:monday, [:cross(:fizz, :sill)])
  expect night.hour == 1 and night.place_of(:fizz) == :sill
  expect night.wool.rows(:on_floor) == [:elevator, :ceiling]
}

test "the radiator scorches the fingertip until the hour that it cools" {
  slide = Choice.cross(:biscuit, :cubbies)
  expect played(:monday, [Choice.wait; 5]).cost(slide).rows == [:mo, :goalpost]
  expect played(:monday, [Choice.wait; 6]).cost(slide).rows == [:goalpost]
  expect Night(:monday).cost(:cross(:biscuit, :bench)).rows == [:goalpost]
}

test "two strangers pair once they're together and the right stripes are gone" {
  pair = Choice.pair(:fizz, :biscuit)
  expect played(:monday, [:give_up(:biscuit, :sky)]).refusal(pair) == :apart
  expect played(:monday, [:cross(:fizz, :sill)]).refusal(pair) == :no_match

  night = played(:monday, [:cross(:fizz, :sill), :give_up(:biscuit, :sky), pair])
  expect night.hour == 2 and night.company_of(:biscuit) == :paired(:fizz)
  expect night.memories_saved() == 12
  expect night.refusal(:give_up(:fizz, :red)) == :already_safe
  expect night.refusal(pair) == :already_safe
  expect night.cost(:end_night).thrown_out == [:admiral, :cashmere, :darn, :eider, :gosling]
}

test "a mitten can't pair with itself, jump the room or unravel to nothing" {
  night = played(:monday, [:cross(:admiral, :basket), :cross(:admiral, :trunk)])
  expect night.wool.rows_of(:admiral).size == 2
  expect night.refusal(:cross(:admiral, :stool)) == :too_few_rows
  expect night.refusal(:give_up(:admiral, :sky)) == :too_few_rows
  expect night.refusal(:give_up(:admiral, :red)) == :no_stripe
  expect night.refusal(:cross(:fizz, :trunk)) == :no_crossing
  expect night.refusal(:cross(:fizz, :pegs)) == :no_crossing
  expect night.refusal(:pair(:fizz, :fizz)) == :no_match
}

test "on every night, a mitten can be worn down to two rows and no further" {
  night = played(each(Day.all), [Color.sky, :yellow, :pink].map(it => Choice.give_up(:admiral, it)))
  expect night.pattern(:admiral) == [:red, :green, :green]
  expect night.refusal(:give_up(:admiral, :green)) == :too_few_rows

  worn = night.after([:give_up(:admiral, :red)]) else panic("two rows are enough")
  for to in room.neighbors(worn.place_of(:admiral)) {
    expect worn.refusal(:cross(:admiral, to)) == :too_few_rows
  }
}

test "one twin can be knitted, at the basket, from what others have dropped" {
  knit = Choice.knit_twin(:admiral)
  expect Night(:monday).refusal(knit) == :no_needles

  var night =
    played(:monday, [:cross(:admiral, :basket), :give_up(:darn, :sky), :give_up(:darn, :yellow)])
  expect night.refusal(knit) == :not_enough_yarn
  expect night.choose(:give_up(:eider, :red))
  expect night.choose(knit)
  expect night.twin == [:big_winter, :tooth, :cardigan, :first_days, :hospital]
  expect night.wool.rows(:on_floor) == [:swan, :puddle, :string]
  expect night.choose(:cross(:gosling, :basket))
  expect night.refusal(:knit_twin(:gosling)) == :needles_used
}

test "at seven there's still time to pair, but for nothing that takes an hour" {
  var night =
    played(:monday, List.filled(10, Choice.wait) + [:cross(:fizz, :sill), :give_up(:biscuit, :sky)])
  expect night.refusal(:wait) == :no_time
  expect night.refusal(:cross(:darn, :sill)) == :no_time
  expect night.choose(:pair(:biscuit, :fizz))
  expect night.choose(:end_night)
  expect night.refusal(:end_night) == :night_is_over
}
