fn outcome_in(night: Night, mitten: Mitten) -> Outcome {
  Outcome { place: night.place_of(mitten), pattern: night.pattern(mitten) }
}

// Plays everything that the mitten could do, hour by hour, through the real rules.
fn outcomes_by_playing(start: Night, mitten: Mitten) -> List<Outcome> {
  choices = Place.all.map(to => Choice.cross(mitten, to))
    + Color.all.map(color => Choice.give_up(mitten, color))
    + [:wait]
  var nights = Map.of([start], night => (outcome_in(night, mitten), night))
  for _ in 0..start.hours_left() {
    later = nights.values().flat_map(night => choices.filter_map(choice => night.after([choice])))
    nights = Map.of(later, night => (outcome_in(night, mitten), night))
  }

  nights.keys()
}

// Thursday's radiator cools at hour 9. Darn begins beside it, and Fizz one crossing away.
test "around the hour that the radiator cools, the routes reach just what the rules allow" {
  set_time_limit(120s)
  mitten = each(Mitten.darn, Mitten.fizz)
  night =
    Night(:thursday).after(List.filled(each(4, 7, 8, 9, 11), Choice.wait)) else panic("no time")
  found = outcomes(night, mitten)
  for outcome, ways in found {
    for route in ways {
      after = night.after(route.choices(night)) else panic("the route was refused")
      expect outcome_in(after, mitten) == outcome
      expect route.lost.sorted_by(row => Int(row)) == after.wool.rows(:on_floor)
    }
  }

  expect found.size == outcomes_by_playing(night, mitten).size
}
