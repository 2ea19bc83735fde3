test "a choice isn't made if the night has changed since its cost was shown" {
  var diary = Diary {}
  dusk = diary.night()
  diary.choose(:wait, dusk)
  diary.choose(:wait, dusk)
  expect diary.night().hour == 1
}

test "a save is played only as far as the rules allow, and goes on from there" {
  var diary = Diary {}
  diary.choices[:monday] = [:wait, :pair(:admiral, :fizz), :wait]
  expect diary.night().hour == 1
  diary.choose(:give_up(:fizz, :red), diary.night())
  expect diary.choices_made() == [:wait, :give_up(:fizz, :red)]
}

test "taking back and starting over leave the other nights alone" {
  var diary = Diary { day: :friday }
  for day in Day.all { diary.choices[day] = [:wait, :wait, :wait] }
  diary.take_back()
  expect diary.night().hour == 2
  diary.start_over()
  diary.take_back()
  expect diary.night() == Night(:friday)
  diary.day = :monday
  expect diary.night().hour == 3
}
