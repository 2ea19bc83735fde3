import ../save_helpers { save_before_pins }
import ./mittens { Row }
import ./solutions { solution }

// Makes a choice from a card that's up to date.
pub fn make_choice(edit diary: Diary, choice: Choice) {
  diary.choose(Proposal { choice, night: diary.night(), pins: diary.pins_on(diary.day) })
}

test "a choice isn't made if the night has changed since its cost was shown" {
  var diary = Diary {}
  at_dusk = Proposal { choice: :wait, night: diary.night(), pins: Pins() }
  diary.choose(at_dusk)
  diary.choose(at_dusk)
  expect diary.night().hour == 1
}

test "a save is played only as far as the rules allow, and goes on from there" {
  var diary = Diary {}
  diary.choices[:monday] = [:wait, :pair(:admiral, :fizz), :wait]
  expect diary.night().hour == 1
  make_choice(edit diary, :give_up(:fizz, :red))
  expect diary.choices_made() == [:wait, :give_up(:fizz, :red)]
}

test "taking back and starting over leave the other nights alone" {
  var diary = Diary { day: :friday }
  for day in Day.all { diary.choices[day] = [:wait, :wait, :wait] }
  diary.take_back(diary.turns())
  expect diary.night().hour == 2
  diary.start_over(diary.turns())
  diary.take_back(diary.turns())
  expect diary.night() == Night(:friday)
  diary.day = :monday
  expect diary.night().hour == 3
}

type Step = choose(Choice) | play_solution | take_back | start_over | turn_to(Day) | reload
type Steps = List<Step> where it.size <= 24

table choices_in(step: Step, day: Day) -> List<Choice> {
  :choose(choice) | _ => [choice]
  :play_solution  | _ => solution(day) + [:end_night]
  _               | _ => []
}

test "the diary agrees with a plain stack of nights for each day" (steps: Steps) {
  var diary = Diary(), day = Day.monday, records = Map<Day, Int>()
  var stacks = Day.all.map(it => List.filled(1, Night(it)))
  for step in steps {
    if step is :turn_to(other) { day = other }
    edit stack = stacks[Int(day)]
    match step {
      :choose(_) | :play_solution => for choice in choices_in(step, day) {
        var night = stack[stack.size - 1]
        diary.choose(Proposal { choice, night, pins: Pins() })
        if night.choose(choice) { stack.push(night) }
      }
      :take_back => {
        diary.take_back(diary.turns())
        stack.truncate(max(stack.size - 1, 1))
      }
      :start_over => {
        diary.start_over(diary.turns())
        stack.truncate(1)
      }
      :turn_to(_) => diary.turn_to(day)
      :reload => diary = json.decode<Diary>(json.encode(diary))
    }

    latest = stack[stack.size - 1]
    if latest.is_over and latest.singles().is_empty() {
      records[day] = max(records.get(day) else 0, latest.wool.rows(:in_mitten).size)
    }

    expect diary.night() == latest and diary.records == records
  }
}

test "a night has up to seven pins, each of a memory that its mitten still has" {
  var diary = Diary()
  make_choice(edit diary, :give_up(:admiral, :yellow))
  for row in Row.all[..2] + Row.all { diary.change_pins(:add(row), :monday) }
  expect diary.pins_on(:monday).rows == [:tobias, :convoy, :battle, :swan, :puddle, :string, :mo]

  for row in [Row.tobias, Row.swan, Row.swan, Row.bea] { diary.change_pins(:move_up(row), :monday) }
  diary.change_pins(:remove(:puddle), :monday)
  diary.change_pins(:add(:bea), :monday)
  expect diary.pins_on(:monday).rows == [:tobias, :swan, :convoy, :battle, :string, :mo, :bea]
}

test "pins are saved with their own night, and outlast taking back and starting over" {
  var diary = Diary()
  diary.change_pins(:add(:hospital), :monday)
  for _ in 0..2 { make_choice(edit diary, :wait) }
  expect diary.night().hour == 2
  diary.take_back(diary.turns())
  diary.start_over(diary.turns())
  diary.turn_to(:tuesday)

  // These come from a tab that still shows Monday.
  diary.change_pins(each(PinChange.add(:mo), PinChange.remove(:hospital)), :monday)
  saved = json.decode<Diary>(json.encode(diary))
  expect saved.pins_on(:monday).rows == [:hospital] and saved.pins_on(:tuesday).rows == []
}

test "a save from before there were pins opens with none" {
  diary = json.decode<Diary>(save_before_pins)
  expect diary.night().hour == 1 and diary.records.get(:monday) == 41
  expect Day.all.all(day => diary.pins_on(day).rows.is_empty())
}

test "a save can't hold an eighth pin, or one memory twice" {
  cases: List<(List<Row>, Bool)> = [
    (Row.all[..7], true),
    (Row.all[..8], false),
    ([:mo, :bea, :mo], false),
  ]
  (rows, is_read) = each(cases)
  save = `{"pins":[["monday",{"rows":ROWS}]]}`.replace("ROWS", json.encode(rows))
  expect (json.try_decode<Diary>(save) is not none) == is_read
}

fn pin_on(edit diary: Diary, day: Day, rows: [Row]) {
  diary.turn_to(day)
  for row in rows { diary.change_pins(:add(row), day) }
}

test "a night with no pins is offered those of the nearest earlier night that has any" {
  // Each bit says whether a night has pins, so this tries every such week.
  bits = each(0..32)
  var diary = Diary(), latest: (Day, List<Row>)? = none
  for i, day in Day.all {
    if (bits >> i) & 1 == 1 { pin_on(edit diary, day, [Row.all[9 + i], Row.all[i]]) }
  }

  for i, day in Day.all {
    diary.turn_to(day)
    offered = diary.earlier_pins().map(offer => (offer.day, offer.pins.rows))
    if (bits >> i) & 1 == 1 {
      expect offered is none
      latest = (day, [Row.all[9 + i], Row.all[i]])
    } else {
      expect offered == latest
    }
  }
}

test "the offer lasts until morning, and using it gives every pin and leaves the night alone" {
  var diary = Diary()
  pin_on(edit diary, :monday, Row.all[..7].reversed())
  choices = solution(:tuesday)
  diary.choices[:monday] = solution(:monday) + [:end_night]
  diary.choices[:tuesday] = choices[..each(0..=choices.size)]
  diary.turn_to(:tuesday)
  turns = diary.turns()
  diary.use_earlier_pins(diary.earlier_pins() else panic("no offer"), :tuesday)
  expect diary.pins_on(:tuesday).rows == Row.all[..7].reversed() and diary.turns() == turns
  expect diary.pins_on(:monday) == diary.pins_on(:tuesday) and diary.earlier_pins() is none
}

type Meanwhile = pinned_tonight | changed_monday | pinned_tuesday | turned_on | morning_came

test "an offer isn't used if it has changed or gone since it was shown" {
  var diary = Diary()
  pin_on(edit diary, :monday, [:hospital, :mo])
  diary.turn_to(:wednesday)
  offer = diary.earlier_pins() else panic("no offer")
  match each(Meanwhile.all) {
    :pinned_tonight => pin_on(edit diary, :wednesday, [:swan])
    :changed_monday => {
      pin_on(edit diary, :monday, [:swan])
      diary.turn_to(:wednesday)
    }
    :pinned_tuesday => {
      pin_on(edit diary, :tuesday, [:hospital, :mo])
      diary.turn_to(:wednesday)
    }
    :turned_on => diary.turn_to(:thursday)
    :morning_came => diary.choices[:wednesday] = solution(:wednesday) + [:end_night]
  }

  before = json.encode(diary)
  diary.use_earlier_pins(offer, :wednesday)
  expect json.encode(diary) == before
}
