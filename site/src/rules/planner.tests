// These check rescues.stet and matching.stet too, since one slow search answers for all three.
import random
import ./matching { closest_match }
import ./rescues { Partner }
import ./room
import ./slow_search { Score, Search, Time }
import ./solutions
import ./week { Day }

fn plan_for(night: Night, pins: Pins = Pins()) -> Plan? {
  best_plan(night, rescues.possible_in(night), pins)
}

fn pinned(rows: [Row]) -> Pins {
  var all = Pins()
  for row in rows { all.change(:add(row), Night(:monday).wool) }

  all
}

// Seven pins can seldom all be kept, so their order matters.
fn random_pins(seed: Int) -> Pins {
  var rows: List<Row> = copy Row.all, dice = random.new(u64(seed))
  dice.shuffle(edit rows)
  pinned(rows[..7])
}

fn score_of(ending: Night, pins: Pins) -> Score {
  (pins.rows.map(row => ending.wool.remembers(row)), ending.memories_saved())
}

// These figures came from a separate search, written in another language.
test "each night's best ending keeps as many memories as it can" {
  (day, memories) = each(
    (Day.monday, 41),
    (Day.tuesday, 40),
    (Day.wednesday, 38),
    (Day.thursday, 38),
    (Day.friday, 35),
  )
  plan = plan_for(Night(day)) else panic("there's no plan")
  expect plan.memories == memories and solutions.most_memories(day) == memories
  expect Night(day).after(plan.choices)?.memories_saved() == memories
}

fn free_choices(night: Night) -> List<Choice> {
  night.singles().flat_map(
    mitten => night.singles()
        .filter(other => Int(other) > Int(mitten))
        .map(other => Choice.pair(mitten, other))
      + [:knit_twin(mitten)]
  )
}

fn hourly_choices(night: Night) -> List<Choice> {
  var choices: List<Choice> = [:wait]
  for mitten in night.singles() {
    choices += room.neighbors(night.place_of(mitten)).map(to => Choice.cross(mitten, to))
    choices += Color.all.map(color => Choice.give_up(mitten, color))
  }

  choices
}

// Tries every way to spend the hours and then to pair off. It gives those that save everyone.
fn endings_by_trying_everything(night: Night) -> List<Night> {
  if night.singles().is_empty() { return [night] }
  choices = if night.hours_left() > 0 { hourly_choices(night) } else { free_choices(night) }
  choices.filter_map(it => night.after([it])).flat_map(it => endings_by_trying_everything(it))
}

test "with two hours left, the planner agrees with trying everything" {
  set_time_limit(120s)
  var night = Night(each(Day.all))

  // The player follows the best plan, but for one hour that's spent on something else.
  (stray_hour, stray_choice) = each((0, 0), (2, 9), (4, 17), (7, 30), (9, 0), (9, 5))
  while night.hours_left() > 2 {
    allowed = hourly_choices(night).filter(choice => night.refusal(choice) is none)
    planned = plan_for(night)?.choices.first() else Choice.wait
    expect night.choose(
      if night.hour == stray_hour { allowed[stray_choice % allowed.size] } else { planned }
    )
  }

  (endings, search) = (endings_by_trying_everything(night), Search(night))
  for pins in [Pins()]
      + night.wool.rows(:in_mitten).chunks(7).map(rows => pinned(rows.reversed())) {
    best = endings.map(ending => score_of(ending, pins)).max()
    expect plan_for(night, pins: pins).map(plan => score_of(plan.ending, pins)) == best
    expect search.best_ending(pins.rows) == best
  }
}

// Tries every way to spend the hours up to `until`. For each pairing and number of rows that the
// rules accept on the way, it notes the least time that that took.
fn match_by_trying_everything(
  night: Night,
  until: Int,
  spent: Time,
  edit least: Map<(Choice, Int), Time>,
) {
  for choice in free_choices(night).filter(it => night.refusal(it) is none) {
    if choice is :pair(mitten, _) | :knit_twin(mitten) {
      edit known = least.get_or_insert((choice, Int(night.pattern(mitten).size)), spent)
      if spent < known { known = spent }
    }
  }

  if night.hour == until { return }
  for choice in hourly_choices(night) {
    longer = (spent.0 + 1, spent.1 + if choice == :wait { 0 } else { 1 })
    match_by_trying_everything(night.after([choice]) else continue, until, longer, edit least)
  }
}

// A closest match that takes longer than two hours must have more rows than any that's found here.
fn expect_no_closer_match_in_two_hours(night: Night) {
  var least = Map<(Choice, Int), Time>()
  match_by_trying_everything(night, night.hour + 2, (0, 0), edit least)
  search = Search(night)
  for i, mitten in Mitten.all {
    for other in Mitten.all[i..] {
      choice: Choice = if other == mitten { :knit_twin(mitten) } else { :pair(mitten, other) }
      most_rows = least.keys().filter(it => it.0 == choice).map(it => it.1).max()
      closest = search.closest_match(mitten, other, []).map(((score, time)) => (score.1, time))
      if closest is some((rows, (hours, _))) and 2 < hours <= night.hours_left() {
        expect rows > (most_rows else 0)
      } else {
        expect closest == most_rows.map(it => (it, least[(choice, it)]))
      }
    }
  }

  _ = checked_plan(night)
}

test "with two hours left, the closest matches are just those that the rules allow" {
  set_time_limit(120s)
  var night = Night(each(Day.all)), dice = random.new(each(0..6))
  while night.hours_left() > 2 {
    choices = hourly_choices(night) + night.pairings()
    _ = night.choose(choices[dice.below(choices.size)])
  }

  expect_no_closer_match_in_two_hours(night)
}

// Eider is one cold crossing from Biscuit, and Monday's radiator cools at hour 6.
test "as the radiator cools, a match comes just as soon as the rules allow" {
  set_time_limit(120s)
  stripes: List<Choice> = [:give_up(:biscuit, :yellow), :give_up(:eider, :pink)]
  night = Night(:monday).after(stripes + List.filled(each(2, 3, 4), Choice.wait))
  expect_no_closer_match_in_two_hours(night else panic("it was refused"))
}

// The slow search names a mitten twice when it's saved by the twin.
fn as_partner(mitten: Mitten, other: Mitten) -> Partner {
  if other == mitten { :twin } else { :stray(other) }
}

// A way that's pruned by mistake seldom changes the best ending, so this looks for each one.
fn expect_no_way_is_lost(options: [Rescue], search: Search) {
  for saved, ways in search.ways {
    theirs =
      options.filter(it => it.mitten == saved.0 and it.partner == as_partner(saved.0, saved.1))
    for way in ways {
      (hot, cold) = (way.hours.hot, way.hours.cold)
      expect theirs.any(
        it => it.pattern == way.pattern
          and not way.kept.any(row => it.route.lost.has(row))
          and it.route.hours() <= hot + cold
          and it.route.while_hot.size <= hot
          and it.route.once_cold.size <= cold
      )
    }
  }
}

// Compares all that the page shows of the planner with the slow search, and plays its plan.
fn checked_plan(night: Night, pins: Pins = Pins()) -> Plan? {
  (options, search) = (rescues.possible_in(night), Search(night))
  expect_no_way_is_lost(options, search)
  for i, mitten in Mitten.all {
    for other in Mitten.all[i..] {
      partner = as_partner(mitten, other)
      expect closest_match(night, options, mitten, partner, pins).map(it => {
        kept = pins.rows.map(
          row => it.saves(row.owner) and night.wool.remembers(row) and not it.own_losses().has(row)
        )
        ((kept, Int(it.pattern.size)), (it.route.hours_on_clock(night), it.route.hours()))
      }) == search.closest_match(mitten, other, pins.rows)
    }
  }

  found = best_plan(night, options, pins)
  expect found.map(it => score_of(it.ending, pins)) == search.best_ending(pins.rows)
  plan = try found
  ending = night.after(plan.choices) else panic("the plan was refused")
  expect ending.singles().is_empty() and ending.memories_saved() == plan.memories
  plan
}

test "at dusk and after every first choice, the planner agrees with the slow search" {
  set_time_limit(180s)
  dusk = Night(each(Day.all))
  expect checked_plan(dusk)?.memories == solutions.most_memories(dusk.day)
  for choice in hourly_choices(dusk) { _ = checked_plan(dusk.after([choice]) else continue) }
}

test "at every hour of an idle night, the planner agrees with the slow search" {
  set_time_limit(120s)
  var night = Night(each(Day.all))
  while night.choose(:wait) { _ = checked_plan(night) }
}

// This player takes any choice that isn't fatal, and so soon has no hour or yarn to spare. That's
// where a slip in the planner would change its answer.
test "at every hour of a reckless night, the planner agrees with the slow search" {
  set_time_limit(180s)
  var night = Night(each(Day.all)), dice = random.new(each(1, 2, 3, 4)), warnings = 0
  while not night.singles().is_empty() {
    var tries = (hourly_choices(night) + free_choices(night)).filter_map(it => night.after([it]))
    dice.shuffle(edit tries)
    while checked_plan(tries.last() else panic("it promised a way, and there's none")) is none {
      warnings += 1
      tries.pop()
    }

    night = tries[tries.size - 1]
  }

  expect warnings > 0
}

test "with pins, the planner agrees with the slow search at every hour of a wayward night" {
  set_time_limit(180s)
  (day, seed) = (each(Day.all), each(1, 2, 3))
  var night = Night(day), dice = random.new(u64(seed))
  while not night.singles().is_empty() {
    // The pins are new each time, so some are already safe or forgotten.
    plan =
      checked_plan(night, pins: random_pins(dice.below(1_000_000))) else panic("there's no plan")
    choices = hourly_choices(night) + night.pairings()
    astray = night.after([choices[dice.below(choices.size)]])
    if astray is some(later) and plan_for(later) is not none {
      night = copy later
    } else {
      expect night.choose(plan.next_choice())
    }
  }
}

test "with most of one mitten's rows pinned, the planner agrees with the slow search" {
  set_time_limit(120s)
  mitten = each(Mitten.all)
  var rows = Row.all.filter(row => row.owner == mitten), dice = random.new(u64(Int(mitten)))
  dice.shuffle(edit rows)
  _ = checked_plan(Night(Day.all[Int(mitten) % 5]), pins: pinned(rows))
}

test "the dearest pin is kept first, whatever that costs the others" {
  names: List<Row> = [:tobias, :mo, :ottilie, :ruth, :ines, :kofi, :bea]
  cases: List<(Day, List<Row>, List<Row>, Int)> = [
    (:wednesday, [:hospital], [:hospital], 37),
    (:tuesday, [:tobias, :big_winter], [:tobias], 39),
    (:tuesday, [:big_winter, :tobias], [:big_winter], 37),
    (:friday, names, [:tobias, :mo, :ottilie, :bea], 34),
    (:friday, names.filter(it => it != :ottilie), [:tobias, :mo, :ruth, :bea], 35),
  ]
  (day, rows, kept, memories) = each(cases)
  plan = plan_for(Night(day), pins: pinned(rows)) else panic("there's no plan")
  expect rows.filter(row => plan.ending.wool.remembers(row)) == kept and plan.memories == memories
}

test "with pins, every suggestion keeps to the ending that was first promised" {
  set_time_limit(120s)
  (day, seed) = (each(Day.all), each(0..6))
  (dusk, pins) = (Night(day), random_pins(10 * Int(day) + seed))
  promised = plan_for(dusk, pins: pins)?.ending else panic("there's no plan")
  var night = dusk
  while not night.is_over {
    plan = plan_for(night, pins: pins) else panic("the plan ran out")
    expect score_of(plan.ending, pins) == score_of(promised, pins)
    expect night.choose(plan.next_choice())
  }

  expect night.singles().is_empty() and score_of(night, pins) == score_of(promised, pins)
}

test "the closest match is the longest pattern that both can reach, in the fewest hours" {
  night = Night(:monday)
  options = rescues.possible_in(night)
  rescue =
    closest_match(night, options, :fizz, :stray(:biscuit), Pins()) else panic("they can't match")
  expect rescue.pattern == [:yellow, :yellow, :red, :navy, :navy, :green]
  expect rescue.route.hours() == 2
  expect closest_match(night, options, :gosling, :twin, Pins())?.pattern.size == 7
}

test "following the suggestions ends as well as promised, even after a choice of one's own" {
  set_time_limit(120s)
  var night = Night(each(Day.all))
  expect night.choose(
    each(Choice.wait, Choice.give_up(:darn, :red), Choice.give_up(:biscuit, :sky))
  )
  promised = plan_for(night)?.memories else return
  while not night.is_over {
    expect night.choose(plan_for(night)?.next_choice() else panic("the plan ran out"))
  }

  expect night.singles().is_empty() and night.memories_saved() == promised
}
