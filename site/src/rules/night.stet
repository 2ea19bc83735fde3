// One night in the cloakroom: what may be chosen, what each choice costs, and what it changes.
import json { Json }
import ./mittens { Color, Mitten, Row, pattern_of }
import ./room { Crossing, Place }
import ./unravelling
import ./week { Day, Hour, last_hour }
import ./wool { Wool }

pub type Choice =
  | cross(Mitten, Place)
  | give_up(Mitten, Color)
  | pair(Mitten, Mitten)
  | knit_twin(Mitten)
  | wait
  | end_night

pub Choice is Json

pub type Refusal =
  | night_is_over
  | no_time
  | already_safe
  | no_crossing
  | no_stripe
  | too_few_rows
  | apart
  | no_match
  | no_needles
  | needles_used
  | not_enough_yarn

pub data Cost {
  hours: Int = 0,
  rows: List<Row> = [],
  // What a twin takes off the floor.
  yarn: List<Row> = [],
  thrown_out: List<Mitten> = [],
}

pub type Company = single | paired(Mitten) | twinned

pub type Night {
  pub readonly day: Day,
  pub readonly hour: Hour = 0,
  pub readonly is_over: Bool = false,
  pub readonly wool: Wool,
  // The twin's rows, from fingertip to cuff. There are none until it has been knitted.
  pub readonly twin: List<Row> = [],
  places: [Place; 7],
  company: [Company; 7],
}
  // A mitten always has two rows. That isn't `fewest_rows`, since a slip there would change both.
  claim every mitten: Mitten { @wool.rows_of(mitten).size >= 2 }
  // A pair is two different mittens that lie together and match row for row.
  claim every mitten: Mitten {
    if @company[Int(mitten)] is :paired(other) {
      other != mitten
        and @company[Int(other)] == :paired(mitten)
        and @places[Int(other)] == @places[Int(mitten)]
        and pattern_of(@wool.rows_of(other)) == pattern_of(@wool.rows_of(mitten))
    }
  }
  // So does the twin match the mitten that it was knitted for.
  claim every mitten: Mitten {
    if @company[Int(mitten)] == :twinned { pattern_of(@twin) == pattern_of(@wool.rows_of(mitten)) }
  }
  // The twin is made of just the yarn that has left the floor for it, with no row used twice.
  claim every row: Row { @twin.has(row) == (@wool.where_is(row) == :in_twin) }
  claim every i in 0..@twin.size { not @twin[..i].has(@twin[i]) }
  claim @twin.is_empty() or @company.has(:twinned)

pub fn Night.new(day: Day) -> Night {
  claim result.day == day and result.hour == 0 and not result.is_over
  claim every row: Row { result.wool.remembers(row) and result.is_single(row.owner) }

  Night { day, wool: Wool(), places: week.starting_places(day), company: [Company.single; 7] }
}

pub fn Night.place_of(self, mitten: Mitten) -> Place { @places[Int(mitten)] }
pub fn Night.company_of(self, mitten: Mitten) -> Company { @company[Int(mitten)] }
pub fn Night.is_single(self, mitten: Mitten) -> Bool { @company_of(mitten) == :single }
pub fn Night.is_thrown_out(self, mitten: Mitten) -> Bool { @is_over and @is_single(mitten) }
pub fn Night.pattern(self, mitten: Mitten) -> List<Color> { pattern_of(@wool.rows_of(mitten)) }
pub fn Night.hours_left(self) -> Int { last_hour - @hour }
pub fn Night.is_radiator_hot(self) -> Bool { @hour < @day.cools_at }
pub fn Night.are_needles_used(self) -> Bool { @company.has(:twinned) }

pub fn Night.singles(self) -> List<Mitten> {
  claim every mitten: Mitten { result.has(mitten) == @is_single(mitten) }

  Mitten.all.filter(mitten => @is_single(mitten))
}

pub fn Night.twinned(self) -> Mitten? {
  Mitten.all.first_where(mitten => @company_of(mitten) == :twinned)
}

// The memories of those who are sure to be kept.
pub fn Night.memories_saved(self) -> Int {
  @wool.rows(:in_mitten).count(row => not @is_single(row.owner))
}

pub fn Night.would_scorch(self, mitten: Mitten, to: Place) -> Bool {
  crossing = room.crossing_between(@place_of(mitten), to) else return false
  crossing.is_over_radiator and @is_radiator_hot()
}

// The mitten that unravels, if any does.
pub fn Choice.payer(self) -> Mitten? {
  match self {
    :cross(mitten, _) | :give_up(mitten, _) => mitten
    else => none
  }
}

spec fn Night.way_to(self, mitten: Mitten, to: Place) -> Crossing? {
  room.crossing_between(@place_of(mitten), to)
}

spec fn Night.rows_scorched_on(self, crossing: Crossing) -> Int {
  if crossing.is_over_radiator and @hour < @day.cools_at { 1 } else { 0 }
}

pub fn Night.cost(self, choice: Choice) -> Cost {
  claim every row in result.rows { @wool.remembers(row) and choice.payer() == row.owner }

  // No row is named twice, so the number of them is the number that's lost.
  claim mittens.is_in_order(result.rows)

  // A crossing takes its length from the cuff, and the fingertip too over a hot radiator.
  claim if choice is :cross(mitten, to) and @way_to(mitten, to) is some(crossing) {
    had = @wool.rows_of(mitten)
    (fingertip, cuff) = (@rows_scorched_on(crossing), had.size - crossing.rows)
    result.rows == if fingertip <= cuff { had[..fingertip] + had[cuff..] } else { had }
  }

  // A stripe goes whole, and nothing goes with it.
  claim if choice is :give_up(mitten, color) {
    every row: Row {
      result.rows.has(row) == (row.owner == mitten and row.color == color and @wool.remembers(row))
    }
  }

  // Unravelling or waiting takes an hour, and pairing or knitting takes none.
  claim match choice {
    :cross(mitten, to) if @way_to(mitten, to) is none => result == Cost {}
    :cross(_, _) | :give_up(_, _) | :wait => result.hours == 1
    :pair(_, _) | :knit_twin(_) => result.hours == 0
    :end_night => @hour + result.hours == 12
  }

  // The caretaker takes every single mitten, and never one of a pair.
  claim every mitten: Mitten {
    result.thrown_out.has(mitten) == (choice == :end_night and @company_of(mitten) == :single)
  }

  match choice {
    :cross(mitten, to) => {
      crossing = room.crossing_between(@place_of(mitten), to) else return Cost {}
      rows = unravelling.lost_by_crossing(
        @wool.rows_of(mitten),
        crossing.rows,
        @would_scorch(mitten, to),
      )
      Cost { hours: 1, rows }
    }
    :give_up(mitten, color) => Cost {
      hours: 1,
      rows: unravelling.stripe(@wool.rows_of(mitten), color),
    }
    :pair(_, _) => Cost {}
    :knit_twin(mitten) => Cost { yarn: @wool.yarn_for(@pattern(mitten)) else [] }
    :wait => Cost { hours: 1 }
    :end_night => Cost { hours: @hours_left(), thrown_out: @singles() }
  }
}

// What the rules allow, as README.md gives them. This checks `refusal`, so keep the two apart.
spec fn Night.allows(self, choice: Choice) -> Bool {
  not @is_over and match choice {
    :cross(mitten, to) => @way_to(mitten, to) is some(crossing)
      and @can_spare(mitten, crossing.rows + @rows_scorched_on(crossing))
    :give_up(mitten, color) =>
      @can_spare(mitten, @wool.rows_of(mitten).count(row => row.color == color))
    :pair(first, second) => first != second
      and @is_single(first)
      and @is_single(second)
      and @place_of(first) == @place_of(second)
      and pattern_of(@wool.rows_of(first)) == pattern_of(@wool.rows_of(second))
    :knit_twin(mitten) => @is_single(mitten)
      and @place_of(mitten) == :basket
      and @twin.is_empty()
      and @wool.has_yarn_for(pattern_of(@wool.rows_of(mitten)))
    :wait => @hour < 12
    :end_night => true
  }
}

spec fn Night.can_spare(self, mitten: Mitten, rows: Int) -> Bool {
  @hour < 12 and @is_single(mitten) and 1 <= rows <= @wool.rows_of(mitten).size - 2
}

// Why a choice can't be made now, or none if it can.
pub fn Night.refusal(self, choice: Choice) -> Refusal? {
  // The proof is much quicker when it takes one kind of choice at a time.
  claim (result is none) == @allows(choice) by { cases choice }

  if @is_over { return :night_is_over }
  cost = @cost(choice)
  if cost.hours > @hours_left() { return :no_time }

  match choice {
    :cross(mitten, _) => @refuse_unravelling(mitten, cost.rows.size, :no_crossing)
    :give_up(mitten, _) => @refuse_unravelling(mitten, cost.rows.size, :no_stripe)
    :pair(first, second) => @refuse_pair(first, second)
    :knit_twin(mitten) => @refuse_twin(mitten)
    :wait | :end_night => none
  }
}

fn Night.refuse_unravelling(self, mitten: Mitten, rows: Size, if_no_rows: Refusal) -> Refusal? {
  if not @is_single(mitten) { return :already_safe }
  if rows == 0 { return if_no_rows }
  if @wool.rows_of(mitten).size - rows < unravelling.fewest_rows { return :too_few_rows }
  none
}

fn Night.refuse_pair(self, first: Mitten, second: Mitten) -> Refusal? {
  if not @is_single(first) or not @is_single(second) { return :already_safe }
  if @place_of(first) != @place_of(second) { return :apart }
  if first == second or @pattern(first) != @pattern(second) { return :no_match }
  none
}

fn Night.refuse_twin(self, mitten: Mitten) -> Refusal? {
  if not @is_single(mitten) { return :already_safe }
  if @are_needles_used() { return :needles_used }
  if @place_of(mitten) != room.needles { return :no_needles }
  if @wool.yarn_for(@pattern(mitten)) is none { return :not_enough_yarn }
  none
}

// The pairs that could be made right now, and then the twins.
pub fn Night.pairings(self) -> List<Choice> {
  var choices = List<Choice>()
  for i, mitten in Mitten.all {
    choices += Mitten.all[i + 1..].map(other => Choice.pair(mitten, other))
  }

  choices += Mitten.all.map(mitten => Choice.knit_twin(mitten))
  choices.filter(choice => @refusal(choice) is none)
}

// This is the only way that a night changes. It returns false if the choice is refused.
pub fn Night.choose(edit self, choice: Choice) -> Bool {
  spec shown = old @cost(choice)
  claim result == (old @refusal(choice) is none)
  claim result or identical(self, old self)
  claim @day == old @day

  // A choice costs exactly the hours and the memories that it was said to.
  claim if result { @hour == old @hour + shown.hours }
  claim if result {
    every row: Row {
      (old @wool.remembers(row) and not @wool.remembers(row)) == shown.rows.has(row)
    }
  }

  // It takes just the yarn that was named off the floor, and that's all that goes into the twin.
  claim if result {
    every row: Row {
      (old @wool.where_is(row) == :on_floor and @wool.where_is(row) != :on_floor)
        == shown.yarn.has(row)
    }
  }

  claim if result { @twin == old @twin + shown.yarn }

  // The caretaker comes at seven, and takes just those who were named.
  claim if result { @is_over == (choice == :end_night) }
  claim if result and @is_over { @hour == last_hour }
  claim if result {
    every mitten: Mitten { @is_thrown_out(mitten) == shown.thrown_out.has(mitten) }
  }

  // What has been forgotten never comes back.
  claim every row: Row {
    if @wool.remembers(row) { old @wool.remembers(row) }
  }

  // Nobody moves without unravelling.
  claim every mitten: Mitten {
    if @place_of(mitten) != old @place_of(mitten) {
      choice.payer() == mitten and shown.rows.size > 0
    }
  }

  // A crossing ends at the place that was chosen, and nothing else moves anyone.
  claim every mitten: Mitten {
    @place_of(mitten) == match choice {
      :cross(traveler, to) if result and traveler == mitten => to
      else => old @place_of(mitten)
    }
  }

  // Pairing or knitting saves just those who were chosen, and nothing else saves anyone.
  claim every mitten: Mitten {
    @company_of(mitten) == match choice {
      :pair(first, second) if result and mitten == first => Company.paired(second)
      :pair(first, second) if result and mitten == second => Company.paired(first)
      :knit_twin(knitter) if result and mitten == knitter => Company.twinned
      else => old @company_of(mitten)
    }
  }

  // A mitten that's safe stays safe, and loses nothing more.
  claim every mitten: Mitten {
    old @is_single(mitten) or @company_of(mitten) == old @company_of(mitten)
  }

  claim every row: Row {
    old @is_single(row.owner) or @wool.remembers(row) == old @wool.remembers(row)
  }

  if @refusal(choice) is not none { return false }
  cost = @cost(choice)

  // Without this step, the claim on the twin's yarn takes a long search.
  prove every row in cost.rows { @wool.where_is(row) == :in_mitten and not @twin.has(row) }
  @hour += cost.hours
  match choice {
    :cross(mitten, to) => {
      @wool.unravel(mitten, cost.rows)
      @places[Int(mitten)] = to
    }
    :give_up(mitten, _) => @wool.unravel(mitten, cost.rows)
    :pair(first, second) => {
      @company[Int(first)] = :paired(second)
      @company[Int(second)] = :paired(first)
    }
    :knit_twin(mitten) => {
      @twin = cost.yarn
      @wool.knit_twin(@twin)
      @company[Int(mitten)] = :twinned
    }
    :wait => {}
    :end_night => @is_over = true
  }

  true
}

// The night after some choices, or none if one of them is refused.
pub fn Night.after(self, choices: [Choice]) -> Night? {
  claim if choices is [choice] { (result is none) == (@refusal(choice) is not none) }
  claim if choices is [choice] and result is some(later) {
    every row: Row {
      later.wool.remembers(row) == (@wool.remembers(row) and not @cost(choice).rows.has(row))
        and (@is_single(row.owner) or not later.is_single(row.owner))
    }
  }

  claim if result is some(later) {
    later.day == @day and every row: Row { @wool.remembers(row) or not later.wool.remembers(row) }
  }

  var later = self
  for choice in choices {
    if not later.choose(choice) { return none }
  }

  later
}
