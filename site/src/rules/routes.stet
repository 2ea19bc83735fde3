// Everything that one mitten could still become, and the quickest ways there.
import ./mittens { Color, Mitten, Row, pattern_of }
import ./night { Choice, Night }
import ./room { Place }
import ./unravelling

// Steps that take an hour each, in three parts, according to what they need of the radiator.
pub data Route {
  while_hot: List<Choice> = [],
  any_time: List<Choice> = [],
  once_cold: List<Choice> = [],
  // The rows that the steps unravel.
  lost: List<Row> = [],
}

// The hours that are spent unravelling.
pub fn Route.hours(self) -> Int { @while_hot.size + @any_time.size + @once_cold.size }

// Mittens never get in each other's way, so their routes can be joined part by part.
pub fn Route.joined(self, other: Route) -> Route {
  Route {
    while_hot: @while_hot + other.while_hot,
    any_time: @any_time + other.any_time,
    once_cold: @once_cold + other.once_cold,
    lost: @lost + other.lost,
  }
}

pub fn Route.is_as_quick_as(self, other: Route) -> Bool {
  @hours() <= other.hours()
    and @while_hot.size <= other.while_hot.size
    and @once_cold.size <= other.once_cold.size
}

fn hot_hours_left(night: Night) -> Int { max(night.day.cools_at - night.hour, 0) }

pub fn Route.fits(self, night: Night) -> Bool {
  @hours() <= night.hours_left()
    and @while_hot.size <= hot_hours_left(night)
    and @once_cold.size <= night.hours_left() - hot_hours_left(night)
}

// The hours in which there's nothing to do but let the radiator cool.
pub fn Route.hours_waiting(self, night: Night) -> Int {
  if @once_cold.is_empty() { return 0 }
  max(hot_hours_left(night) - @while_hot.size - @any_time.size, 0)
}

pub fn Route.hours_on_clock(self, night: Night) -> Int { @hours() + @hours_waiting(night) }

// The steps in order, with any waiting that the radiator calls for.
pub fn Route.choices(self, night: Night) -> List<Choice> {
  @while_hot + @any_time + List.filled(@hours_waiting(night), Choice.wait) + @once_cold
}

type Timing = while_hot | any_time | once_cold

// This is none if the radiator would have to heat up again.
fn Route.followed_by(self, step: Step) -> Route? {
  has_cooled = not @once_cold.is_empty()
  lost = @lost + step.lost
  match step.timing {
    :while_hot if has_cooled => none
    :while_hot => Route { while_hot: @while_hot + @any_time + [step.choice], lost }
    :any_time if not has_cooled => Route { ..self, any_time: @any_time + [step.choice], lost }
    else => Route { ..self, once_cold: @once_cold + [step.choice], lost }
  }
}

// Two mittens that can reach the same Outcome can pair. No stripe has more than two rows, so every
// route to one pattern keeps the same memories, and a slower one never saves a pin.
pub data Outcome { place: Place, pattern: List<Color> }

data Step { choice: Choice, timing: Timing, to: Place, lost: List<Row> }

fn steps_from(mitten: Mitten, place: Place, rows: [Row]) -> List<Step> {
  var steps = List<Step>()
  for crossing in room.crossings {
    to = crossing.other_end(place) else continue
    timings: List<Timing> = if crossing.is_over_radiator {
      [:once_cold, :while_hot]
    } else {
      [:any_time]
    }

    for timing in timings {
      lost = unravelling.lost_by_crossing(rows, crossing.rows, timing == :while_hot)
      steps.push(Step { choice: :cross(mitten, to), timing, to, lost })
    }
  }

  for color in Color.all {
    lost = unravelling.stripe(rows, color)
    if lost.is_empty() { continue }
    steps.push(Step { choice: :give_up(mitten, color), timing: :any_time, to: place, lost })
  }

  steps
}

// The search is breadth first, and keeps a route unless an earlier one is as quick in every way.
pub fn outcomes(night: Night, mitten: Mitten) -> Map<Outcome, List<Route>> {
  var found = Map<Outcome, List<Route>>()
  var queue = Deque<(Place, List<Row>, Route)>()
  queue.push_back((night.place_of(mitten), night.wool.rows_of(mitten), Route {}))
  while queue.pop_front() is some((place, rows, route)) {
    edit known = found.get_or_insert(Outcome { place, pattern: pattern_of(rows) }, [])
    if known.any(other => other.is_as_quick_as(route)) { continue }
    known.push(route)

    for step in steps_from(mitten, place, rows) {
      if rows.size - step.lost.size < unravelling.fewest_rows { continue }
      longer = route.followed_by(step) else continue
      if not longer.fits(night) { continue }
      queue.push_back((step.to, rows.filter(row => not step.lost.has(row)), longer))
    }
  }

  found
}
