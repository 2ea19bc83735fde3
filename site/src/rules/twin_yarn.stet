// What the floor lacks for a twin, and how it can still be dropped there.
import ./mittens { Color, Mitten, pattern_of }
import ./night { Night }
import ./routes { Route }

// Takes away one row of a color for each that's in `taken`.
fn without(colors: [Color], taken: [Color]) -> List<Color> {
  var left: List<Color> = copy colors
  for color in taken { left.remove(left.find(color) else continue) }

  left
}

expect without([:sky, :sky, :red, :navy], [:red, :pink, :sky, :red]) == [:sky, :navy]

pub fn lacking(night: Night, pattern: [Color]) -> List<Color> {
  without(pattern, pattern_of(night.wool.rows(:on_floor)))
}

// Some lots of yarn, each with the quickest routes that lead to it.
pub type Lots = Map<List<Color>, List<Route>>

fn add_route(edit lots: Lots, yarn: List<Color>, route: Route) {
  edit known = lots.get_or_insert(yarn, [])
  if known.any(other => other.is_as_quick_as(route)) { return }
  known.retain(other => not route.is_as_quick_as(other))
  known.push(route)
}

// Everything that one mitten could drop, wherever that leaves it.
pub fn drops(night: Night, donor: Mitten) -> Lots {
  pattern = night.pattern(donor)
  var found: Lots = Map()
  for outcome, ways in routes.outcomes(night, donor) {
    for way in ways {
      add_route(edit found, without(pattern, outcome.pattern), way)
    }
  }

  found
}

// `route` brings the knitter to the basket with this pattern, and `donors` has the other singles'
// `drops`. This gives the quickest routes that also put the rest of the yarn on the floor in time.
pub fn supplied(
  night: Night,
  knitter: Mitten,
  pattern: [Color],
  route: Route,
  donors: [Lots],
) -> List<Route> {
  var shortfalls: Lots = Map()
  shortfalls[without(lacking(night, pattern), without(night.pattern(knitter), pattern))] = [route]
  for donor in donors { add_help(edit shortfalls, night, donor) }

  shortfalls.get([]) else []
}

fn add_help(edit shortfalls: Lots, night: Night, donor: Lots) {
  unhelped = copy shortfalls
  for dropped, ways in donor {
    for shortfall, so_far in unhelped {
      rest = without(shortfall, dropped)
      if rest == shortfall { continue }
      for route in so_far.flat_map(it => ways.map(way => it.joined(way))) {
        if route.fits(night) { add_route(edit shortfalls, rest, route) }
      }
    }
  }
}
