// What the floor lacks for a twin, and whether it can still be dropped there.
import ./mittens { Color, Mitten, pattern_of }
import ./night { Night }
import ./routes { Route }

// Takes away one row of a color for each that's in `taken`.
fn without(colors: [Color], taken: [Color]) -> List<Color> {
  var left: List<Color> = copy colors
  for color in taken { left.remove(left.find(color) else continue) }

  left
}

expect without([:sky, :sky, :red, :navy], [:red, :pink, :sky, :red]) == [:sky, :navy]

pub fn lacking(night: Night, pattern: [Color]) -> List<Color> {
  without(pattern, pattern_of(night.wool.rows(:on_floor)))
}

// What might still be lacking, with the quickest routes to that.
type Shortfalls = Map<List<Color>, List<Route>>

// `route` brings the knitter to the basket with this pattern. The other singles have to drop
// whatever it doesn't, in the hours that it leaves them.
pub fn can_be_had(night: Night, knitter: Mitten, pattern: [Color], route: Route) -> Bool {
  var shortfalls: Shortfalls = Map()
  shortfalls[without(lacking(night, pattern), without(night.pattern(knitter), pattern))] = [route]
  for donor in night.singles().filter(other => other != knitter) {
    if shortfalls.has([]) { break }
    add_help(edit shortfalls, night, donor)
  }

  shortfalls.has([])
}

fn add_help(edit shortfalls: Shortfalls, night: Night, donor: Mitten) {
  unhelped = copy shortfalls
  for outcome, ways in routes.outcomes(night, donor) {
    dropped = without(night.pattern(donor), outcome.pattern)
    for shortfall, so_far in unhelped {
      rest = without(shortfall, dropped)
      if rest == shortfall { continue }
      for route in so_far.flat_map(it => ways.map(way => it.joined(way))) {
        if not route.fits(night) { continue }
        edit known = shortfalls.get_or_insert(rest, [])
        if not known.any(other => other.is_as_quick_as(route)) { known.push(route) }
      }
    }
  }
}
