// A slow model of the planner, which can search a whole night. It shares none of the planner's
// code, plays each step through the real rules, and never drops a way for being slower than
// another.
//
// It takes two things for granted: that mittens don't get in each other's way, and that one hour is
// like another but for the radiator. planner.tests checks it against trying everything.
import ./mittens { Color, Mitten, Row }
import ./night { Choice, Night }
import ./room { Place }

// Hours, by what the radiator was like in them.
pub data Hours { hot: Int = 0, cold: Int = 0 }

fn Hours.plus(self, other: Hours) -> Hours {
  Hours { hot: @hot + other.hot, cold: @cold + other.cold }
}

fn Hours.total(self) -> Int { @hot + @cold }
fn Hours.fit_in(self, left: Hours) -> Bool { @hot <= left.hot and @cold <= left.cold }

fn once_cool(night: Night) -> Night {
  var later = night
  while later.is_radiator_hot() and later.choose(:wait) {}

  later
}

fn hours_left(night: Night) -> Hours {
  cool = once_cool(night)
  Hours { hot: cool.hour - night.hour, cold: cool.hours_left() }
}

// Where a mitten may end up and the rows that it has there, with all the hours that that can take.
type Fates = Map<(Place, List<Row>), Set<Hours>>

fn fates_of(start: Night, mitten: Mitten) -> Fates {
  steps = Place.all.map(to => Choice.cross(mitten, to))
    + Color.all.map(color => Choice.give_up(mitten, color))
  var fates: Fates = Map(), seen = Set<(Place, List<Row>, Hours, Int)>()
  var to_try: List<(Night, Hours)> = [(start, Hours {})]
  while to_try.pop() is some((night, spent)) {
    (place, rows) = (night.place_of(mitten), night.wool.rows_of(mitten))
    if seen.has((place, rows, spent, night.hour)) { continue }
    seen.add((place, rows, spent, night.hour))
    fates.get_or_insert((place, rows), Set()).add(spent)

    this_hour = if night.is_radiator_hot() { Hours { hot: 1 } } else { Hours { cold: 1 } }
    to_try.push((once_cool(night), spent))
    for step in steps {
      to_try.push((night.after([step]) else continue, spent.plus(this_hour)))
    }
  }

  fates
}

// `kept` has the rows of one mitten, or of both of a pair.
pub data Way { pattern: List<Color>, kept: List<Row>, hours: Hours }

// The ways to save each two mittens. A mitten that's named twice is saved by the twin.
pub type Search {
  night: Night,
  left: Hours,
  pub readonly ways: Map<(Mitten, Mitten), Set<Way>>,
  // What each mitten could be worn down to, wherever that leaves it, with the quickest first.
  remnants: Map<Mitten, List<Way>>,
  floor: List<Color>,
  patterns: List<List<Color>>,
}

pub fn Search.new(night: Night) -> Search {
  left = hours_left(night)
  fates = Map.of(night.singles(), mitten => (mitten, fates_of(night, mitten)))
  var ways = Map<(Mitten, Mitten), Set<Way>>()
  for mitten, own in fates {
    if not night.are_needles_used() { ways[(mitten, mitten)] = ways_to_knit(own) }
    for other, others in fates {
      if Int(mitten) < Int(other) { ways[(mitten, other)] = ways_to_pair(own, others, left) }
    }
  }

  remnants = Map.of(night.singles(), mitten => (mitten, remnants_in(fates[mitten])))
  floor = mittens.pattern_of(night.wool.rows(:on_floor))
  Search { night, left, ways, remnants, floor, patterns: Mitten.all.map(it => night.pattern(it)) }
}

fn remnants_in(fates: Fates) -> List<Way> {
  var ways = Set<Way>()
  for fate, times in fates {
    for hours in times {
      ways.add(Way { pattern: mittens.pattern_of(fate.1), kept: fate.1, hours })
    }
  }

  ways.keys().sorted_by(way => way.hours.total())
}

fn ways_to_knit(fates: Fates) -> Set<Way> {
  var ways = Set<Way>()
  for fate, times in fates {
    if fate.0 != :basket { continue }
    for hours in times {
      ways.add(Way { pattern: mittens.pattern_of(fate.1), kept: fate.1, hours })
    }
  }

  ways
}

fn ways_to_pair(first: Fates, second: Fates, left: Hours) -> Set<Way> {
  var ways = Set<Way>()
  for fate, times in first {
    pattern = mittens.pattern_of(fate.1)
    for other_fate, other_times in second {
      if other_fate.0 != fate.0 or mittens.pattern_of(other_fate.1) != pattern { continue }
      for hours in times.keys().flat_map(own => other_times.keys().map(other => own.plus(other))) {
        if hours.fit_in(left) {
          ways.add(Way { pattern, kept: fate.1 + other_fate.1, hours })
        }
      }
    }
  }

  ways
}

// The hours that pass on the clock, and then those of them that are spent unravelling.
pub type Time = (Int, Int)

// No cold hour comes until all the hot ones have gone by.
fn Search.time_for(self, spent: Hours) -> Time {
  (if spent.cold == 0 { spent.hot } else { @left.hot + spent.cold }, spent.total())
}

fn Way.score(self, pins: [Row]) -> Score { (pins.map(row => @kept.has(row)), @pattern.size) }

// The best that two mittens can match in, by their own pins and then by rows, and the least time
// that that takes. Another mitten's pin is never in a way, so it makes no difference.
pub fn Search.closest_match(self, first: Mitten, second: Mitten, pins: [Row]) -> (Score, Time)? {
  ways = (try @ways.get((first, second))).keys().sorted_by(way => @time_for(way.hours))
  for score in Set.of(ways.map(way => way.score(pins))).keys().sorted().reversed() {
    var least: Time? = none
    for way in ways.filter(it => it.score(pins) == score) {
      yarn: List<Color> = if first == second { way.pattern } else { [] }
      @drop_yarn(yarn, [(first, way)], way.hours, edit least)
    }

    if least is some(time) { return (score, time) }
  }

  none
}

// Lowers `least` to the time in which the floor can have this yarn. `worn` are those who have
// unravelled so far.
fn Search.drop_yarn(self, yarn: [Color], worn: [(Mitten, Way)], spent: Hours, edit least: Time?) {
  if not @could_beat(spent, least) { return }
  short = yarn.first_where(
    color => @floor.count(it => it == color) + worn.sum(it => @dropped(it.0, it.1, color))
      < yarn.count(it => it == color)
  ) else {
    least = @time_for(spent)
    return
  }

  for mitten, ways in @remnants {
    if worn.any(it => it.0 == mitten) { continue }
    for way in ways {
      total = spent.plus(way.hours)
      if @could_beat(total, least) and @dropped(mitten, way, short) > 0 {
        @drop_yarn(yarn, worn + [(mitten, way)], total, edit least)
      }
    }
  }
}

fn Search.could_beat(self, spent: Hours, least: Time?) -> Bool {
  spent.fit_in(@left) and if least is some(time) { @time_for(spent) < time } else { true }
}

fn Search.dropped(self, mitten: Mitten, way: Way, color: Color) -> Int {
  @patterns[Int(mitten)].count(it => it == color) - way.pattern.count(it => it == color)
}

// Whether each pin is kept, dearest first, and then how many memories are. Greater is better.
pub type Score = (List<Bool>, Int)

fn with_rows(score: Score, pins: [Row], kept: [Row]) -> Score {
  (List.filled_by(pins.size, i => score.0[i] or kept.has(pins[i])), score.1 + kept.size)
}

// Some mittens have been saved. `yarn` is how many rows of each color aren't in a saved one.
data Progress { unsaved: List<Mitten>, has_twin: Bool, spent: Hours, yarn: [Int; 6], score: Score }

fn Progress.set_aside(edit self, pattern: [Color]) {
  for color in pattern { @yarn[Int(color)] -= 1 }
}

fn progress_in(night: Night, pins: [Row]) -> Progress {
  var progress = Progress {
    unsaved: night.singles(),
    has_twin: night.are_needles_used(),
    spent: Hours {},
    yarn: [0; 6],
    score: (List.filled(pins.size, false), 0),
  }

  for row in Row.all { progress.yarn[Int(row.color)] += 1 }
  progress.set_aside(mittens.pattern_of(night.twin))
  for mitten in Mitten.all.filter(it => not night.is_single(it)) {
    progress.set_aside(night.pattern(mitten))
    progress.score = with_rows(progress.score, pins, night.wool.rows_of(mitten))
  }

  progress
}

fn Progress.saving(self, first: Mitten, second: Mitten, way: Way, pins: [Row]) -> Progress {
  var next = self
  next.unsaved.retain(mitten => mitten != first and mitten != second)
  next.has_twin = @has_twin or first == second
  next.spent = @spent.plus(way.hours)
  next.set_aside(way.pattern + way.pattern)
  next.score = with_rows(@score, pins, way.kept)
  next
}

// The best that the night can end with when all seven are saved, or none if they can't be.
pub fn Search.best_ending(self, pins: [Row]) -> Score? {
  var endings = List<Score>(), seen = Set<Progress>()
  var to_try: List<Progress> = [progress_in(@night, pins)]
  while to_try.pop() is some(progress) {
    if progress.yarn.any(rows => rows < 0) or seen.has(progress) { continue }
    seen.add(progress)
    if progress.unsaved.is_empty() { endings.push(progress.score) }
    for second in progress.unsaved {
      first = progress.unsaved[0]
      if first == second and progress.has_twin { continue }
      for way in @ways.get((first, second)) else continue {
        if progress.spent.plus(way.hours).fit_in(@left) {
          to_try.push(progress.saving(first, second, way, pins))
        }
      }
    }
  }

  endings.max()
}
