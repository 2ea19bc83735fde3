import random
import test_tabs { BrowserTab, css, open_tab, wait }
import ../rules/night { Choice }
import ../rules/room
import ../rules/solutions { solution }
import ../rules/week { Day }
import ../save_helpers { resume }

test "wherever the mittens wander or crowd, every large name finds room of its own" {
  set_time_limit(120s)
  (day, goal) = (each(Day.all), each(Place.all))
  var night = Night(day), dice = random.new(u64(8 * Int(day) + Int(goal)))
  for _ in 0..60 {
    mitten = Mitten.all[dice.below(7)]
    near = room.neighbors(night.place_of(mitten))
    to = if near.has(goal) { goal } else { near[dice.below(near.size)] }
    if night.place_of(mitten) == goal or not night.choose(:cross(mitten, to)) { continue }

    tags = large_tags(night).values()
    others = crossings.large_labels + bodies_in(night).values()
    expect tags.size == 7
    for i, tag in tags {
      expect not (tags[..i] + others).any(other => other.overlaps(tag))
    }
  }
}

// A line of type is a little taller than its size, so 13 pixels of it is about 11-pixel type.
fn expect_readable(tab: BrowserTab, names: Int) {
  tab.hover(css("h1"))
  wait(2s)
  expect tab.count(css(".tag text")) == names and tab.count(css(".length text")) == 15
  expect tab.bounding_boxes(css(".tag text, .length text")).all(box => box.height >= 13.0)

  labels = tab.bounding_boxes(css(".tag rect, .length ellipse, #stage button, .caption"))
  for i, label in labels {
    expect label.x >= 0.0 and label.x + label.width <= 390.0
    expect not labels[..i].any(other => other.overlaps(label))
  }
}

test "on a phone, the names and the lines' numbers are large, and none covers another"
    with test_tabs {
  set_time_limit(180s)
  day = each(Day.all)
  tab = open_tab("/")
  tab.resize(390, 800)
  resume(tab, day, [])
  expect_readable(tab, 7)
  tab.press("d")
  expect_readable(tab, 7)
  resume(tab, day, solution(day))
  expect_readable(tab, 8)
}

test "on a phone, all seven can be read on one bench, and picked by their names" with test_tabs {
  set_time_limit(120s)
  tab = open_tab("/")
  tab.resize(390, 800)
  gathering: List<Choice> = [:cross(:eider, :sill), :cross(:admiral, :stool)]
  others = Mitten.all.filter(it => it != :darn)
  resume(tab, :monday, gathering + others.map(it => Choice.cross(it, :bench)))
  expect_readable(tab, 7)
  for mitten in Mitten.all {
    // The page scrolls between taps, so with no pause two could be taken for a double press.
    wait(1s)
    tab.tap(css("#stray-{mitten.name} .tag"))
    expect tab.texts(css("#in-hand h2")) == [mitten.title]
  }
}
