// These read the model's drawing back.
import test_tabs { css, open_tab }
import ../helpers { cross, elevation, give_up, wait_hours }
import ../rules/mittens { Mitten }
import ../rules/night { Choice, Night }
import ../rules/room
import ../rules/week { Day }
import ../save_helpers { resume }

with test_tabs

test "a mitten can be picked in the model, and sent along one of its own crossings" {
  set_time_limit(120s)
  tab = open_tab("/")
  tab.click(css("#stray-fizz"))
  expect tab.texts(css(".length.open")) == ["2", "1", "1"]
  tab.click(css("#from-stool-to-trunk"))
  expect tab.count(css("#reckoning")) == 0
  tab.click(css("#from-pegs-to-bench"))
  expect tab.texts(css("#reckoning h2")) == ["Fizz crosses to the bench"]
  helpers.accept(tab, "Unravel")
  expect tab.count(css("#stray-fizz .course")) == 7

  // The bench is at 59.25 across, and the two now stand either side of that.
  expect (tab.attribute(css("#stray-darn"), "style") else "").contains(" 39.75px ")
  expect (tab.attribute(css("#stray-fizz"), "style") else "").contains(" 78.75px ")
}

test "the figure, the wall clock and the radiator follow the hour" {
  set_time_limit(120s)
  tab = open_tab("/")
  expect tab.texts(css("#figure")) == ["4.8 m"]
  expect tab.texts(css("#radiator-label")) == ["hot until 1 am"]
  wait_hours(tab, 8)
  expect tab.texts(css("#figure")) == ["1.6 m"]
  expect tab.texts(css("#radiator-label")) == ["cold"]
  expect (tab.attribute(css("#hour-hand"), "style") else "").contains("-450deg")
}

test "every row that's lost lies on the floor, until the twin takes it up" {
  set_time_limit(120s)
  tab = open_tab("/")
  expect tab.texts(css("#tally .term")) == ["56 in mittens", "0 on the floor"]
  cross(tab, "Admiral", "basket")
  give_up(tab, "Darn", "sky")
  give_up(tab, "Darn", "yellow")
  expect not tab.is_visible("Admiral knits a twin")
  give_up(tab, "Eider", "red")
  expect tab.texts(css("#tally .term")) == ["48 in mittens", "8 on the floor"]
  expect helpers.colors.map(color => tab.count(css(".strand.wool-{color}"))) == [1, 2, 2, 0, 1, 2]

  tab.click("Admiral knits a twin")
  helpers.accept(tab, "Knit")
  expect elevation(tab, "twin") == "SSYYR" and elevation(tab, "admiral") == "SSYYR"
  expect tab.count(css("#stray-twin .course")) == 5
  expect tab.texts(css("#tally .term")) == ["48 in mittens", "3 on the floor", "5 in Hank"]
  expect tab.count(css("#tally i")) == 56
  expect helpers.colors.map(color => tab.count(css(".strand.wool-{color}"))) == [0, 0, 2, 0, 1, 0]
}

test "the cuff's yarn stays where it was snagged, and the last row ends at the mitten" {
  tab = open_tab("/")
  cross(tab, "Fizz", "sill")

  // These are the pegs and the sill, on the drawing.
  expect (tab.attribute(css(".strand.wool-pink"), "d") else "").starts_with("M-92.")
  expect (tab.attribute(css(".strand.wool-green"), "d") else "").cut_last('L').1?.starts_with("13")
    == true
}

test "the radiator's line shows the scorched row for as long as it's hot" {
  (waits, label) = each((0, "1+1"), (5, "1+1"), (6, "1"))
  tab = open_tab("/")
  resume(tab, :monday, List.filled(waits, :wait))
  expect tab.texts(css("#from-sill-to-cubbies")) == [label]
}

test "at every hour of every night, each line adds up to the rows that crossing it takes" {
  set_time_limit(120s)
  day = each(Day.all)
  tab = open_tab("/")
  for hour in 0..12 {
    waits = List.filled(hour, Choice.wait)
    resume(tab, day, waits)
    before = Night(day).after(waits) else panic("no time")
    for line in room.crossings {
      // Only one place is empty, so every line has a mitten at one of its ends.
      crossings =
        Mitten.all.filter_map(it => Choice.cross(it, try line.other_end(before.place_of(it))))
      after = before.after(crossings[..1]) else panic("it was refused")
      label = tab.texts(css("#from-{line.from.name}-to-{line.to.name}")).join("")
      expect label.split('+').list().sum(term => term.to_int() else panic("there's no number"))
        == after.wool.rows(:on_floor).size
    }
  }
}
