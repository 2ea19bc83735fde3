// No claim says what a view draws, so these read each card and see that the page does as it said.
import random
import test_tabs { BrowserTab, css, open_tab, role }
import ../helpers { pick, pin }
import ../rules/week { Day }

with test_tabs

// The number that each of the target's texts begins with.
fn figures(tab: BrowserTab, selector: Str) -> List<Int> {
  tab.texts(css(selector)).map(text => text.cut(' ').0.to_int() else panic("there's no number"))
}

data Reading { hours_left: Int, in_mittens: Int, on_floor: Int, price: List<Text>, caveat: Text }

fn reading(tab: BrowserTab) -> Reading {
  terms = figures(tab, "#tally .term")
  Reading {
    hours_left: figures(tab, "#hours-left")[0],
    in_mittens: terms[0],
    on_floor: terms[1],
    price: tab.texts(css("#price")),
    caveat: tab.texts(css("#caveat")).join(""),
  }
}

fn remembered(tab: BrowserTab, name: Str) -> List<Text> {
  pick(tab, name)
  tab.texts(css(".stripe li"))
}

test "every card of a night names the hours, the rows and the yarn that are then taken" {
  set_time_limit(180s)
  (day, twin_rows) = each(("Mon", 5), ("Tue", 6), ("Wed", 6), ("Thu", 6), ("Fri", 5))
  tab = open_tab("/")
  tab.click(day)
  var readings: List<Reading> = [reading(tab)]
  helpers.follow_suggest(tab, look: () => readings.push(reading(tab)))

  // Every other reading was taken with a card up.
  for i in 1..readings.size by 2 {
    (before, card, after) = (readings[i - 1], readings[i], readings[i + 1])
    expect Reading { ..card, price: [], caveat: "" } == before
    (hours, rows) = (before.hours_left - after.hours_left, before.in_mittens - after.in_mittens)
    paid = "Costs {hours.with_noun("hour", "hours")} and {rows.with_noun("row", "rows")}"
    expect card.price == [paid.replace(" 0 hours", " no time").replace(" 0 rows", " no rows")]
    yarn = before.on_floor + rows - after.on_floor
    expect card.caveat.starts_with("It takes {yarn} rows of yarn off the floor.") == (yarn > 0)
  }

  expect tab.is_visible("All seven were kept.") and figures(tab, "#tally .term")[2] == twin_rows
}

test "a card lists just the memories that its mitten then forgets" {
  set_time_limit(120s)
  button = each(
    "Give up the yellow stripe",
    "Give up the red stripe",
    "Cross to the stool",
    "Cross to the cubbies",
  )
  tab = open_tab("/")
  before = remembered(tab, "Biscuit")
  tab.click(button)
  listed = tab.texts(css("#reckoning li b"))
  helpers.accept(tab, "Unravel")
  after = remembered(tab, "Biscuit")
  expect not listed.is_empty() and listed == before.filter(memory => not after.has(memory))
}

// Friday has no hour to spare, so its very first choice can be the fatal one.
test "a card's outlook is for the night as it would be after the choice" {
  tab = open_tab("/")
  tab.click("Fri")
  pick(tab, "Darn")
  tab.click("Cross to the basket")
  expect tab.texts(css("#outlook")) == ["All seven can still be saved after this."]
  tab.click("Wait an hour")
  expect tab.texts(css("#outlook")) == ["After this, there's no way to save all seven."]
}

// What the card says between the rows that it takes and its buttons.
fn forecast(tab: BrowserTab, name: Str, button: Str) -> List<Text> {
  pick(tab, name)
  tab.click(button)
  said = tab.texts(css("#reckoning .pinned, .pins-lost, #ending-after, #outlook"))
  tab.click("Not yet")
  said
}

const hopeful = "All seven can still be saved after this."

test "a card says what its choice does to the best ending, and which pins it puts out of reach" {
  set_time_limit(120s)
  tab = open_tab("/")
  tab.click("Wed")
  pin(tab, [:hospital])
  expect forecast(tab, "Fizz", "Cross to the pegs")
    == ["The best ending stays at 37 memories.", hopeful]
  expect forecast(tab, "Cashmere", "Give up the green stripe")
    == ["The best ending goes from 37 to 35 memories.", hopeful]
  expect forecast(tab, "Cashmere", "Cross to the pegs") == [
    "Out of reach after this: “The hand at the hospital”.",
    "The best ending goes from 37 to 38 memories.",
    hopeful,
  ]
  expect forecast(tab, "Biscuit", "Cross to the bench")
    == ["After this, there's no way to save all seven."]
  expect forecast(tab, "Eider", "Give up the red stripe")
    == ["Pinned", "The best ending goes from 37 to 38 memories.", hopeful]

  // A card that's on show follows the pins.
  pick(tab, "Cashmere")
  tab.click("Give up the green stripe")
  tab.click("Remove pin 1, The hand at the hospital")
  expect tab.texts(css("#ending-after")) == ["The best ending stays at 38 memories."]
}

test "a card marks just the pinned one of its rows, even when the choice would lose the night" {
  tab = open_tab("/")
  tab.click("Fri")
  pin(tab, [:good_news, :ines])
  helpers.wait_hours(tab, 1)
  pick(tab, "Eider")
  tab.click("Give up the navy stripe")
  expect tab.texts(css("#reckoning li:has(.pinned) b")) == ["The good news"]
  expect tab.count(css("#reckoning li")) == 2 and tab.count(css("#ending-after, .pins-lost")) == 0
}

test "the caretaker's card names the pins that would be thrown out, but no forgotten one" {
  tab = open_tab("/")
  tab.click("Fri")
  pin(tab, [:swing, :hospital, :mo])
  helpers.give_up(tab, "Eider", "red")
  helpers.wait_hours(tab, 1)
  tab.click("Lie still for the caretaker")
  expect tab.texts(css(".pins-lost"))
    == ["Thrown out with the mittens: “One, two, three, swing” and “The name Mo”."]
}

test "whatever is chosen, the pins and the best ending then stand as its card said" {
  set_time_limit(180s)
  day = each(Day.all)
  var dice = random.new(u64(Int(day))), rows: List<Row> = copy Row.all
  dice.shuffle(edit rows)
  tab = open_tab("/")
  tab.click(day.title.first_bytes(3))
  pin(tab, rows[..7])
  while helpers.best_ending(tab) is some(had) and tab.count(css(".scene")) < 10 {
    before = helpers.standings(tab)
    tab.click("Suggest")
    if dice.below(3) == 0 {
      tab.click("Not yet")
      pick(tab, rows[dice.below(7)].owner.title)
      buttons = helpers.selectors_in(tab, "#in-hand", ":is(button:enabled:not(.pin))")
      tab.click(
        if buttons.is_empty() {
          role(:button, "Suggest")
        } else {
          css(buttons[dice.below(buttons.size)])
        }
      )
    }

    taken = tab.texts(css("#reckoning li:has(.pinned) b"))
    (named, figures) = (tab.texts(css(".pins-lost")).join(""), tab.texts(css("#ending-after")))
    is_warned = tab.is_visible("After this, there's no way to save all seven.")
    helpers.accept(tab, css("#reckoning .primary"))

    for i, after in helpers.standings(tab) {
      expect taken.has(rows[i].memory) == (after == "forgotten" and before[i] != after)
      expect named.contains(rows[i].memory)
        == (before[i] == "can be kept" and after == "out of reach" and not is_warned)
    }

    expect is_warned == (helpers.best_ending(tab) is none)
    expect figures == match helpers.best_ending(tab) {
      none => []
      some(left) if left == had => ["The best ending stays at {had} memories."]
      some(left) => ["The best ending goes from {had} to {left} memories."]
    }
  }
}
