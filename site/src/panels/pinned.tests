import test_tabs { BrowserTab, css, open_tab, role }
import ../helpers { best_ending, pin, standings }
import ../save_helpers { play_unheard, saved }

with test_tabs

fn names(tab: BrowserTab) -> List<Text> { tab.texts(css("#pins .name")) }

test "the best ending is shown with no pins, and a pin can lower it" {
  tab = open_tab("/")
  tab.click("Wed")
  expect best_ending(tab) == 38 and names(tab) == []
  pin(tab, [:hospital])
  expect names(tab) == ["The hand at the hospital"] and standings(tab) == ["can be kept"]
  expect best_ending(tab) == 37 and tab.texts(css("#clock")) == ["7 pm"]
}

test "of two pins that can't both be kept, the dearer is" {
  tab = open_tab("/")
  tab.click("Tue")
  pin(tab, [:tobias, :big_winter])
  expect names(tab) == ["The name Tobias", "The big winter"]
  expect standings(tab) == ["can be kept", "out of reach"] and best_ending(tab) == 39
  tab.click("Move up pin 2, The big winter")
  expect names(tab) == ["The big winter", "The name Tobias"]
  expect standings(tab) == ["can be kept", "out of reach"] and best_ending(tab) == 37
  tab.click("Remove pin 2, The name Tobias")
  tab.click("Remove pin 1, The big winter")
  expect names(tab) == [] and best_ending(tab) == 40
}

test "on Friday four of the seven names can be kept, and letting one go makes room for another" {
  set_time_limit(120s)
  tab = open_tab("/")
  tab.click("Fri")
  pin(tab, [:tobias, :mo, :ottilie, :ruth, :ines, :kofi, :bea])
  (kept, lost) = ("can be kept", "out of reach")
  expect standings(tab) == [kept, kept, kept, lost, lost, lost, kept] and best_ending(tab) == 34
  pin(tab, [:swing])
  expect names(tab).size == 7 and tab.count(role(:alert)) == 1
  tab.click("Remove pin 3, The name Ottilie")
  expect standings(tab) == [kept, kept, kept, lost, lost, kept] and best_ending(tab) == 35
  expect tab.count(role(:alert)) == 0
}

test "a forgotten pin says whose it was and not what, until its row returns" {
  tab = open_tab("/")
  tab.click("Wed")
  pin(tab, [:tobias, :hospital])
  tab.click("Remove pin 1, The name Tobias")
  expect helpers.mentions(tab, "hospital")
  helpers.give_up(tab, "Eider", "red")
  expect names(tab) == ["Something of Eider's"] and standings(tab) == ["forgotten"]
  expect best_ending(tab) == 38 and not helpers.mentions(tab, "hospital")

  pin(tab, [:ines])
  tab.click("Move up pin 2, The name Ines")
  expect tab.is_visible("Move up pin 2, Something of Eider's")
  expect not helpers.mentions(tab, "hospital")
  tab.click("Remove pin 1, The name Ines")

  tab.click("Take back")
  expect names(tab) == ["The hand at the hospital"] and standings(tab) == ["can be kept"]
  expect best_ending(tab) == 37
}

test "the keyboard keeps its place as a pin is moved up and removed" {
  tab = open_tab("/")
  pin(tab, [:ines, :pillow, :cocoa])
  tab.press_in("Move up pin 3, Cocoa from the machine", "enter")
  expect tab.is_focused("Move up pin 2, Cocoa from the machine")
  tab.press("enter")
  expect names(tab)[0] == "Cocoa from the machine" and tab.is_focused(css("#pins"))
  tab.press("tab")
  tab.press("enter")
  expect names(tab) == ["The name Ines", "Nights under the pillow"]
  expect tab.is_focused(css("#pins"))
}

test "tabs share the pins, and one that has fallen behind loses none of another's" {
  (tab, other) = (open_tab("/"), open_tab("/"))
  pin(tab, [:mo])
  pin(other, [:kofi])
  expect names(tab) == ["The name Mo", "The name Kofi"] and names(other) == names(tab)

  helpers.pick(tab, "Gosling")
  play_unheard(tab, third => pin(third, [:ruth]))
  tab.click("Pin The name Bea")
  expect names(tab) == ["The name Mo", "The name Kofi", "The name Ruth", "The name Bea"]
}

const three: List<Row> = [:hospital, :sledding, :mo]
const three_names: List<Text> = ["The hand at the hospital", "The sledding day", "The name Mo"]
const all_kept: List<Text> = List.filled(3, "can be kept")

// The offer's heading, its button and its memories.
fn offered(tab: BrowserTab) -> List<Text> { tab.texts(css("#pin-offer :is(h3, .name, button)")) }

fn offer_of(day: Str, memories: List<Text>) -> List<Text> {
  ["{day}'s pins, dearest first", "Use {day}'s pins"] + memories
}

fn open_tuesday_after_pinning_three() -> BrowserTab {
  tab = open_tab("/")
  pin(tab, three)
  tab.click("Tue")
  tab
}

test "Tuesday offers Monday's pins, and using them takes no time and outlasts a reload" {
  tab = open_tuesday_after_pinning_three()
  expect names(tab) == [] and best_ending(tab) == 40
  expect offered(tab) == offer_of("Monday", three_names)
  tab.click("Use Monday's pins")
  expect offered(tab) == [] and names(tab) == three_names
  expect standings(tab) == all_kept and best_ending(tab) == 38
  expect tab.texts(css("#clock")) == ["7 pm"] and tab.is_disabled("Take back")
  tab.reload()
  expect names(tab) == three_names and tab.has_text(css(".caption"), "Tuesday night")
  tab.click("Mon")
  expect names(tab) == three_names
}

test "the cost's card counts an earlier night's pins once they're used, and not before" {
  tab = open_tuesday_after_pinning_three()
  tab.click("Wait an hour")
  expect tab.count(css(".pins-lost")) == 0
  expect tab.has_text(css("#ending-after"), " 40 ")
  if each(true, false) { tab.click("Not yet") }
  tab.click("Use Monday's pins")
  tab.click("Wait an hour")
  expect tab.texts(css(".pins-lost, #ending-after"))
    == ["Out of reach after this: “The name Mo”.", "The best ending stays at 38 memories."]
}

test "until the offer is used, Suggest, the cards and the matches are as they are with no pins" {
  set_time_limit(120s)
  (tab, plain) = (open_tuesday_after_pinning_three(), open_tab("/", browser: "other"))
  plain.click("Tue")
  for key in "b escape e escape f escape w escape s tab enter s tab enter s".words() {
    tab.press(key)
    plain.press(key)
    expect tab.texts(css("#desk, #best-ending")) == plain.texts(css("#desk, #best-ending"))
    expect tab.count(css("#in-hand [aria-pressed=true], #elevations .pin")) == 0
  }

  expect tab.count(css(".scene")) == 3 and offered(tab) == offer_of("Monday", three_names)
}

test "the offer outlasts a choice, and its pins outlast taking that back" {
  tab = open_tuesday_after_pinning_three()
  helpers.cross(tab, "Eider", "boot rack")
  expect tab.texts(css("#clock")) == ["8 pm"] and best_ending(tab) == 40
  expect offered(tab) == offer_of("Monday", three_names)
  tab.click("Use Monday's pins")
  expect standings(tab) == all_kept and best_ending(tab) == 38
  expect tab.texts(css("#clock")) == ["8 pm"]
  tab.click("Take back")
  expect tab.texts(css("#clock")) == ["7 pm"] and names(tab) == three_names
}

test "used pins are tonight's own, and removing the last brings the offer back" {
  tab = open_tuesday_after_pinning_three()
  tab.click("Use Monday's pins")
  tab.click("Remove pin 2, The sledding day")
  tab.click("Move up pin 2, The name Mo")
  tab.click("Mon")
  expect names(tab) == three_names
  tab.click("Thu")
  expect offered(tab) == offer_of("Tuesday", ["The name Mo", "The hand at the hospital"])
  tab.click("Tue")
  tab.click("Remove pin 2, The hand at the hospital")
  expect offered(tab) == []
  tab.click("Remove pin 1, The name Mo")
  expect offered(tab) == offer_of("Monday", three_names)
  tab.click("Thu")
  expect offered(tab) == offer_of("Monday", three_names)

  tab.click("Use Monday's pins")
  tab.click("Mon")
  tab.click("Remove pin 1, The hand at the hospital")
  tab.click("Thu")
  expect names(tab) == three_names
}

fn offers_all_week(tab: BrowserTab) -> List<List<Text>> {
  ["Mon", "Tue", "Wed", "Thu", "Fri"].map(day => {
    tab.click(day)
    offered(tab)
  })
}

test "only later nights are offered a night's pins, and a pin of their own ends the offer" {
  set_time_limit(120s)
  tab = open_tab("/")
  expect offers_all_week(tab) == [[], [], [], [], []]
  tab.click("Wed")
  pin(tab, [:swan])
  swan = offer_of("Wednesday", ["The swan"])
  expect offers_all_week(tab) == [[], [], [], swan, swan]
  tab.click("Thu")
  pin(tab, [:stone])
  expect names(tab) == ["The good stone"] and offered(tab) == []
  expect offers_all_week(tab) == [[], [], [], [], offer_of("Thursday", ["The good stone"])]
}

test "the offer names what was forgotten on the earlier night, but not what's forgotten tonight" {
  tab = open_tab("/")
  pin(tab, three)
  helpers.give_up(tab, "Fizz", "red")
  expect names(tab)[1] == "Something of Fizz's"
  tab.click("Tue")
  expect offered(tab) == offer_of("Monday", three_names)

  helpers.give_up(tab, "Eider", "red")
  left: List<Text> = ["Something of Eider's", "The sledding day", "The name Mo"]
  expect offered(tab) == offer_of("Monday", left) and not helpers.mentions(tab, "hospital")
  tab.click("Use Monday's pins")
  expect names(tab) == left and standings(tab)[0] == "forgotten"
  expect not helpers.mentions(tab, "hospital")
  tab.click("Take back")
  expect names(tab) == three_names
}

test "the offer is still there on the stroke of seven with the night lost, and goes with morning" {
  set_time_limit(120s)
  tab = open_tuesday_after_pinning_three()
  helpers.wait_hours(tab, 12)
  expect best_ending(tab) is none and offered(tab) == offer_of("Monday", three_names)
  helpers.end_night(tab)
  expect offered(tab) == []

  // A mitten in hand puts the morning's report away, and brings back the pins' own panel.
  helpers.pick(tab, "Eider")
  expect tab.count(css("#pinned")) == 1 and offered(tab) == []
  tab.click("Take back")
  expect offered(tab) == offer_of("Monday", three_names)
}

test "an offer in a tab that has fallen behind replaces no pin, and gives none that it didn't show" {
  set_time_limit(120s)
  tab = open_tuesday_after_pinning_three()
  (pinned_on, turned_to) = each(("Tue", "Tue"), ("Mon", "Tue"), ("Fri", "Wed"))
  other = play_unheard(tab, it => {
    it.click(pinned_on)
    pin(it, [:swan])
    it.click(turned_to)
  })

  tab.click("Use Monday's pins")
  expect saved(tab) == saved(other)
  expect names(tab) == names(other) and offered(tab) == offered(other)
}
