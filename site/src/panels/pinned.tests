import test_tabs { BrowserTab, css, open_blank_tab, open_tab, role }
import ../helpers { best_ending, pin, standings }

with test_tabs

fn names(tab: BrowserTab) -> List<Text> { tab.texts(css("#pins .name")) }

test "the best ending is shown with no pins, and a pin can lower it" {
  tab = open_tab("/")
  tab.click("Wed")
  expect best_ending(tab) == 38 and names(tab) == []
  pin(tab, [:hospital])
  expect names(tab) == ["The hand at the hospital"] and standings(tab) == ["can be kept"]
  expect best_ending(tab) == 37 and tab.texts(css("#clock")) == ["7 pm"]
}

test "of two pins that can't both be kept, the dearer is" {
  tab = open_tab("/")
  tab.click("Tue")
  pin(tab, [:tobias, :big_winter])
  expect names(tab) == ["The name Tobias", "The big winter"]
  expect standings(tab) == ["can be kept", "out of reach"] and best_ending(tab) == 39
  tab.click("Move up pin 2, The big winter")
  expect names(tab) == ["The big winter", "The name Tobias"]
  expect standings(tab) == ["can be kept", "out of reach"] and best_ending(tab) == 37
  tab.click("Remove pin 2, The name Tobias")
  tab.click("Remove pin 1, The big winter")
  expect names(tab) == [] and best_ending(tab) == 40
}

test "on Friday four of the seven names can be kept, and letting one go makes room for another" {
  set_time_limit(120s)
  tab = open_tab("/")
  tab.click("Fri")
  pin(tab, [:tobias, :mo, :ottilie, :ruth, :ines, :kofi, :bea])
  (kept, lost) = ("can be kept", "out of reach")
  expect standings(tab) == [kept, kept, kept, lost, lost, lost, kept] and best_ending(tab) == 34
  pin(tab, [:swing])
  expect names(tab).size == 7 and tab.count(role(:alert)) == 1
  tab.click("Remove pin 3, The name Ottilie")
  expect standings(tab) == [kept, kept, kept, lost, lost, kept] and best_ending(tab) == 35
  expect tab.count(role(:alert)) == 0
}

test "a forgotten pin says whose it was and not what, until its row returns" {
  tab = open_tab("/")
  tab.click("Wed")
  pin(tab, [:tobias, :hospital])
  tab.click("Remove pin 1, The name Tobias")
  expect helpers.mentions(tab, "hospital")
  helpers.give_up(tab, "Eider", "red")
  expect names(tab) == ["Something of Eider's"] and standings(tab) == ["forgotten"]
  expect best_ending(tab) == 38 and not helpers.mentions(tab, "hospital")

  pin(tab, [:ines])
  tab.click("Move up pin 2, The name Ines")
  expect tab.is_visible("Move up pin 2, Something of Eider's")
  expect not helpers.mentions(tab, "hospital")
  tab.click("Remove pin 1, The name Ines")

  tab.click("Take back")
  expect names(tab) == ["The hand at the hospital"] and standings(tab) == ["can be kept"]
  expect best_ending(tab) == 37
}

test "the keyboard keeps its place as a pin is moved up and removed" {
  tab = open_tab("/")
  pin(tab, [:ines, :pillow, :cocoa])
  tab.press_in("Move up pin 3, Cocoa from the machine", "enter")
  expect tab.is_focused("Move up pin 2, Cocoa from the machine")
  tab.press("enter")
  expect names(tab)[0] == "Cocoa from the machine" and tab.is_focused(css("#pins"))
  tab.press("tab")
  tab.press("enter")
  expect names(tab) == ["The name Ines", "Nights under the pillow"]
  expect tab.is_focused(css("#pins"))
}

test "tabs share the pins, and one that has fallen behind loses none of another's" {
  (tab, other) = (open_tab("/"), open_tab("/"))
  pin(tab, [:mo])
  behind = tab.stored(:local, "diary")
  pin(other, [:kofi])
  expect names(tab) == ["The name Mo", "The name Kofi"] and names(other) == names(tab)

  ahead = tab.stored(:local, "diary")
  tab.store(:local, "diary", behind)
  helpers.pick(tab, "Gosling")
  tab.store(:local, "diary", ahead, is_heard: false)
  tab.click("Pin The name Bea")
  expect names(tab) == ["The name Mo", "The name Kofi", "The name Bea"]
}

test "a save from before there were pins opens with its choices and best endings, and no notice" {
  save = `{"day":"tuesday","choices":[["tuesday",["wait"]]],"records":[["monday",41]]}`
  tab = open_blank_tab()
  tab.store(:local, "diary", save)
  tab.visit("/")
  expect tab.has_text(css(".caption"), "Tuesday night") and tab.texts(css("#clock")) == ["8 pm"]
  expect tab.texts(role(:tab))[0] == "Mon 41" and names(tab) == [] and tab.count(role(:alert)) == 0
}
