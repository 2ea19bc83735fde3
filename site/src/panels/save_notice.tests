// The notice of a save that can't be read, and then the notice of a night that's cut short.
import json
import random
import test_tabs { BrowserTab, css, open_tab, role, wait }
import ../helpers { lost_save_notice, wait_hours }
import ../rules/diary { Diary }
import ../rules/night { Choice, Night }
import ../rules/solutions { solution }
import ../rules/week { Day }
import ../save_helpers {
  Save, SavedPins, both_areas, choices_saved, old_area, open_with, put_save, save_before_pins,
  saved,
}

with test_tabs

test "a save that can't be read starts a fresh week, and says so until a new game is saved" {
  tab = open_tab("/")
  expect tab.texts(role(:alert)) == []
  tab.click("Tue")
  helpers.give_up(tab, "Darn", "yellow")
  wait_hours(tab, 2)
  tab.reload()
  expect tab.texts(role(:alert)) == []

  // One is truncated, and the other is good JSON but no game.
  save = saved(tab) else panic("no save")
  put_save(tab, each(save.first_bytes(save.size - 3), `{"day":"someday"}`), is_heard: false)
  tab.reload()
  expect tab.has_text(css(".caption"), "Monday night") and tab.texts(css("#clock")) == ["7 pm"]
  expect helpers.elevation(tab, "darn") == "PYYSSRGG"
  expect tab.texts(role(:alert)) == [lost_save_notice]

  wait_hours(tab, 1)
  expect tab.texts(role(:alert)) == []
  tab.reload()
  expect tab.texts(role(:alert)) == [] and tab.texts(css("#clock")) == ["8 pm"]
}

test "wherever a save is damaged, there's a notice just when it can't be read" {
  set_time_limit(180s)
  (tab, area) = (open_tab("/"), each(both_areas))
  for at in 0..=save_before_pins.size {
    start = save_before_pins.first_bytes(at)
    for save in [start, start + "0" + save_before_pins[at..]] {
      // Clearing the save leaves the tab with no game, and is much quicker than a reload.
      put_save(tab, none, area: area)
      put_save(tab, save, area: area)
      if json.try_decode<Diary>(save) is none {
        expect tab.texts(role(:alert)) == [lost_save_notice]
        expect tab.has_text(css(".caption"), "Monday night") and tab.texts(role(:tab))[0] == "Mon"
      } else {
        expect tab.texts(role(:alert)) == []
      }
    }
  }
}

test "a dismissed notice stays away, until the page starts afresh again" {
  tab = open_with("damaged", area: each(both_areas))
  tab.click("Dismiss")
  tab.press("d")
  expect tab.texts(role(:alert)) == [] and tab.texts(css("#in-hand h2")) == ["Darn"]
  tab.reload()
  expect tab.texts(role(:alert)) == [lost_save_notice]
  tab.click("Dismiss")
  wait_hours(tab, 1)
  expect choices_saved(tab) == ["Everyone waits"] and tab.texts(role(:alert)) == []
}

test "the notice outlasts a save that fails, and goes when any tab saves" {
  (tab, other) = (open_with("damaged", area: each(both_areas)), open_tab("/"))
  tab.set_storage_full(true)
  wait_hours(tab, 1)
  expect tab.is_visible(lost_save_notice) and other.is_visible(lost_save_notice)
  tab.set_storage_full(false)
  wait_hours(tab, 1)
  expect not tab.is_visible(lost_save_notice) and not other.is_visible(lost_save_notice)
}

type Discovery = hearing | reloading | choosing

test "the notice is in plain sight wherever the page was scrolled to, and has its own room" {
  set_time_limit(120s)
  (width, height) = each((320, 568), (390, 800), (800, 390), (1440, 900))
  tab = open_tab("/")
  tab.resize(width, height)
  tab.hover("Suggest")
  found_by = each(Discovery.all)
  put_save(tab, "damaged", is_heard: found_by == :hearing)
  match found_by {
    :hearing => {}
    :reloading => tab.reload()
    :choosing => wait_hours(tab, 1)
  }

  wait(1s)

  box = tab.bounding_box(role(:alert))
  expect box.y >= 0.0 and box.y + box.height <= F64(height)
  expect not tab.overflows_horizontally(css("html"))

  tab.hover(css("h1"))
  notice = tab.bounding_box(css("#save-notice"))
  expect tab.bounding_boxes(css("#masthead, .drawing-sheet")).all(it => not it.overlaps(notice))
}

const refused: Choice = :pair(:admiral, :biscuit)

// This is on Monday, with a record of 41, and has a pin on Tuesday.
fn week_of(monday: List<Choice>, tuesday: List<Choice>) -> Text {
  save = Save {
    day: :monday,
    choices: [(:monday, monday), (:tuesday, tuesday)],
    records: [(:monday, 41)],
    pins: [(:tuesday, SavedPins { rows: [:swan] })],
  }

  save.text()
}

fn clock_and_notices(tab: BrowserTab) -> List<Text> { tab.texts(css("#clock, [role=alert]")) }

fn cut_short(day: Str, time: Str) -> List<Text> {
  [time, "Some of {day}'s saved choices couldn't be played, so it stops at {time}."]
}

test "a night that's cut short says so in plain sight, until a choice is made on it" {
  set_time_limit(120s)
  tab = open_with(week_of([], [:wait, refused, :wait]))
  tab.resize(390, 800)
  expect clock_and_notices(tab) == ["7 pm"]
  tab.click("Tue")
  expect clock_and_notices(tab) == cut_short("Tuesday", "8 pm")
  tab.hover("Suggest")
  box = tab.bounding_box(role(:alert))
  expect box.y >= 0.0 and box.y + box.height <= 800.0

  tab.click("Dismiss")
  expect clock_and_notices(tab) == ["8 pm"]
  tab.reload()
  expect clock_and_notices(tab) == cut_short("Tuesday", "8 pm")

  wait_hours(tab, 1)
  expect clock_and_notices(tab) == ["9 pm"]
  tab.reload()
  expect clock_and_notices(tab) == ["9 pm"]
  expect tab.texts(role(:tab))[0] == "Mon 41" and tab.texts(css("#pins .name")) == ["The swan"]
}

test "a night can be cut short at its very start, or after its last hour" {
  expect clock_and_notices(open_with(week_of([refused], []))) == cut_short("Monday", "7 pm")
  expect clock_and_notices(open_with(week_of(List.filled(12, Choice.wait), []))) == ["7 am"]
  expect clock_and_notices(open_with(week_of(List.filled(13, Choice.wait), [])))
    == cut_short("Monday", "7 am")
}

// The choices before the first that the rules refuse.
fn playable(day: Day, choices: List<Choice>) -> List<Choice> {
  var count = choices.size
  while Night(day).after(choices[..count]) is none { count -= 1 }
  choices[..count]
}

type Step = turn_over | dismiss | reload | pin | decline | choose | press_z | start_over

test "whatever is saved and then done, there's a notice just while some of tonight is left out" {
  set_time_limit(180s)
  var dice = random.new(each(0..5))
  days = [Day.monday, Day.tuesday]

  // Each night is part of its solution, and then a few of another night's choices.
  var nights = List<List<Choice>>()
  for day in days {
    (own, at) = (solution(day)[..dice.below(4) * dice.below(4)], dice.below(10))
    nights.push(own + solution(:friday)[at..at + dice.below(5)])
  }

  tab = open_with(week_of(nights[0], nights[1]))
  var tonight = 0, is_dismissed = [false, false]
  for _ in 0..16 {
    (day, choices) = (days[tonight], copy nights[tonight])
    played = playable(day, choices)
    night = Night(day).after(played) else panic("those can be played")
    time = week.clock_time(night.hour)
    is_told = played != choices and not is_dismissed[tonight]
    expect clock_and_notices(tab) == if is_told { cut_short(day.title, time) } else { [time] }

    match Step.all[dice.below(Step.all.size)] {
      :turn_over => {
        tonight = 1 - tonight
        tab.click(css("[role=tab]:nth-child({tonight + 1})"))
      }
      :dismiss => if is_told {
        tab.click("Dismiss")
        is_dismissed[tonight] = true
      }
      :reload => {
        tab.reload()
        is_dismissed = [false, false]
      }
      :pin => {
        helpers.pick(tab, "Eider")
        tab.click(css(".stripe:first-child li:first-child .pin"))
      }
      :decline => for key in ["w", "escape"] { tab.press(key) }
      :choose => if night.hours_left() > 0 and not night.is_over {
        wait_hours(tab, 1)
        nights[tonight] = played + [:wait]
      }
      :press_z => {
        tab.press("z")
        if not played.is_empty() { nights[tonight] = played[..played.size - 1] }
      }
      :start_over => if not played.is_empty() {
        tab.click("Start over")
        tab.click("Begin again")
        nights[tonight] = []
      }
    }
  }
}

test "Z, with nothing to take back, leaves the choices that couldn't be played and their notice" {
  tab = open_with(week_of([refused, :wait], []))
  save = saved(tab)
  tab.press("z")
  expect saved(tab) == save
  expect clock_and_notices(tab) == cut_short("Monday", "7 pm")
}

test "dismissing one night's notice leaves another's" {
  tab = open_with(week_of([refused], [refused]))
  tab.click("Dismiss")
  tab.click("Tue")
  expect clock_and_notices(tab) == cut_short("Tuesday", "7 pm")
  tab.click(css("[role=tab]:first-child"))
  expect clock_and_notices(tab) == ["7 pm"]
}

fn open_old_tuesday_cut_short() -> BrowserTab {
  save = Save {
    day: :tuesday,
    choices: [(:tuesday, [:wait, refused, :wait])],
    records: [(:monday, 41)],
  }

  open_with(save.text(), area: old_area)
}

test "an old save's night stays cut short when a pin carries it over, until Take back" {
  tab = open_old_tuesday_cut_short()
  expect clock_and_notices(tab) == cut_short("Tuesday", "8 pm")
  helpers.pin(tab, [:swan])
  tab.reload()
  expect clock_and_notices(tab) == cut_short("Tuesday", "8 pm")
  expect tab.texts(css("#pins .name")) == ["The swan"]

  tab.click("Take back")
  expect clock_and_notices(tab) == ["7 pm"]
  tab.reload()
  expect clock_and_notices(tab) == ["7 pm"]
  expect tab.texts(role(:tab))[0] == "Mon 41" and tab.texts(css("#pins .name")) == ["The swan"]
}

test "dismissing a night's notice hides it in one tab, and a choice ends it in all" {
  (first, second) = (open_old_tuesday_cut_short(), open_tab("/"))
  second.click("Dismiss")
  expect clock_and_notices(first) == cut_short("Tuesday", "8 pm")
  expect clock_and_notices(second) == ["8 pm"]
  wait_hours(second, 1)
  expect clock_and_notices(first) == ["9 pm"] and clock_and_notices(second) == ["9 pm"]
}

test "in a narrow window, the longest notice covers nothing that's brought into view" {
  set_time_limit(120s)
  tab = open_tab("/")
  tab.resize(300, 400)
  choices = List.filled(5, Choice.wait) + [refused]
  put_save(tab, Save { day: :wednesday, choices: [(:wednesday, choices)] }.text())
  expect clock_and_notices(tab) == cut_short("Wednesday", "midnight")
  tab.press("a")
  tab.hover(css("#pinned"))
  tab.press("b")
  expect not tab.bounding_box(css("#name-in-hand")).overlaps(tab.bounding_box(css("#save-notice")))
  expect not tab.overflows_horizontally(css("#save-notice"))
}
