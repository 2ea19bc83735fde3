import json
import test_tabs { BrowserTab, css, open_tab, role }
import ../helpers { wait_hours }
import ../rules/night { Choice }

with test_tabs

const refused: Choice = :pair(:admiral, :biscuit)

// The save is on Monday, with a record of 41, and has a pin on Tuesday.
fn open_week(monday: List<Choice>, tuesday: List<Choice>) -> BrowserTab {
  save = `{"day":"monday","choices":[["monday",MON],["tuesday",TUE]],"records":[["monday",41]],"pins":[["tuesday",{"rows":["swan"]}]]}`
  tab = open_tab("/")
  tab.store(
    :unsent,
    "diary",
    save.replace("MON", json.encode(monday)).replace("TUE", json.encode(tuesday)),
  )
  tab.reload()
  tab
}

fn clock_and_notices(tab: BrowserTab) -> List<Text> { tab.texts(css("#clock, [role=alert]")) }

fn cut_short(day: Str, time: Str) -> List<Text> {
  [time, "Some of {day}'s saved choices couldn't be played, so it stops at {time}."]
}

test "a night that's cut short says so in plain sight, until a choice is made on it" {
  set_time_limit(120s)
  tab = open_week([], [:wait, refused, :wait])
  tab.resize(390, 800)
  expect clock_and_notices(tab) == ["7 pm"]
  tab.click("Tue")
  expect clock_and_notices(tab) == cut_short("Tuesday", "8 pm")
  tab.hover("Suggest")
  box = tab.bounding_box(role(:alert))
  expect box.y >= 0.0 and box.y + box.height <= 800.0

  tab.click("Dismiss")
  expect clock_and_notices(tab) == ["8 pm"]
  tab.reload()
  expect clock_and_notices(tab) == cut_short("Tuesday", "8 pm")

  wait_hours(tab, 1)
  expect clock_and_notices(tab) == ["9 pm"]
  tab.reload()
  expect clock_and_notices(tab) == ["9 pm"]
  expect tab.texts(role(:tab))[0] == "Mon 41" and tab.texts(css("#pins .name")) == ["The swan"]
}

test "a night can be cut short at its very start, or after its last hour" {
  expect clock_and_notices(open_week([refused], [])) == cut_short("Monday", "7 pm")
  expect clock_and_notices(open_week(List.filled(12, Choice.wait), [])) == ["7 am"]
  expect clock_and_notices(open_week(List.filled(13, Choice.wait), []))
    == cut_short("Monday", "7 am")
}
