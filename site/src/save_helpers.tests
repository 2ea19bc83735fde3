// How tests put a save in place, and read one back.
import json { Json }
import test_tabs { BrowserTab, TabStorageArea, css, open_tab }
import ./panels/wording
import ./rules/diary { Diary }
import ./rules/mittens { Row }
import ./rules/night { Choice }
import ./rules/week { Day }

// The key, the areas and the layout are spelled out apart from the page's own, since a change to
// those would lose the players' games.
const key = "diary"
const todays_area: TabStorageArea = :unsent
pub const old_area: TabStorageArea = :local
pub const both_areas: List<TabStorageArea> = [todays_area, old_area]

pub data Save {
  day: Day,
  choices: List<(Day, List<Choice>)>,
  records: List<(Day, Int)> = [],
  pins: List<(Day, SavedPins)> = [],
}

pub data SavedPins { rows: List<Row> }

pub Save is Json
pub SavedPins is Json

pub fn Save.text(self) -> Text { json.encode(self) }

// These are just as earlier versions wrote them.
pub const save_before_pins =
  `{"day":"tuesday","choices":[["tuesday",["wait"]]],"records":[["monday",41]]}`

pub const save_with_pin = `{"day":"tuesday","choices":[["tuesday",["wait"]]],"records":[["monday",41]],"pins":[["tuesday",{"rows":["swan"]}]]}`

pub fn saved(tab: BrowserTab) -> Text? { tab.stored(todays_area, key) }

// Writes as another tab would. A tab that's frozen, or in the back/forward cache, doesn't hear.
pub fn put_save(
  tab: BrowserTab,
  save: Str?,
  area: TabStorageArea = todays_area,
  is_heard: Bool = true,
) {
  tab.store(area, key, save, is_heard: is_heard)
}

pub fn open_with(
  save: Str?,
  area: TabStorageArea = todays_area,
  browser: Str = "tab",
) -> BrowserTab {
  tab = open_tab("/", browser: browser)
  put_save(tab, save, area: area, is_heard: false)
  tab.reload()
  tab
}

// Turns an open page to a night of these choices.
pub fn resume(tab: BrowserTab, day: Day, choices: List<Choice>, pins: List<Row> = []) {
  save = Save { day, choices: [(day, choices)], pins: [(day, SavedPins { rows: pins })] }
  put_save(tab, save.text())
  expect tab.count(css(".scene")) == choices.size + 1
}

// Leaves `tab` behind: `play` carries the game on in another tab, and `tab` hears nothing of it.
// This gives the other tab, which has a browser of its own so that no word can get through.
pub fn play_unheard(tab: BrowserTab, play: fn(BrowserTab)) -> ignorable BrowserTab {
  other = open_with(saved(tab), browser: "elsewhere")
  play(other)
  expect saved(other) != saved(tab)
  put_save(tab, saved(other), is_heard: false)
  other
}

// Every choice that has been saved, on any night.
pub fn choices_saved(tab: BrowserTab) -> List<Text> {
  var game = json.try_decode<Diary>(saved(tab) else "") else panic("no save")
  var made = List<Text>()
  for day in Day.all {
    game.turn_to(day)
    made += game.turns().map(turn => wording.describe(turn.choice))
  }

  made
}
