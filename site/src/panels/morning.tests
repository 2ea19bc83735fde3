import test_tabs { BrowserTab, css, open_tab, role }
import ../helpers {
  cross, elevation, end_night, follow_suggest, give_up, pair, pin, standings, wait_hours,
}
import ../rules/mittens { Row }
import ../rules/solutions { solution }
import ../save_helpers { resume }

with test_tabs

// This takes seven hours, and leaves Admiral on the trunk.
fn pair_six_on_monday(tab: BrowserTab) {
  cross(tab, "Fizz", "sill")
  give_up(tab, "Biscuit", "sky")
  pair(tab, "Biscuit and Fizz")
  cross(tab, "Cashmere", "bench")
  give_up(tab, "Cashmere", "navy")
  give_up(tab, "Darn", "sky")
  pair(tab, "Cashmere and Darn")
  cross(tab, "Eider", "stool")
  give_up(tab, "Gosling", "yellow")
  pair(tab, "Eider and Gosling")
}

fn save_admiral(tab: BrowserTab, route: [Str]) {
  for place in route { cross(tab, "Admiral", place) }
  give_up(tab, "Admiral", "red")
  tab.click("Admiral knits a twin")
  helpers.accept(tab, "Knit")
  end_night(tab)
}

test "Monday can end with all seven saved, and a worse ending doesn't replace the record" {
  set_time_limit(120s)
  tab = open_tab("/")
  pair_six_on_monday(tab)
  save_admiral(tab, ["stool", "basket"])
  expect tab.is_visible("All seven were kept.")
  expect tab.texts(css("figcaption"))
    == ["Admiral & Hank", "Biscuit & Fizz", "Cashmere & Darn", "Eider & Gosling"]
  expect tab.count(css("#morning .course")) == 46 and tab.count(css(".binned")) == 0
  expect tab.texts(css("#score")) == [
    "41 of 56 memories came through, with 7 of the 7 children's names. Nobody could have saved them all and kept more.",
  ]

  for _ in 0..5 { tab.click("Take back") }
  save_admiral(tab, ["basket"])
  expect tab.texts(css("#score")) == [
    "40 of 56 memories came through, with 7 of the 7 children's names. It can be done with 41 kept.",
  ]
  expect tab.texts(role(:tab)) == ["Mon 41", "Tue", "Wed", "Thu", "Fri"]

  tab.click("On to Tuesday night")
  expect elevation(tab, "fizz") == "YYRNNGGP"
  expect tab.texts(css("#elevation-fizz .whereabouts")) == ["at the sill"]
}

test "at seven the singles are thrown out, after a warning, and the pairs are kept" {
  set_time_limit(120s)
  tab = open_tab("/")
  cross(tab, "Fizz", "sill")
  give_up(tab, "Fizz", "yellow")
  give_up(tab, "Biscuit", "sky")
  give_up(tab, "Biscuit", "yellow")
  wait_hours(tab, 8)
  expect tab.is_disabled("Wait an hour")
  pair(tab, "Biscuit and Fizz")
  tab.click("Lie still for the caretaker")
  expect tab.is_visible("Admiral, Cashmere, Darn, Eider and Gosling will be thrown out.")
  helpers.accept(tab, "Let morning come")

  expect tab.count(css(".binned")) == 5 and tab.texts(css("figcaption")) == ["Biscuit & Fizz"]
  expect tab.texts(css("#elevation-darn .whereabouts")) == ["thrown out"]
  expect tab.texts(css("#score")) == [
    "8 of 56 memories came through, with 0 of the 7 children's names. There is a way to save everyone.",
  ]
  expect tab.count(css(".scene:last-child .gap")) == 2 and not tab.has_text(css("#talk"), "KOFI")
  expect tab.texts(role(:tab)).first() == "Mon" and not tab.is_visible("On to Tuesday night")
}

test "a night that leaves one mitten single sets no record, and its report gives way to a mitten" {
  set_time_limit(120s)
  tab = open_tab("/")
  pair_six_on_monday(tab)
  wait_hours(tab, 5)
  tab.click("Lie still for the caretaker")
  expect tab.texts(css("#price, #outlook"))
    == ["Costs no time and no rows", "Admiral will be thrown out."]
  helpers.accept(tab, "Let morning come")
  report = tab.texts(css("#morning h2, #score"))
  expect report == [
    "Admiral was thrown out.",
    "36 of 56 memories came through, with 6 of the 7 children's names. There is a way to save everyone.",
  ]
  expect tab.texts(role(:tab))[0] == "Mon"

  tab.click(css("#elevation-darn"))
  expect tab.texts(css("#in-hand h2")) == ["Darn"] and tab.count(css("#morning")) == 0
  tab.click(css("#elevation-darn"))
  expect tab.texts(css("#morning h2, #score")) == report and tab.count(css("#in-hand")) == 0
}

test "Thursday leads on to Friday, which leads nowhere, and each has its own record" {
  set_time_limit(120s)
  tab = open_tab("/")
  tab.click("Thu")
  follow_suggest(tab)
  expect tab.texts(css("#morning button")) == ["On to Friday night"]
  tab.click("On to Friday night")
  follow_suggest(tab)
  expect tab.texts(role(:tab)) == ["Mon", "Tue", "Wed", "Thu 38", "Fri 35"]
  expect tab.texts(css("#morning button")) == []
}

test "each night keeps its own progress, and starting over asks first" {
  set_time_limit(120s)
  tab = open_tab("/")
  wait_hours(tab, 3)
  tab.click("Wait an hour")
  tab.click("Fri")
  expect tab.texts(css("#hours-left")) == ["12 hours left"] and tab.count(css("#reckoning")) == 0
  tab.click("Mon")
  tab.click("Start over")
  tab.click("Cancel")
  expect tab.texts(css("#hours-left")) == ["9 hours left"] and tab.count(css(".spent")) == 3
  tab.click("Start over")
  tab.click("Begin again")
  expect tab.texts(css("#clock")) == ["7 pm"] and tab.count(css(".scene")) == 1
}

test "a night that's lost can be ended early, but not one that can still be won" {
  set_time_limit(120s)
  tab = open_tab("/")
  tab.click("Fri")
  expect not tab.is_visible("Lie still for the caretaker")
  wait_hours(tab, 1)
  tab.click("Lie still for the caretaker")
  expect tab.texts(css("#price")) == ["Costs 11 hours and no rows"]
  helpers.accept(tab, "Let morning come")
  expect tab.count(css(".binned")) == 7 and tab.texts(css("#clock")) == ["7 am"]
  helpers.pick(tab, "Darn")
  expect tab.count(css(".stripe li")) == 8 and tab.count(css("#in-hand button:not(.pin)")) == 0
}

test "the eighth is never knitted once morning comes, unless that's taken back" {
  set_time_limit(120s)
  tab = open_tab("/")
  caption = css("#elevation-twin .whereabouts")
  wait_hours(tab, 12)
  expect tab.texts(caption) == ["not yet knitted"]
  end_night(tab)
  expect tab.texts(caption) == ["never knitted"]
  tab.click("Take back")
  expect tab.texts(caption) == ["not yet knitted"]
}

test "following Suggest on Wednesday keeps the hand at the hospital, for one row" {
  set_time_limit(120s)
  tab = open_tab("/")
  tab.click("Wed")
  pin(tab, [:hospital])
  expect helpers.best_ending(tab) == 37
  follow_suggest(tab, look: () => {
    expect helpers.best_ending(tab) == 37 or tab.count(css("#morning")) == 1
  })

  expect tab.is_visible("All seven were kept.")
  expect tab.texts(css("#morning .name")) == ["The hand at the hospital"]
  expect standings(tab) == ["came through"] and tab.texts(role(:tab))[2] == "Wed 37"
  score = tab.texts(css("#score"))[0]
  expect score.starts_with("37 of 56 memories")
    and score.ends_with("names. No ending from dusk was better for these pins.")

  tab.click("Remove pin 1, The hand at the hospital")
  expect tab.texts(css("#score"))[0].ends_with("names. It can be done with 38 kept.")
}

test "the morning says so if an ending was better for the pins, and the record ignores them" {
  tab = open_tab("/")
  resume(tab, :wednesday, solution(:wednesday), pins: [:hospital])
  end_night(tab)
  expect tab.texts(css("#score"))[0].ends_with(". An ending from dusk was better for these pins.")
  expect standings(tab) == ["forgotten"] and not helpers.mentions(tab, "hospital")
  expect tab.texts(role(:tab))[2] == "Wed 38"
}

test "an ending with the same pins and more memories is better, and a pin out of reach isn't" {
  set_time_limit(120s)
  tab = open_tab("/")
  pin(tab, [:sledding])
  pair_six_on_monday(tab)
  save_admiral(tab, ["basket"])
  expect tab.texts(css("#score"))[0].ends_with(
    ". An ending from dusk was better for these pins: it kept the same ones, with 41 memories."
  )

  // On Friday no ending keeps Ines as well as Tobias, Mo and Ottilie.
  resume(tab, :friday, [], pins: [:tobias, :mo, :ottilie, :ines])
  follow_suggest(tab, by_keyboard: true)
  expect standings(tab) == ["came through", "came through", "came through", "forgotten"]
  expect tab.texts(css("#score"))[0].ends_with(". No ending from dusk was better for these pins.")
}

test "three pins come through, are thrown out and are forgotten, and all return at dusk" {
  set_time_limit(120s)
  tab = open_tab("/")
  rows: List<Row> = [:sledding, :hospital, :sandwich]
  pin(tab, rows)
  cross(tab, "Fizz", "sill")
  give_up(tab, "Biscuit", "sky")
  pair(tab, "Biscuit and Fizz")
  expect standings(tab) == ["safe", "can be kept", "forgotten"] and helpers.best_ending(tab) == 41
  wait_hours(tab, 10)
  expect standings(tab) == ["safe", "out of reach", "forgotten"]
  expect tab.texts(css("#best-ending")) == ["No ending saves all seven now."]
  end_night(tab)
  fates: List<Text> = ["came through", "thrown out", "forgotten"]
  expect tab.texts(css("#morning .standing")) == fates and standings(tab) == fates
  expect tab.texts(css("#score"))[0].ends_with("There is a way to save everyone.")
  helpers.pick(tab, "Eider")
  expect standings(tab) == fates

  tab.reload()
  expect tab.texts(css("#pins .name"))
    == ["The sledding day", "The hand at the hospital", "Something of Biscuit's"]
  tab.click("Tue")
  expect standings(tab) == []
  tab.click("Mon")
  tab.click("Start over")
  tab.click("Begin again")
  expect tab.texts(css("#pins .name")) == rows.map(row => "{row.memory}")
  expect standings(tab) == ["can be kept"; 3] and helpers.best_ending(tab) == 38
}
