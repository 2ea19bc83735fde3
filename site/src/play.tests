// app.stet claims that only one button makes a choice. These press everything to see that it's so,
// and that the choice is the one on the card. They find the buttons, so a new one is pressed too.
import test_tabs { BrowserTab, css, open_tab, wait }
import ./helpers { controls_in, press_control }
import ./rules/solutions { solution }
import ./save_helpers { choices_saved, resume }

with test_tabs

// Each of these leads up to a different kind of choice.
pub type Stage = crossing | stripe | pair | twin | all_safe | too_late | morning

table leading_to(stage: Stage) -> List<Choice> {
  :crossing => solution(:monday)[..10]
  :stripe   => solution(:monday)[..11]
  :pair     => solution(:monday)[..12]
  :twin     => solution(:monday)[..13]
  :all_safe => solution(:monday)
  :too_late => List.filled(11, Choice.wait)
  :morning  => solution(:monday) + [:end_night]
}

pub const choosing_stages: List<Stage> = Stage.all.filter(stage => stage != :morning)

pub type Desk = clear | mitten_in_hand | cost_on_show

// The tests of early presses and of two tabs begin from these stages too.
pub fn set_up(tab: BrowserTab, stage: Stage, desk: Desk) {
  // The pins bring their own buttons.
  resume(tab, :monday, leading_to(stage), pins: [:sandwich, :hospital])
  for _ in 0..3 { tab.press("escape") }

  match desk {
    :clear => {}
    :mitten_in_hand => tab.press("a")
    :cost_on_show => {
      tab.press(if stage == :too_late { "w" } else { "s" })
      helpers.read_card()
    }
  }
}

test "no button moves the night on, except the one that accepts the cost on show" {
  set_time_limit(300s)
  (stage, desk) = (each(Stage.all), each(Desk.all))
  tab = open_tab("/")
  set_up(tab, stage, desk)
  (before, screen, card) = (choices_saved(tab), tab.screen(), tab.texts(css("#reckoning h2")))
  expect card.size == if desk == :cost_on_show and stage != :morning { 1 } else { 0 }

  controls = controls_in(tab)
  expect controls.size > 20
  for control in controls {
    expected = if tab.count(css(control + ":is(#reckoning .primary)")) == 1 {
      before + card
    } else if tab.texts(css(control)) == ["Take back"] {
      before[..before.size - 1]
    } else {
      before
    }

    press_control(tab, control)
    expect choices_saved(tab) == expected
    if tab.screen() != screen { set_up(tab, stage, desk) }
  }
}

test "no key moves the night on" {
  set_time_limit(300s)
  (stage, desk) = (each(Stage.all), each(Desk.all))
  tab = open_tab("/")
  set_up(tab, stage, desk)
  (before, screen) = (choices_saved(tab), tab.screen())
  keys = "a b c d e f g h i j k l m n o p q r s t u v w x y z 0 1 2 3 4 5 6 7 8 9 ? "
    + "enter space escape backspace delete up down left right"
  for key in keys.words() {
    tab.press(key)
    expect choices_saved(tab) == if key == "z" { before[..before.size - 1] } else { before }
    if tab.screen() != screen { set_up(tab, stage, desk) }
  }
}

test "a cost isn't accepted by pointing at its button, by the focus, or by waiting" {
  tab = open_tab("/")
  set_up(tab, each(choosing_stages), :cost_on_show)
  before = choices_saved(tab)
  tab.hover(css("#reckoning .primary"))
  tab.focus(css("#reckoning .primary"))
  wait(10m)
  expect choices_saved(tab) == before and tab.count(css("#reckoning")) == 1
}
