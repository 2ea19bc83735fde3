import test_tabs { css, open_tab }
import ../helpers { give_up, pick, wait_hours }
import ../rules/mittens { Mitten }
import ../rules/night { Night }
import ../rules/solutions { solution }
import ../rules/week { Day }
import ../save_helpers { resume }
import ../story/giveaways { own_words_in, stems }

with test_tabs

test "the talk of snow has the sledding day in it, until Fizz gives up the red stripe" {
  set_time_limit(120s)
  tab = open_tab("/")
  wait_hours(tab, 7)
  expect tab.has_text(css("#talk"), "The sledding day! Top of Gasworks Hill")
  expect tab.has_text(css("#talk"), "I don't think you did.")
  expect tab.count(css(".rubbed-out")) == 0

  give_up(tab, "Fizz", "red")
  expect not tab.has_text(css("body"), "sledding")
  expect not tab.has_text(css("#talk"), "I don't think you did.")
  expect tab.count(css(".rubbed-out.wool-red")) == 1
}

test "a later conversation goes on without what was forgotten" {
  set_time_limit(120s)
  tab = open_tab("/")
  give_up(tab, "Eider", "red")
  expect tab.texts(css(".scene h2")) == ["7 pm Overheard", "8 pm Eider gives up the red stripe"]
  wait_hours(tab, 8)
  expect tab.has_text(css(".scene:last-child"), "holding somebody's hand?")
  expect tab.texts(css(".gap")) == ["No. I don't think I ever held anyone's. It sounds lovely."]
  expect not tab.has_text(css("body"), "hospital")
  expect not tab.has_text(css("body"), "Three is a great many")
}

test "by morning, nothing on the page has a word of an unravelled memory" {
  set_time_limit(120s)
  day = each(Day.all)
  choices = solution(day) + [:end_night]
  wool = Night(day).after(choices)?.wool else panic("the solution was refused")
  tab = open_tab("/")
  resume(tab, day, choices)
  var shown = tab.screen()
  for mitten in Mitten.all {
    pick(tab, mitten.title)
    shown += tab.screen()
  }

  // The page has these words for reasons of its own, as in "a white card model".
  its_own = stems("Cashmere hours saved unravel white")
  words = Set.of(stems(shown).keys().filter(word => not its_own.has(word)))
  expect Row.all.filter(row => not wool.remembers(row)).flat_map(row => own_words_in(words, row))
    == []
  for row in Row.all { expect shown.contains(row.memory) == wool.remembers(row) }
}
