import test_tabs { css, open_tab }
import ../helpers { give_up, wait_hours }

with test_tabs

test "the talk of snow has the sledding day in it, until Fizz gives up the red stripe" {
  set_time_limit(120s)
  tab = open_tab("/")
  wait_hours(tab, 7)
  expect tab.has_text(css("#talk"), "The sledding day! Top of Gasworks Hill")
  expect tab.has_text(css("#talk"), "I don't think you did.")
  expect tab.count(css(".rubbed-out")) == 0

  give_up(tab, "Fizz", "red")
  expect not tab.has_text(css("body"), "sledding")
  expect not tab.has_text(css("#talk"), "I don't think you did.")
  expect tab.count(css(".rubbed-out.wool-red")) == 1
}

test "a later conversation goes on without what was forgotten" {
  set_time_limit(120s)
  tab = open_tab("/")
  give_up(tab, "Eider", "red")
  expect tab.texts(css(".scene h2")) == ["7 pm Overheard", "8 pm Eider gives up the red stripe"]
  wait_hours(tab, 8)
  expect tab.has_text(css(".scene:last-child"), "holding somebody's hand?")
  expect tab.texts(css(".gap")) == ["No. I don't think I ever held anyone's. It sounds lovely."]
  expect not tab.has_text(css("body"), "hospital")
  expect not tab.has_text(css("body"), "Three is a great many")
}
