import test_tabs { css, open_tab }
import ../rules/solutions { solution }
import ../rules/week { Day }
import ../save_helpers { resume }

with test_tabs

fn is_a_loss(caption: Str) -> Bool { caption == "thrown out" or caption == "never knitted" }

test "wherever a night ends, all eight captions are then final, and none gives up before" {
  set_time_limit(120s)
  day = each(Day.all)
  (tab, captions) = (open_tab("/"), css("#elevations .whereabouts"))
  for count in 0..=solution(day).size {
    resume(tab, day, solution(day)[..count])
    expect tab.texts(captions).filter(it => is_a_loss(it)) == []
    resume(tab, day, solution(day)[..count] + [:end_night])
    expect tab.count(captions) == 8
    expect tab.texts(captions).filter(it => not is_a_loss(it) and not it.starts_with("with ")) == []
  }
}
