import test_tabs { css, open_tab }
import ./helpers { elevation }

with test_tabs

test "the night opens on seven whole mittens, no two alike" {
  tab = open_tab("/")
  expect ["admiral", "biscuit", "cashmere", "darn", "eider", "fizz", "gosling"].map(
    name => elevation(tab, name)
  ) == ["SSYYRGGP", "YYSSRNNG", "PYYRGGNN", "PYYSSRGG", "SSPRNNGG", "YYRNNGGP", "SSPYYRNN"]
  expect tab.texts(css("#elevation-fizz .whereabouts")) == ["the pegs"]
}
