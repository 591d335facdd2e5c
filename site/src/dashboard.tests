import test_tabs { css }
import ./helpers/player { choose, drop_when, open_game }

with test_tabs

test "a lettuce with weight brings advice on the stripes, and then its own note" {
  tab = open_game()
  choose(tab, "Butterhead")
  expect tab.texts(css(".advice"))
    == ["The stripes will bear the tower, but not the lettuce too. Aim just behind them."]
  drop_when(tab, "firm")
  expect tab.texts(css(".advice")) == ["This lettuce is heavy enough to tip a greedy tower."]
}
