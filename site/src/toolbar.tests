import test_tabs { css, wait }
import ./player { drop_when, open_game, place_of }

with test_tabs

test "sound stays off after a reload, and its button doesn't keep the space bar" {
  tab = open_game()
  expect tab.attribute("Sound", "aria-pressed") == "true"
  tab.click("Sound")
  drop_when(tab, "firm")
  expect tab.is_visible("5 turtles left")
  tab.reload()
  expect tab.attribute("Sound", "aria-pressed") == "false"
}

test "starting again in the middle of a drop leaves nothing of it behind" {
  tab = open_game()
  drop_when(tab, "firm")
  wait(400ms)
  tab.click("Start again")
  wait(2s)
  expect tab.texts(css(".gauge span")) == ["6 turtles left", "38 cm to go"]
  expect place_of(tab, 0).0 == 0.0 and tab.count(css(".landing")) == 0
}
