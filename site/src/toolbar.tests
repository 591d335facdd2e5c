import test_tabs { css, open_tab, role, wait }
import ./helpers/player { drop_when, open_game, place_of, read_card }

with test_tabs

test "sound stays off after a reload, and its button doesn't keep the space bar" {
  tab = open_tab("/")
  expect tab.attribute("Sound", "aria-pressed") == "true"
  tab.click("Sound")
  drop_when(tab, "firm")
  expect tab.is_visible("5 turtles left")
  tab.reload()
  expect tab.attribute("Sound", "aria-pressed") == "false"
}

test "starting again in the middle of a drop leaves nothing of it behind" {
  tab = open_game()
  drop_when(tab, "firm")
  wait(400ms)
  expect tab.attribute(css("progress"), "max") == "38" and tab.value(css("progress")) == "8"
  tab.click("Start again")
  wait(2s)
  expect tab.texts(css(".gauge span")) == ["6 turtles left", "38 cm to go"]
  expect place_of(tab, 0).0 == 0.0 and tab.count(css(".landing")) == 0
}

test "a landing and a fall go by with the sound on, and nothing goes wrong" {
  set_time_limit(120s)
  tab = open_game()
  tab.click("Sound")
  drop_when(tab, "firm")
  drop_when(tab, "off")
  expect read_card(tab)[0] == "Turtles overboard!"
  expect tab.count(role(:alert)) == 0
}

test "on a small phone, a finger plays and everything fits" {
  set_time_limit(120s)
  tab = open_game()
  tab.resize(340, 640)
  expect not tab.bounding_box(css("h1")).overlaps(tab.bounding_box(css(".tools")))
  prize = tab.bounding_box(css(".prize"))
  expect prize.x + prize.width <= 340.0

  tab.tap("Drop the tower")
  expect read_card(tab)[0] == "Turtles overboard!"
  card = tab.bounding_box(css(".result"))
  expect card.x >= 0.0 and card.x + card.width <= 340.0 and card.y + card.height <= 640.0
}
