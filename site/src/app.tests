import test_tabs { css, open_tab }

with test_tabs

test "the first room shows each thing's name on its square" {
  tab = open_tab("/")
  expect tab.texts(css("h2")) == ["Room 1 of 18 A Cat and a Bat"]
  expect tab.texts(css(".tag")) == ["cat", "bat", "door"]
  expect tab.texts(css(".tag[data-at='4,2']")) == ["bat"]
  expect tab.count(css(".water")) == 10
}

test "the arrow keys and WASD walk, until something is in the way" {
  tab = open_tab("/")
  for key in ["right", "d", "right", "w", "up", "s"] { tab.press(key) }
  expect tab.attribute(css(".traveler"), "data-at") == "2,1"
}
