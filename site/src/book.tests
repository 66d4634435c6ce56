import test_tabs { css, open_tab }

with test_tabs

test "the book shows a word's sounds and behavior" {
  tab = open_tab("/")
  tab.press("b")
  tab.type("Search the book", "knight")
  expect tab.texts(css("tbody td"))
    == ["knight", "n-", "-ite", "fierce It guards the four squares beside it."]
  tab.type("Search the book", "hoat")
  expect tab.is_visible("No results")
}

test "the book can be narrowed to what this room's things could become" {
  tab = open_tab("/")
  tab.click("Book")
  tab.type("Search the book", "oat")
  tab.click("Only this room's openings")
  expect tab.texts(css("tbody .name")) == ["boat", "coat", "bowl"]
}

test "typing in the book doesn't walk, undo or restart" {
  tab = open_tab("/")
  tab.click("Cast -oat")
  tab.click("Book")
  for key in ["d", "r", "z"] { tab.press_in("Search the book", key) }
  tab.click("Close")
  expect tab.attribute(css(".traveler"), "data-at") == "0,2"
  expect tab.texts(css(".tag")) == ["coat", "boat", "door"]
}
