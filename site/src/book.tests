import test_tabs { css, open_tab }
import ./helpers/samples { book_entries }

with test_tabs

test "the book shows a word's sounds and behavior" {
  tab = open_tab("/")
  tab.press("b")
  tab.type("Search the book", "knight")
  expect tab.texts(css("tbody td"))
    == ["knight", "n-", "-ite", "fierce It guards the four squares beside it."]
  tab.type("Search the book", "hoat")
  expect tab.is_visible("No results")
}

test "the book can be narrowed to what this room's things could become" {
  tab = open_tab("/")
  tab.click("Book")
  tab.type("Search the book", "oat")
  tab.click("Only this room's openings")
  expect tab.texts(css("tbody .name")) == ["boat", "coat", "bowl"]
}

test "typing in the book doesn't walk, undo or restart" {
  tab = open_tab("/")
  tab.click("Cast -oat")
  tab.click("Book")
  for key in ["d", "r", "z"] { tab.press_in("Search the book", key) }
  tab.click("Close")
  expect tab.attribute(css(".traveler"), "data-at") == "0,2"
  expect tab.texts(css(".tag")) == ["coat", "boat", "door"]
}

test "the book lists all 67 nouns, and a search finds one with its sounds and its meaning" {
  tab = open_tab("/")
  tab.click("Book")
  expect tab.count(css("tbody .name")) == 67
  expect tab.is_visible("A spell can only make these 67 words. Openings and rhymes go by sound.")
  for (noun, opening, ending, meaning) in book_entries {
    tab.type("Search the book", noun.name)
    expect tab.texts(css("tbody td")) == [noun.name, opening, ending, meaning]
  }
}
