import test_tabs { BrowserTab, css, open_tab, role, wait }
import ./helpers/on_page { make_hat_room, paint, run_check, start_from }
import ./helpers/samples { tangle }
import ./words { Noun }

with test_tabs

fn has_no_verdict(tab: BrowserTab) -> Bool {
  tab.has_text(role(:status), "Choose what to put down")
}

test "a check gives the par, which any change to a square drops" {
  tab = open_tab("/#workshop")
  start_from(tab, "1. A Cat and a Bat")
  expect run_check(tab) == "There's a way out, and the par is 1."
  for (noun, said) in [
    (Noun.gnat, "There's a way out, and the par is 1."),
    (:hat, "There's a way out, and the par is 2."),
    (:rat, "There's no way out of this room."),
  ] {
    paint(tab, :thing(noun), 7, 1)
    expect has_no_verdict(tab)
    expect run_check(tab) == said
  }

  tab.click("Undo")
  expect has_no_verdict(tab)
}

test "a new title, or painting a square with what it has, keeps the verdict" {
  tab = open_tab("/#workshop")
  start_from(tab, "18. The Last Nail")
  said = run_check(tab)
  tab.type("Title", "Mine")
  paint(tab, :ground(:water), 1, 3)
  expect said == "There's a way out, and the par is 5." and tab.texts(role(:status)) == [said]
}

test "a refusal names the thing and marks its square, until a square changes" {
  (heading, noun, column, row, begins, marked) = each(
    ("1. A Cat and a Bat", Noun.hat, 5, 2, "The hat at column 5, row 2 would sink", "4,1"),
    ("2. Overgrown", Noun.goat, 4, 3, "The hedge at column 5, row 3 would be eaten", "4,2"),
    ("1. A Cat and a Bat", Noun.bear, 2, 3, "The bear at column 2, row 3 puts the traveler", "1,2"),
  )

  tab = open_tab("/#workshop")
  start_from(tab, heading)
  paint(tab, :thing(noun), column, row)
  expect run_check(tab).starts_with(begins) and tab.attribute(css(".flawed"), "data-at") == marked
  tab.click("Undo")
  expect tab.count(css(".flawed")) == 0
}

fn open_tangle() -> BrowserTab {
  tab = open_tab("/#workshop")
  for (brush, column, row) in tangle { paint(tab, brush, column, row) }
  tab
}

test "a long check can be stopped at once, and left alone it says that the room is too tangled" {
  set_time_limit(120s)
  tab = open_tangle()
  tab.click("Check")
  expect tab.texts(role(:status)) == ["Checking…"]
  tab.click("Stop")
  wait(60s)
  expect tab.texts(role(:status)) == ["The check was stopped."] and tab.is_focused("Check")
  expect run_check(tab).starts_with("This room is too tangled to check.")
}

test "no verdict appears if the traveler is moved during a check, from this tab or another" {
  tab = open_tangle()
  mover = if each(false, true) { open_tab("/#workshop") } else { tab }
  tab.click("Check")
  paint(mover, :traveler, 8, 1)
  expect tab.is_disabled("Stop")
  wait(60s)
  expect has_no_verdict(tab)
}

test "a saved room that's opened for editing during a check gets its own verdict" {
  tab = open_tab("/#workshop")
  make_hat_room(tab, "Hats Off")
  tab.click("Save")
  start_from(tab, "An empty floor")
  for (brush, column, row) in tangle { paint(tab, brush, column, row) }
  tab.click("Check")
  tab.click("Rooms")
  tab.click("Edit Hats Off")
  tab.click("Replace")
  wait(60s)
  expect tab.texts(role(:status)) == ["There's a way out, and the par is 2."]
}
