import test_tabs { css, open_tab }
import ./helpers/on_page { play }

test "the next room skips those that are solved, and wraps around" {
  rooms = levels.all[..4]
  var scores = Scores {}
  for index in [1, 3] { scores.record(rooms[index].title, 1) }
  expect scores.next_unsolved(rooms, 0) == 2
  expect scores.next_unsolved(rooms, 3) == 0
  for index in [0, 2] { scores.record(rooms[index].title, 1) }
  expect scores.next_unsolved(rooms, 2) is none
}

// Before there were seers, it took three spells, and that was par.
test "in room 14 a seer saves a spell, and an old score is kept and judged by the new par"
    with test_tabs {
  tab = open_tab("/")
  tab.store(:local, "scores", `{"best":{"The Pea Patch":3}}`)
  tab.click("Rooms")
  expect tab.texts(css(".total")) == ["2 of 54 stars"]
  tab.click(css("dialog b", text: "14. The Pea Patch"))
  play(tab, "ee>ail edge>ole rrrrd ail>ole ddllll")
  expect tab.texts(css(".outcome p")) == ["You cast 3 spells. It can be done in 2."]
  tab.click("Play again")
  play(tab, "ee>eer edge>ole rrrrdddllll")
  expect tab.texts(css(".outcome p")) == ["You cast 2 spells. It can't be done in fewer."]
  tab.click("Rooms")
  expect tab.texts(css(".total")) == ["3 of 54 stars"]
}
