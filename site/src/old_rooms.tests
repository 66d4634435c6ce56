// Links and saved rooms from earlier versions of the page, and the best known that some now have.
import json
import test_tabs { css, open_tab, role }
import ./helpers/on_page {
  ask_for_hint, edit_saved, open_link_to, play, play_saved, saved_rooms, tiles_shown, visit_link,
  wait_until_opened,
}
import ./helpers/samples { blueprint_of, copy_of_room, hat_room, hog, kale, six_sails, soles }
import ./links
import ./made { Design }

with test_tabs

// If this fails, links that people have already sent no longer open.
test "a link from the first version still reads" {
  expect links.read(
    "room=1x6kx3sidGl0bGUiOiJab8OrJ3MgPGI-ICYgXCJjb1wiICMxPyAxMDAlIPCfkJAiLCJibHVlcHJpbnQiOnsidGlsZXMiOlsiIyIsIi4iLCIuIiwiIyIsIn4iLCJ-Iix7ImYiOiJoYXQifSwiIyIsIi4iLCIuIiwiLiIsIiMiLCJ-IiwifiIsIi4iLCIuIiwiQCIsIi4iLCIuIix7ImYiOiJjYXQifSx7InciOiJiYXQifSwifiIsIi4iLHsiZiI6ImRvb3IifSwiLiIsIi4iLCIuIiwiIyIsIn4iLCJ-IiwiLiIsIi4iLCIjIiwiLiIsIi4iLCIjIiwifiIsIn4iLCIuIiwiIyJdfX0"
  ) == Design { title: `Zoë's <b> & "co" #1? 100% 🐐`, blueprint: hat_room }
}

// The version with 62 nouns wrote this.
const kale_link = "/#room=o5v21XsidGl0bGUiOiJLYWxlIiwiYmx1ZXByaW50Ijp7InRpbGVzIjpbIkAiLCIuIiwiLiIsIi4iLCIuIiwiLiIsIiMiLHsidyI6ImdhbGUifSwiLiIsIi4iLHsiZiI6ImthbGUifSwiLiIsIi4iLCIuIiwiIyIsIiMiLCIuIiwiLiIsIi4iLHsiZiI6ImthbGUifSwiLiIsIi4iLHsiZiI6ImhlZGdlIn0seyJmIjoiZG9vciJ9LCIuIiwiLiIseyJmIjoia2FsZSJ9LCIuIiwiLiIsIi4iLCIjIiwiIyIsIi4iLCIuIiwiLiIsIi4iLCIuIiwiLiIsIi4iLCIjIl19fQ"

test "Kale opens from its old link and from its old saved copy, and two spells earn three stars" {
  set_time_limit(300s)
  tab = open_tab("/")
  if each(false, true) {
    visit_link(tab, kale_link)
  } else {
    design = json.fill(`{"title":"Kale","blueprint":?}`, kale)
    entry = `{"id":"a","par":2,"book_size":62,"design":` + design + "}"
    tab.store(:local, "my_rooms", `{"entries":[` + entry + "]}")
    play_saved(tab, "Kale")
  }

  expect tab.texts(css("h2")) == ["A made room Kale"] and tiles_shown(tab) == kale.tiles
  expect tab.texts(css(".tally")) == ["0 spells cast · best known 2"]
  play(tab, "oar>eer eer>oar rrrrrddrr")
  expect tab.count(css(".outcome .earned")) == 3
  tab.click("Save")
  expect saved_rooms(tab) == ["Kale, best known 2, 3 stars"]
}

// The version with 62 nouns wrote this link, and checked its room in 164 positions. Its four sedges
// can now become seers, and it takes over 75,000.
const sedges_link = "/#room=PAjjiHsidGl0bGUiOiJTZWRnZXMiLCJibHVlcHJpbnQiOnsidGlsZXMiOlsiLiIsIi4iLCIuIix7ImYiOiJzZWRnZSJ9LCIuIiwiIyIsIi4iLCIuIix7ImYiOiJzZWRnZSJ9LCIuIiwiLiIsIi4iLCIuIiwiIyIsIi4iLCIuIiwiQCIsIi4iLCIuIiwiLiIsIi4iLHsiZiI6InBlYXIifSwiLiIseyJmIjoiZG9vciJ9LHsiZiI6InNlZGdlIn0seyJmIjoic2VkZ2UifSwiLiIsIi4iLCIuIiwiIyIsIi4iLCIuIiwiLiIsIi4iLCIuIiwiLiIsIi4iLCIjIiwiLiIsIi4iXX19"

test "an old link that new nouns have put over the limit still opens, and still has a hint" {
  set_time_limit(300s)
  tab = open_tab(sedges_link)
  wait_until_opened(tab)
  expect tab.texts(css("h2")) == ["A made room Sedges"]
  expect tab.texts(css(".tally")) == ["0 spells cast · best known 4"]
  expect ask_for_hint(tab, within: 60s).starts_with("It takes 4 more spells.")
}

// The version with 62 nouns wrote this, for a copy of room 14 that was left at its par of 3.
const shelf_of_peas = `{"entries":[{"id":"726ca8bf-ce75-4d47-b337-00272d519ae2","design":{"title":"Peas","blueprint":{"tiles":["@",{"f":"pea"},".",{"f":"hedge"},{"f":"hedge"},".",".","#",".",".",".","#",".",".",".","#","#","#","#","#",{"f":"sea"},"#","#","#",{"f":"door"},".",".",".",".",".","~","~","#","#","#",".",".",".","~","~"]}},"par":3,"book_size":62}],"best":[[{"tiles":["@",{"f":"pea"},".",{"f":"hedge"},{"f":"hedge"},".",".","#",".",".",".","#",".",".",".","#","#","#","#","#",{"f":"sea"},"#","#","#",{"f":"door"},".",".",".",".",".","~","~","#","#","#",".",".",".","~","~"]},3]]}`

test "a room that was saved with 62 nouns still opens, with the par that it has now" {
  tab = open_tab("/")
  tab.store(:local, "my_rooms", shelf_of_peas)
  expect saved_rooms(tab) == ["Peas, Open it to see its par, 0 stars"]
  play_saved(tab, "Peas")
  expect tiles_shown(tab) == copy_of_room(14).tiles
  expect saved_rooms(tab) == ["Peas, par 2, 2 stars"]
}

// The version with 62 nouns gave up on this. The next passed it, with 54,000 positions.
test "a room that only passed because its sea can sink as a seer still opens" {
  set_time_limit(120s)
  tab = open_link_to("Boats", blueprint_of([
    "@     .    .    . . #    ~sea .",
    ".     boat .    . . #    .    .",
    ".     kale sail . . boat .    door",
    ".     .    .    . . #    .    .",
    "sedge .    .    . . #    .    .",
  ]))

  expect tab.texts(css(".tally")) == ["0 spells cast · best known 3"]
}

const three_sails = blueprint_of([
  ". . sail .    . #    . .",
  ". . .    .    . #    . .",
  "@ . .    sail . pear . door",
  ". . sail .    . #    . .",
  ". . .    .    . #    . .",
])

test "a best known is shown in the room, the Share dialog, the list and the Workshop" {
  set_time_limit(300s)
  tab = open_link_to("Old", each(soles, six_sails, three_sails))
  expect tab.texts(css(".tally")) == ["0 spells cast · best known 4"]
  tab.click("Share")
  expect tab.has_text(css("dialog"), "“Old”, whose best known is 4.")
  tab.click("Close")
  tab.click("Save")
  expect saved_rooms(tab) == ["Old, best known 4, 0 stars"]
  tab.reload()
  wait_until_opened(tab)
  expect saved_rooms(tab) == ["Old, best known 4, 0 stars"]

  edit_saved(tab, "Old")
  expect tab.texts(role(:status)) == ["There's a way out, and the best known is 4."]
  tab.type("Title", "Renamed")
  tab.click("Save")
  expect saved_rooms(tab) == ["Renamed, best known 4, 0 stars"]
}

test "a room with a best known is played with the whole book" {
  set_time_limit(120s)
  tab = open_link_to("Six Sails", six_sails)
  play(tab, "ail>eer")
  expect tab.count(css(".tag", text: "seer")) == 6
}

test "fewer spells than the best known earn three stars, and aren't said to be the fewest" {
  set_time_limit(120s)
  tab = open_link_to("Hog", hog)
  expect tab.texts(css(".tally")) == ["0 spells cast · best known 5"]
  play(tab, "ee>eer rrrrddr eer>ail oar>eer eer>oar rr")
  expect tab.texts(css(".outcome p"))
    == ["You cast 4 spells. That beats the best known, which is 5."]
  expect tab.count(css(".outcome .earned")) == 3
  tab.click("Save")
  expect saved_rooms(tab) == ["Hog, best known 5, 3 stars"]
}

test "the last card judges a way out by the best known, when the room has no par" {
  set_time_limit(120s)
  tab = open_link_to("Kale", kale)
  play(tab, "oar>eer eer>oar oar>eer eer>oar rrrrrddrr")
  expect tab.count(css(".outcome .earned")) == 1
  expect tab.texts(css(".outcome p")) == ["You cast 4 spells. It can be done in 2."]
  tab.click("Play again")
  play(tab, "oar>eer eer>oar rrrrrddrr")
  expect tab.count(css(".outcome .earned")) == 3
  expect tab.texts(css(".outcome p"))
    == ["You cast 2 spells. That matches the best known, which is 2."]
}
