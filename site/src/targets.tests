import test_tabs { css }
import ./helpers/on_page { open_link_to, play }
import ./helpers/samples { kale }

with test_tabs

test "the target or fewer earns three stars, one more spell earns two, and any more earn one" {
  target = Target { spells: 2, is_par: each(false, true) }
  expect [1, 2, 3, 4, 9].map(spells => target.stars_for(spells)) == [3, 3, 2, 1, 1]
}

test "the last card judges a way out by the best known, when the room has no par" {
  set_time_limit(120s)
  tab = open_link_to("Kale", kale)
  play(tab, "oar>eer eer>oar oar>eer eer>oar rrrrrddrr")
  expect tab.count(css(".outcome .earned")) == 1
  expect tab.texts(css(".outcome p")) == ["You cast 4 spells. It can be done in 2."]
  tab.click("Play again")
  play(tab, "oar>eer eer>oar rrrrrddrr")
  expect tab.count(css(".outcome .earned")) == 3
  expect tab.texts(css(".outcome p"))
    == ["You cast 2 spells. That matches the best known, which is 2."]
}
