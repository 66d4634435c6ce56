import test_tabs { css, open_tab, role }
import ./helpers/on_page { play }
import ./helpers/samples { copy_of_room, hat_room, pea }
import ./titles { Title }
import ./words { Noun }

const sample = Design { title: `Zoë's <b> & "co" #1? 100% 🐐`, blueprint: hat_room }

test "any title and any noun read back, from a link that needs no escaping" (
  title: Title,
  noun: Noun,
) {
  design = Design {
    title,
    blueprint: copy_of_room(1, [(:thing(noun), 5, 1), (:thing(noun), 2, 1)]),
  }

  expect read(write(design)) == design
  expect write(design).bytes.all(c => c is 'a'..='z' | 'A'..='Z' | '0'..='9' | '-' | '_' | '=')
}

test "a link that's cut short anywhere is known to be damaged" {
  whole = write(sample)
  for size in 1..whole.size {
    expect is_link(whole[..size])
    expect read(whole[..size]) fails BadLink.damaged
  }
}

test "a link with any character changed, lost or added is known to be damaged" {
  whole = write(sample)
  for at in 0..whole.size {
    (before, after) = (whole[..at], whole[at + 1..])
    for other in ["", "A", "z", "-", "%", "é", "{whole[at..=at]}A"] {
      if other != whole[at..=at] { expect read("{before}{other}{after}") fails BadLink.damaged }
    }
  }
}

test "a whole link is refused if it doesn't hold a room that could have been made" {
  contents = json.encode(sample)
  (was, now) = each(
    (`"hat"`, `"hoat"`),
    (`"@"`, `"."`),
    (`"#"`, `"@"`),
    (`"@",`, `"@",".",`),
    (`"."`, `{"f":"cog"}`),
    (`Zoë`, "Zoë".repeat(6)),
    (`"title"`, `"name"`),
  )

  expect read(sealed(contents.replace(was, now))) fails BadLink.not_a_room
}

expect not is_link("") and not is_link("workshop")

test "a whole link with an unknown noun is put down to a newer version, and changes nothing"
    with test_tabs {
  contents = json.encode(Design { title: "Pea", blueprint: pea })
  tab = open_tab("/")
  play(tab, "at>oat")
  tab.visit("/#{sealed(contents.replace(`"cat"`, `"hoat"`))}")
  expect tab.texts(role(:alert))
    == ["The link can't be read as a room. It may be from a newer version of the game."]
  tab.click("Close")
  expect tab.texts(css("h2")) == ["Room 1 of 18 A Cat and a Bat"]
  expect tab.texts(css(".tag")) == ["coat", "boat", "door"]
  expect tab.texts(css(".tally")) == ["1 spell cast · par 1"]
}
