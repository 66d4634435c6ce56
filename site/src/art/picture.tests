import test_tabs { BrowserTab, css, open_tab }
import ../helpers/on_page { enter_room }
import ../levels

const source: [u8] = embed "picture.stet"

// No test can tell a goat from a boat by eye, so this goes by what each drawing is called.
test "each noun is given the drawing that's named for it" {
  lines = source.utf8_lossy().lower_ascii().lines().map(line => Text(line.trim()))
  for noun in Noun.all {
    arms = lines.filter(line => line.starts_with(":{noun.name} => <"))
    expect arms is [arm] and arm.ends_with(".{noun.name}/>")
  }
}

// The shapes of the drawing that `selector` finds, without their colors.
fn outline(tab: BrowserTab, selector: Str) -> List<Text> {
  List.filled_by(tab.count(css("{selector} > *")), index => {
    shape = css("{selector} > :nth-child({index + 1})")
    ["d", "cx", "cy"].filter_map(name => tab.attribute(shape, name)).join(" ")
  })
}

fn outlines_in_book(tab: BrowserTab) -> Map<Text, List<Text>> {
  tab.click("Book")
  var outlines = Map<Text, List<Text>>()
  for row, name in tab.texts(css("tbody .name")) {
    outlines[name] = outline(tab, "tbody tr:nth-of-type({row + 1}) .portrait > g")
  }

  tab.click("Close")
  outlines
}

test "every noun has a picture like no other, in the book and in the rooms" with test_tabs {
  set_time_limit(120s)
  tab = open_tab("/")
  book = outlines_in_book(tab)
  expect book.size == Noun.all.size
  for name, shapes in book {
    expect not shapes.is_empty()
    expect book.keys().filter(other => book.get(other) == shapes) == [name]
  }

  for index, level in levels.all {
    enter_room(tab, "{index + 1}. {level.title}")
    for thing in level.room().things {
      expect outline(tab, ".piece[data-at='{thing.at.x},{thing.at.y}'] .arrival > g > g")
        == book.get(thing.noun.name)
    }
  }
}
