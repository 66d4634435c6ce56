// Random use of the Workshop and "My rooms", beside a plain model of the rules in README.md.
import random
import test_tabs { BrowserTab, becomes_true, css, open_tab }
import ./blueprint { Blueprint }
import ./helpers/on_page {
  link_to, make_hat_room, open_workshop, paint, play, run_check, saved_rooms, start_from,
  tiles_shown, visit_link, wait_until_opened,
}
import ./helpers/samples { copy_of_room }
import ./words { Noun }

with test_tabs

// Every room here is room 1 with one of these at column 7, row 1.
table Extra | noun: Noun? | par: Int? | solution: Str {
  nothing   | none        | 1         | "at>oat rrrrrrr"
  gnat      | :gnat       | 1         | "at>oat rrrrrrr"
  hat       | :hat        | 2         | "rr at>og r og>ole rrrr"
  rat       | :rat        | none      | ""
}

fn Extra.blueprint(self) -> Blueprint {
  copy_of_room(1, if @noun is some(noun) { [(:thing(noun), 7, 1)] } else { [] })
}

data Sheet { id: Int, title: Text, extra: Extra }

type Model {
  draft: Sheet = Sheet { id: 0, title: "A Cat and a Bat", extra: :nothing },
  earlier: List<Sheet> = [],
  is_checked: Bool = false,
  listed: List<Sheet> = [],
  won: Set<Extra> = Set(),
}

fn Model.show(edit self, next: Sheet) {
  if next.extra != @draft.extra { @is_checked = false }
  @draft = next
}

fn Model.change(edit self, next: Sheet) {
  if next != @draft { @earlier.push(@draft) }
  @show(next)
}

fn Model.save(edit self, sheet: Sheet) {
  if @listed.find_where(it => it.extra == sheet.extra) is some(i) {
    @listed[i].title = sheet.title
  } else if @listed.find_where(it => it.id == sheet.id) is some(i) {
    @listed[i] = sheet
  } else {
    @listed.push(sheet)
  }
}

fn Model.is_usable(self) -> Bool { @is_checked and @draft.extra.par is not none }

// Each turn begins and ends in the Workshop. Its number serves as a new id and a new title.
fn take_turn(tab: BrowserTab, edit model: Model, edit dice: random.Rng, turn: Int) {
  extra = Extra.all[dice.below(Extra.all.size)]
  position = dice.below(max(1, model.listed.size))
  row = ".mine li:nth-child({position + 1})"
  match dice.below(12) {
    0 | 1 => {
      paint(tab, if extra.noun is some(noun) { :thing(noun) } else { :eraser }, 7, 1)
      model.change(Sheet { ..model.draft, extra })
    }
    2 => {
      start_from(tab, "1. A Cat and a Bat")
      model.change(Sheet { id: turn, title: "A Cat and a Bat", extra: :nothing })
    }
    3 => if model.earlier.pop() is some(before) {
      tab.click("Undo")
      model.show(before)
    }
    4..=6 => {
      _ = run_check(tab)
      model.is_checked = true
      if model.is_usable() {
        tab.click("Save")
        model.save(copy model.draft)
      }
    }
    7 => if model.is_usable() {
      tab.click("Play")
      play(tab, model.draft.extra.solution)
      model.won.add(model.draft.extra)
      tab.click("Workshop")
    }
    8 => if model.listed.get(position) is some(sheet) {
      tab.click("Rooms")
      tab.click(css("{row} [aria-label^=Edit]"))
      is_unsaved = not model.listed.any(it => it.extra == model.draft.extra)
      expect tab.is_visible("Replace your draft?") == is_unsaved
      if is_unsaved and turn % 2 == 0 {
        tab.click("Cancel")
        tab.click("Close")
        return
      }

      if is_unsaved { tab.click("Replace") }
      expect becomes_true(5s, () => tab.is_disabled("Stop"))
      model.change(copy sheet)
      model.is_checked = true
    }
    9 => if position < model.listed.size {
      tab.click("Rooms")
      tab.click(css("{row} [aria-label^=Delete]"))
      tab.click(css(".confirm-buttons .danger"))
      tab.click("Close")
      _ = model.won.swap_remove(model.listed.remove(position).extra)
    }
    10 => {
      visit_link(tab, link_to("Link {turn}", extra.blueprint()))
      tab.click(if extra.par is none { "Close" } else { "Save" })
      if extra.par is not none { model.save(Sheet { id: turn, title: "Link {turn}", extra }) }
      open_workshop(tab)
    }
    else => {
      tab.reload()
      wait_until_opened(tab)
      (model.earlier, model.is_checked) = ([], false)
    }
  }
}

test "after each turn, the draft and the list match the model, and the eighteen are untouched" {
  set_time_limit(300s)
  var dice = random.new(each(1, 2, 3, 4)), model = Model {}
  tab = open_tab("/")
  play(tab, "oar>ate ate>oar at>oat rrrrrrr")
  scores = tab.stored(:local, "scores")
  open_workshop(tab)
  start_from(tab, "1. A Cat and a Bat")
  tab.reload()

  for turn in 1..=50 {
    take_turn(tab, edit model, edit dice, turn)
    expect tiles_shown(tab) == model.draft.extra.blueprint().tiles
    expect tab.value("Title") == model.draft.title
    expect tab.is_disabled("Undo") == model.earlier.is_empty()
    expect ["Play", "Save", "Share"].all(it => tab.is_enabled(it) == model.is_usable())
    expect saved_rooms(tab) == model.listed.map(it => {
      "{it.title}, par {it.extra.par else 0}, {if model.won.has(it.extra) { 3 } else { 0 }} stars"
    })

    expect scores is not none and tab.stored(:local, "scores") == scores
  }
}

test "nothing that a player does with made rooms breaks the page" {
  set_time_limit(180s)
  tab = open_tab("/#workshop")
  make_hat_room(tab, "Hats Off")
  tab.click("Save")
  tab.run_random_steps(80)
}
