// The room that's being made, and what the player can do to it.
import json { Json }
import page
import storage
import extra/undo
import ./blueprint { Blueprint, Brush }
import ./checking { Check, Verdict }
import ./made { MadeRoom }
import ./narration
import ./pacing
import ./room { Room }
import ./shelf { Entry }
import ./shelf_actions
import ./shelf_storage
import ./titles { Title }

pub const untitled = "Untitled"

// A draft is an edit of the saved room that has its id, if there is one. The title is whatever has
// been typed, so it may be empty or too long.
pub data Draft { id: Text, title: Text, blueprint: Blueprint }
pub Draft is Json

var first_id = page.uuid()

live saved_draft = storage.slot(
  "draft",
  Draft { id: @first_id, title: untitled, blueprint: blueprint.empty_floor },
  on.outside_change: follow_other_tab(),
)

pub live draft = @saved_draft.value
pub live title = Title.of(@draft.title)
pub live room = Room(@draft.blueprint.layout())

var history = undo.History<Draft>.new()
pub live can_undo = @history.can_undo()

// Typing is undone in one go, back to the last edit of another kind.
var is_typing = false

pub var brush = Brush.ground(:wall)

// What the last thing that the player did has to be told, if anything.
pub var remark: Text? = none

// The squares that were last sent to be checked, and what came of it.
var under_check: Blueprint? = none
pub var verdict: Verdict? = none

// A verdict is never shown for any squares but its own.
tested claim if @verdict is not none { @under_check == @draft.blueprint }

// The draft, once it has a title and has passed the check.
pub live finished: MadeRoom? = match (@title, @verdict) {
  (some(title), some(:passed(passed))) => MadeRoom { title, passed }
  else => none
}

pub fn choose(chosen: Brush) { @brush = chosen }

pub fn use_brush(index: Int) {
  painted = @draft.blueprint.painted(index, @brush) catch misfit {
    @remark = narration.misfit(misfit)
    return
  }

  change_to(Draft { ..@draft, blueprint: painted })
}

pub fn retitle(typed: Str) {
  next = Draft { ..@draft, title: typed }
  if @is_typing { put(next) } else { change_to(next) }
  @is_typing = true
}

pub fn start_afresh(model_title: Str, model: Blueprint) {
  change_to(Draft { id: page.uuid(), title: model_title, blueprint: model })
}

// Whether the draft's squares would be lost if something took its place.
pub fn has_unsaved_squares() -> Bool {
  @draft.blueprint != blueprint.empty_floor
    and not shelf_storage.shelf.entries.any(it => it.design.blueprint == @draft.blueprint)
}

// It's checked at once, so that it's ready to be saved under a new title.
pub fn start_editing(entry: Entry) {
  change_to(Draft { id: entry.id, title: entry.design.title, blueprint: entry.design.blueprint })
  check()
}

pub fn take_back() {
  var earlier = copy @draft
  if @history.undo(edit earlier) { put(earlier) }
}

pub action check() {
  skip if running

  (@under_check, @verdict, @remark) = (@draft.blueprint, none, none)
  var work = Check(@draft.blueprint)
  found = await pacing.until_answered(() => work.advance(1))
  (@verdict, @remark) = (found, none)
}

pub fn stop_check() {
  check.stop()
  @remark = "The check was stopped."
}

pub fn save() {
  @remark = shelf_actions.save(@draft.id, @finished else return)
}

// The id to save a room in play under. It's the draft's own if that's what is being tried out.
pub fn id_for(played: MadeRoom) -> Text {
  is_draft = played.title == @draft.title and played.blueprint() == @draft.blueprint
  if is_draft { @draft.id } else { page.uuid() }
}

fn change_to(next: Draft) {
  if next != @draft { @history.record(@draft) }
  put(next)
}

fn put(next: Draft) {
  @saved_draft.set(next)
  after_any_change()
}

// Undo mustn't erase the other tab's work.
fn follow_other_tab() {
  @history.clear()
  after_any_change()
}

fn after_any_change() {
  (@remark, @is_typing) = (none, false)
  if @under_check == @draft.blueprint { return }
  check.stop()
  (@under_check, @verdict) = (none, none)
}
