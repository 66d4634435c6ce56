// The room that's being made, and what the player can do to it.
import json { Json }
import storage
import extra/undo
import ./blueprint { Blueprint, Brush }
import ./narration
import ./room { Room }
import ./titles { Title }

pub const untitled = "Untitled"

// The title is whatever has been typed, so it may be empty or too long.
pub data Draft { title: Text, blueprint: Blueprint }
pub Draft is Json

live saved_draft = storage.slot(
  "draft",
  Draft { title: untitled, blueprint: blueprint.empty_floor },
  on.outside_change: follow_other_tab(),
)

pub live draft = @saved_draft.value
pub live title = Title.of(@draft.title)
pub live room = Room(@draft.blueprint.layout())

var history = undo.History<Draft>.new()
pub live can_undo = @history.can_undo()

// Typing is undone in one go, back to the last edit of another kind.
var is_typing = false

pub var brush = Brush.ground(:wall)

// What the last thing that the player did has to be told, if anything.
pub var remark: Text? = none

pub fn choose(chosen: Brush) { @brush = chosen }

pub fn paint(index: Int) {
  painted = @draft.blueprint.painted(index, @brush) catch misfit {
    @remark = narration.misfit(misfit)
    return
  }

  change_to(Draft { ..@draft, blueprint: painted })
}

pub fn retitle(typed: Str) {
  next = Draft { ..@draft, title: typed }
  if @is_typing { put(next) } else { change_to(next) }
  @is_typing = true
}

pub fn start_from(model_title: Str, model: Blueprint) {
  change_to(Draft { title: model_title, blueprint: model })
}

pub fn take_back() {
  var earlier = copy @draft
  if @history.undo(edit earlier) { put(earlier) }
}

fn change_to(next: Draft) {
  if next != @draft { @history.record(@draft) }
  put(next)
}

fn put(next: Draft) {
  @saved_draft.set(next)
  (@remark, @is_typing) = (none, false)
}

// Undo mustn't erase the other tab's work.
fn follow_other_tab() {
  @history.clear()
  @is_typing = false
}
