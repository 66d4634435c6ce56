// The room that's being made, and what the player can do to it.
import json { Json }
import storage
import extra/undo
import ./blueprint { Blueprint, Brush }
import ./narration
import ./room { Room }

pub data Draft { blueprint: Blueprint }
pub Draft is Json

live saved_draft = storage.slot(
  "draft",
  Draft { blueprint: blueprint.empty_floor },
  on.outside_change: @history.clear(),
)

pub live draft = @saved_draft.value
pub live room = Room(@draft.blueprint.layout())

var history = undo.History<Draft>.new()
pub live can_undo = @history.can_undo()

pub var brush = Brush.ground(:wall)

// What the last thing that the player did has to be told, if anything.
pub var remark: Text? = none

pub fn choose(chosen: Brush) { @brush = chosen }

pub fn paint(index: Int) {
  painted = @draft.blueprint.painted(index, @brush) catch misfit {
    @remark = narration.misfit(misfit)
    return
  }

  change_to(Draft { ..@draft, blueprint: painted })
}

pub fn take_back() {
  var earlier = copy @draft
  if @history.undo(edit earlier) { put(earlier) }
}

fn change_to(next: Draft) {
  if next != @draft { @history.record(@draft) }
  put(next)
}

fn put(next: Draft) {
  @saved_draft.set(next)
  @remark = none
}
