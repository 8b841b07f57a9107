// The changes that have been made to the saved design, for Undo and Redo.
import extra/undo
import ./design { Design }
import ./saving

// `cam` is the one that the change altered, added or removed. A shared setting has none.
pub data Change { before: Design, after: Design, cam: Size? }

// The change that Undo would take back, and those to either side of it.
var latest: Change? = none
var others = undo.History<Change?>.new()

pub live can_undo = @others.can_undo()
pub live can_redo = @others.can_redo()

pub fn record(after: Design, cam: Size?) {
  @others.record(@latest)
  @latest = Change { before: saving.saved, after, cam }
  saving.save(after)
}

// Gives the change that it has undone, if there was one.
pub fn go_back() -> Change? {
  undone = try copy @latest
  if not @others.undo(edit @latest) { return none }
  saving.save(undone.before)
  undone
}

// Gives the change that it has redone, if there was one.
pub fn go_forward() -> Change? {
  if not @others.redo(edit @latest) { return none }
  redone = try @latest
  saving.save(redone.after)
  redone
}

pub fn clear() {
  @latest = none
  @others.clear()
}
