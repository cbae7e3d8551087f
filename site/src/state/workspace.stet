// The project that's being edited, which is saved in the browser, and its history.
import storage
import extra/undo
import ../model/editing
import ../model/examples { Example }
import ../model/project { Project }

var history = undo.History<Project>.new()

// An undo would wipe out what another tab has done, so its change ends this tab's history.
live store = storage.slot("project", Example.viaduct.project(), on.outside_change: @history.clear())

pub live project = @store.value
pub live is_unreadable = @store.is_unreadable
pub live can_undo = @history.can_undo()
pub live can_redo = @history.can_redo()

// Any change ends a kept plan, so that there's a new search.
pub fn change(make_change: fn(edit Project)) {
  var next = copy @project
  make_change(edit next)
  editing.drop_stale_pins(edit next)
  if next != @project { replace_project(Project { ..next, kept: [] }) }
}

pub fn replace_project(next: Project) {
  if next == @project { return }
  @history.record(@project)
  @store.set(next)
}

pub fn undo_change() {
  var earlier = copy @project
  if @history.undo(edit earlier) { @store.set(earlier) }
}

pub fn redo_change() {
  var later = copy @project
  if @history.redo(edit later) { @store.set(later) }
}
