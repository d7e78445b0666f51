// The project that's open, which is saved in the browser, and all that's worked out from it.
import locale
import storage
import extra/undo
import widgets/toasts
import ./rules/example
import ./rules/findings { Finding, Remedy }
import ./rules/finishing { Order }
import ./rules/need { Need }
import ./rules/packing
import ./rules/parts { Design, Part }
import ./rules/places { Step }
import ./rules/printing
import ./rules/project { Project }

live saved = storage.slot("project", example.harbor_lights(), on.outside_change: follow_other_tab())

pub live project = @saved.value
pub live is_unreadable = @saved.is_unreadable
pub live jobs = printing.jobs(@project)
pub live stack = packing.stack(@project, @jobs)

pub live left_unpacked =
  @project.ordered_parts().filter(part => not packing.is_packed(part, @project))

pub live findings = findings.check(@project, @jobs)

// It's checked again here, since a file may say that it's finished when it shouldn't be.
pub live order: Order? = if @project.finished_on is none {
  none
} else {
  finishing.finish(@project)
}

var history = undo.History<Project>.new(max_steps: 200)

// The control that made the latest change, if its changes count as one step of the history for as
// long as it keeps the focus.
var gesture: Text? = none

pub fn end_gesture() { @gesture = none }

pub live can_undo = @history.can_undo()
pub live can_redo = @history.can_redo()

// Any change takes a finished request back to being a draft.
pub fn change(make_change: pure fn(edit Project), gesture: Str? = none) {
  save(it => {
    claim it == old it or it.finished_on is none

    before = copy it
    make_change(edit it)
    if it != before { it.finished_on = none }
  }, gesture)
}

pub fn finish() {
  today = locale.local_date(Clock.now())
  save(it => {
    claim it
      == if finishing.is_ready(old it) { Project { ..old it, finished_on: today } } else { old it }

    if finishing.blockers(it).is_empty() { it.finished_on = today }
  })
}

pub fn reopen() {
  save(it => {
    claim it == Project { ..old it, finished_on: none }

    it.finished_on = none
  })
}

pub fn replace_project(next: Project) {
  save(it => it = copy next)
  @step = :parts
  close_editor()
}

fn save(make_change: pure fn(edit Project), gesture: Str? = none) {
  catch_up()
  before = copy @project
  @saved.change(it => make_change(edit it))
  if @project == before { return }
  if gesture is none or gesture != @gesture { @history.record(before) }
  @gesture = gesture
}

pub fn undo() {
  catch_up()
  var earlier = copy @project
  if @history.undo(edit earlier) { restore(earlier) }
}

pub fn redo() {
  catch_up()
  var later = copy @project
  if @history.redo(edit later) { restore(later) }
}

fn restore(version: Project) {
  @saved.set(version)
  end_gesture()
}

// A tab that was frozen may not have heard of another's change. Returns true if it had missed one.
fn catch_up() -> ignorable Bool {
  known = copy @project
  @saved.read_again()
  if @project == known { return false }
  follow_other_tab()
  true
}

// Undoing past another tab's change would erase it, and the editor's id may now be another part's.
fn follow_other_tab() {
  @history.clear()
  end_gesture()
  close_editor()
}

// Announces the change that was just made. The toast's button undoes that change, and never a later
// one.
action offer_undo(message: Text, before: Project) {
  overlap if running

  changed = copy @project
  if not await toasts.show_with_button(message, "Undo", duration: 6s) { return }
  if @project == changed and would_undo_to(before) {
    undo()
  } else {
    toasts.show("The game has changed since then, so nothing was undone.")
  }
}

fn would_undo_to(version: Project) -> Bool {
  var trial = copy @history, earlier = copy @project
  trial.undo(edit earlier) and earlier == version
}

// A fix is only right for the finding that it was offered for, which the newest game may not have.
pub fn apply(remedy: Remedy, finding: Finding) {
  catch_up()
  if @findings.has(finding) { change(it => remedy.fix.apply(edit it)) }
}

// An id only names a part in the game that this tab has shown, so this leaves a newer game alone.
pub fn change_part(id: Int, make_change: pure fn(edit Part), gesture: Str? = none) {
  if catch_up() { return }
  change(it => it.change_part(id, part => make_change(edit part)), gesture)
}

pub var step = Step.parts

pub fn go_to(step: Step) { @step = step }

// The part whose editor is open. The editor closes if that part goes, or if another tab changes
// the game.
var editing_id: Int? = none
pub live editing: Part? = if @editing_id is some(id) { @project.part(id) } else { none }

// Otherwise the editor would open by itself if Undo brought its part back.
task forget_removed_part {
  run while @editing_id is not none and @editing is none

  close_editor()
}

pub fn open_editor(id: Int) { @editing_id = id }

pub fn close_editor() { @editing_id = none }

// It starts with no name, so that a stand-in such as "New deck" can't reach a factory.
pub fn add_part(design: Design, need: Need) {
  change(it => it.parts.push(Part { id: it.unused_id(), name: "", design, need }))
  @editing_id = @project.parts.last()?.id
}

pub fn remove_part(id: Int) {
  if catch_up() { return }
  title = @project.part(id)?.title() else return
  before = copy @project
  change(it => it.parts.retain(part => part.id != id))
  offer_undo("Removed {title}.", before)
}
