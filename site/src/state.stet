// The project that's open, which is saved in the browser, and all that's worked out from it.
import storage
import ./rules/example
import ./rules/need { Need }
import ./rules/parts { Design, Part }
import ./rules/project { Project }

live saved = storage.slot("project", example.harbor_lights())

pub live project = @saved.value

pub fn change(make_change: pure fn(edit Project)) { @saved.change(it => make_change(edit it)) }

pub fn change_part(id: Int, make_change: pure fn(edit Part)) {
  change(it => it.change_part(id, part => make_change(edit part)))
}

// The part whose editor is open. The editor closes if that part goes.
var editing_id: Int? = none
pub live editing: Part? = if @editing_id is some(id) { @project.part(id) } else { none }

pub fn open_editor(id: Int) { @editing_id = id }

pub fn close_editor() { @editing_id = none }

pub fn add_part(name: Str, design: Design, need: Need) {
  change(it => it.parts.push(Part { id: it.unused_id(), name, design, need }))
  @editing_id = @project.parts.last()?.id
}

pub fn remove_part(id: Int) {
  close_editor()
  change(it => it.parts.retain(part => part.id != id))
}
