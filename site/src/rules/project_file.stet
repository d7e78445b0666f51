// A project as a file, to keep or to take to another computer.
import json { Json }
import ./project { Project }

// A Project's fields all have defaults, so it takes this name to tell one from any other JSON.
data ProjectFile { punchlist_project: Project }
ProjectFile is Json { is_saved = true }

pub fn write(project: Project) -> Text { json.encode(ProjectFile { punchlist_project: project }) }

// The parts are numbered afresh, since a file that was edited by hand may repeat an id.
pub fn read(text: Str) -> Project? {
  claim if result is some(project) { project.parts.all_distinct(part => part.id) }

  var project = (try json.try_decode<ProjectFile>(text)).punchlist_project
  for i in 0..project.parts.size { project.parts[i].id = i + 1 }
  project
}
