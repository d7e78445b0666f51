// Starting, opening and saving whole projects.
import browser
import icons { Icon }
import uploads
import widgets/dialog
import widgets/menus
import widgets/toasts
import ../rules/example
import ../rules/project { Project }
import ../rules/project_file
import ../rules/wording
import ../state

pub view ProjectButtons() {
  <menus.Menu class="ghost" aria-label="New">
    view label() {
      <Icon name={icons.file_plus}/><span class="wide-only">"New"</span>
    }
    <menus.MenuItem on.click={switch_to(Project {})}>"A blank game"</menus.MenuItem>
    <menus.MenuItem on.click={switch_to(example.harbor_lights())}>
      "The example game"
    </menus.MenuItem>
  </menus.Menu>
  <uploads.FileButton
    class="ghost"
    aria-label="Open a file"
    accept=".json"
    multiple={false}
    on.files={for file in value { open(file) }}
  >
    <Icon name={icons.folder_open}/><span class="wide-only">"Open"</span>
  </uploads.FileButton>
  <button class="ghost" aria-label="Save to a file" on.click={save()}>
    <Icon name={icons.save}/><span class="wide-only">"Save"</span>
  </button>
}

pub view ExampleNote() {
  if example.is_example(state.project) {
    <p class="example-note screen-only">
      <span>
        "This example has outgrown its parts list. Try the fixes under Checks, or add a sixth player."
      </span>
      <button class="small primary" on.click={switch_to(Project {})}>"Start your own game"</button>
    </p>
  }
}

action switch_to(project: Project) {
  skip if running

  if await may_replace() { state.replace_project(project) }
}

action open(file: File) {
  queue if running

  project = project_file.read(await Files.read_text(file) else "") else {
    toasts.show("“{Files.name(file)}” isn't a game that was saved by Punchlist.", kind: :error)
    return
  }

  if await may_replace() { state.replace_project(project) }
}

// Undo can bring a game back, but not after a reload, so this asks if there's any work to lose.
fn may_replace() -> Bool {
  if state.project == Project {} or state.project == example.harbor_lights() { return true }
  await dialog.confirm(
    "Replace the game that's open?",
    detail: "This browser keeps one game at a time. To keep this one, save it to a file first.",
    accept: "Replace it",
    is_destructive: true,
  )
}

fn save() {
  name = "{wording.file_stem(state.project.title)}.punchlist.json"
  Files.download(File([project_file.write(state.project)], name))
}
