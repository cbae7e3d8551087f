// Starts from an example, and saves a project to a file or opens one.
import browser
import icons { Icon }
import json
import uploads
import widgets/menus
import widgets/toasts
import ../model/editing
import ../model/examples { Example }
import ../model/project { Project }
import ../state/workspace

pub view ProjectMenu() {
  <menus.Menu class="ghost" aria-label="Examples">
    view label() {
      <Icon name={icons.library}/><span class="wide-only">"Examples"</span>
    }
    for example in Example.all {
      <menus.MenuItem on.click={start(example.project())}>{example.label}</menus.MenuItem>
    }
  </menus.Menu>
  <uploads.FileButton
    class="ghost"
    aria-label="Open"
    accept=".json"
    multiple={false}
    on.files={for file in value { open_file(file) }}
  >
    <Icon name={icons.folder_open}/><span class="wide-only">"Open"</span>
  </uploads.FileButton>
  <button class="ghost" aria-label="Save" on.click={save_file()}>
    <Icon name={icons.save}/><span class="wide-only">"Save"</span>
  </button>
}

fn start(project: Project) {
  if project == workspace.project { return }
  toasts.show("Opened {project.name}. Undo brings back {workspace.project.name}.")
  workspace.replace_project(project)
}

fn save_file() {
  Files.download(File([json.pretty(json.encode(workspace.project))], "load-test.json"))
}

action open_file(file: File) {
  restart if running

  text = await Files.read_text(file) else ""
  var project = json.decode<Project>(text) catch problem {
    toasts.show("That isn't a project that was saved here: {problem}", kind: :error, duration: 12s)
    return
  }

  editing.drop_stale_pins(edit project)
  start(project)
}
