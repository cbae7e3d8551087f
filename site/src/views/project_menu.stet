// Starts from an example, and saves a project to a file or opens one.
import browser
import icons { Icon }
import json
import uploads
import widgets/dialog
import widgets/menus
import widgets/toasts
import ../model/editing
import ../model/examples { Example }
import ../model/project { Project }
import ../state/workspace

// The project that's to replace this one, once the engineer has agreed.
var waiting: Project? = none

pub view ProjectMenu() {
  <menus.Menu class="ghost" aria-label="Examples">
    view label() {
      <Icon name={icons.library}/><span class="wide-only">"Examples"</span>
    }
    for example in Example.all {
      <menus.MenuItem on.click={start(example.project())}>{example.label}</menus.MenuItem>
    }
  </menus.Menu>
  <uploads.FileButton
    class="ghost"
    aria-label="Open"
    accept=".json"
    multiple={false}
    on.files={for file in value { open_file(file) }}
  >
    <Icon name={icons.folder_open}/><span class="wide-only">"Open"</span>
  </uploads.FileButton>
  <button class="ghost" aria-label="Save" on.click={save_file()}>
    <Icon name={icons.save}/><span class="wide-only">"Save"</span>
  </button>
}

pub view ReplaceQuestion() {
  next = @waiting else return
  name = workspace.project.name

  <dialog.AlertDialog aria-labelledby="replace" on.close={@waiting = none}>
    <h2 id="replace">"Replace {name}?"</h2>
    <p>
      "This browser keeps one project, so opening {next.name} replaces {name}. Save it to a file if you may want it again."
    </p>
    <footer>
      <button on.click={@waiting = none}>"Cancel"</button>
      <button on.click={replace_with(next)}>"Go on without saving"</button>
      <button
        class="primary"
        on.click={
          save_file()
          replace_with(next)
        }
      >
        "Save and go on"
      </button>
    </footer>
  </dialog.AlertDialog>
}

// Undo doesn't outlast a reload, so only an unchanged example is replaced without asking.
fn start(project: Project) {
  if project == workspace.project { return }
  if Example.all.any(example => example.project() == workspace.project) {
    replace_with(project)
  } else {
    @waiting = project
  }
}

fn replace_with(project: Project) {
  @waiting = none
  toasts.show("Opened {project.name}. Undo brings back {workspace.project.name}.")
  workspace.replace_project(project)
}

fn save_file() {
  Files.download(File([json.pretty(json.encode(workspace.project))], "load-test.json"))
}

action open_file(file: File) {
  restart if running

  text = await Files.read_text(file) else ""
  var project = json.decode<Project>(text) catch problem {
    toasts.show("That isn't a project that was saved here: {problem}", kind: :error, duration: 12s)
    return
  }

  editing.drop_stale_pins(edit project)
  start(project)
}
