// Plans where to park weighed trucks for a bridge's load test.
import icons { Icon }
import widgets/shortcuts { Command }
import widgets/toasts
import widgets/tooltips
import ./setup/setup { Setup }
import ./sheet/field_sheet { FieldSheet }
import ./state/blocking
import ./state/press { Pointer }
import ./state/workspace
import ./views/number_input { RefusedNumbers }
import ./views/plan_view { PlanView }
import ./views/project_menu { ProjectMenu, ReplaceQuestion }

type Shortcut = undo | redo | cancel

const commands: List<Command<Shortcut>> = [
  Command { id: :undo, label: "Undo", keys: "mod+z" },
  Command { id: :redo, label: "Redo", keys: "mod+shift+z" },
  Command { id: :cancel, label: "Cancel a drag", keys: "escape" },
]

var shows_sheet = false

fn cancel_drag() {
  press.abandon_truck()
  blocking.turn_off()
}

// The deck goes out of sight, so it would never hear the end of a drag.
fn toggle_sheet() {
  cancel_drag()
  @shows_sheet = not @shows_sheet
}

view Page() {
  var listener = shortcuts.Listener()

  <div
    class="app"
    on.keydown={match @listener.press(event, commands) else return {
      :undo => workspace.undo_change()
      :redo => workspace.redo_change()
      :cancel => cancel_drag()
    }}
    on.pointerup={press.release_button(Pointer(event))}
    on.pointerleave={press.abandon_button()}
  >
    <TopBar/>
    <Setup/>
    <main>
      if workspace.is_unreadable {
        <p class="alert warning" role="alert">
          "The project that this browser had saved couldn't be read, so this is an example."
        </p>
      }

      if @shows_sheet { <FieldSheet/> } else { <PlanView/> }
    </main>
    <RefusedNumbers/>
    <toasts.ToastList/>
    <tooltips.Tooltips/>
  </div>

  // This is out of the shortcuts' hearing, so that Undo can't change the project that it asks
  // about.
  <ReplaceQuestion/>
}

view TopBar() {
  <header class="top-bar">
    <h1><Icon name={icons.truck}/><span>"Bridge Load Test Positions"</span></h1>
    <span class="project-name">{workspace.project.name}</span>
    <ProjectMenu/>
    <button
      class="ghost icon"
      aria-label="Undo"
      data-tip="Undo"
      disabled={not workspace.can_undo}
      on.click={workspace.undo_change()}
    >
      <Icon name={icons.undo_2}/>
    </button>
    <button
      class="ghost icon"
      aria-label="Redo"
      data-tip="Redo"
      disabled={not workspace.can_redo}
      on.click={workspace.redo_change()}
    >
      <Icon name={icons.redo_2}/>
    </button>
    <button class="primary" on.click={toggle_sheet()}>
      if @shows_sheet {
        <Icon name={icons.arrow_left}/>"Back to plan"
      } else {
        <Icon name={icons.clipboard_list}/>"Field sheet"
      }
    </button>
  </header>
}
