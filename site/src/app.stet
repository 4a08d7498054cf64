// A planner for a station's bicycle room, which counts the places that its racks really offer.
import widgets/shortcuts
import widgets/toasts
import widgets/tooltips
import ./editor
import ./help { Help }
import ./plan_panel { PlanPanel }
import ./row_table { RowTable }
import ./side_panel { SidePanel }
import ./study_chart { StudyChart }
import ./summary { Summary }
import ./top_bar { TopBar }
import ./turned_away { TurnedAway }
import ./typing

type Command = undo | redo | help

const commands: List<shortcuts.Command<Command>> = [
  shortcuts.Command { id: Command.undo, label: "Undo", keys: "mod+z" },
  shortcuts.Command { id: Command.redo, label: "Redo", keys: "mod+shift+z" },
  shortcuts.Command { id: Command.help, label: "How it works", keys: "?" },
]

task watch_typing { typing.watch() }

view Page() {
  var listener = shortcuts.Listener()
  var shows_help = false

  fn run(command: Command) {
    match command {
      :undo => editor.undo()
      :redo => editor.redo()
      :help => @shows_help = true
    }
  }

  <div
    class="app"
    on.keydown={if @listener.press(event, commands) is some(command) { run(command) }}
  >
    <TopBar on.help={@shows_help = true}/>
    <SidePanel/>
    <main>
      if editor.is_unreadable {
        <p class="alert warning" role="alert">
          "The plan that was saved here couldn't be read, so this is the example."
        </p>
      }
      <Summary/>
      <PlanPanel/>
      <div class="below-settings">
        <RowTable/>
        <TurnedAway/>
        if not editor.plan.room.rows.is_empty() { <StudyChart/> }
      </div>
    </main>
    if @shows_help {
      <Help commands={commands} on.close={@shows_help = false}/>
    }
    <toasts.ToastList/>
    <tooltips.Tooltips/>
  </div>
}
