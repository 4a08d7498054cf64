// A planner for a station's bicycle room, which counts the places that its racks really offer.
import icons { Icon }
import widgets/toasts
import widgets/tooltips
import ./editor
import ./plan_panel { PlanPanel }
import ./row_table { RowTable }
import ./side_panel { SidePanel }
import ./study_chart { StudyChart }
import ./summary { Summary }
import ./turned_away { TurnedAway }

view Page() {
  <div class="app">
    <header class="top-bar">
      <span class="logo"><Icon name={icons.bike}/></span>
      <hgroup>
        <h1>"Bicycle Rack Fit Tester"</h1>
        <p>"How many bikes really fit in the station's racks?"</p>
      </hgroup>
      <button
        class="ghost icon"
        aria-label="Undo"
        disabled={not editor.can_undo}
        on.click={editor.undo()}
      >
        <Icon name={icons.undo_2}/>
      </button>
      <button
        class="ghost icon"
        aria-label="Redo"
        disabled={not editor.can_redo}
        on.click={editor.redo()}
      >
        <Icon name={icons.redo_2}/>
      </button>
    </header>
    <SidePanel/>
    <main class="results">
      if editor.is_unreadable {
        <p class="alert warning" role="alert">
          "The plan that was saved here couldn't be read, so this is the example."
        </p>
      }
      <Summary/>
      <PlanPanel/>
      <RowTable/>
      if not editor.plan.room.rows.is_empty() { <StudyChart/> }
      <TurnedAway/>
    </main>
    <toasts.ToastList/>
    <tooltips.Tooltips/>
  </div>
}
