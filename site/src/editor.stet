// The plan that's being worked on, which is saved in the browser, and how its bikes fare.
import storage
import extra/undo
import ./examples
import ./plans { Plan }
import ./surveys

live store = storage.slot(
  "plan",
  examples.station,
  from_text: plans.read,
  on.outside_change: follow_other_tab(),
)

// A plan is a few kilobytes at most, and a held key makes hundreds of steps, so none is forgotten.
var history = undo.History<Plan>.new(max_steps: Size.largest())

// What a drag or a slider would make of the plan. It's shown, but isn't saved until that ends.
var draft: Plan? = none

// Goes up whenever another plan may have taken this one's place.
pub var replacements = 0

pub live plan = @draft else @store.value
pub live parking = @plan.park()
pub live places = @plan.survey(@parking)
pub live total = surveys.tally(@places)

// Opening a plan and changing one are both proved to keep this. Saving and Undo are what's tested.
tested claim @plan.room.holds_everything() and @plan.knows_its_signs()

pub live can_undo = @history.can_undo()
pub live can_redo = @history.can_redo()
pub live is_unreadable = @store.is_unreadable

// Each preview starts again from the saved plan, so a gesture that comes back loses nothing.
pub fn preview(make_change: fn(edit Plan)) {
  catch_up()
  @draft = @store.value.changed(make_change)
}

pub fn drop_preview() { @draft = none }

// Saves the preview, as one step for Undo.
pub fn keep_preview() {
  catch_up()
  changed = @draft.take() else return
  if changed == @store.value { return }
  @history.record(@store.value)
  @store.set(changed)
}

pub fn change(make_change: fn(edit Plan)) {
  preview(make_change)
  keep_preview()
}

pub fn replace_with(opened: Plan) {
  if opened != @plan { @replacements += 1 }
  change(plan => plan.replace_with(opened))
}

pub fn undo() {
  catch_up()
  drop_preview()
  var earlier = copy @store.value
  if @history.undo(edit earlier) { @store.set(earlier) }
}

pub fn redo() {
  catch_up()
  drop_preview()
  var later = copy @store.value
  if @history.redo(edit later) { @store.set(later) }
}

// A tab that's busy or asleep is late to hear of another's save, and would save over it.
fn catch_up() { @store.read_again() }

fn follow_other_tab() {
  drop_preview()

  // Otherwise Undo would erase what that tab has saved.
  @history.clear()

  // There's no telling whether it changed this plan or opened another.
  @replacements += 1
}
