// A bar for each design of rack, which fits that design to the room when it's pressed.
import widgets/toasts
import ./editor
import ./plans { Plan }
import ./studies { Design, Trial }
import ./surveys { Tally }
import ./units

pub view StudyChart() {
  var trials = List<Trial>()
  var is_stale = true

  // The study has mornings of its own, so the one that's on show makes no difference to it.
  live plan = Plan { ..editor.plan, morning: 1 }
  live mornings = studies.mornings_for(@plan.room)
  live best = studies.best(@trials)

  // It waits for a pause in the editing, and lets the page answer between one morning and the next.
  task study {
    restart on @plan

    @is_stale = true
    await sleep(300ms)
    var found = List<Trial>()
    for design in studies.designs {
      var tallies = List<Tally>()
      for morning in 1..=@mornings {
        tallies.push(studies.try_morning(@plan, design, morning))
        await sleep(1ms)
      }

      found.push(studies.average(design, tallies))
    }

    (@trials, @is_stale) = (found, false)
  }

  <section class="panel study" class.stale={@is_stale}>
    <h2>"Would another spacing do better?"</h2>
    <p class="muted">
      "Each bar refits every row, in the length that you last gave it, and is the average of {@mornings} mornings. Press one to use it."
    </p>
    <p class="advice">
      if @is_stale { "Trying each rack…" } else { {advice(@best)} }
    </p>
    <div class="families">
      for is_alternating in [true, false] {
        <div class="family" role="group" aria-label={family(is_alternating)}>
          <div class="bars">
            for trial in @trials
                if trial.design.is_alternating == is_alternating
                key trial.design.spacing {
              <Bar
                trial={trial}
                tallest={@trials.map(it => it.advertised).max() else 0}
                is_best={trial == @best and trial.usable > 0}
              />
            }
          </div>
          <small class="muted">"Spacing in cm, {family(is_alternating)}"</small>
        </div>
      }
    </div>
    <ul class="key muted" aria-label="Key to the bars">
      <li><i class="parked"></i>"bikes parked"</li>
      <li><i class="spare"></i>"free"</li>
      <li><i class="lost"></i>"advertised, but lost"</li>
    </ul>
  </section>
}

fn family(is_alternating: Bool) -> Str {
  if is_alternating { "high and low" } else { "all low" }
}

fn name_of(design: Design) -> Text {
  "{units.cm(design.spacing)}, {family(design.is_alternating)}"
}

fn outcome(trial: Trial) -> Text {
  "{trial.parked} parked, with {trial.usable} of {trial.advertised} places usable"
}

fn advice(best: Trial?) -> Text {
  if best is some(trial) and trial.usable > 0 {
    "The best of these is {name_of(trial.design)}: {outcome(trial)}."
  } else {
    "No rack would help here. The room needs rows, each with an aisle behind it."
  }
}

fn use_design(design: Design) {
  editor.change(plan => plan.room = studies.refitted(plan.room, design))
  toasts.show("Every row is now {name_of(design)}.")
}

view Bar(trial: Trial, tallest: Int, is_best: Bool) {
  live words = "{name_of(trial.design)}: {outcome(trial)}"

  <button
    class="plain bar"
    class.best={is_best}
    aria-label={@words}
    data-tip={@words}
    aria-pressed={studies.is_fitted(editor.plan.room, trial.design)}
    on.click={use_design(trial.design)}
  >
    <span class="column" style.height="{trial.advertised * 160 / max(tallest, 1)}px">
      <span class="lost" style.flex-grow="{trial.advertised - trial.usable}"></span>
      <span class="spare" style.flex-grow="{trial.usable - trial.parked}"></span>
      <span class="parked" style.flex-grow="{trial.parked}"></span>
    </span>
    <b>{trial.parked}</b>
    <span class="spacing">{units.Unit.cm.number(trial.design.spacing)}</span>
  </button>
}
