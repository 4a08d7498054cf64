// A bar for each design of rack, which fits that design to the room when it's pressed.
import widgets/toasts
import ./editor
import ./live_study { Findings, Progress, live_study }
import ./picked_row { RowPicker, picked_row }
import ./rooms { RowId }
import ./studies { Average, Design, Trial }
import ./units

pub view StudyChart() {
  live picked = picked_row()
  live study = live_study(@picked.only)
  live is_stale = @study.progress is not :fresh(_)

  <section class="panel study" class.stale={@is_stale}>
    <header>
      <h2>"Would another spacing do better?"</h2>
      <RowPicker only={@picked.only} on.pick={@picked.pick(value)}/>
    </header>
    <p class="muted">
      "Each bar is the average of the same {studies.morning_count} mornings, where the figures at the top are of one. The first is the room as it is. Each of the others refits {rows_named(@picked.only)}, in the length that you last gave it, and counts the whole room. Press one to use it."
    </p>
    <Verdict progress={@study.progress} only={@picked.only}/>
    <Bars findings={@study.progress.latest()} only={@picked.only} is_stale={@is_stale}/>
    <ul class="key muted" aria-label="Key to the bars">
      <li><i class="parked"></i>"bikes parked"</li>
      <li><i class="free"></i>"free"</li>
      <li><i class="lost"></i>"advertised, but lost"</li>
    </ul>
  </section>
}

// Which design is best, and what the signs are worth.
view Verdict(progress: Progress, only: RowId?) {
  live has_signs = editor.plan.room.has_signs()

  <p class="advice">
    if progress is :fresh(Findings { as_it_is, trials, .. }) {
      "{advice(studies.best(trials), only, @has_signs)} {comparison(studies.gain(trials, as_it_is))}"
    } else {
      "Trying each rack…"
    }
  </p>
  if @has_signs {
    <p class="worth">
      if progress is :fresh(Findings { as_it_is, all_open: some(opened), .. }) {
        "{worth(as_it_is.parked - opened.parked)} Every bar is tried with the signs in place."
      } else {
        "Trying the room with every row open…"
      }
    </p>
  }
}

// Stale bars stay where they are, so that they can still be pressed and keep the focus.
view Bars(findings: Findings?, only: RowId?, is_stale: Bool) {
  live trials = findings?.trials else []
  live best = studies.best(@trials)
  live tallest =
    max(@trials.map(it => it.average.advertised).max() else 1, findings?.as_it_is.advertised else 1)

  <div class="families">
    <div class="family as-it-is">
      <div class="bars">
        if findings?.as_it_is is some(unchanged) {
          <UnchangedBar average={unchanged} tallest={@tallest} is_stale={is_stale}/>
        }
      </div>
    </div>
    for is_alternating in [true, false] {
      <div class="family" role="group" aria-label={studies.family(is_alternating)}>
        <div class="bars">
          for trial in @trials
              if trial.design.is_alternating == is_alternating
              key trial.design.spacing {
            <Bar
              trial={trial}
              only={only}
              tallest={@tallest}
              is_best={trial == @best and trial.average.usable > 0}
              is_stale={is_stale}
            />
          }
        </div>
        <small class="muted">"Spacing in cm, {studies.family(is_alternating)}"</small>
      </div>
    }
  </div>
}

fn rows_named(only: RowId?) -> Text {
  if only is some(id) { "only row {rooms.letter(id)}" } else { "every row" }
}

fn outcome(average: Average) -> Text {
  "{average.parked} parked, with {average.usable} of {average.advertised} places usable"
}

fn advice(best: Trial?, only: RowId?, has_signs: Bool) -> Text {
  if best is some(trial) and trial.average.usable > 0 {
    for_row = only.map(id => " for row {rooms.letter(id)}") else ""
    "The best of these{for_row} is {trial.design.name()}: {outcome(trial.average)}."
  } else if has_signs {
    "No rack would help here. The room needs rows that its bikes may use, each with an aisle behind it."
  } else {
    "No rack would help here. The room needs rows, each with an aisle behind it."
  }
}

fn comparison(gain: Int?) -> Text {
  more = gain else return "No spacing on the chart parks more than the room as it is."
  "It parks {more.with_noun("more bike", "more bikes")} than the room as it is."
}

// `more` is how many more bikes are parked with the signs than without.
fn worth(more: Int) -> Text {
  if more == 0 {
    return "The room as it is parks as many bikes as it would with every row open."
  }

  word = if more > 0 { "more" } else { "fewer" }
  bikes = more.abs().with_noun("{word} bike", "{word} bikes")
  "The room as it is parks {bikes} than it would with every row open."
}

fn use_design(design: Design, only: RowId?) {
  editor.change(plan => plan.room = studies.refitted(plan.room, design, only: only))
  rows = only.map(id => "Row {rooms.letter(id)}") else "Every row"
  toasts.show("{rows} is now {design.name()}.")
}

// A stale bar's figures are those of an earlier plan, so they aren't what pressing it would give.
fn bar_words(name: Str, average: Average, is_stale: Bool) -> Text {
  "{name}: {if is_stale { "being tried" } else { outcome(average) }}"
}

view Bar(trial: Trial, only: RowId?, tallest: Int, is_best: Bool, is_stale: Bool) {
  live words = bar_words(trial.design.name(), trial.average, is_stale)

  <button
    class="plain bar"
    class.best={is_best}
    aria-label={@words}
    data-tip={@words}
    aria-pressed={studies.is_fitted(editor.plan.room, trial.design, only: only)}
    on.click={use_design(trial.design, only)}
  >
    <Column average={trial.average} tallest={tallest} is_stale={is_stale}/>
    <span class="spacing">{units.Unit.cm.number(trial.design.spacing)}</span>
  </button>
}

view UnchangedBar(average: Average, tallest: Int, is_stale: Bool) {
  live words = bar_words("The room as it is", average, is_stale)

  <div class="bar" role="img" aria-label={@words} data-tip={@words}>
    <Column average={average} tallest={tallest} is_stale={is_stale}/>
    <span class="spacing">"Now"</span>
  </div>
}

view Column(average: Average, tallest: Int, is_stale: Bool) {
  <span class="column" style.height="{average.advertised * 160 / max(tallest, 1)}px">
    <span class="lost" style.flex-grow="{average.advertised - average.usable}"></span>
    <span class="free" style.flex-grow="{average.usable - average.parked}"></span>
    <span class="parked" style.flex-grow="{average.parked}"></span>
  </span>
  <b>
    if is_stale { "…" } else { {average.parked} }
  </b>
}
