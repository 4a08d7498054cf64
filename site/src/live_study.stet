// Tries each design of rack on the open plan, and again whenever that changes.
import ./editor
import ./plans { Plan }
import ./rooms { RowId }
import ./studies { Average, Trial }
import ./surveys { Tally }

// `all_open` is the room without its signs, if it has any.
pub data Findings { as_it_is: Average, all_open: Average?, trials: List<Trial> }

// Stale findings are those of an earlier plan or picked row.
pub type Progress = starting | stale(Findings) | fresh(Findings)

pub fn Progress.latest(self) -> Findings? {
  if self is :stale(findings) | :fresh(findings) { findings } else { none }
}

// The designs refit every row, or `only` one.
pub helper live_study(only: RowId?) {
  pub var progress = Progress.starting

  // The study has mornings of its own, so the one that's on show makes no difference to it.
  live plan = Plan { ..editor.plan, morning: 1 }

  // It waits for a pause in the editing.
  task study {
    restart on @plan, only

    if @progress is :fresh(earlier) { @progress = :stale(earlier) }
    await sleep(300ms)
    findings = await try_designs(@plan, only)
    @progress = :fresh(findings)
  }
}

fn try_designs(take plan: Plan, only: RowId?) -> Findings {
  as_it_is = await try_mornings(plan)
  var all_open: Average? = none
  if plan.room.has_signs() {
    all_open = await try_mornings(Plan { ..plan, room: studies.without_signs(plan.room) })
  }

  var trials = List<Trial>()
  for design in studies.designs {
    refitted = Plan { ..plan, room: studies.refitted(plan.room, design, only: only) }
    average = await try_mornings(refitted)
    trials.push(Trial { design, average })
  }

  Findings { as_it_is, all_open, trials }
}

// It lets the page answer between one morning and the next.
fn try_mornings(take plan: Plan) -> Average {
  var tallies = List<Tally>()
  for morning in 1..=studies.morning_count {
    tallies.push(studies.try_morning(plan, morning))
    await sleep(1ms)
  }

  studies.average(tallies)
}
