// A walk, the plan that's made of it, and all that the summary says besides.
import ./answers { Answer }
import ./costs
import ./lone_files
import ./outcomes
import ./plan { Plan }
import ./planned { PlannedDay }
import ./report
import ./scan { Walk }
import ./sites { Located }
import ./terms { Terms }
import ./tree { Tree }

pub type Survey {
  pub readonly tree: Tree,
  pub readonly plan: Plan,
  terms: Terms,
  planned_day: PlannedDay,
  planned_at: Moment,
  located: List<Located>,
  kept: List<Size>,
}

// It fails if a keep that's in force has no folder. `now` is when the walk had ended.
pub fn Survey.new(
  take walk: Walk,
  take terms: Terms,
  answers: [Answer],
  planned_day: PlannedDay,
  now: Moment,
) -> Survey {
  Walk { tree, departed_keeps } = take walk
  located = sites.locate(tree, departed_keeps, answers)
  kept = sites.kept_folders(located, planned_day)
  planned_at = planned_day.moment(now)
  chosen = plan.make(tree, terms, planned_at, kept)
  Survey { tree, plan: chosen, terms, planned_day, planned_at, located, kept }
}

pub fn Survey.summary(self) -> Text {
  lone = lone_files.find(@tree, @plan, @terms, @planned_at)
  cost_of = costs.of_keeps(@tree, @plan, @terms, @planned_at, @kept)
  answered = @located.map(answer => outcomes.of(answer, @plan, cost_of, @planned_day))
  report.summary(@tree, @plan, @terms, lone, answered, @planned_day)
}
