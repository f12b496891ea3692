// Says what came of each of the owners' answers.
import time { Date }
import ./finished
import ./plan { Plan }
import ./planned { PlannedDay }
import ./sites { Located, Site }
import ./terms { Cents }

pub type State = in_force | lapsed | not_found | newer_work

// Only a keep that's in force has a cost.
pub data Outcome { located: Located, state: State, cost: Cents? = none }

fn state_of_finished(site: Site, day: Date, plan: Plan) -> State {
  match site {
    :lost(_) => :not_found
    :unseen => :in_force
    :folder(at) => {
      last = plan.branches[at].activity?.last
      if last is some(date) and finished.is_newer(date, day) { :newer_work } else { :in_force }
    }
  }
}

// `costs` has each kept folder.
pub fn of(
  located: Located,
  plan: Plan,
  costs: Map<Size, Cents>,
  planned_day: PlannedDay,
) -> Outcome {
  if located.answer.wish is :finished(day) {
    return Outcome { located, state: state_of_finished(located.site, day, plan) }
  }

  if not located.answer.wish.is_keep_in_force(planned_day) {
    return Outcome { located, state: :lapsed }
  }

  // What can't be seen holds the same branches back without its keep.
  cost = if located.site is :folder(at) { costs[at] } else { 0 }
  Outcome { located, state: :in_force, cost }
}
