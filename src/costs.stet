// Works out what each keep costs, in a few passes over the folders, however many keeps there are.
import ./plan { Plan, assess }
import ./terms { Cents, Terms }
import ./tree { Tree }

// Returns, for each kept folder, how much more the plan would save without one keep of it. `kept`
// is what the plan was made with.
pub fn of_keeps(
  tree: Tree,
  plan: Plan,
  terms: Terms,
  planned_at: Moment,
  kept: [Size],
) -> Map<Size, Cents> {
  var costs = Map.of(kept, folder => (folder, i128(0)))
  if kept.is_empty() { return costs }

  count = tree.folders.size
  whole = plan.branches.map(branch => assess(branch, is_kept: false, terms, planned_at).saving())
  var own = List.filled(count, 0)  // the number of keeps of each folder
  for folder in kept { own[folder] += 1 }

  // The number of keeps beneath each folder, and what its branch could save if they were the only
  // ones.
  var beneath = List.filled(count, 0), best = List.filled(count, i128(0))
  for at in reverse 0..count {
    if beneath[at] == 0 { best[at] = max(best[at], whole[at]) }
    if at == 0 { continue }
    parent = tree.folders[at].parent
    beneath[parent] += own[at] + beneath[at]
    if own[at] == 0 { best[parent] += best[at] }
  }

  // A keep costs nothing if another is of the same folder, or of one around it.
  var reach: Size = 0
  for folder in 0..count {
    if own[folder] == 0 or folder < reach { continue }
    reach = plan.branches[folder].end
    if own[folder] > 1 { continue }

    // Without it, any branch around it could go whole too, if that holds no other keep.
    var cost = best[folder], at = folder
    while at > 0 and beneath[tree.folders[at].parent] == 1 {
      at = tree.folders[at].parent
      cost = max(cost, whole[at] - plan.saving_within(at))
    }

    costs[folder] = cost
  }

  costs
}
