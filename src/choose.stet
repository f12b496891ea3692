// Chooses the branches that save the most together, without overlapping.
//
// Folders are numbered in the order of a walk, so a branch is a run of positions that starts at its
// own. That makes the choice at each level simple: either send the branch and go on after its run,
// or don't, and go on with the next position, which is inside it if it has any subfolders.
import ./terms { Cents }

// What the branch at some position saves if it's sent whole, and the position after its run.
pub data Offer { end: Size, saving: Cents }

pub spec fn runs_are_valid(offers: [Offer]) -> Bool {
  every at, offer in offers { at < offer.end <= offers.size }
}

// Whether `picks` are positions, in any order, whose runs don't overlap.
pub spec fn is_choice(offers: [Offer], picks: [Size]) -> Bool {
  (every at in picks { at < offers.size }) and every i, first in picks {
    every j, second in picks { i == j or not (first <= second < offers[first].end) }
  }
}

pub spec fn total(offers: [Offer], picks: [Size]) -> Int {
  picks.sum(at => offers.get(at)?.saving else 0)
}

pub type Choice {
  pub readonly picks: List<Size>,
  // For each position, the most that the branches from there on can save. It ends with a 0.
  best_from: List<Cents>,
}

// Returns what the picks save within the branch at `at`, if it isn't inside a pick itself.
pub fn Choice.saving_within(self, at: Size, end: Size) -> Cents { @best_from[at] - @best_from[end] }

spec fn is_best_at(offers: [Offer], best: [Cents], at: Int) -> Bool {
  0 <= at < offers.size < best.size
    and offers[at].end < best.size
    and best[at] == max(best[at + 1], offers[at].saving + best[offers[at].end])
}

spec fn is_best_table(offers: [Offer], best: [Cents]) -> Bool {
  best.size == offers.size + 1
    and best[offers.size] == 0
    and every at in 0..offers.size { is_best_at(offers, best, at) }
}

fn best_table(offers: [Offer]) -> List<Cents> {
  proved require runs_are_valid(offers)
  claim is_best_table(offers, result)

  var best = List.filled(offers.size + 1, i128(0))
  for at in reverse 0..offers.size {
    best[at] = max(best[at + 1], offers[at].saving + best[offers[at].end])
  }

  best
}

// On a tie, a branch is sent whole, since that makes fewer bundles.
pub fn choose(offers: [Offer]) -> Choice {
  proved require runs_are_valid(offers)
  claim every at in result.picks { at < offers.size and offers[at].saving > 0 }

  // No two picks overlap.
  claim every i in 0..result.picks.size {
    every j in i + 1..result.picks.size { offers[result.picks[i]].end <= result.picks[j] }
  }

  // No other choice saves more.
  claim every other: List<Size> {
    if is_choice(offers, other) { total(offers, other) <= total(offers, result.picks) }
  }

  best = best_table(offers)
  var picks = List<Size>(), at: Size = 0
  while at < offers.size {
    invariant at <= offers.size and total(offers, picks) + best[at] == best[0]
    invariant every pick in picks {
      pick < at and offers[pick].saving > 0 and offers[pick].end <= at
    }

    offer = offers[at]
    if offer.saving > 0 and offer.saving + best[offer.end] == best[at] {
      picks.push(at)
      at = offer.end
    } else {
      proof best_never_rises(offers, best, at + 1, offer.end)
      at += 1
    }
  }

  prove every other: List<Size> {
    if is_choice(offers, other) { total(offers, other) <= best[0] }
  } by {
    no_choice_beats_best(offers, best, 0, other)
  }

  Choice { picks, best_from: best }
}

proof fn best_never_rises(offers: [Offer], best: [Cents], early: Int, late: Int) {
  require is_best_table(offers, best), 0 <= early <= late <= offers.size
  claim best[early] >= best[late]
  decreases late - early

  if early < late { best_never_rises(offers, best, early + 1, late) }
}

// What the picks at `from` or later save.
spec fn total_from(offers: [Offer], picks: [Size], from: Int) -> Int {
  picks.sum(at => if at >= from { offers.get(at)?.saving else 0 } else { 0 })
}

proof fn no_choice_beats_best(offers: [Offer], best: [Cents], from: Int, picks: [Size]) {
  require is_best_table(offers, best), 0 <= from <= offers.size, runs_are_valid(offers)
  require is_choice(offers, picks)
  claim total_from(offers, picks, from) <= best[from]
  decreases offers.size - from

  // If `from` is picked, no other pick is in its run.
  if picks.find_where(at => at == from) is some(i) {
    no_choice_beats_best(offers, best, offers[from].end, picks)
  } else if from < offers.size {
    no_choice_beats_best(offers, best, from + 1, picks)
  }
}
