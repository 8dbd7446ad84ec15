// Picks one option for each evening, so that repeats are low. It only ever picks among the options
// that it's given, so the rules about what may play don't depend on it.
import random
import ./passengers { Group }
import ./schedule { Evening, Schedule }

const most_restarts = 100
const changes_per_restart = 4

// A descent tries each pair of open evenings, so past four weeks of them there are fewer restarts.
fn restarts(open_count: Size) -> Int {
  min(most_restarts, most_restarts * 28 * 28 / (open_count * open_count))
}

// Returns the position of the option that it picks for each evening. The evenings have to be in
// order of date. The same input always gives the same picks, which are the first options unless
// others are better.
pub fn choose(groups: [Group], evenings: [Evening]) -> List<Int> {
  open = List.filled_by(evenings.size, at => at).filter(at => evenings[at].options.size > 1)
  if open.is_empty() { return List.filled(evenings.size, 0) }

  // Up to the first choice, every plan costs the same.
  var trial = Schedule(groups, evenings, start: open[0])
  descend(edit trial, open)

  // One descent can stop short of the best plan, so shake up the best so far and descend again.
  var best = copy trial.picks, lowest = trial.cost, rng = random.new(1)
  for _ in 0..restarts(open.size) {
    if lowest.repeats == 0 { break }
    for at in open { trial.set(at, best[at]) }
    for at in rng.sample(open, min(changes_per_restart, open.size)) {
      trial.set(at, rng.below(evenings[at].options.size))
    }

    descend(edit trial, open)
    if trial.cost < lowest {
      best = trial.picks
      lowest = trial.cost
    }
  }

  best
}

// Changes one evening or trades two, for as long as that helps.
fn descend(edit trial: Schedule, open: [Int]) {
  var unimproved = 0
  loop {
    for at in open {
      before = trial.cost
      improve(edit trial, open, at)
      unimproved = if trial.cost < before { 0 } else { unimproved + 1 }
      if unimproved == open.size { return }
    }
  }
}

// Gives this evening its best option, by itself or in a trade with another evening.
fn improve(edit trial: Schedule, open: [Int], at: Int) {
  start = trial.picks[at]
  given_up = trial.program_id(at)
  var lowest = trial.cost, best_pick = start, best_trade: (Int, Int)? = none
  for pick in 0..trial.program_ids(at).size {
    if pick == start { continue }
    trial.set(at, pick)
    for other in open {
      if other == at or trial.program_id(other) != trial.program_id(at) { continue }
      traded = trial.program_ids(other).find(given_up) else continue
      had = trial.picks[other]
      trial.set(other, traded)
      if trial.cost < lowest {
        (lowest, best_pick, best_trade) = (trial.cost, pick, (other, traded))
      }

      trial.set(other, had)
    }

    if trial.cost < lowest { (lowest, best_pick, best_trade) = (trial.cost, pick, none) }
  }

  trial.set(at, best_pick)
  if best_trade is some((other, traded)) { trial.set(other, traded) }
}
