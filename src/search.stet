// Picks one option for each evening, so that repeats are low. It only ever picks among the options
// that it's given, so the rules about what may play don't depend on it.
import random
import time { Date }
import ./history { Item, Program }
import ./passengers { Group }

// The cost of one passenger's knowing a show. It's large so that songs can have shares of it.
const point = 1000

const restarts = 100
const changes_per_restart = 4

// An evening that's already settled has just one option.
pub data Evening { date: Date, options: List<Program> } where options.size > 0

// Lower is better, and each field only breaks a tie in those above it.
data Cost {
  repeats: Int = 0,

  // Favors putting repeats off, since a later evening may get more options before it comes.
  earliness: Int = 0,

  // Favors long gaps, or else one show could run every night once all have been seen.
  closeness: Int = 0,
}

Cost is Ordered

// The problem again, with items and evenings numbered so that a plan is quick to score.
data Party { people: Int, is_aboard: List<Bool> }
data Option { shows: List<Int>, songs: List<Int> }
data Slot { day: Int, audience: List<Int>, options: List<Option> }
type Problem { parties: List<Party>, slots: List<Slot>, item_count: Size }

// For each item, the slots in which it has played so far.
type Showings = List<List<Int>>

// Returns the position of the option that it picks for each evening. The evenings have to be in
// order of date. The same input always gives the same picks, which are the first options unless
// others are better.
pub fn choose(groups: [Group], evenings: [Evening]) -> List<Int> {
  problem = Problem(groups, evenings)
  open = List.filled_by(evenings.size, at => at).filter(at => evenings[at].options.size > 1)
  var best = List.filled(evenings.size, 0)
  if open.is_empty() { return best }

  // Up to the first choice every plan costs the same, so a long history is gone through just once.
  var showings: Showings = List.filled(problem.item_count, List<Int>())
  for at in 0..open[0] {
    problem.slots[at].options[0].each_item(item => showings[item].push(at))
  }

  // One descent can stop short of the best plan, so shake up the best so far and descend again.
  var lowest = problem.descend(open, edit best, edit showings), rng = random.new(1)
  for _ in 0..restarts {
    if lowest.repeats == 0 { break }
    var picks = copy best
    for at in rng.sample(open, min(changes_per_restart, open.size)) {
      picks[at] = rng.below(evenings[at].options.size)
    }

    cost = problem.descend(open, edit picks, edit showings)
    if cost < lowest {
      best = picks
      lowest = cost
    }
  }

  best
}

fn Problem.new(groups: [Group], evenings: [Evening]) -> Problem {
  parties = groups.map(group => Party {
    people: group.people,
    is_aboard: evenings.map(evening => group.is_aboard(evening.date)),
  })

  var numbers = Map<Item, Int>(), slots = List<Slot>()
  for at, evening in evenings {
    options = evening.options.map(program => Option {
      shows: program.shows.map(name => number(edit numbers, :show(name))),
      songs: program.songs.map(name => number(edit numbers, :song(name))),
    })

    audience =
      List.filled_by(parties.size, party => party).filter(party => parties[party].is_aboard[at])
    slots.push(Slot { day: evening.date.day_number(), audience, options })
  }

  Problem { parties, slots, item_count: numbers.size }
}

fn Option.each_item(self, visit: fn(Int)) {
  for item in @shows { visit(item) }
  for item in @songs { visit(item) }
}

fn number(edit numbers: Map<Item, Int>, item: Item) -> Int {
  numbers.get_or_insert(item, numbers.size)
}

// Changes one evening or trades two, for as long as that helps, and returns the cost that it
// reaches.
fn Problem.descend(self, open: [Int], edit picks: List<Int>, edit showings: Showings) -> Cost {
  var lowest = @cost(picks, open[0], edit showings)
  loop {
    before = lowest
    for at in open {
      for changed in @neighbors(open, picks, at) {
        cost = @cost(changed, open[0], edit showings)
        if cost < lowest {
          picks = changed
          lowest = cost
        }
      }
    }

    if lowest == before { return lowest }
  }
}

// The plans in which this slot has another option, by itself or in a trade with another slot.
fn Problem.neighbors(self, open: [Int], picks: [Int], at: Int) -> List<List<Int>> {
  current = @slots[at].options[picks[at]]
  var plans = List<List<Int>>()
  for pick, option in @slots[at].options {
    if pick == picks[at] { continue }
    var changed = copy picks
    changed[at] = pick
    for other in open {
      if @slots[other].options[picks[other]] != option { continue }
      var traded = copy changed
      traded[other] = @slots[other].options.find(current) else continue
      plans.push(traded)
    }

    plans.push(changed)
  }

  plans
}

// Scores the slots from `start` on. `showings` holds the earlier ones, and is left as it was found.
fn Problem.cost(self, picks: [Int], start: Int, edit showings: Showings) -> Cost {
  var cost = Cost {}
  for at in start..@slots.size {
    option = @slots[at].options[picks[at]]

    // A show without songs stands in for them, or it would be the cheapest one to repeat.
    @add_share(edit cost, at, option.shows, showings)
    @add_share(
      edit cost,
      at,
      if option.songs.is_empty() { option.shows } else { option.songs },
      showings,
    )
    cost.earliness += cost.repeats
    option.each_item(item => showings[item].push(at))
  }

  for at in start..@slots.size {
    @slots[at].options[picks[at]].each_item(item => { _ = showings[item].pop() })
  }

  cost
}

// Adds up to a point for each passenger, by the share of these items that they know.
fn Problem.add_share(self, edit cost: Cost, at: Int, items: [Int], showings: Showings) {
  if items.is_empty() { return }

  var repeats = 0, closeness = 0
  for member in @slots[at].audience {
    party = @parties[member]
    for item in items {
      last_seen = showings[item].last_where(slot => party.is_aboard[slot]) else continue
      repeats += party.people * point
      closeness += party.people * point / (@slots[at].day - @slots[last_seen].day)
    }
  }

  cost.repeats += repeats / items.size
  cost.closeness += closeness / items.size
}
