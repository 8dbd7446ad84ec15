import random
import ./exposure
import ./history { History }
import ./names { Name }
import ./passengers { Stay }
import ./tests/helpers/calendar { day }

// Scores every evening from `start` on afresh, by the counts that a report would give.
fn plain_cost(groups: [Group], programs: [Program], start: Int) -> Cost {
  var history: History = Map(), cost = Cost {}
  for at, program in programs {
    history[day(at)] = :played(program)
    if at < start { continue }
    shows = 1000 * exposure.count(groups, history, :show(program.shows[0]), day(at))
    songs = program.songs.sum(song => 1000 * exposure.count(groups, history, :song(song), day(at)))
    cost.repeats += shows
      + if program.songs.is_empty() { shows } else { songs / program.songs.size }
    cost.earliness += cost.repeats
  }

  cost
}

test "after any changes, the cost is that of the picks as they stand" (seed: Int) {
  var rng = random.new(seed)
  songs: List<Name> = ["v", "w", "x", "y", "z"]
  programs =
    List.filled_by(4, at => Program { shows: ["{at}"], songs: rng.sample(songs, rng.below(4)) })

  // Each group goes ashore for up to two nights.
  groups = List.filled_by(5, _ => {
    ashore = 3 + rng.below(4)
    back = ashore + rng.below(3)
    stays: List<Stay> = [
      Stay { boards: day(rng.below(3)), leaves: day(ashore) },
      Stay { boards: day(back), leaves: day(back + 1 + rng.below(4)) },
    ]
    Group { people: 1 + rng.below(500), stays }
  })

  start = rng.below(4)
  var changed =
    Schedule(groups, List.filled_by(10, at => Evening { date: day(at), options: programs }), start)
  for _ in 0..20 {
    changed.set(rng.below(10), rng.below(programs.size))
    picked = changed.picks.map(pick => copy programs[pick])
    expect Cost { ..changed.cost, closeness: 0 } == plain_cost(groups, picked, start)

    settled = List.filled_by(10, at => Evening { date: day(at), options: [picked[at]] })
    expect changed.cost == Schedule(groups, settled, start).cost
  }
}

test "a song that a hand-edited logbook lists twice counts once" {
  group = Group { people: 1, stays: [Stay { boards: day(0), leaves: day(2) }] }
  revue = Program { shows: ["Revue"], songs: ["x", "x"] }
  evenings = List.filled_by(2, at => Evening { date: day(at), options: [revue] })
  expect Schedule([group], evenings, start: 0).cost.repeats == 2000
}
