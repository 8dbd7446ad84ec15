import ./history { Program }
import ./names { Name }
import ./passengers { People, Stay }
import ./tests/helpers/calendar { day }

fn group(people: People, boards: Int, leaves: Int) -> Group {
  Group { people, stays: [Stay { boards: day(boards), leaves: day(leaves) }] }
}

// Each word is an evening, and each of its letters is a show without songs that could play then.
fn chosen(groups: [Group], options: Str) -> Text {
  words = options.words().list()
  evenings = List.filled_by(words.size, at => Evening {
    date: day(at),
    options: words[at].char_list().map(letter => Program { shows: ["{letter}"], songs: [] }),
  })

  picks = choose(groups, evenings)
  List.filled_by(words.size, at => "{evenings[at].options[picks[at]].shows[0]}").join("")
}

test "the one show that can play in a storm is saved for it" {
  expect chosen([group(9, 0, 9)], "AB ABC A") == "BCA"
}

test "a repeat goes where the fewest people would know it" {
  expect chosen([group(900, 0, 9), group(50, 1, 9)], "B A AB") == "BAB"
}

test "a fresh show isn't held back unless that saves repeats" {
  expect chosen([group(9, 0, 9)], "A AB B B") == "ABBB"
}

test "once every show has been seen, they take turns" {
  expect chosen([group(9, 0, 9)], "A B C ABC ABC ABC ABC ABC ABC") == "ABCABCABC"
}

test "a new show of known songs loses to a show that a few have seen" {
  old_hits = Program { shows: ["Old hits"], songs: ["x"] }
  revue = Program { shows: ["Revue"], songs: ["y", "z"] }
  evenings = [
    Evening { date: day(0), options: [old_hits] },
    Evening { date: day(1), options: [revue] },
    Evening { date: day(2), options: [Program { ..revue, shows: ["Revue II"] }, old_hits] },
  ]

  expect choose([group(5, 0, 9), group(900, 1, 9)], evenings) == [0, 0, 1]
}

expect choose([], []).is_empty()

// The measure of repeats that NOTES.md gives, worked out the slow way.
fn plain_repeats(groups: [Group], programs: [Program]) -> Int {
  var total = 0
  for at, program in programs {
    var known_shows = 0, known_songs = 0
    for each_group in groups.filter(candidate => candidate.is_aboard(day(at))) {
      var seen = List<Name>()
      for earlier in 0..at {
        if each_group.is_aboard(day(earlier)) {
          seen += programs[earlier].shows + programs[earlier].songs
        }
      }

      known_shows += each_group.people * program.shows.count(name => seen.has(name))
      known_songs += each_group.people * program.songs.count(name => seen.has(name))
    }

    total += 1000 * known_shows
    total += if program.songs.is_empty() {
      1000 * known_shows
    } else {
      1000 * known_songs / program.songs.size
    }
  }

  total
}

fn fewest_repeats(groups: [Group], settled: [Program], rest: [Evening]) -> Int {
  next = rest.first() else return plain_repeats(groups, settled)
  next.options.map(option => fewest_repeats(groups, settled + [option], rest[1..])).min()
    else panic("an evening has an option")
}

test "on small voyages it does as well as trying every plan" {
  for seed in 0..200 {
    var rng = random.new(seed)
    songs: List<Name> = ["v", "w", "x", "y", "z"]
    programs =
      List.filled_by(4, at => Program { shows: ["{at}"], songs: rng.sample(songs, rng.below(4)) })
    groups = List.filled_by(4, at => group(1 + rng.below(500), at, at + 1 + rng.below(5)))
    evenings = List.filled_by(6, at => Evening {
      date: day(at),
      options: rng.sample(programs, 1 + rng.below(4)),
    })

    picks = choose(groups, evenings)
    plan = List.filled_by(6, at => copy evenings[at].options[picks[at]])
    expect plain_repeats(groups, plan) == fewest_repeats(groups, [], evenings)
  }
}
