// The search's own tests hand it a problem. These check that the planner hands it the right one.
import random
import ./exposure
import ./names { Name }
import ./passengers { Group, Stay }
import ./repertoire { Show }

fn day(number: Int) -> Date { Date.from_day_number(number) }

fn bill(book: Logbook, show: Name) -> Bill { Bill { show, songs: book.shows[show].songs } }

// Days 0 to 3 are past, and everyone has left after day 9. Shows "2" and "3" need calm seas.
fn voyage(seed: Int) -> Logbook {
  var rng = random.new(seed), book = Logbook()
  songs: List<Name> = ["v", "w", "x", "y", "z"]
  for at in 0..4 {
    book.shows["{at}"] = Show {
      songs: rng.sample(songs, rng.below(4)),
      max_sea: if at < 2 { none } else { 2 },
    }

    // Each group goes ashore for up to two nights.
    ashore = 4 + rng.below(3)
    stays: List<Stay> = [
      Stay { boards: day(rng.below(4)), leaves: day(ashore) },
      Stay { boards: day(ashore + rng.below(3)), leaves: day(9 + rng.below(2)) },
    ]
    book.groups["{at}"] = Group { people: 1 + rng.below(500), stays }
  }

  for number in 0..10 {
    date = day(number)
    book.conditions.enter_sea(
      Span { first: date, last: date },
      if rng.below(4) == 0 { 5 } else { 1 },
    )
    some_show = bill(book, "{rng.below(4)}")
    match rng.below(8) {
      0 => book.history[date] = :canceled
      1 | 2 => book.print(date, some_show)
      else => if number < 4 { book.history[date] = :played(Program.of(some_show)) }
    }
  }

  book
}

// The measure of repeats that NOTES.md gives, in thousandths of a point.
fn repeats(groups: [Group], history: History, date: Date) -> Int {
  some(:played(program)) = history.get(date) else return 0
  shows = 1000 * exposure.count(groups, history, :show(program.shows[0]), date)
  if program.songs.is_empty() { return 2 * shows }
  songs = program.songs.sum(song => 1000 * exposure.count(groups, history, :song(song), date))
  shows + songs / program.songs.size
}

fn fewest_repeats(book: Logbook, settled: History, dates: [Date]) -> Int {
  date = dates.first() else return 0
  if settled.has(date) {
    return repeats(book.groups.values(), settled, date) + fewest_repeats(book, settled, dates[1..])
  }

  possible = book.shows.keys().filter(show => book.obstacle(show, date) is none)
  totals = possible.map(show => {
    var tried = copy settled
    tried[date] = :played(Program.of(bill(book, show)))
    fewest_repeats(book, tried, dates)
  })

  totals.min() else panic("two shows can play in any sea")
}

test "with a past, printed evenings and rejoining groups, it does as well as trying every plan" {
  set_time_limit(120s)
  for seed in 0..100 {
    book = voyage(seed)
    var settled = copy book.history
    for date, printed in book.printed {
      if book.obstacle(printed.show, date) is none { settled[date] = :played(Program.of(printed)) }
    }

    dates = day(4).through(day(9))
    expected = plan(book, Span { first: day(4), last: day(9) }).expected
    expect dates.sum(date => repeats(book.groups.values(), expected, date))
      == fewest_repeats(book, settled, dates)
  }
}
