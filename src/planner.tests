// The search's own tests hand it a problem. These check that the planner hands it the right one.
import random
import ./exposure
import ./names { Name }
import ./passengers { Group, Stay }
import ./repertoire { Show }
import ./tests/helpers/calendar { day, days }

fn bill(book: Logbook, show: Name) -> Bill { Bill { show, songs: book.shows[show].songs } }

// Days 0 to 3 are past, and everyone has left after day 9. Shows "2" and "3" need calm seas.
fn voyage(seed: Int, without_seas: [Int] = []) -> Logbook {
  var rng = random.new(seed), book = Logbook()
  songs: List<Name> = ["v", "w", "x", "y", "z"]
  for at in 0..4 {
    book.shows["{at}"] = Show {
      songs: rng.sample(songs, rng.below(4)),
      max_sea: if at < 2 { none } else { 2 },
    }

    // Each group goes ashore for up to two nights.
    ashore = 4 + rng.below(3)
    stays: List<Stay> = [
      Stay { boards: day(rng.below(4)), leaves: day(ashore) },
      Stay { boards: day(ashore + rng.below(3)), leaves: day(9 + rng.below(2)) },
    ]
    book.groups["{at}"] = Group { people: 1 + rng.below(500), stays }
  }

  for number in 0..10 {
    date = day(number)
    height: Meters = if rng.below(4) == 0 { 5 } else { 1 }
    if not without_seas.has(number) { book.conditions.enter_sea(days(number, number), height) }
    some_show = bill(book, "{rng.below(4)}")
    match rng.below(8) {
      0 => book.history[date] = :canceled
      1 | 2 => book.print(date, Lineup.of(some_show))
      else => if number < 4 { book.history[date] = :played(Program.of(some_show)) }
    }
  }

  book
}

// The measure of repeats that NOTES.md gives, in thousandths of a point.
fn repeats(groups: [Group], history: History, date: Date) -> Int {
  some(:played(program)) = history.get(date) else return 0
  shows = 1000 * exposure.count(groups, history, :show(program.shows[0]), date)
  if program.songs.is_empty() { return 2 * shows }
  songs = program.songs.sum(song => 1000 * exposure.count(groups, history, :song(song), date))
  shows + songs / program.songs.size
}

fn fewest_repeats(book: Logbook, settled: History, dates: [Date]) -> Int {
  date = dates.first() else return 0
  if settled.has(date) {
    return repeats(book.groups.values(), settled, date) + fewest_repeats(book, settled, dates[1..])
  }

  possible = book.shows.keys().filter(show => book.obstacle(show, date) is none)
  totals = possible.map(show => {
    var tried = copy settled
    tried[date] = :played(Program.of(bill(book, show)))
    fewest_repeats(book, tried, dates)
  })

  totals.min() else panic("show 0 can always play")
}

// These dates and the printed evenings after them have as few repeats as in the best of all plans.
fn expect_best_plan(book: Logbook, asked: Span) {
  var settled = copy book.history
  for date, printed in book.printed {
    if book.obstacle(printed.show, date) is none {
      settled[date] = :played(Program.of(printed.first()))
    }
  }

  later = book.pending_dates().filter(date => date > asked.last)
  dates = asked.first.through(asked.last) + later
  expected = plan(book, asked).expected
  expect dates.sum(date => repeats(book.groups.values(), expected, date))
    == fewest_repeats(book, settled, dates)
}

test "with a past, printed evenings and rejoining groups, it does as well as trying every plan" {
  set_time_limit(120s)
  for seed in 0..100 { expect_best_plan(voyage(seed), days(4, 9)) }
}

test "whichever seas are entered, it does as well as trying every plan" {
  set_time_limit(120s)
  for seed in 0..100 {
    var rng = random.new(-1 - seed)
    var book = voyage(seed, without_seas: rng.sample([4, 5, 6, 7, 8, 9], 1 + rng.below(5)))
    book.shows["1"].performers = ["Ana"]
    for number in 4..10 {
      book.conditions.enter_performers(days(number, number), ["Ana"], rng.below(4) > 0)
    }

    expect_best_plan(book, days(4, 9))
  }
}

test "however far ahead evenings are printed, it does as well as trying every plan" {
  set_time_limit(120s)
  for seed in 0..100 {
    var rng = random.new(-1 - seed), book = voyage(seed), number = 10
    for _ in 0..3 {
      number += 1 + rng.below(if rng.below(4) == 0 { 1000 } else { 14 })
      book.conditions.enter_sea(days(number, number), 1)
      book.print(day(number), Lineup.of(bill(book, "{rng.below(4)}")))
      for name in rng.sample(book.groups.keys(), 2) {
        book.groups[name].stays.push(Stay { boards: day(number), leaves: day(number + 1) })
      }
    }

    expect_best_plan(book, days(4, 9))
  }
}

// Each show's performer leaves for good, and one show has its last chance on each evening.
test "however many evenings are asked for, a voyage that needs no repeats has none" {
  set_time_limit(120s)
  for seed in 0..20 {
    var rng = random.new(seed), book = Logbook()
    nights = 10 + rng.below(25)
    book.groups["All"] = Group {
      people: 1000,
      stays: [Stay { boards: day(0), leaves: day(nights) }],
    }

    var last_nights = List.filled_by(nights, number => number)
    rng.shuffle(edit last_nights)
    for last in last_nights {
      book.shows["{last}"] = Show { performers: ["{last}"] }
      book.conditions.enter_performers(days(0, nights), ["{last}"], false)
      book.conditions.enter_performers(days(0, last + rng.below(5)), ["{last}"], true)
    }

    book.conditions.enter_sea(days(0, rng.below(nights)), 1)
    expected = plan(book, days(0, nights - 1)).expected
    for number in 0..nights {
      expect repeats(book.groups.values(), expected, day(number)) == 0
    }
  }
}

// How far ahead the director enters something.
table Notice | days: Int {
  same_day   | 0
  next_day   | 1
  week       | 6
  season     | 60
}

fn Notice.span(self, today: Int) -> Span { days(today, today + @days) }

// Nobody stays for more evenings than there are shows, and every show can always play.
test "however far ahead each entry is made, a voyage with enough shows has no repeats" (
  performers: [Notice; 5],
  forecast: Notice,
  seed: Int,
) {
  set_time_limit(120s)
  var rng = random.new(seed), book = Logbook()
  for at in 0..performers.size {
    book.shows["{at}"] = Show {
      performers: ["{at}"],
      max_sea: if rng.below(2) == 0 { none } else { 2 },
    }
  }

  for boards in 0..8 {
    stay = Stay { boards: day(boards), leaves: day(boards + 1 + rng.below(performers.size)) }
    book.groups["{boards}"] = Group { people: 1 + rng.below(500), stays: [stay] }
  }

  for today in 0..8 {
    book.conditions.enter_sea(forecast.span(today), 1)
    for at, notice in performers {
      book.conditions.enter_performers(notice.span(today), ["{at}"], true)
    }

    book.history = plan(book, Notice.same_day.span(today)).expected
    expect book.history.has(day(today))
    expect repeats(book.groups.values(), book.history, day(today)) == 0
  }
}

// The standby needs nobody, so it's never what rules a show out.
test "assuming a sea chooses the shows that entering it would" (
  performers: [Notice; 4],
  seed: Int,
) {
  set_time_limit(120s)
  var rng = random.new(seed), book = Logbook()
  book.shows["Standby"] = Show {}
  for at, notice in performers {
    book.shows["{at}"] = Show {
      performers: ["{at}"],
      max_sea: if rng.below(4) == 0 { 1 } else { 2 },
    }

    book.conditions.enter_performers(notice.span(0), ["{at}"], true)
    stay = Stay { boards: day(at), leaves: day(at + 1 + rng.below(6)) }
    book.groups["{at}"] = Group { people: 1 + rng.below(500), stays: [stay] }
  }

  assumed = plan(book, Notice.week.span(0), assumed_sea: 2)
  book.conditions.enter_sea(Notice.season.span(0), 2)
  entered = plan(book, Notice.week.span(0))
  for date in Notice.week.span(0).list() {
    expect assumed.lineups.get(date)?.first() == entered.lineups.get(date)?.first()
  }
}
