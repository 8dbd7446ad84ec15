// Chooses the show that plays instead if an evening's first choice can't.
import time { Date }
import ./exposure
import ./history { History }
import ./logbook { Logbook }
import ./names { Name }
import ./repertoire { Bill, Lineup }

// Another show than the first choice, with no sea limit, that has its performers.
pub spec fn qualifies(book: Logbook, name: Name, first: Name, date: Date) -> Bool {
  name != first
    and book.shows.get(name) is some(show)
    and show.max_sea is none
    and book.conditions.has_performers(show, date)
}

// The shows that could be this one's standby, in the repertoire's order.
pub fn qualified_shows(book: Logbook, first: Name, date: Date) -> List<Name> {
  claim every name: Name { result.has(name) == qualifies(book, name, first, date) }

  book.shows
    .filter(
      (name, show) => name != first and show.max_sea is none and book.obstacle(name, date) is none
    )
    .keys()
}

spec fn expected_count(book: Logbook, expected: History, name: Name, date: Date) -> Int {
  exposure.count(book.groups.values(), expected, :show(name), date)
}

spec fn due_count(book: Logbook, expected: History, name: Name, date: Date) -> Int {
  exposure.count(book.groups.values(), expected, :show(name), date, :later)
}

// It has a lower Expected than its rival, or the same with no more people due to see it.
spec fn is_as_fresh(book: Logbook, expected: History, name: Name, rival: Name, date: Date) -> Bool {
  ours = expected_count(book, expected, name, date)
  theirs = expected_count(book, expected, rival, date)
  ours < theirs
    or (ours == theirs
      and due_count(book, expected, name, date) <= due_count(book, expected, rival, date))
}

// No show that qualifies is fresher, and there's no standby only if none qualifies.
spec fn is_freshest(
  book: Logbook,
  expected: History,
  first: Name,
  date: Date,
  chosen: Bill?,
) -> Bool {
  bill = chosen else return every name, _ in book.shows { not qualifies(book, name, first, date) }
  qualifies(book, bill.show, first, date)
    and book.shows.get(bill.show)?.songs == bill.songs
    and every name, _ in book.shows {
      if qualifies(book, name, first, date) { is_as_fresh(book, expected, bill.show, name, date) }
    }
}

// A printed standby is kept while it can play. Another is chosen just for one that's lost, or for a
// new show that's waiting for its seas.
pub spec fn has_right_standby(
  book: Logbook,
  expected: History,
  date: Date,
  lineup: Lineup,
) -> Bool {
  if book.standing_lineup(date) is some(held) {
    reserve = held.standby else return lineup.standby is none
    if book.can_play(reserve.show, date) { return lineup.standby == reserve }
  } else if book.can_play(lineup.show, date) {
    return lineup.standby is none
  }

  is_freshest(book, expected, lineup.show, date, lineup.standby)
}

// No standby is listed without its performers, or in seas that it might not manage.
pub spec fn has_safe_standby(book: Logbook, date: Date, lineup: Lineup) -> Bool {
  if lineup.standby is some(bill) { book.can_play(bill.show, date) } else { true }
}

// Gives each evening's show the standby that it needs, if any. The evenings have to be in order. A
// standby adds nothing to what's expected, so this can wait until all the shows are settled.
pub fn with_standbys(
  bills: Map<Date, Bill>,
  book: Logbook,
  expected: History,
) -> Map<Date, Lineup> {
  claim every date: Date { result.get(date)?.first() == bills.get(date) }
  claim every date, lineup in result {
    has_right_standby(book, expected, date, lineup) and has_safe_standby(book, date, lineup)
  }

  var lineups = Map<Date, Lineup>()
  for date, bill in bills {
    previous = previous_standby(date, book, lineups)
    lineups[date] = Lineup.of(bill, standby_for(book, expected, bill, date, previous))
  }

  lineups
}

fn standby_for(book: Logbook, expected: History, bill: Bill, date: Date, previous: Name?) -> Bill? {
  claim has_right_standby(book, expected, date, Lineup.of(bill, result))
  claim has_safe_standby(book, date, Lineup.of(bill, result))

  if not needs_standby(book, bill, date) { return none }
  book.ready_standby(date) else freshest(book, expected, bill.show, date, previous)
}

// A first choice goes on having a standby once its seas are entered, if it was printed with one.
fn needs_standby(book: Logbook, bill: Bill, date: Date) -> Bool {
  if book.standing_lineup(date) is some(held) { return held.standby is not none }
  book.obstacle(bill.show, date) is not none
}

fn previous_standby(date: Date, book: Logbook, lineups: Map<Date, Lineup>) -> Name? {
  eve = try date.plus_days(-1)
  lineups.get(eve)?.standby?.show else book.ready_standby(eve)?.show
}

// `previous` is the standby of the evening before.
fn freshest(book: Logbook, expected: History, first: Name, date: Date, previous: Name?) -> Bill? {
  claim is_freshest(book, expected, first, date, result)

  groups = book.groups.values()
  shows = qualified_shows(book, first, date)
  show = try shows.min_by(
    name => (
      exposure.count(groups, expected, :show(name), date),
      exposure.count(groups, expected, :show(name), date, :later),
      previous == name,
    )
  )

  Bill { show, songs: book.shows[show].songs }
}
