// Chooses the show that plays instead if an evening's first choice can't.
import time { Date }
import ./exposure
import ./history { History }
import ./logbook { Logbook }
import ./names { Name }
import ./repertoire { Bill }

// Another show than the first choice, with no sea limit, that has its performers.
pub spec fn qualifies(book: Logbook, name: Name, first: Name, date: Date) -> Bool {
  name != first
    and book.shows.get(name) is some(show)
    and show.max_sea is none
    and book.conditions.has_performers(show, date)
}

// The shows that could be this one's standby, in the repertoire's order.
pub fn candidates(book: Logbook, first: Name, date: Date) -> List<Name> {
  claim every name: Name { result.has(name) == qualifies(book, name, first, date) }

  book.shows
    .filter(
      (name, show) => name != first and show.max_sea is none and book.obstacle(name, date) is none
    )
    .keys()
}

spec fn expected_count(book: Logbook, expected: History, name: Name, date: Date) -> Int {
  exposure.count(book.groups.values(), expected, :show(name), date)
}

spec fn due_count(book: Logbook, expected: History, name: Name, date: Date) -> Int {
  exposure.count_due(book.groups.values(), expected, :show(name), date)
}

// It has a lower Expected than its rival, or the same with no more people due to see it.
spec fn is_as_fresh(book: Logbook, expected: History, name: Name, rival: Name, date: Date) -> Bool {
  ours = expected_count(book, expected, name, date)
  theirs = expected_count(book, expected, rival, date)
  ours < theirs
    or (ours == theirs
      and due_count(book, expected, name, date) <= due_count(book, expected, rival, date))
}

// No show that qualifies is fresher, and there's no standby only if none qualifies.
pub spec fn is_freshest(
  book: Logbook,
  expected: History,
  first: Name,
  date: Date,
  chosen: Bill?,
) -> Bool {
  bill = chosen else return every name, _ in book.shows { not qualifies(book, name, first, date) }
  qualifies(book, bill.show, first, date)
    and book.shows.get(bill.show)?.songs == bill.songs
    and every name, _ in book.shows {
      if qualifies(book, name, first, date) { is_as_fresh(book, expected, bill.show, name, date) }
    }
}

// `previous` is the standby of the evening before.
pub fn choose(book: Logbook, expected: History, first: Name, date: Date, previous: Name?) -> Bill? {
  claim is_freshest(book, expected, first, date, result)

  groups = book.groups.values()
  shows = candidates(book, first, date)
  show = try shows.min_by(
    name => (
      exposure.count(groups, expected, :show(name), date),
      exposure.count_due(groups, expected, :show(name), date),
      previous == name,
    )
  )

  Bill { show, songs: book.shows[show].songs }
}
