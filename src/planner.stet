// Fills the coming evenings. Each gets one of its candidates, and then a standby if it needs one.
import time { Date }
import ./candidates {
  follows_printed, is_allowed, is_filled_if_open, is_open_to, has_no_known_obstacle,
  is_printed_or_current,
}
import ./dates { Span }
import ./history { History, Program }
import ./logbook { Logbook }
import ./lookahead { Outlook, Picks }
import ./names { Name }
import ./repertoire { Bill, Lineup, Meters }
import ./standby { has_right_standby, has_safe_standby, with_standbys }

pub data Plan {
  dates: Span,

  // What each evening gets, as it would be printed. One that's recorded or unfilled has no entry.
  lineups: Map<Date, Lineup>,

  // What the history will be if every evening goes ahead as planned, so it has no standbys.
  expected: History,
}

// The show that's to go on that evening.
pub spec fn Plan.bill(self, date: Date) -> Bill? { @lineups.get(date)?.first() }

// What really happened is never overridden, so a canceled show isn't expected either.
spec fn keeps_history(book: Logbook, expected: History) -> Bool {
  every date, outcome in book.history { expected.get(date) == outcome }
}

// This show is expected to play on this evening. With no show, just what's recorded is expected.
pub spec fn is_expected(book: Logbook, expected: History, date: Date, bill: Bill?) -> Bool {
  chosen = bill else return expected.get(date) == book.history.get(date)
  expected.get(date) is some(:played(program))
    and program.shows == [chosen.show]
    and program.songs == chosen.songs
}

// An evening that isn't being planned is expected to be as it's recorded, or else as it's printed.
spec fn is_expected_as_entered(book: Logbook, expected: History, date: Date) -> Bool {
  is_expected(
    book,
    expected,
    date,
    if book.history.has(date) { none } else { book.standing_bill(date) },
  )
}

pub fn plan(book: Logbook, dates: Span, assumed_sea: Meters? = none) -> Plan {
  claim result.dates == dates and every date, _ in result.lineups { dates.has(date) }
  claim every date in dates.list() { has_no_known_obstacle(book, date, result.bill(date)) }
  claim every date in dates.list() {
    is_filled_if_open(book, assumed_sea, date, result.bill(date))
  }

  claim every date in dates.list() { follows_printed(book, date, result.bill(date)) }
  claim every date in dates.list() {
    is_printed_or_current(book, assumed_sea, date, result.bill(date))
  }

  claim keeps_history(book, result.expected)
  claim every date in dates.list() { is_expected(book, result.expected, date, result.bill(date)) }
  claim every date: Date {
    dates.has(date) or is_expected_as_entered(book, result.expected, date)
  }

  claim every date, lineup in result.lineups {
    has_right_standby(book, result.expected, date, lineup)
  }

  claim every date, lineup in result.lineups { has_safe_standby(book, date, lineup) }

  var bills = Map<Date, Bill>(), expected = with_printed_played(book), picks = Picks()
  evenings = dates.list()
  for at, date in evenings {
    invariant every other: Date {
      if evenings[..at].has(other) {
        is_allowed(book, assumed_sea, other, bills.get(other))
          and is_expected(book, expected, other, bills.get(other))
      } else {
        not bills.has(other) and is_expected_as_entered(book, expected, other)
      }
    }

    offered = candidates.for_evening(book, assumed_sea, date)
    if offered.is_empty() { continue }

    outlook = Outlook { book, asked: dates, assumed_sea, expected, tonight: date }
    bill = offered[outlook.pick(edit picks)]
    bills[date] = bill
    expected[date] = :played(Program.of(bill))
  }

  Plan { dates, lineups: with_standbys(bills, book, expected), expected }
}

// The plan is for just this evening, has this show, and keeps every rule that `plan` claims.
pub spec fn gives_show(
  book: Logbook,
  assumed_sea: Meters?,
  show: Name,
  date: Date,
  planned: Plan,
) -> Bool {
  lineup = planned.lineups.get(date) else return false
  planned.dates == Span { first: date, last: date }
    and lineup.show == show
    and is_allowed(book, assumed_sea, date, lineup.first())
    and keeps_history(book, planned.expected)
    and is_expected(book, planned.expected, date, lineup.first())
    and has_right_standby(book, planned.expected, date, lineup)
    and has_safe_standby(book, date, lineup)
    and every other: Date {
      other == date
        or (not planned.lineups.has(other)
          and is_expected_as_entered(book, planned.expected, other))
    }
}

// Plans one evening with this show in place of the search's pick, if it's among the candidates.
pub fn plan_with(book: Logbook, date: Date, show: Name, assumed_sea: Meters?) -> Plan? {
  claim (result is not none) == is_open_to(book, assumed_sea, show, date)
  claim if result is some(planned) { gives_show(book, assumed_sea, show, date, planned) }

  bill =
    try candidates.for_evening(book, assumed_sea, date).first_where(offered => offered.show == show)
  var bills = Map<Date, Bill>(), expected = with_printed_played(book)
  bills[date] = bill
  expected[date] = :played(Program.of(bill))
  lineups = with_standbys(bills, book, expected)
  Plan { dates: Span { first: date, last: date }, lineups, expected }
}

fn with_printed_played(book: Logbook) -> History {
  claim keeps_history(book, result)
  claim every date: Date { is_expected_as_entered(book, result, date) }

  var expected = copy book.history
  pending = book.pending_dates()
  for at, date in pending {
    invariant every other: Date {
      if pending[..at].has(other) {
        is_expected_as_entered(book, expected, other)
      } else {
        expected.get(other) == book.history.get(other)
      }
    }

    if book.standing_bill(date) is some(bill) { expected[date] = :played(Program.of(bill)) }
  }

  expected
}
