// Fills the coming evenings. Each gets one of its candidates, and then a standby if it needs one.
import time { Date }
import ./candidates {
  follows_printed, is_allowed, is_filled_if_open, is_open_to, is_possible, is_printed_or_current,
}
import ./dates { Span }
import ./history { History, Program }
import ./logbook { Logbook }
import ./names { Name }
import ./repertoire { Bill, Lineup, Meters }
import ./schedule { Evening }
import ./search
import ./standby { has_right_standby, has_safe_standby, with_standbys }

// The search looks at least this many days ahead, however few were asked for, so that it can save a
// show for a storm. Only the first days of its answer are kept, since the last had no such view.
const days_searched = 14
const days_kept = 7

pub data Plan {
  dates: Span,

  // What each evening gets, as it would be printed. One that's recorded or unfilled has no entry.
  lineups: Map<Date, Lineup>,

  // What the history will be if every evening goes ahead as planned, so it has no standbys.
  expected: History,
}

// The show that's to go on that evening.
pub spec fn Plan.bill(self, date: Date) -> Bill? { @lineups.get(date)?.first() }

// What really happened is never overridden, so a canceled show isn't expected either.
spec fn keeps_history(book: Logbook, expected: History) -> Bool {
  every date, outcome in book.history { expected.get(date) == outcome }
}

// This show is expected to play on this evening. With no show, just what's recorded is expected.
pub spec fn is_expected(book: Logbook, expected: History, date: Date, bill: Bill?) -> Bool {
  chosen = bill else return expected.get(date) == book.history.get(date)
  expected.get(date) is some(:played(program))
    and program.shows == [chosen.show]
    and program.songs == chosen.songs
}

// An evening that isn't being planned is expected to be as it's recorded, or else as it's printed.
spec fn is_expected_as_entered(book: Logbook, expected: History, date: Date) -> Bool {
  is_expected(
    book,
    expected,
    date,
    if book.history.has(date) { none } else { book.standing_bill(date) },
  )
}

pub fn plan(book: Logbook, dates: Span, assumed_sea: Meters? = none) -> Plan {
  claim result.dates == dates and every date, _ in result.lineups { dates.has(date) }
  claim every date in dates.list() { is_possible(book, date, result.bill(date)) }
  claim every date in dates.list() {
    is_filled_if_open(book, assumed_sea, date, result.bill(date))
  }

  claim every date in dates.list() { follows_printed(book, date, result.bill(date)) }
  claim every date in dates.list() {
    is_printed_or_current(book, assumed_sea, date, result.bill(date))
  }

  claim keeps_history(book, result.expected)
  claim every date in dates.list() { is_expected(book, result.expected, date, result.bill(date)) }
  claim every date: Date {
    dates.has(date) or is_expected_as_entered(book, result.expected, date)
  }

  claim every date, lineup in result.lineups {
    has_right_standby(book, result.expected, date, lineup)
  }

  claim every date, lineup in result.lineups { has_safe_standby(book, date, lineup) }

  var bills = Map<Date, Bill>(), expected = with_printed_played(book), picks = Map<Date, Int>()
  evenings = dates.list()
  for at, date in evenings {
    invariant every other: Date {
      if evenings[..at].has(other) {
        is_allowed(book, assumed_sea, other, bills.get(other))
          and is_expected(book, expected, other, bills.get(other))
      } else {
        not bills.has(other) and is_expected_as_entered(book, expected, other)
      }
    }

    offered = candidates.for_evening(book, assumed_sea, date)
    if offered.is_empty() { continue }

    if not picks.has(date) {
      picks = pick_from(evenings_ahead(date, dates, book, assumed_sea, expected), book, expected)
    }

    if held_back(date, picks[date], dates, book, assumed_sea, expected) is some(fresher) {
      // The later picks were made to follow the other show.
      picks = Map.of_pairs([(date, fresher)])
    }

    bill = offered[picks[date]]
    bills[date] = bill
    expected[date] = :played(Program.of(bill))
  }

  Plan { dates, lineups: with_standbys(bills, book, expected), expected }
}

// The plan is for just this evening, has this show, and keeps every rule that `plan` claims.
pub spec fn gives_show(
  book: Logbook,
  assumed_sea: Meters?,
  show: Name,
  date: Date,
  planned: Plan,
) -> Bool {
  lineup = planned.lineups.get(date) else return false
  planned.dates == Span { first: date, last: date }
    and lineup.show == show
    and is_allowed(book, assumed_sea, date, lineup.first())
    and keeps_history(book, planned.expected)
    and is_expected(book, planned.expected, date, lineup.first())
    and has_right_standby(book, planned.expected, date, lineup)
    and has_safe_standby(book, date, lineup)
    and every other: Date {
      other == date
        or (not planned.lineups.has(other)
          and is_expected_as_entered(book, planned.expected, other))
    }
}

// Plans one evening with this show in place of the search's pick, if it's among the candidates.
pub fn plan_with(book: Logbook, date: Date, show: Name, assumed_sea: Meters?) -> Plan? {
  claim (result is not none) == is_open_to(book, assumed_sea, show, date)
  claim if result is some(planned) { gives_show(book, assumed_sea, show, date, planned) }

  bill =
    try candidates.for_evening(book, assumed_sea, date).first_where(offered => offered.show == show)
  var bills = Map<Date, Bill>(), expected = with_printed_played(book)
  bills[date] = bill
  expected[date] = :played(Program.of(bill))
  lineups = with_standbys(bills, book, expected)
  Plan { dates: Span { first: date, last: date }, lineups, expected }
}

fn with_printed_played(book: Logbook) -> History {
  claim keeps_history(book, result)
  claim every date: Date { is_expected_as_entered(book, result, date) }

  var expected = copy book.history
  pending = book.pending_dates()
  for at, date in pending {
    invariant every other: Date {
      if pending[..at].has(other) {
        is_expected_as_entered(book, expected, other)
      } else {
        expected.get(other) == book.history.get(other)
      }
    }

    if book.standing_bill(date) is some(bill) { expected[date] = :played(Program.of(bill)) }
  }

  expected
}

// A later evening looks short of shows while only some of its performers are entered, so the search
// may save a fresh one for it. This returns the candidate that would be picked if tonight's
// performers stayed on, if that's fresher than `pick`. It's no use to suppose so from the start,
// since a guest's show could then be put off until they've gone.
fn held_back(
  date: Date,
  pick: Int,
  asked: Span,
  book: Logbook,
  assumed_sea: Meters?,
  expected: History,
) -> Int? {
  ahead = evenings_ahead(date, asked, book, assumed_sea, expected)
  dates = ahead.map(evening => evening.date)
  var supposed = copy book
  supposed.conditions.suppose_performers_stay(Span { first: date, last: dates[dates.size - 1] })
  widened = evenings_ahead(date, asked, supposed, assumed_sea, expected)
    .filter(evening => dates.has(evening.date))

  options = ahead[0].options
  if widened == ahead or is_freshest(options[pick], options, date, book, expected) { return none }

  other = pick_from(widened, book, expected)[date]
  if is_freshest(options[pick], [options[other]], date, book, expected) { none } else { other }
}

// Whether no rival would be better for this evening, if no other were left to fill.
fn is_freshest(
  program: Program,
  rivals: [Program],
  date: Date,
  book: Logbook,
  expected: History,
) -> Bool {
  pick_from([Evening { date, options: [program] + rivals }], book, expected)[date] == 0
}

// Picks among the options of the first of these evenings, and of a few after it.
fn pick_from(ahead: [Evening], book: Logbook, expected: History) -> Map<Date, Int> {
  first = ahead[0].date
  groups = book.groups.values().filter(group => ahead.any(evening => group.is_aboard(evening.date)))

  // Whatever else these passengers have seen or are due to see counts too, however far off it is.
  var evenings = copy ahead
  listed = Set.of(ahead.map(evening => evening.date))
  for date, outcome in expected {
    :played(program) = outcome else continue
    if not listed.has(date) and groups.any(group => group.is_aboard(date)) {
      evenings.push(Evening { date, options: [program] })
    }
  }

  evenings.sort_by(evening => evening.date)
  var picks = Map<Date, Int>()
  for at, pick in search.choose(groups, evenings) {
    date = evenings[at].date

    // Only a search that starts in unknown seas saves shows for those that weren't asked for, so an
    // evening of the other kind gets a search of its own.
    if book.conditions.has_sea(date) != book.conditions.has_sea(first) { continue }
    if 0 <= time.days_between(first, date) < days_kept { picks[date] = pick }
  }

  picks
}

// Past `days_searched`, a search goes on through the dates asked for, until everyone who has
// boarded by then has left. That bound keeps a season of short stays quick to plan.
fn days_in_view(first: Date, asked: Span, book: Logbook) -> Int {
  var days = days_searched
  for _, group in book.groups {
    if time.days_between(first, group.stays[0].boards) >= days_searched { continue }
    aboard = time.days_between(first, group.last_stay().leaves)
    days = max(days, min(aboard, time.days_between(first, asked.last) + 1))
  }

  days
}

fn evenings_ahead(
  first: Date,
  asked: Span,
  book: Logbook,
  assumed_sea: Meters?,
  expected: History,
) -> List<Evening> {
  var evenings = List<Evening>()
  for days in 0..days_in_view(first, asked, book) {
    date = first.plus_days(days) else break
    if expected.get(date) is some(:played(program)) {
      evenings.push(Evening { date, options: [program] })
      continue
    }

    // Unknown seas rule out as much as a storm would. Saving shows for them would put those shows
    // off forever, since the forecast moves on each day, unless they're being filled now as well.
    if book.conditions.has_sea(first)
        and not book.conditions.has_sea(date)
        and not asked.has(date) {
      continue
    }

    options = candidates.for_evening(book, assumed_sea, date).map(bill => Program.of(bill))
    if not options.is_empty() { evenings.push(Evening { date, options }) }
  }

  evenings
}
