// The commands that plan evenings and print them.
import cli
import time { Date }
import unicode
import zone
import /src/candidates { is_allowed, is_open_to }
import /src/dates { Span }
import /src/exposure
import /src/history { Item, Program }
import /src/logbook { Logbook, keeps_printed, only_printed_differs }
import /src/names { Name }
import /src/planner { Plan, gives_show, is_expected }
import /src/repertoire { Lineup, Meters }
import /src/standby { has_right_standby, qualifies }
import ./named_show
import ./warnings

pub data PlanOptions {
  dates: Span,
  assumed_sea: Meters?,  // in unentered seas, allow shows with at least this limit, with a standby
  show: Name?,           // give one evening this show, in place of the freshest
} where show is none or dates.first == dates.last, "--show is for one evening"

pub PlanOptions is cli.Cli {
  dates as "DATES"
  assumed_sea as "--assume-sea METERS"
  show as "--show NAME"
}

fn choose(book: Logbook, options: PlanOptions) -> Plan {
  spec date = options.dates.first
  claim if options.show is some(typed) {
    named = book.show_names().spell(typed)
    succeeds == (book.has_audience(date) and is_open_to(book, options.assumed_sea, named, date))
      and if succeeds { gives_show(book, options.assumed_sea, named, date, result) }
  } else {
    succeeds and identical(result, planner.plan(book, options.dates, options.assumed_sea))
  }

  show = options.show else return planner.plan(book, options.dates, options.assumed_sea)
  named_show.plan(book, options.dates.first, show, options.assumed_sea)
}

pub fn draft(book: Logbook, options: PlanOptions) -> Text {
  report(book, choose(book, options)) + footnotes(book, options.dates)
}

pub fn print(edit book: Logbook, options: PlanOptions) -> Text {
  claim keeps_printed(old book, book)

  // Whatever is newly printed can play, or else waits only for its seas and has a standby that can
  // play in any.
  claim every date, lineup in book.printed {
    (old book).printed.get(date) == lineup or is_safe_to_print(book, lineup, date)
  }

  // It makes the choices that `draft` would. Each evening that isn't recorded then holds just the
  // shows and the songs that the report lists for it, and nothing else changes.
  spec drafted = choose(old book, options)
  claim if succeeds {
    result == report(book, drafted) + footnotes(old book, options.dates)
  }

  claim every date: Date {
    if succeeds and options.dates.has(date) and not book.history.has(date) {
      holds_as_listed(old book, book, date, drafted.lineups.get(date))
    }
  }

  claim every date: Date {
    if succeeds and options.dates.has(date) and not book.history.has(date) {
      is_expected(book, drafted.expected, date, book.standing_bill(date))
    } else {
      book.printed.get(date) == (old book).printed.get(date)
    }
  }

  claim only_printed_differs(old book, book)

  // Only a named show is refused, and otherwise it's the one that goes on.
  claim if fails { options.show is not none and identical(book, old book) }
  claim if succeeds and options.show is some(typed) {
    book.standing_bill(options.dates.first)?.show == (old book).show_names().spell(typed)
  }

  plan = choose(book, options)

  // With or without a named show, the plan follows the same rules.
  prove plan.dates == options.dates
  prove every date: Date {
    if plan.dates.has(date) {
      is_allowed(book, options.assumed_sea, date, plan.bill(date))
        and is_expected(book, plan.expected, date, plan.bill(date))
    }
  }

  prove every date, lineup in plan.lineups { has_right_standby(book, plan.expected, date, lineup) }

  // These come first, to say why a printed show is being replaced.
  notes = footnotes(book, options.dates)
  hold(edit book, plan)
  report(book, plan) + notes
}

spec fn is_safe_to_print(book: Logbook, lineup: Lineup, date: Date) -> Bool {
  standby = lineup.standby else return book.can_play(lineup.show, date)
  book.can_play_or_awaits_seas(lineup.show, date)
    and qualifies(book, standby.show, lineup.show, date)
}

// The one thing that's held without being listed is a lost standby that nothing could replace.
spec fn holds_as_listed(was: Logbook, now: Logbook, date: Date, listed: Lineup?) -> Bool {
  now.printed.get(date) == listed
    or (now.printed.get(date) == was.printed.get(date)
      and was.printed.get(date) is some(held)
      and listed == Lineup.of(held.first())
      and was.ready_standby(date) is none)
}

// A recorded evening keeps whatever was printed for it, in case its record is forgotten.
fn hold(edit book: Logbook, plan: Plan) {
  claim only_printed_differs(old book, book) and keeps_printed(old book, book)
  claim every date: Date {
    if plan.dates.has(date) and not book.history.has(date) {
      book.printed.get(date) == (old book).reprinted(date, plan.lineups.get(date))
    } else {
      book.printed.get(date) == (old book).printed.get(date)
    }
  }

  evenings = plan.dates.list()
  for at, date in evenings {
    invariant only_printed_differs(old book, book) and keeps_printed(old book, book)
    invariant every other: Date {
      if evenings[..at].has(other) and not book.history.has(other) {
        book.printed.get(other) == (old book).reprinted(other, plan.lineups.get(other))
      } else {
        book.printed.get(other) == (old book).printed.get(other)
      }
    }

    if not book.history.has(date) { book.print(date, plan.lineups.get(date)) }
  }
}

// Runs a command, and adds to its reply each warning about a printed evening that it makes new.
pub fn with_warnings<E>(
  edit book: Logbook,
  command: pure fn(edit Logbook) -> Text fails E,
) -> Text {
  known = Set.of(warnings.all(book).map(warning => warning.news()))
  reply = command(edit book)
  fresh = warnings.all(book).filter(warning => not known.has(warning.news()))
  reply + fresh.map(warning => warning.line()).join("")
}

fn footnotes(book: Logbook, dates: Span) -> Text {
  var notes = warnings.all(book).map(warning => warning.line())
  assumed =
    book.pending_dates().filter(date => date < dates.first and book.standing_bill(date) is not none)
  if not assumed.is_empty() {
    listed = assumed.map(date => "{date}").join(", ")
    notes.push("Printed but not recorded, so counted only as expected: {listed}.\n")
  }

  if notes.is_empty() { "" } else { "\n{notes.join("")}" }
}

fn report(book: Logbook, plan: Plan) -> Text {
  var rows: List<List<Text>> = [["Evening", "Aboard", "Status", "Program", "Seen", "Expected"]]
  for date in plan.dates.list() {
    listed = listing(book, plan, date)
    heading: List<Text> = [
      "{zone.format("%a", date.start_of_day())} {date}",
      listed.aboard.with_commas(),
      status(book, plan, date),
    ]

    rows += rows_under(heading, listed.lines)
    if not listed.standby.is_empty() { rows += rows_under(["", "", "standby"], listed.standby) }
  }

  unicode.format_table(rows, [:left, :right, :left, :left, :right, :right])
}

fn rows_under(heading: List<Text>, lines: [Line]) -> List<List<Text>> {
  if lines.is_empty() { return [heading] }
  List.filled_by(lines.size, at => {
    lead: List<Text> = if at == 0 { heading } else { List.filled(heading.size, "") }
    lead + cells(lines[at])
  })
}

// What a report says about one evening, before it's laid out.
data Listing { aboard: Int, lines: List<Line>, standby: List<Line> }
data Line { item: Item, seen: Int, expected: Int }

fn listing(book: Logbook, plan: Plan, date: Date) -> Listing {
  spec everyone = book.groups.values()
  claim result.aboard == exposure.people_aboard(everyone, date)
  claim if plan.expected.get(date) is some(:played(listed)) {
    result.lines.map(line => line.item) == listed.items()
  } else {
    result.lines.is_empty()
  }

  claim if plan.lineups.get(date)?.standby is some(listed) {
    result.standby.map(line => line.item) == Program.of(listed).items()
  } else {
    result.standby.is_empty()
  }

  claim every line in result.lines { has_counts(book, plan, date, line) }
  claim every line in result.standby { has_counts(book, plan, date, line) }

  items: List<Item> = if plan.expected.get(date) is some(:played(program)) {
    program.items()
  } else {
    []
  }

  standby_items: List<Item> = if plan.lineups.get(date)?.standby is some(bill) {
    Program.of(bill).items()
  } else {
    []
  }

  Listing {
    aboard: exposure.people_aboard(book.groups.values(), date),
    lines: counted(book, plan, date, items),
    standby: counted(book, plan, date, standby_items),
  }
}

spec fn has_counts(book: Logbook, plan: Plan, date: Date, line: Line) -> Bool {
  line.seen == exposure.count(book.groups.values(), book.history, line.item, date)
    and line.expected == exposure.count(book.groups.values(), plan.expected, line.item, date)
}

fn counted(book: Logbook, plan: Plan, date: Date, items: [Item]) -> List<Line> {
  groups = book.groups.values()
  items.map(item => Line {
    item,
    seen: exposure.count(groups, book.history, item, date),
    expected: exposure.count(groups, plan.expected, item, date),
  })
}

fn cells(line: Line) -> List<Text> {
  label = match line.item {
    :show(name) => "{name}"
    :song(name) => "  {name}"
  }

  [label, line.seen.with_commas(), line.expected.with_commas()]
}

fn status(book: Logbook, plan: Plan, date: Date) -> Text {
  if book.history.get(date) is some(outcome) {
    return if outcome is :canceled { "canceled" } else { "played" }
  }

  if book.standing_bill(date) is not none { return "printed" }
  if plan.lineups.has(date) { return "draft" }
  if book.has_audience(date) { "nothing can play" } else { "nobody aboard" }
}
