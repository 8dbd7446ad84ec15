// Lays out what `plan` and `print` say: a table of the evenings, and some footnotes.
import time { Date }
import unicode
import zone
import /src/dates { Span }
import /src/exposure
import /src/history { Item, Program }
import /src/logbook { Logbook }
import /src/planner { Plan }
import ./warnings
import ./wording { recorded_as }

pub fn as_table(book: Logbook, plan: Plan) -> Text {
  var rows: List<List<Text>> = [["Evening", "Aboard", "Status", "Program", "Seen", "Expected"]]
  for date in plan.dates.list() {
    listed = listing(book, plan, date)
    heading: List<Text> = [
      "{zone.format("%a", date.start_of_day())} {date}",
      listed.aboard.with_commas(),
      status(book, plan, date),
    ]

    rows += rows_under(heading, listed.lines)
    if not listed.standby.is_empty() { rows += rows_under(["", "", "standby"], listed.standby) }
  }

  unicode.format_table(rows, [:left, :right, :left, :left, :right, :right])
}

fn rows_under(heading: List<Text>, lines: [Line]) -> List<List<Text>> {
  if lines.is_empty() { return [heading] }
  List.filled_by(lines.size, at => {
    lead: List<Text> = if at == 0 { heading } else { List.filled(heading.size, "") }
    lead + cells(lines[at])
  })
}

// What a report says about one evening, before it's laid out.
data Listing { aboard: Int, lines: List<Line>, standby: List<Line> }
data Line { item: Item, seen: Int, expected: Int }

fn listing(book: Logbook, plan: Plan, date: Date) -> Listing {
  spec everyone = book.groups.values()
  claim result.aboard == exposure.people_aboard(everyone, date)
  claim if plan.expected.get(date) is some(:played(listed)) {
    result.lines.map(line => line.item) == listed.items()
  } else {
    result.lines.is_empty()
  }

  claim if plan.lineups.get(date)?.standby is some(listed) {
    result.standby.map(line => line.item) == Program.of(listed).items()
  } else {
    result.standby.is_empty()
  }

  claim every line in result.lines { has_counts(book, plan, date, line) }
  claim every line in result.standby { has_counts(book, plan, date, line) }

  items: List<Item> = if plan.expected.get(date) is some(:played(program)) {
    program.items()
  } else {
    []
  }

  standby_items: List<Item> = if plan.lineups.get(date)?.standby is some(bill) {
    Program.of(bill).items()
  } else {
    []
  }

  Listing {
    aboard: exposure.people_aboard(book.groups.values(), date),
    lines: counted(book, plan, date, items),
    standby: counted(book, plan, date, standby_items),
  }
}

spec fn has_counts(book: Logbook, plan: Plan, date: Date, line: Line) -> Bool {
  line.seen == exposure.count(book.groups.values(), book.history, line.item, date)
    and line.expected == exposure.count(book.groups.values(), plan.expected, line.item, date)
}

fn counted(book: Logbook, plan: Plan, date: Date, items: [Item]) -> List<Line> {
  groups = book.groups.values()
  items.map(item => Line {
    item,
    seen: exposure.count(groups, book.history, item, date),
    expected: exposure.count(groups, plan.expected, item, date),
  })
}

fn cells(line: Line) -> List<Text> {
  label = match line.item {
    :show(name) => "{name}"
    :song(name) => "  {name}"
  }

  [label, line.seen.with_commas(), line.expected.with_commas()]
}

fn status(book: Logbook, plan: Plan, date: Date) -> Text {
  if book.history.get(date) is some(outcome) { return recorded_as(outcome) }
  if book.standing_bill(date) is not none { return "printed" }
  if plan.lineups.has(date) { return "draft" }
  if book.has_audience(date) { "nothing can play" } else { "nobody aboard" }
}

// The warnings and the reminder that go under the table.
pub fn footnotes(book: Logbook, dates: Span) -> Text {
  var notes = warnings.all(book).map(warning => warning.line())
  assumed =
    book.pending_dates().filter(date => date < dates.first and book.standing_bill(date) is not none)
  if not assumed.is_empty() {
    listed = assumed.map(date => "{date}").join(", ")
    notes.push("Printed but not recorded, so counted only as expected: {listed}.\n")
  }

  if notes.is_empty() { "" } else { "\n{notes.join("")}" }
}
