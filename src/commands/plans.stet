// The commands that plan evenings.
import time { Date }
import unicode
import zone
import /src/dates { Span }
import /src/exposure
import /src/history { Item }
import /src/logbook { Logbook }
import /src/passengers { Group }
import /src/planner { Night, Plan }

pub fn draft(book: Logbook, dates: Span) -> Text { report(book, planner.plan(book, dates)) }

fn report(book: Logbook, plan: Plan) -> Text {
  groups = book.groups.values()
  var rows: List<List<Text>> = [["Evening", "Aboard", "Status", "Program", "Seen", "Expected"]]
  for night in plan.nights {
    audience = groups.filter(group => group.is_aboard(night.date))
    heading: List<Text> = [
      "{zone.format("%a", night.date.start_of_day())} {night.date}",
      exposure.people_aboard(audience, night.date).with_commas(),
      status(book, night),
    ]

    some(:played(program)) = plan.expected.get(night.date) else {
      rows.push(heading)
      continue
    }

    for at, item in program.items() {
      lead: List<Text> = if at == 0 { heading } else { List.filled(heading.size, "") }
      rows.push(lead + item_cells(book, plan, audience, item, night.date))
    }
  }

  unicode.format_table(rows, [:left, :right, :left, :left, :right, :right])
}

fn item_cells(book: Logbook, plan: Plan, audience: [Group], item: Item, date: Date) -> List<Text> {
  [
    match item {
      :show(name) => "{name}"
      :song(name) => "  {name}"
    },
    exposure.count(audience, book.history, item, date).with_commas(),
    exposure.count(audience, plan.expected, item, date).with_commas(),
  ]
}

fn status(book: Logbook, night: Night) -> Text {
  if book.history.get(night.date) is some(outcome) {
    return if outcome is :canceled { "canceled" } else { "played" }
  }

  if night.bill is not none { return "draft" }
  if book.has_audience(night.date) { "nothing can play" } else { "nobody aboard" }
}
