// The commands that enter seas and performers, and say what they allow.
import time { Date }
import unicode
import /src/conditions { sets_performers, sets_sea }
import /src/dates { Span }
import /src/logbook { Logbook, only_conditions_differ }
import /src/names { Name }
import /src/repertoire { Meters }
import ./wording { Refusal, explain, meters, seas }

pub fn enter_sea(edit book: Logbook, dates: Span, height: Meters) -> Text {
  claim sets_sea((old book).conditions, book.conditions, dates, height)
  claim only_conditions_differ(old book, book)

  book.conditions.enter_sea(dates, height)
  "Seas on {dates}: {meters(height)}\n"
}

pub fn enter_performers(
  edit book: Logbook,
  dates: Span,
  typed: [Name],
  are_available: Bool,
) -> Text {
  spec named = (old book).performer_names().spell_all(typed)
  claim succeeds == every name in named {
    any _, show in book.shows { show.performers.has(name) }
  }

  claim if succeeds {
    sets_performers((old book).conditions, book.conditions, dates, named, are_available)
  }

  claim only_conditions_differ(old book, book)

  performers = book.performer_names().spell_all(typed)

  // If a misspelled name were accepted, a performer who's away would stay on the program.
  for performer in performers {
    if not book.shows.any((_, show) => show.performers.has(performer)) {
      fail Refusal { message: "no show has a performer called {performer}" }
    }
  }

  book.conditions.enter_performers(dates, performers, are_available)
  "{if are_available { "Available" } else { "Unavailable" }} on {dates}: {performers.join(", ")}\n"
}

pub fn list_possible(book: Logbook, date: Date) -> Text {
  var rows = List<List<Text>>()
  for name, _ in book.shows {
    obstacle = book.obstacle(name, date)
    rows.push([name, if obstacle is some(why) { "can't play: {explain(why)}" } else { "can play" }])
  }

  "Seas on {date}: {seas(book.conditions.sea(date))}\n{unicode.format_table(rows, [])}"
}
