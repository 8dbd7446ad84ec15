// The command that reports who has seen what.
import time { Date }
import unicode
import /src/exposure
import /src/history { Item }
import /src/logbook { Logbook }

// Lists the repertoire, with how many people would recognize each item on this evening.
pub fn list(book: Logbook, date: Date) -> Text {
  var rows: List<List<Text>> = [["Show or song", "Seen", "By"]]
  for name, show in book.shows {
    rows.push(row(book, name, :show(name), date))
    for song in show.songs { rows.push(row(book, "  {song}", :song(song), date)) }
  }

  aboard = exposure.people_aboard(book.groups.values(), date)
  "Aboard on {date}: {aboard.with_commas()}\n{unicode.format_table(rows, [:left, :right])}"
}

fn row(book: Logbook, label: Str, item: Item, date: Date) -> List<Text> {
  seen = exposure.count(book.groups.values(), book.history, item, date)
  seen_by = exposure.counted_groups(book.groups, book.history, item, date)
  [label, seen.with_commas(), seen_by.join(", ")]
}
