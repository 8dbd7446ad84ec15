// The commands that record what really played, and report who has seen it.
import cli
import time { Date }
import unicode
import /src/exposure
import /src/history { Item, Outcome, Program }
import /src/logbook { Logbook }
import /src/names { Name }
import ./shows
import ./wording { Refusal }

pub data PlayedOptions {
  skipped: List<Name>,  // a song that was left out
  added: List<Name>,    // an extra song, such as an encore
}

pub PlayedOptions is cli.Cli { skipped as "--skip SONG", added as "--add SONG" }

pub fn played(
  edit book: Logbook,
  date: Date,
  typed: [Name],
  options: PlayedOptions,
  today: Date,
) -> Text {
  if date > today {
    fail Refusal { message: "{date} hasn't come yet: today is {today}" }
  }

  show_names = book.show_names().spell_all(typed)
  speller = book.song_names()
  var songs = show_names.flat_map(name => billed_songs(book, name, date))
  for skipped in speller.spell_all(options.skipped) {
    if not songs.has(skipped) {
      fail Refusal { message: "{skipped} isn't among the songs to skip" }
    }

    songs.retain(song => song != skipped)
  }

  program = Program { shows: show_names, songs: speller.spell_all(songs + options.added) }
  record(edit book, date, :played(program))
}

fn billed_songs(book: Logbook, show: Name, date: Date) -> List<Name> {
  if book.printed.get(date) is some(bill) and bill.show == show { return bill.songs }
  book.shows[shows.find(book, show)].songs
}

pub fn cancel(edit book: Logbook, date: Date) -> Text { record(edit book, date, :canceled) }

pub fn forget(edit book: Logbook, date: Date) -> Text {
  outcome = book.history.swap_remove(date)
    else fail Refusal { message: "nothing is recorded for {date}" }
  "{date} is no longer recorded as: {describe(outcome)}\n"
}

fn record(edit book: Logbook, date: Date, outcome: Outcome) -> Text {
  var reply = "{date}: {describe(outcome)}\n"
  if book.history.put(date, outcome) is some(earlier) {
    reply.add("This replaces: {describe(earlier)}\n")
  }

  reply
}

fn describe(outcome: Outcome) -> Text {
  :played(program) = outcome else return "canceled"
  songs = if program.songs.is_empty() { "" } else { " ({program.songs.join(", ")})" }
  "played {program.shows.join(", ")}{songs}"
}

// Lists the repertoire, with how many people would recognize each item on this evening.
pub fn list_seen(book: Logbook, date: Date) -> Text {
  var rows: List<List<Text>> = [["Show or song", "Seen", "By"]]
  for name, show in book.shows {
    rows.push(seen_row(book, name, :show(name), date))
    for song in show.songs { rows.push(seen_row(book, "  {song}", :song(song), date)) }
  }

  aboard = exposure.people_aboard(book.groups.values(), date)
  "Aboard on {date}: {aboard.with_commas()}\n{unicode.format_table(rows, [:left, :right])}"
}

fn seen_row(book: Logbook, label: Str, item: Item, date: Date) -> List<Text> {
  seen = exposure.count(book.groups.values(), book.history, item, date)
  seen_by = book.groups.filter(
    (_, group) => group.is_aboard(date) and exposure.recognizes(group, book.history, item, date)
  )
  [label, seen.with_commas(), seen_by.keys().join(", ")]
}
