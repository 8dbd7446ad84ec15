// What's wrong with the evenings that are printed and not yet recorded.
import time { Date }
import /src/logbook { Logbook }
import /src/conditions { Obstacle }
import /src/names { Name }
import /src/repertoire { Bill }
import ./wording { explain }

pub data Warning { date: Date, show: Name, is_standby: Bool, trouble: Text }

pub fn Warning.line(self) -> Text {
  "{@show} was printed {if @is_standby { "as the standby " } else { "" }}for {@date}{@trouble}\n"
}

// A warning isn't news just because its standby has become the evening's only show.
pub fn Warning.news(self) -> (Date, Name, Text) { (@date, @show, @trouble) }

pub fn all(book: Logbook) -> List<Warning> {
  book.pending_dates().flat_map(date => for_evening(book, date))
}

// Runs a command, and adds to its reply each warning about a printed evening that it makes new.
pub fn with_warnings<E>(
  edit book: Logbook,
  command: pure fn(edit Logbook) -> Text fails E,
) -> Text {
  known = Set.of(all(book).map(warning => warning.news()))
  reply = command(edit book)
  fresh = all(book).filter(warning => not known.has(warning.news()))
  reply + fresh.map(warning => warning.line()).join("")
}

spec fn has_its_songs(book: Logbook, bill: Bill) -> Bool {
  book.shows.get(bill.show) is some(show) and every song in bill.songs { show.songs.has(song) }
}

fn for_evening(book: Logbook, date: Date) -> List<Warning> {
  require book.printed.has(date)

  // A show has no warning just when it can go ahead as it was printed.
  spec lineup = book.printed[date]
  claim result.any(warning => not warning.is_standby)
    == not (book.first_stands(lineup, date) and has_its_songs(book, lineup.first()))
  claim result.any(warning => warning.is_standby)
    == (lineup.standby is some(bill)
      and not (book.can_play(bill.show, date) and has_its_songs(book, bill)))

  held = book.printed[date]
  var found = List<Warning>()
  obstacle = book.first_obstacle(held, date)
  if trouble_with(book, held.first(), obstacle, book.ready_standby(date)) is some(trouble) {
    found.push(Warning { date, show: held.show, is_standby: false, trouble })
  }

  standby = held.standby else return found
  if trouble_with(book, standby, book.obstacle(standby.show, date), none) is some(trouble) {
    found.push(Warning { date, show: standby.show, is_standby: true, trouble })
  }

  found
}

fn trouble_with(book: Logbook, bill: Bill, obstacle: Obstacle?, relief: Bill?) -> Text? {
  if obstacle is some(why) {
    instead = if relief is some(standby) { " {standby.show} plays instead." } else { "" }
    return ", but can't play: {explain(why)}.{instead}"
  }

  present = Set.of(book.shows[bill.show].songs)
  lost = bill.songs.filter(song => not present.has(song))
  if lost.is_empty() { return none }
  " with songs that it no longer has: {lost.join(", ")}."
}
